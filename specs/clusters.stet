// What a cluster's bytes mean, and what a search relies on them to say.

part of clusters

pub spec fn cluster_at(packed: Storage, subtree: Subtree) -> Cluster? {
  opaque

  at = subtree.address.bytes
  if at + storage.padding > packed.bytes.size { return none }
  record = packed.bytes[at..at + storage.padding]
  if not (1 <= record[0] <= paths.max_paths and record[1] <= 8) { return none }
  Cluster {
    record,
    text: subtree.address.text,
    score: subtree.score,
    count: record[0],
    width: record[1],
    stem_size: Int(record.load_le64(0) >> 16),
  }
}

spec fn Cluster.byte(self, column: Int, index: Int) -> u8 {
  storage.byte_at(@record, header_size + column * @count + index)
}

spec fn Cluster.parent(self, path: Int) -> Int { @byte(0, path) }

spec fn Cluster.bound(self, path: Int) -> Int { @byte(3, 2 * path) + 256 * @byte(3, 2 * path + 1) }

spec fn Cluster.score_of(self, path: Int) -> Int {
  decreases max(path, 0)

  if @parent(path) >= path { return @score }
  drop = storage.field_at(@record, header_size + 5 * @count + 2 + path * @width, @width)
  @score_of(@parent(path)) - drop
}

pub spec fn Cluster.item(self, packed: Storage, path: Int) -> Item {
  opaque

  text = packed.text.bytes
  ending =
    storage.bytes_at(text, @text + @stem_size + @bound(path), @bound(path + 1) - @bound(path))
  Item { phrase: storage.bytes_at(text, @text, @stem_size) + ending, score: @score_of(path) }
}

// Each parent comes before its children, and each ending is in the text.
spec fn Cluster.is_tree(self, packed: Storage) -> Bool {
  @bound(0) == 0
    and (every path in 1..@count { @parent(path) < path })
    and every path in 0..@count {
      @bound(path) <= @bound(path + 1) and @text + @stem_size + @bound(path + 1) <= packed.text.size
    }
}

spec fn Cluster.is_best_first(self, packed: Storage) -> Bool {
  every path in 0..@count {
    every better in 0..path { @item(packed, better).comes_before(@item(packed, path)) }
  }
}

pub spec fn Cluster.is_sound(self, packed: Storage) -> Bool {
  opaque

  @is_tree(packed) and @is_best_first(packed)
}

// Whether a search has yet to pass a path.
spec fn Cluster.reaches(self, frontier: Frontier, path: Int) -> Bool {
  decreases max(path, 0)

  has_bit(frontier.pending, path)
    or (has_bit(frontier.deep, path) and @parent(path) < path and @reaches(frontier, @parent(path)))
}

// Whether a frontier's bits are all for paths of this cluster.
pub spec fn Cluster.fits(self, frontier: Frontier) -> Bool {
  not has_bit(frontier.deep, 0) and every path in @count..64 {
    not has_bit(frontier.pending, path) and not has_bit(frontier.deep, path)
  }
}

pub spec fn Cluster.has_left(self, packed: Storage, frontier: Frontier, item: Item) -> Bool {
  opaque

  any path in 0..@count { @reaches(frontier, path) and @item(packed, path) == item }
}

// The item that a search would give next.
pub spec fn Cluster.head(self, packed: Storage, frontier: Frontier) -> Item {
  @item(packed, frontier.pending.trailing_zeros())
}

// The head is the best that's left, and without one there's nothing left.
pub proof fn head_is_best(cluster: Cluster, packed: Storage, frontier: Frontier) {
  require cluster.is_sound(packed), cluster.fits(frontier)

  spec head = cluster.head(packed, frontier)
  claim frontier.pending == 0 or cluster.has_left(packed, frontier, head)
  claim every item: Item {
    if cluster.has_left(packed, frontier, item) {
      frontier.pending != 0 and (item == head or head.comes_before(item))
    }
  }

  nothing_is_reached_before_the_head(cluster, frontier)
}

proof fn nothing_is_reached_before_the_head(cluster: Cluster, frontier: Frontier) {
  claim every path in 0..frontier.pending.trailing_zeros() { not cluster.reaches(frontier, path) }
}

proof fn only_the_head_is_passed(
  cluster: Cluster,
  packed: Storage,
  before: Frontier,
  after: Frontier,
) {
  spec best = before.pending.trailing_zeros()

  require cluster.is_sound(packed),
    cluster.fits(before),
    before.pending != 0,
    after.deep == before.deep
  require every path in 0..64 {
    has_bit(after.pending, path)
      == ((has_bit(before.pending, path) and path != best)
        or (has_bit(before.deep, path) and cluster.parent(path) == best))
  }

  claim cluster.fits(after)
  claim every item: Item {
    cluster.has_left(packed, after, item)
      == (cluster.has_left(packed, before, item) and item != cluster.head(packed, before))
  }

  nothing_is_reached_before_the_head(cluster, before)
  prove cluster.reaches(before, best)
  prove every path in 0..cluster.count {
    cluster.reaches(after, path) == (cluster.reaches(before, path) and path != best)
  }
}
