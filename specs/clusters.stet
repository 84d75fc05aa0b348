// What a cluster's bytes mean, and what a search relies on them to say.

part of clusters

pub spec fn cluster_at(packed: Storage, subtree: Subtree) -> Cluster? {
  opaque

  claim if result is some(cluster) {
    cluster.score == subtree.score
      and 1 <= storage.byte_at(packed.bytes, subtree.address.bytes) <= paths.max_paths
  }

  at = subtree.address.bytes
  if at + storage.padding > packed.bytes.size { return none }
  record = packed.bytes[at..at + storage.padding]
  if not (1 <= record[0] <= paths.max_paths and record[1] <= 8) { return none }
  Cluster {
    record,
    text: subtree.address.text,
    score: subtree.score,
    count: record[0],
    width: record[1],
    stem_size: Int(record.load_le64(0) >> 16),
  }
}

spec fn Cluster.byte(self, column: Int, index: Int) -> u8 {
  storage.byte_at(@record, header_size + column * @count + index)
}

spec fn Cluster.parent(self, path: Int) -> Int { @byte(0, path) }

// How many bytes a path shares with its parent.
spec fn Cluster.depth(self, path: Int) -> Int { @stem_size + @byte(1, path) }

spec fn Cluster.key(self, path: Int) -> u8 { @byte(2, path) }

spec fn Cluster.bound(self, path: Int) -> Int { @byte(3, 2 * path) + 256 * @byte(3, 2 * path + 1) }

spec fn Cluster.score_of(self, path: Int) -> Int {
  decreases max(path, 0)

  if @parent(path) >= path { return @score }
  drop = storage.field_at(@record, header_size + 5 * @count + 2 + path * @width, @width)
  @score_of(@parent(path)) - drop
}

pub spec fn Cluster.item(self, packed: Storage, path: Int) -> Item {
  opaque

  text = packed.text.bytes
  ending =
    storage.bytes_at(text, @text + @stem_size + @bound(path), @bound(path + 1) - @bound(path))
  Item { phrase: storage.bytes_at(text, @text, @stem_size) + ending, score: @score_of(path) }
}

// Each parent comes before its children, and each ending is in the text.
spec fn Cluster.is_tree(self, packed: Storage) -> Bool {
  @bound(0) == 0
    and (every path in 1..@count { @parent(path) < path })
    and every path in 0..@count {
      @bound(path) <= @bound(path + 1) and @text + @stem_size + @bound(path + 1) <= packed.text.size
    }
}

spec fn Cluster.is_best_first(self, packed: Storage) -> Bool {
  every path in 0..@count {
    every better in 0..path { @item(packed, better).comes_before(@item(packed, path)) }
  }
}

spec fn Cluster.shared(self, packed: Storage, path: Int, other: Int) -> Int {
  model.overlap(@item(packed, path).phrase, @item(packed, other).phrase)
}

// A path's parent is the best of the better phrases that share the most with it.
spec fn Cluster.branches_rightly(self, packed: Storage, path: Int) -> Bool {
  @shared(packed, path, @parent(path)) == @depth(path)
    and @key(path) == @item(packed, path).key_at(@depth(path))
    and every better in 0..path {
      @shared(packed, path, better) < @depth(path) + (if better < @parent(path) { 0 } else { 1 })
    }
}

pub spec fn Cluster.is_sound(self, packed: Storage) -> Bool {
  opaque

  @is_tree(packed)
    and @is_best_first(packed)
    and every path in 1..@count { @branches_rightly(packed, path) }
}

pub spec fn Cluster.items(self, packed: Storage) -> [Item] {
  opaque

  claim result.size == @count
  claim every path in 0..@count { result[path] == @item(packed, path) }

  range_list(0, @count).map(path => @item(packed, path))
}

// Whether a search has yet to pass a path.
spec fn Cluster.reaches(self, frontier: Frontier, path: Int) -> Bool {
  decreases max(path, 0)

  has_bit(frontier.pending, path)
    or (has_bit(frontier.deep, path) and @parent(path) < path and @reaches(frontier, @parent(path)))
}

// Whether a frontier's bits are all for paths of this cluster.
pub spec fn Cluster.fits(self, frontier: Frontier) -> Bool {
  not has_bit(frontier.deep, 0) and every path in @count..64 {
    not has_bit(frontier.pending, path) and not has_bit(frontier.deep, path)
  }
}

pub spec fn Cluster.is_whole(self, frontier: Frontier) -> Bool {
  frontier.pending == 1
    and every path in 0..64 { has_bit(frontier.deep, path) == (1 <= path < @count) }
}

pub spec fn Cluster.has_left(self, packed: Storage, frontier: Frontier, item: Item) -> Bool {
  opaque

  any path in 0..@count { @reaches(frontier, path) and @item(packed, path) == item }
}

// The item that a search would give next.
pub spec fn Cluster.head(self, packed: Storage, frontier: Frontier) -> Item {
  @item(packed, frontier.pending.trailing_zeros())
}

// How much of what was typed a path begins with.
spec fn Cluster.agreed(self, packed: Storage, path: Int, typed: [u8]) -> Int {
  model.overlap(@item(packed, path).phrase, typed)
}

// Whether a path is the best that begins with this much of what was typed.
spec fn Cluster.is_first(self, packed: Storage, path: Int, typed: [u8], size: Int) -> Bool {
  @agreed(packed, path, typed) >= size
    and every better in 0..path { @agreed(packed, better, typed) < size }
}

spec fn Cluster.is_child(self, child: Int, parent: Int, depth: Int, key: u8) -> Bool {
  1 <= child < @count and @parent(child) == parent and @depth(child) == depth and @key(child) == key
}

// The head is the best that's left, and without one there's nothing left.
pub proof fn head_is_best(cluster: Cluster, packed: Storage, frontier: Frontier) {
  require cluster.is_sound(packed), cluster.fits(frontier)

  spec head = cluster.head(packed, frontier)
  claim frontier.pending == 0 or cluster.has_left(packed, frontier, head)
  claim every item: Item {
    if cluster.has_left(packed, frontier, item) {
      frontier.pending != 0 and (item == head or head.comes_before(item))
    }
  }

  nothing_is_reached_before_the_head(cluster, frontier)
}

proof fn nothing_is_reached_before_the_head(cluster: Cluster, frontier: Frontier) {
  claim every path in 0..frontier.pending.trailing_zeros() { not cluster.reaches(frontier, path) }
}

proof fn only_the_head_is_passed(
  cluster: Cluster,
  packed: Storage,
  before: Frontier,
  after: Frontier,
) {
  spec best = before.pending.trailing_zeros()

  require cluster.is_sound(packed),
    cluster.fits(before),
    before.pending != 0,
    after.deep == before.deep
  require every path in 0..64 {
    has_bit(after.pending, path)
      == ((has_bit(before.pending, path) and path != best)
        or (has_bit(before.deep, path) and cluster.parent(path) == best))
  }

  claim cluster.fits(after)
  claim every item: Item {
    cluster.has_left(packed, after, item)
      == (cluster.has_left(packed, before, item) and item != cluster.head(packed, before))
  }

  nothing_is_reached_before_the_head(cluster, before)
  prove cluster.reaches(before, best)
  prove every path in 0..cluster.count {
    cluster.reaches(after, path) == (cluster.reaches(before, path) and path != best)
  }
}

// The search compares the text from a path's ending, and the root's stem is just before that.
proof fn phrase_is_in_the_text(cluster: Cluster, packed: Storage, path: Int) {
  require cluster.is_sound(packed), 0 <= path < cluster.count

  spec phrase = cluster.item(packed, path).phrase
  spec start = cluster.text + cluster.bound(path)
  claim phrase.size == cluster.stem_size + cluster.bound(path + 1) - cluster.bound(path)
  claim start + phrase.size <= packed.text.size
  claim every at in 0..phrase.size {
    if path == 0 or at >= cluster.stem_size { phrase[at] == packed.text.bytes[start + at] }
  }
}

// Where a path stops agreeing with what was typed, only its child with the next key goes further.
proof fn only_a_child_goes_on(
  cluster: Cluster,
  packed: Storage,
  typed: [u8],
  path: Int,
  size: Int,
) {
  require cluster.is_sound(packed), model.has_no_end_key(typed), 0 <= path < cluster.count
  require cluster.is_first(packed, path, typed, size)
  require cluster.agreed(packed, path, typed) == size, size < typed.size

  claim every child in 0..cluster.count {
    cluster.is_child(child, path, size, typed[size])
      == cluster.is_first(packed, child, typed, size + 1)
  } by {
    a_child_is_next(cluster, packed, typed, path, size, child)
  }

  claim if every child in 0..cluster.count {
    not cluster.is_child(child, path, size, typed[size])
  } {
    every other in 0..cluster.count { cluster.agreed(packed, other, typed) <= size }
  }
}

proof fn a_child_is_next(
  cluster: Cluster,
  packed: Storage,
  typed: [u8],
  path: Int,
  size: Int,
  child: Int,
) {
  require cluster.is_sound(packed), model.has_no_end_key(typed), 0 <= path < cluster.count
  require cluster.is_first(packed, path, typed, size), 0 <= child < cluster.count
  require cluster.agreed(packed, path, typed) == size, size < typed.size

  claim cluster.is_child(child, path, size, typed[size])
    == cluster.is_first(packed, child, typed, size + 1)

  if child > 0 {
    prove every better in 0..child {
      cluster.shared(packed, child, better)
        >= min(cluster.agreed(packed, child, typed), cluster.agreed(packed, better, typed))
    }
  }
}

// The other matches are under the best one, by way of edges that leave after the prefix ends.
proof fn the_matches_are_reached(
  cluster: Cluster,
  packed: Storage,
  typed: [u8],
  first: Int,
  frontier: Frontier,
) {
  require cluster.is_sound(packed), 0 <= first < cluster.count
  require cluster.is_first(packed, first, typed, typed.size)
  require every path in 0..64 { has_bit(frontier.pending, path) == (path == first) }
  require every path in 0..64 {
    has_bit(frontier.deep, path)
      == (1 <= path < cluster.count and cluster.depth(path) >= typed.size)
  }

  claim every item: Item {
    cluster.has_left(packed, frontier, item)
      == (cluster.items(packed).has(item) and item.matches(typed))
  }

  prove every path in 0..cluster.count {
    cluster.reaches(frontier, path) == (cluster.agreed(packed, path, typed) == typed.size)
  } by {
    phrase = cluster.item(packed, path).phrase
    if path > 0 {
      prove cluster.parent(path) < path and cluster.branches_rightly(packed, path)
    }

    model.overlaps(phrase, cluster.item(packed, first).phrase, typed)
    model.overlaps(phrase, cluster.item(packed, cluster.parent(path)).phrase, typed)
  }
}

pub proof fn all_are_reached(cluster: Cluster, packed: Storage, frontier: Frontier) {
  require cluster.is_sound(packed), cluster.is_whole(frontier)

  claim cluster.fits(frontier)
  claim every item: Item {
    cluster.has_left(packed, frontier, item) == cluster.items(packed).has(item)
  }

  prove every path in 0..cluster.count { cluster.reaches(frontier, path) }
}
