// What a cluster's bytes mean, and what a search relies on them to say.

part of clusters

pub spec fn cluster_at(packed: Storage, subtree: Subtree) -> Cluster? {
  opaque

  claim if result is some(cluster) {
    cluster.score == subtree.score
      and 1 <= storage.byte_at(packed.bytes, subtree.address.bytes) <= paths.max_paths
  }

  at = subtree.address.bytes
  if at + storage.padding > packed.bytes.size { return none }
  record = packed.bytes[at..at + storage.padding]
  if not (1 <= record[0] <= paths.max_paths and record[1] <= 8) { return none }
  Cluster {
    record,
    text: subtree.address.text,
    score: subtree.score,
    count: record[0],
    width: record[1],
    stem_size: Int(record.load_le64(0) >> 16),
  }
}

spec fn Cluster.byte(self, column: Int, index: Int) -> u8 {
  storage.byte_at(@record, header_size + column * @count + index)
}

spec fn Cluster.parent(self, path: Int) -> Int { @byte(0, path) }

// How many bytes a path shares with its parent.
spec fn Cluster.depth(self, path: Int) -> Int { @stem_size + @byte(1, path) }

spec fn Cluster.key(self, path: Int) -> u8 { @byte(2, path) }

spec fn Cluster.bound(self, path: Int) -> Int { @byte(3, 2 * path) + 256 * @byte(3, 2 * path + 1) }

spec fn Cluster.score_of(self, path: Int) -> Int {
  decreases max(path, 0)

  if @parent(path) >= path { return @score }
  drop = storage.field_at(@record, header_size + 5 * @count + 2 + path * @width, @width)
  @score_of(@parent(path)) - drop
}

pub spec fn Cluster.item(self, packed: Storage, path: Int) -> Item {
  opaque

  text = packed.text.bytes
  ending =
    storage.bytes_at(text, @text + @stem_size + @bound(path), @bound(path + 1) - @bound(path))
  Item { phrase: storage.bytes_at(text, @text, @stem_size) + ending, score: @score_of(path) }
}

// Each parent comes before its children, and each ending is in the text.
spec fn Cluster.is_tree(self, packed: Storage) -> Bool {
  @bound(0) == 0
    and (every path in 1..@count { @parent(path) < path })
    and every path in 0..@count {
      @bound(path) <= @bound(path + 1) and @text + @stem_size + @bound(path + 1) <= packed.text.size
    }
}

spec fn Cluster.is_best_first(self, packed: Storage) -> Bool {
  every path in 0..@count {
    every better in 0..path { @item(packed, better).comes_before(@item(packed, path)) }
  }
}

spec fn Cluster.shared(self, packed: Storage, path: Int, other: Int) -> Int {
  model.overlap(@item(packed, path).phrase, @item(packed, other).phrase)
}

// A path's parent is the best of the better phrases that share the most with it.
spec fn Cluster.branches_rightly(self, packed: Storage, path: Int) -> Bool {
  @shared(packed, path, @parent(path)) == @depth(path)
    and @key(path) == @item(packed, path).key_at(@depth(path))
    and every better in 0..path {
      @shared(packed, path, better) < @depth(path) + (if better < @parent(path) { 0 } else { 1 })
    }
}

pub spec fn Cluster.is_sound(self, packed: Storage) -> Bool {
  opaque

  @is_tree(packed)
    and @is_best_first(packed)
    and every path in 1..@count { @branches_rightly(packed, path) }
}

pub spec fn Cluster.items(self, packed: Storage) -> [Item] {
  opaque

  claim result.size == @count
  claim every path in 0..@count { result[path] == @item(packed, path) }

  range_list(0, @count).map(path => @item(packed, path))
}

// Whether a search has yet to pass a path.
spec fn Cluster.reaches(self, frontier: Frontier, path: Int) -> Bool {
  decreases max(path, 0)

  has_bit(frontier.pending, path)
    or (has_bit(frontier.deep, path) and @parent(path) < path and @reaches(frontier, @parent(path)))
}

// Whether a frontier's bits are all for paths of this cluster.
pub spec fn Cluster.fits(self, frontier: Frontier) -> Bool {
  not has_bit(frontier.deep, 0) and every path in @count..64 {
    not has_bit(frontier.pending, path) and not has_bit(frontier.deep, path)
  }
}

pub spec fn Cluster.is_whole(self, frontier: Frontier) -> Bool {
  frontier.pending == 1
    and every path in 0..64 { has_bit(frontier.deep, path) == (1 <= path < @count) }
}

pub spec fn Cluster.has_left(self, packed: Storage, frontier: Frontier, item: Item) -> Bool {
  opaque

  any path in 0..@count { @reaches(frontier, path) and @item(packed, path) == item }
}

// The item that a search would give next.
pub spec fn Cluster.head(self, packed: Storage, frontier: Frontier) -> Item {
  @item(packed, frontier.pending.trailing_zeros())
}

// How much of what was typed a path begins with.
spec fn Cluster.agreed(self, packed: Storage, path: Int, typed: [u8]) -> Int {
  model.overlap(@item(packed, path).phrase, typed)
}

// Whether a path is the best that begins with this much of what was typed.
spec fn Cluster.is_first(self, packed: Storage, path: Int, typed: [u8], size: Int) -> Bool {
  @agreed(packed, path, typed) >= size
    and every better in 0..path { @agreed(packed, better, typed) < size }
}

spec fn Cluster.is_child(self, child: Int, parent: Int, depth: Int, key: u8) -> Bool {
  1 <= child < @count and @parent(child) == parent and @depth(child) == depth and @key(child) == key
}
