// What a cluster's bytes mean, and what a search relies on them to say.

part of clusters

pub spec fn cluster_at(store: Storage, subtree: Subtree) -> Cluster? {
  opaque

  claim if result is some(cluster) {
    cluster.score == subtree.score
      and 1 <= storage.byte_at(store.bytes, subtree.address.bytes) <= paths.max_paths
  }

  at = subtree.address.bytes
  if at + storage.padding > store.bytes.size { return none }
  record = store.bytes[at..at + storage.padding]
  if not (1 <= record[0] <= paths.max_paths and record[1] <= 8) { return none }
  Cluster {
    record,
    text: subtree.address.text,
    score: subtree.score,
    count: record[0],
    width: record[1],
    stem_size: Int(record.load_le64(0) >> 16),
  }
}

spec fn Cluster.byte(self, column: Int, index: Int) -> u8 {
  storage.byte_at(@record, header_size + column * @count + index)
}

spec fn Cluster.parent(self, path: Int) -> Int { @byte(0, path) }

// How many bytes a path shares with its parent.
spec fn Cluster.depth(self, path: Int) -> Int { @stem_size + @byte(1, path) }

spec fn Cluster.key(self, path: Int) -> u8 { @byte(2, path) }

spec fn Cluster.bound(self, path: Int) -> Int { @byte(3, 2 * path) + 256 * @byte(3, 2 * path + 1) }

spec fn Cluster.score_of(self, path: Int) -> Int {
  decreases max(path, 0)

  if @parent(path) >= path { return @score }
  drop = storage.field_at(@record, header_size + 5 * @count + 2 + path * @width, @width)
  @score_of(@parent(path)) - drop
}

pub spec fn Cluster.item(self, store: Storage, path: Int) -> Item {
  opaque

  text = store.text.bytes
  ending =
    storage.bytes_at(text, @text + @stem_size + @bound(path), @bound(path + 1) - @bound(path))
  Item { phrase: storage.bytes_at(text, @text, @stem_size) + ending, score: @score_of(path) }
}

// Each parent comes before its children, and each ending is in the text.
spec fn Cluster.is_tree(self, store: Storage) -> Bool {
  @bound(0) == 0
    and (every path in 1..@count { @parent(path) < path })
    and every path in 0..@count {
      @bound(path) <= @bound(path + 1) and @text + @stem_size + @bound(path + 1) <= store.text.size
    }
}

spec fn Cluster.is_best_first(self, store: Storage) -> Bool {
  every path in 0..@count {
    every better in 0..path { @item(store, better).comes_before(@item(store, path)) }
  }
}

spec fn Cluster.shared(self, store: Storage, path: Int, other: Int) -> Int {
  model.overlap(@item(store, path).phrase, @item(store, other).phrase)
}

// A path's parent is the best of the better phrases that share the most with it.
spec fn Cluster.branches_rightly(self, store: Storage, path: Int) -> Bool {
  @shared(store, path, @parent(path)) == @depth(path)
    and @key(path) == @item(store, path).key_at(@depth(path))
    and every better in 0..path {
      @shared(store, path, better) < @depth(path) + (if better < @parent(path) { 0 } else { 1 })
    }
}

pub spec fn Cluster.is_sound(self, store: Storage) -> Bool {
  opaque

  @is_tree(store)
    and @is_best_first(store)
    and every path in 1..@count { @branches_rightly(store, path) }
}

pub spec fn Cluster.items(self, store: Storage) -> [Item] {
  opaque

  claim result.size == @count
  claim every path in 0..@count { result[path] == @item(store, path) }

  range_list(0, @count).map(path => @item(store, path))
}

// Whether a search has yet to pass a path.
spec fn Cluster.reaches(self, frontier: Frontier, path: Int) -> Bool {
  decreases max(path, 0)

  has_bit(frontier.pending, path)
    or (has_bit(frontier.deep, path) and @parent(path) < path and @reaches(frontier, @parent(path)))
}

// Whether a frontier's bits are all for paths of this cluster.
pub spec fn Cluster.fits(self, frontier: Frontier) -> Bool {
  not has_bit(frontier.deep, 0) and every path in @count..64 {
    not has_bit(frontier.pending, path) and not has_bit(frontier.deep, path)
  }
}

pub spec fn Cluster.is_whole(self, frontier: Frontier) -> Bool {
  frontier.pending == 1
    and every path in 0..64 { has_bit(frontier.deep, path) == (1 <= path < @count) }
}

pub spec fn Cluster.has_left(self, store: Storage, frontier: Frontier, item: Item) -> Bool {
  opaque

  any path in 0..@count { @reaches(frontier, path) and @item(store, path) == item }
}

// The item that a search would give next.
pub spec fn Cluster.head(self, store: Storage, frontier: Frontier) -> Item {
  @item(store, frontier.pending.trailing_zeros())
}

// How much of what was typed a path begins with.
spec fn Cluster.agreed(self, store: Storage, path: Int, typed: [u8]) -> Int {
  model.overlap(@item(store, path).phrase, typed)
}

// Whether a path is the best that begins with this much of what was typed.
spec fn Cluster.is_first(self, store: Storage, path: Int, typed: [u8], size: Int) -> Bool {
  @agreed(store, path, typed) >= size
    and every better in 0..path { @agreed(store, better, typed) < size }
}

spec fn Cluster.is_child(self, child: Int, parent: Int, depth: Int, key: u8) -> Bool {
  1 <= child < @count and @parent(child) == parent and @depth(child) == depth and @key(child) == key
}
