// A cluster is a subtree of up to 64 paths, packed as one record. Its paths are numbered best
// first, so a search of it needs no heap: it keeps a bit for each path that may be next, and takes
// the lowest.
//
//   count    A byte: the number of paths, which is never 0.
//   widths   A byte: the widths of a position and of a drop, in four bits each.
//   parents  A byte for each path: the number of the path that it branches off.
//   offsets  A byte for each path: how far past the stem it leaves its parent.
//   keys     A byte for each path: its next byte after that.
//   rows     For each path, the position of its ending in the cluster's text, and its drop.
//   end      The position where that text ends.
//
// The text is a stem that all the phrases share, and then each one's ending. So it begins with the
// whole of the best phrase.

import ./paths { Phrase }
import ./prefixes { Prefix }
import ./storage { Address, Span, Storage, Subtree, Width, Writer }

// Phrases can be in one cluster only if their forks are this close, which leaves an offset room
// for a character that the stem had to leave out.
pub const max_spread = 252

// Appends a cluster. The phrases are alphabetical, and `order` has their positions, best first.
pub fn write(edit writer: Writer, phrases: [Phrase], shared: [Size], order: [u64]) -> Subtree {
  var ranks = [u8(0); paths.max_paths]
  for rank, index in order { ranks[index] = u8(rank) }
  tree = paths.split(ranks[..order.size], shared)

  best = phrases[order[0]]
  stem_size = storage.whole_characters(
    best.bytes,
    shared[1..].min() else min(best.bytes.size, storage.piece_size),
  )
  var offsets = [u8(0); paths.max_paths], keys = [u8(0); paths.max_paths]
  var drops = [u64(0); paths.max_paths], largest_drop: u64 = 0, text_size = best.bytes.size
  for rank in 1..order.size {
    phrase = phrases[order[rank]]
    offsets[rank] = u8(tree.shared[rank] - stem_size)
    keys[rank] = phrase.bytes.get(tree.shared[rank]) else storage.end_key
    drops[rank] = storage.drop_between(phrases[order[tree.parents[rank]]].score, phrase.score)
    largest_drop = max(largest_drop, drops[rank])
    text_size += phrase.bytes.size - stem_size
  }

  address = writer.next_address()
  position_width = storage.width_of(u64(text_size))
  drop_width = storage.width_of(largest_drop)
  writer.bytes.push(u8(order.size))
  writer.bytes.push(u8((position_width << 4) | drop_width))
  writer.bytes.extend(tree.parents[..order.size])
  writer.bytes.extend(offsets[..order.size])
  writer.bytes.extend(keys[..order.size])
  writer.text.extend(best.bytes[..stem_size])
  for rank, index in order {
    writer.put_field(u64(writer.text.size - address.text), position_width)
    writer.put_field(drops[rank], drop_width)
    writer.text.extend(phrases[index].bytes[stem_size..])
  }

  writer.put_field(u64(text_size), position_width)
  if text_size == 0 { writer.text.push(0) }  // Even the empty phrase needs an address of its own.
  Subtree { address, score: best.score }
}

pub type Cluster { subtree: Subtree, count: u8, position_width: Width, drop_width: Width }

pub inline fn Cluster.read(packed: Storage, subtree: Subtree) -> Cluster {
  widths = Int(packed.bytes[subtree.address.bytes + 1])
  Cluster {
    subtree,
    count: packed.bytes[subtree.address.bytes],
    position_width: widths >> 4,
    drop_width: widths & 15,
  }
}

type Column = parents | offsets | keys | rows

inline fn Cluster.start_of(self, column: Column) -> Int {
  @subtree.address.bytes + 2 + Int(column) * Int(@count)
}

// A bit for each path but the root, which is set if its byte in the column passes the test.
inline fn Cluster.paths_where(self, packed: Storage, column: Column, test: fn(u8) -> Bool) -> u64 {
  low = packed.bytes_where(@start_of(column), test)
  high = packed.bytes_where(@start_of(column) + 32, test)
  ((u64(high) << 32) | u64(low)) & (u64.max_value() >> (64 - Int(@count))) & ~u64(1)
}

inline fn Cluster.row(self, path: u8) -> Int {
  @start_of(:rows) + Int(path) * (@position_width + @drop_width)
}

inline fn Cluster.position(self, packed: Storage, path: u8) -> Size {
  Int(packed.field(@row(path), @position_width))
}

// A search of a cluster. Each mask has a bit for each path.
pub type Cursor {
  cluster: Cluster,
  pending: u64,  // The paths that may be next. Their parents have been passed.
  deep: u64,     // The paths that leave their parents after the prefix ends.
}

pub inline fn Cluster.whole(self) -> Cursor {
  Cursor { cluster: self, pending: 1, deep: u64.max_value() }
}

// Follows the prefix to its best completion. Its first `depth` bytes are known to match.
pub inline fn Cluster.find(self, packed: Storage, prefix: Prefix, depth: Size) -> Cursor? {
  text = @subtree.address.text
  stem_size = @position(packed, 0)
  var path: u8 = 0, matched = depth
  loop {
    // This is where the path's phrase would start, if its stem were just before its ending.
    start = @position(packed, path) - stem_size
    size = @position(packed, path + 1) - start
    matched += prefix.agreement(matched, packed.text.bytes, text + start + matched, size - matched)
    if matched == prefix.size { break }

    offset = try u8.of(matched - stem_size)
    key = prefix.key_at(matched)
    children = @paths_where(packed, :parents, parent => parent == path)
      & @paths_where(packed, :offsets, other => other == offset)
      & @paths_where(packed, :keys, other => other == key)
    if children == 0 { return none }
    path = u8(children.trailing_zeros())
    matched += 1
  }

  // A prefix that ends within the stem matches every path.
  deep = if u8.of(max(0, matched - stem_size)) is some(offset) {
    @paths_where(packed, :offsets, other => other >= offset)
  } else {
    0
  }

  Cursor { cluster: self, pending: u64(1) << Int(path), deep }
}

pub inline fn Cursor.is_finished(self) -> Bool { @pending == 0 }

pub inline fn Cursor.text_address(self) -> Size { @cluster.subtree.address.text }

inline fn Cursor.path(self) -> u8 { u8(@pending.trailing_zeros()) }

pub inline fn Cursor.score(self, packed: Storage) -> Int {
  var path = @path(), drop: u64 = 0
  while path != 0 {
    drop += packed.field(@cluster.row(path) + @cluster.position_width, @cluster.drop_width)
    path = packed.bytes[@cluster.start_of(:parents) + Int(path)]
  }

  storage.score_after(@cluster.subtree.score, drop)
}

pub inline fn Cursor.phrase(self, packed: Storage) -> Text {
  text = @cluster.subtree.address.text
  start = @cluster.position(packed, @path())
  ending = Span { start: text + start, size: @cluster.position(packed, @path() + 1) - start }
  packed.spell(Span { start: text, size: @cluster.position(packed, 0) }, ending)
}

// Moves past the best phrase that's left, whose children may now be next.
pub inline fn Cursor.advance(edit self, packed: Storage) {
  path = @path()
  children = @cluster.paths_where(packed, :parents, parent => parent == path)
  @pending = (@pending & (@pending - 1)) | (children & @deep)
}
