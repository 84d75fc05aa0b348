// A cluster is a subtree of up to 64 paths, packed as one record. Its paths are numbered best
// first, so a search of it needs no heap: it keeps a bit for each path that may be next, and takes
// the lowest.
//
//   count    A byte: the number of paths, which is never 0.
//   width    A byte: the width of a drop.
//   stem     Six bytes: the size of the stem, which all the phrases begin with.
//   parents  A byte for each path: the number of the path that it branches off.
//   offsets  A byte for each path: how far past the stem it leaves its parent.
//   keys     A byte for each path: its next byte after that.
//   bounds   Two bytes for each path, and two more: where its ending starts, and the last one ends.
//   drops    For each path, how far its score is below its parent's.
//
// The text is the stem, and then each phrase's ending. So it begins with the whole of the best.

part specs/clusters, proofs/clusters

import masks
import ./completions { Entry }
import ./paths { Phrase }
import ./prefixes { Prefix }
import ./specs/model { Item }
import ./storage { Address, Span, Storage, Subtree, Width, Writer }

const header_size = 8

// Whether phrases of these sizes can be a cluster, if these are the depths of its first and last
// forks. The stem may have to stop three bytes before the first, so as not to cut a character.
pub inline fn has_room(count: Size, total_size: Int, shallowest: Size, deepest: Size) -> Bool {
  // Wherever the stem stops, an offset fits in its byte, and the end of the last ending in its two.
  claim every cut in 0..=3 {
    if result {
      deepest - (shallowest - cut) <= u8.max_value()
        and total_size - count * (shallowest - cut) <= u16.max_value()
    }
  }

  stem_size = shallowest - 3
  deepest - stem_size <= 0xff and total_size - count * stem_size <= 0xffff
}

// Appends a cluster. The phrases are alphabetical, and `order` has their positions, best first.
pub fn write(edit writer: Writer, phrases: [Phrase], shared: [Size], order: [u64]) -> Subtree {
  var ranks = [u8(0); paths.max_paths]
  for rank, index in order { ranks[index] = u8(rank) }
  tree = paths.split(ranks[..order.size], shared)

  best = phrases[order[0]]
  stem_size = stem_size_of(best.bytes, shared)
  var offsets = [u8(0); paths.max_paths], keys = [u8(0); paths.max_paths]
  var drops = [u64(0); paths.max_paths], largest_drop: u64 = 0
  for rank in 1..order.size {
    phrase = phrases[order[rank]]
    offsets[rank] = u8(tree.shared[rank] - stem_size)
    keys[rank] = phrase.bytes.get(tree.shared[rank]) else storage.end_key
    drops[rank] = storage.drop_between(phrases[order[tree.parents[rank]]].score, phrase.score)
    largest_drop = max(largest_drop, drops[rank])
  }

  address = writer.next_address()
  width = storage.width_of(largest_drop)
  writer.bytes.put_le64((u64(stem_size) << 16) | (u64(width) << 8) | u64(order.size))
  writer.bytes.extend(tree.parents[..order.size])
  writer.bytes.extend(offsets[..order.size])
  writer.bytes.extend(keys[..order.size])
  writer.bytes.put_le16(0)
  writer.text.extend(best.bytes[..stem_size])
  for index in order {
    writer.text.extend(phrases[index].bytes[stem_size..])
    writer.bytes.put_le16(u16(writer.text.size - address.text - stem_size))
  }

  for drop in drops[..order.size] { writer.put_field(drop, width) }

  // Even the empty phrase needs a text address of its own.
  if writer.text.size == address.text { writer.text.push(0) }
  Subtree { address, score: best.score }
}

fn stem_size_of(best: [u8], shared: [Size]) -> Size {
  // A phrase that's alone can be cut anywhere, and is copied fastest as two pieces.
  alone = if best.size > 2 * storage.piece_size {
    best.size
  } else {
    min(best.size, storage.piece_size)
  }

  storage.whole_characters(best, shared[1..].min() else alone)
}

type Count = Int where 1 <= it <= paths.max_paths
type Path = Int where 0 <= it < paths.max_paths

// The record is a window of a fixed size, so that it only has to be checked against the bytes once.
pub type Cluster {
  record: [u8],
  text: Size,
  score: Int,
  count: Count,
  width: Width,
  stem_size: Int where 0 <= it < 1 << 48,
} where record.size == storage.padding

pub inline fn Cluster.read(store: Storage, subtree: Subtree) -> Cluster {
  from store

  claim identical(cluster_at(store, subtree), some(result))

  record = store.bytes[subtree.address.bytes..subtree.address.bytes + storage.padding]
  Cluster {
    record,
    text: subtree.address.text,
    score: subtree.score,
    count: record[0],
    width: record[1],
    stem_size: Int(record.load_le64(0) >> 16),
  }
}

type Column = parents | offsets | keys | bounds

inline fn Cluster.start_of(self, column: Column) -> Int { header_size + Int(column) * @count }

// A bit for each path, which is set if its byte in the column passes the test. The bits past the
// last path mean nothing.
inline fn Cluster.paths_where(self, column: Column, test: fn(u8) -> Bool) -> u64 {
  claim every path in 0..64 { has_bit(result, path) == test(@byte(Int(column), path)) }

  low = storage.bytes_where(@record, @start_of(column), test)
  high = storage.bytes_where(@record, @start_of(column) + 32, test)
  (u64(high) << 32) | u64(low)
}

// A bit for each path but the root.
inline fn Cluster.branches(self) -> u64 {
  claim every path in 0..64 { has_bit(result, path) == (1 <= path < @count) }

  (u64.max_value() >> (64 - @count)) & ~u64(1)
}

inline fn Cluster.ending(self, path: Path) -> Span {
  claim result.start == @text + @stem_size + @bound(path)
  claim result.size == @bound(path + 1) - @bound(path)

  at = @start_of(:bounds) + 2 * path
  start = Int(@record.load_le16(at))
  Span { start: @text + @stem_size + start, size: Int(@record.load_le16(at + 2)) - start }
}

// A search of a cluster. Each mask has a bit for each path.
pub data Frontier {
  pending: u64,  // The paths that may be next. Their parents have been passed.
  deep: u64,     // The paths that leave their parents after the prefix ends.
}

pub inline fn Frontier.is_empty(self) -> Bool { @pending == 0 }

inline fn Frontier.best(self) -> Path { @pending.trailing_zeros() }

pub inline fn Cluster.whole(self) -> Frontier {
  claim @is_whole(result)

  Frontier { pending: 1, deep: @branches() }
}

// Follows the prefix to its best completion. Its first `depth` bytes are known to match.
pub inline fn Cluster.find(self, store: Storage, prefix: Prefix, depth: Size) -> Frontier? {
  spec typed = prefix.typed()
  spec is_sound =
    @is_sound(store) and model.has_no_end_key(typed) and @agreed(store, 0, typed) >= depth
  claim if is_sound and result is some(frontier) { @fits(frontier) }
  claim if is_sound {
    every item: Item {
      (result is some(frontier) and @has_left(store, frontier, item))
        == (@items(store).has(item) and item.matches(typed))
    }
  }

  var path: Path = 0, matched = depth
  loop {
    invariant if is_sound {
      path < @count
        and (path == 0 or matched >= @stem_size)
        and @is_first(store, path, typed, matched)
    }

    proof if is_sound {
      phrase_is_in_the_text(self, store, path)
      model.text_has_no_end_key(store.text.bytes)
    }

    // Only the root's stem is just before its ending, but the others are past theirs by now.
    ending = @ending(path)
    skipped = matched - @stem_size
    matched += prefix.agreement(
      matched,
      store.text.bytes,
      ending.start + skipped,
      ending.size - skipped,
    )
    if matched == prefix.size { break }

    proof if is_sound { only_a_child_goes_on(self, store, typed, path, matched) }
    offset = try u8.of(matched - @stem_size)
    (parent, key) = (u8(path), prefix.key_at(matched))
    children = @paths_where(:parents, other => other == parent)
      & @paths_where(:offsets, other => other == offset)
      & @paths_where(:keys, other => other == key)
      & @branches()
    if children == 0 { return none }
    path = children.trailing_zeros()
    matched += 1
  }

  // A prefix that ends within the stem matches every path.
  deep = if u8.of(max(0, matched - @stem_size)) is some(offset) {
    @paths_where(:offsets, other => other >= offset) & @branches()
  } else {
    0
  }

  found = Frontier { pending: u64(1) << path, deep }
  proof if is_sound { the_matches_are_reached(self, store, typed, path, found) }
  found
}

// The score of the best phrase that's left.
pub inline fn Cluster.best_score(self, frontier: Frontier) -> Int {
  claim every store: Storage {
    if @is_sound(store) and @fits(frontier) { result == @head(store, frontier).score }
  }

  drops = @start_of(:bounds) + 2 * @count + 2
  var path = frontier.best(), drop: u64 = 0
  while path != 0 {
    invariant if frontier.best() < @count and every child in 1..@count { @parent(child) < child } {
      path < @count and @score_of(frontier.best()) == @score_of(path) - drop
    }

    drop += storage.field(@record, drops + path * @width, @width)
    path = @record[@start_of(:parents) + path]
  }

  storage.score_after(@score, drop)
}

pub inline fn Cluster.best_phrase(self, store: Storage, frontier: Frontier) -> Text {
  claim if @is_sound(store) and @fits(frontier) { result.bytes == @head(store, frontier).phrase }

  store.spell(Span { start: @text, size: @stem_size }, @ending(frontier.best()))
}

// Moves past the best phrase that's left, whose children may now be next.
pub inline fn Cluster.advance(self, edit frontier: Frontier) {
  claim every store: Storage {
    if @is_sound(store) and @fits(old frontier) {
      @fits(frontier) and every item: Item {
        @has_left(store, frontier, item)
          == (@has_left(store, old frontier, item) and item != @head(store, old frontier))
      }
    }
  } by {
    only_the_head_is_passed(self, store, old frontier, frontier)
  }

  parent = u8(frontier.best())
  children = @paths_where(:parents, other => other == parent) & frontier.deep
  frontier.pending = masks.clear_first_set_bit(frontier.pending) | children
}

pub inline fn Cluster.next(self, store: Storage, edit frontier: Frontier) -> Entry {
  claim if @is_sound(store) and @fits(old frontier) {
    @fits(frontier) and model.item_of(result) == @head(store, old frontier) and every item: Item {
      @has_left(store, frontier, item)
        == (@has_left(store, old frontier, item) and item != model.item_of(result))
    }
  }

  current = frontier
  @advance(edit frontier)
  score = @best_score(current)
  Entry { phrase: @best_phrase(store, current), score }
}
