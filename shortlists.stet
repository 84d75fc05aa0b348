// A shortlist has the first answers for the prefixes that end at one fork above the clusters. Those
// match the most phrases and are typed the most, and this saves them a walk of the nodes.
//
//   marker  A byte that says it's a shortlist.
//   count   A byte: the number of phrases.
//   width   A byte: the width of a drop.
//   depth   A byte: the size of the fork's prefix.
//   rows    For each phrase, best first, a byte for its size, and then its drop from the first.
//
// The text is the phrases, whole. Even if there are none, it begins with the fork's prefix.

part specs/shortlists

import ./completions { Entry }
import ./paths { Phrase }
import ./specs/model { Item }
import ./storage { Address, Span, Storage, Subtree, Width, Writer }

// A phrase can be on the shortlist of every fork that it passes, so a long one would take up a lot
// of room. A shortlist stops at the first that's longer than this, and a deeper fork has none.
pub const longest_phrase = 255

// Forks can nest as deeply as there are phrases, and each could repeat the same ones. So a phrase
// pays for this many rows of its own size, and a shortlist stops when the phrases under it can't
// pay for more. A walk finds the rest.
const rows_per_phrase = 2

// The most bytes that a phrase's row and text can take up.
inline fn cost_of(phrase: Phrase) -> Size { 9 + phrase.bytes.size }

// How many bytes these phrases give to the shortlists of the forks above them.
pub fn allowance_of(phrases: [Phrase]) -> Size {
  rows_per_phrase * phrases.sum(phrase => cost_of(phrase))
}

// Appends a shortlist, and takes its rows out of the allowance. The phrases are best first, and
// share their first `depth` bytes.
pub fn write(
  edit writer: Writer,
  best_first: [Phrase],
  depth: Size,
  edit allowance: Size,
) -> Address {
  require not best_first.is_empty(), depth <= longest_phrase

  var count = 0
  for phrase in best_first {
    if phrase.bytes.size > longest_phrase or cost_of(phrase) > allowance { break }
    allowance -= cost_of(phrase)
    count += 1
  }

  best = best_first[0]
  width = storage.width_of(storage.drop_between(best.score, best_first[max(count - 1, 0)].score))

  address = writer.next_address()
  writer.bytes.extend([storage.shortlist_marker, u8(count), u8(width), u8(depth)])
  for phrase in best_first[..count] {
    writer.bytes.push(u8(phrase.bytes.size))
    writer.put_field(storage.drop_between(best.score, phrase.score), width)
    writer.text.extend(phrase.bytes)
  }

  if count == 0 {
    // A character has at most four bytes, so this takes in one that the fork cuts in two.
    size = storage.whole_characters(best.bytes, min(depth + 3, best.bytes.size))
    writer.text.extend(best.bytes[..size])
  }

  address
}

// What's left of a shortlist.
pub type Shortlist {
  pub readonly subtree: Subtree,
  row: Int,
  text: Int,
  pub readonly left: u8,
  width: Width,
}

pub inline fn Shortlist.read(store: Storage, subtree: Subtree) -> Shortlist {
  claim result.subtree == subtree and result.rows_left(store) == rows_at(store, subtree)

  Address { bytes, text } = subtree.address
  header = store.bytes[bytes..bytes + 4]
  Shortlist { subtree, row: bytes + 4, text, left: header[1], width: header[2] }
}

pub fn Shortlist.count(self, store: Storage) -> Size {
  claim result == rows_at(store, @subtree).size

  store.bytes[@subtree.address.bytes + 1]
}

pub fn Shortlist.prefix(self, store: Storage) -> [u8] {
  from store

  claim result == prefix_at(store, @subtree) and model.has_no_end_key(result)

  proof model.text_has_no_end_key(store.text.bytes)
  store.text.bytes[@subtree.address.text..][..store.bytes[@subtree.address.bytes + 3]]
}

pub inline fn Shortlist.next(edit self, store: Storage) -> Entry {
  require @left > 0

  claim (old self).rows_left(store) == [model.item_of(result)] + @rows_left(store)
  claim @subtree == old @subtree

  row = store.bytes[@row..@row + 9]
  phrase = Span { start: @text, size: row[0] }
  @row += 1 + @width
  @text += phrase.size
  @left -= 1
  Entry {
    phrase: store.copy_out(phrase),
    score: storage.score_after(@subtree.score, storage.field(row, 1, @width)),
  }
}
