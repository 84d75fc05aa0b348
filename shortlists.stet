// A shortlist has the first answers for the prefixes that end at one fork above the clusters. Those
// match the most phrases and are typed the most, and this saves them a walk of the nodes.
//
//   count  A byte: the number of phrases.
//   width  A byte: the width of a drop.
//   stem   A byte: the size of the stem.
//   rows   For each phrase, best first, a byte for the size of its ending, and then its drop from
//          the node's score.
//
// The text is a stem that all the phrases share, and then each one's ending.

import ./completions { Entry }
import ./paths { Phrase }
import ./storage { Address, Span, Storage, Subtree, Width, Writer }

// A phrase can be on the shortlist of every fork that it passes, so a long one would take up a lot
// of room. A shortlist stops at the first that's longer than this, and a deeper fork has none.
pub const longest_phrase = 255

// Appends a shortlist. The phrases are best first, and share their first `depth` bytes.
pub fn write(edit writer: Writer, best_first: [Phrase], depth: Size) -> Address {
  require not best_first.is_empty(), depth <= longest_phrase

  best = best_first[0]
  count = best_first.find_where(phrase => phrase.bytes.size > longest_phrase) else best_first.size
  stem_size = storage.whole_characters(best.bytes, depth)
  width = storage.width_of(storage.drop_between(best.score, best_first[max(count - 1, 0)].score))

  address = writer.next_address()
  writer.bytes.extend([u8(count), u8(width), u8(stem_size)])
  writer.text.extend(best.bytes[..stem_size])
  for phrase in best_first[..count] {
    writer.bytes.push(u8(phrase.bytes.size - stem_size))
    writer.put_field(storage.drop_between(best.score, phrase.score), width)
    writer.text.extend(phrase.bytes[stem_size..])
  }

  address
}

// What's left of a shortlist.
pub type Shortlist {
  next: Address,
  stem: Span,
  best_score: Int,
  width: Width,
  left: Size,
  pub readonly count: Size,
}

pub inline fn Shortlist.read(packed: Storage, subtree: Subtree) -> Shortlist {
  address = subtree.address
  header = packed.bytes[address.bytes..address.bytes + 3]
  Shortlist {
    next: Address { bytes: address.bytes + 3, text: address.text + header[2] },
    stem: Span { start: address.text, size: header[2] },
    best_score: subtree.score,
    width: header[1],
    left: header[0],
    count: header[0],
  }
}

pub inline fn Shortlist.next(edit self, packed: Storage) -> Entry? {
  if @left == 0 { return none }
  ending = Span { start: @next.text, size: packed.bytes[@next.bytes] }
  drop = packed.field(@next.bytes + 1, @width)
  @next = Address { bytes: @next.bytes + 1 + @width, text: ending.start + ending.size }
  @left -= 1
  Entry { phrase: packed.spell(@stem, ending), score: storage.score_after(@best_score, drop) }
}
