// The words in which the claims state the rules of NOTES.md. Nothing here is compiled.

import ../completions { Entry }
import ../storage

// An entry, as proofs see it.
pub spec data Item { phrase: List<u8>, score: Int }

pub spec fn item_of(entry: Entry) -> Item {
  Item { phrase: entry.phrase.bytes, score: entry.score }
}

// Rule 2. UTF-8 sorts by byte as it does by code point.
pub spec fn Item.comes_before(self, other: Item) -> Bool {
  @score > other.score or (@score == other.score and @phrase < other.phrase)
}

pub spec fn outranks(a: Entry, b: Entry) -> Bool { item_of(a).comes_before(item_of(b)) }

// Where a phrase's newest search is among the recent ones, or their number if it isn't recent.
pub spec fn place(recent: [Entry], phrase: Str) -> Int {
  opaque

  claim 0 <= result <= recent.size
  claim result == recent.size or recent[result].phrase == phrase
  claim every at in 0..result { recent[at].phrase != phrase }

  recent.find_where(search => search.phrase == phrase) else recent.size
}

pub spec fn is_recent(recent: [Entry], phrase: Str) -> Bool { place(recent, phrase) < recent.size }

pub spec fn is_newest(recent: [Entry], entry: Entry) -> Bool {
  is_recent(recent, entry.phrase) and recent[place(recent, entry.phrase)] == entry
}

// Rules 2 and 5: recent searches come first, in the order given, and then the rest by rank.
pub spec fn precedes(recent: [Entry], a: Entry, b: Entry) -> Bool {
  place(recent, a.phrase) < place(recent, b.phrase)
    or (not is_recent(recent, a.phrase) and not is_recent(recent, b.phrase) and outranks(a, b))
}

pub spec fn is_ranked(page: [Entry]) -> Bool {
  every at in 0..page.size {
    every earlier in 0..at { outranks(page[earlier], page[at]) }
  }
}

// Rules 2 and 3, for a step of any search: the page was the best of what it had left, in order, and
// it now has all the rest.
pub spec fn gave(page: [Entry], had_left: fn(Entry) -> Bool, has_left: fn(Entry) -> Bool) -> Bool {
  is_ranked(page) and (every given in page { had_left(given) }) and every entry: Entry {
    has_left(entry) == (had_left(entry) and not page.has(entry))
      and (not has_left(entry) or every given in page { outranks(given, entry) })
  }
}

// How many bytes two phrases begin with in common.
pub spec fn overlap(a: [u8], b: [u8]) -> Int {
  opaque

  decreases a.size

  claim 0 <= result <= min(a.size, b.size)
  claim every at in 0..result { a[at] == b[at] }
  claim result == min(a.size, b.size) or a[result] != b[result]

  if a.size == 0 or b.size == 0 or a[0] != b[0] { 0 } else { 1 + overlap(a[1..], b[1..]) }
}

// The key of the edge on which an item would leave another at this depth.
pub spec fn Item.key_at(self, depth: Int) -> u8 { @phrase.get(depth) else storage.end_key }

// Rule 1.
pub spec fn Item.matches(self, typed: [u8]) -> Bool {
  opaque

  claim result == (overlap(@phrase, typed) == typed.size)

  typed.is_prefix_of(@phrase)
}

pub spec fn is_best_first(items: [Item]) -> Bool {
  every at in 0..items.size {
    every earlier in 0..at { items[earlier].comes_before(items[at]) }
  }
}

// What was typed goes on from this depth with just `offset` bytes of a label.
pub spec fn stops_at(label: [u8], offset: Int, typed: [u8], depth: Int) -> Bool {
  0 <= depth
    and 0 <= offset <= min(label.size, typed.size - depth)
    and (every at in 0..offset { typed[depth + at] == label[at] })
    and (offset == min(label.size, typed.size - depth) or typed[depth + offset] != label[offset])
}

// No byte is an end key, so a prefix can't be mistaken for the end of a phrase.
pub spec fn has_no_end_key(bytes: [u8]) -> Bool {
  every at in 0..bytes.size { bytes[at] != storage.end_key }
}

pub proof fn text_has_no_end_key(bytes: [u8]) {
  require is_utf8(bytes)
  decreases bytes.size

  claim has_no_end_key(bytes)

  if bytes.size > 0 { text_has_no_end_key(bytes[utf8_width(bytes[0])..]) }
}

// Of the three overlaps between three phrases, the two smallest are equal.
pub proof fn overlaps(a: [u8], b: [u8], c: [u8]) {
  claim overlap(a, b) >= min(overlap(a, c), overlap(b, c))
  claim overlap(a, c) >= min(overlap(a, b), overlap(b, c))
  claim overlap(b, c) >= min(overlap(a, b), overlap(a, c))
}
