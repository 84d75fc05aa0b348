// The words in which the claims state the rules of NOTES.md. Nothing here is compiled.

import ./completions { Entry }

// An entry, as proofs see it.
pub spec data Item { phrase: List<u8>, score: Int }

pub spec fn item_of(entry: Entry) -> Item {
  Item { phrase: entry.phrase.bytes, score: entry.score }
}

// Rule 2. UTF-8 sorts by byte as it does by code point.
pub spec fn Item.comes_before(self, other: Item) -> Bool {
  @score > other.score or (@score == other.score and @phrase < other.phrase)
}
