// A set of phrases that's quick to say no. Nearly every suggestion isn't hidden, and a glance at a
// few of its bytes usually shows that, for far less than it costs to hash it.

import bitset { BitSet }

// A removed phrase leaves its mark, which another may share. A spare mark only costs a lookup.
pub type Sieve { phrases: Set<Text>, marks: BitSet }
  claim every phrase: Text { not @phrases.has(phrase) or @marks.has(mark_of(phrase)) }

const mark_bits = 12

// Suggestions begin alike, so this samples the rest of the phrase.
inline fn mark_of(phrase: Str) -> Size {
  size = phrase.size
  if size == 0 { return 0 }
  sample = u64(phrase[size - 1])
    | (u64(phrase[size * 3 / 4]) << 8)
    | (u64(phrase[size / 2]) << 16)
    | (u64(phrase[size / 4]) << 24)
    | (u64(size & 0xff) << 32)
  Int((sample *% 0x9e37_79b9_7f4a_7c15) >> (64 - mark_bits))
}

pub fn Sieve.of(phrases: [Text]) -> Sieve {
  claim every phrase: Text { result.has(phrase) == phrases.has(phrase) }

  var marks = BitSet.of_words(List.filled((1 << mark_bits) / 64, 0))
  for phrase in phrases { marks.add(mark_of(phrase)) }
  Sieve { phrases: Set.of(phrases), marks }
}

pub inline fn Sieve.has(self, phrase: Str) -> Bool {
  @marks.has(mark_of(phrase)) and @phrases.has(phrase)
}

pub fn Sieve.add(edit self, phrase: Str) {
  claim every other: Text { @has(other) == (other == phrase or (old self).has(other)) }

  @marks.add(mark_of(phrase))
  @phrases.add(phrase)
}

pub fn Sieve.remove(edit self, phrase: Str) {
  claim every other: Text { @has(other) == (other != phrase and (old self).has(other)) }

  @phrases.swap_remove(phrase)
}
