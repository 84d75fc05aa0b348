// Suggests the best completions of what has been typed, from a list of phrases with scores.
//
//     trie = Trie.pack([Entry { phrase: "cart", score: 9 }, Entry { phrase: "car", score: 5 }])
//     var suggestions = trie.complete("ca")
//     first_page = suggestions.more(10)
//     second_page = suggestions.more(10)
//
// The time that takes depends on how many you ask for, and not on how many match.

pub module

import ./packing { Packed }
import ./paths { Phrase }
import ./search { Search }

// A phrase and how popular it is. A higher score is better.
pub data Entry { phrase: Text, score: Int }

// The failure of `Trie.pack`. Its `phrase` was listed more than once.
pub type Duplicate = packing.Duplicate

// A list of phrases, packed for searching. It never changes, and its copies share their memory.
pub type Trie {
  packed: Frozen<Packed>,
  pub readonly size: Size,  // The number of phrases.
}

// Packs entries, which can be in any order.
pub fn Trie.pack(entries: [Entry]) -> Trie fails Duplicate {
  phrases = entries.map(entry => Phrase { bytes: entry.phrase.bytes, score: entry.score })
  Trie { packed: Frozen.of(packing.pack(phrases)), size: entries.size }
}

// How many bytes the phrases and their scores take up.
pub fn Trie.packed_size(self) -> Size { @packed.bytes.size }

// Starts a list of the phrases that begin with the prefix. The highest score comes first, and ties
// are in alphabetical order, by code point.
pub fn Trie.complete(self, prefix: Str) -> Suggestions {
  Suggestions { packed: @packed, search: Search.new(@packed.value, prefix) }
}

// A list of completions, each of which is only found when it's asked for. It borrows nothing, so it
// can be kept until the user scrolls. A copy carries on from the same place by itself.
pub type Suggestions { packed: Frozen<Packed>, search: Search }

pub Suggestions is Iterator {
  // Returns the best completion that hasn't been returned yet, or none if there are no more.
  fn next(edit self) -> Entry? {
    if not @search.advance(@packed.bytes) { return none }
    found = @search.current()
    phrase = found.bytes.utf8() else panic("only text was packed")
    Entry { phrase, score: found.score }
  }
}

// Returns the next `count` completions, or fewer if the list runs out.
pub fn Suggestions.more(edit self, count: Size) -> List<Entry> {
  claim result.size <= count

  var page = List<Entry>()
  for _ in 0..count { page.push(@next() else break) }
  page
}
