// What a user of the search box relies on, proved of the calls that an app makes. Like the claims
// in completions.stet, these are about a sound trie.

import ./completions { Entry, Hidden, Trie }

// Reads pages of any sizes, and then the rest of the list one at a time.
pub fn read_all(trie: Trie, prefix: Str, hidden: Hidden, page_sizes: [Size]) -> List<Entry> {
  // The list has every match that isn't hidden, and nothing else.
  claim if trie.is_sound() {
    every entry: Entry {
      result.has(entry)
        == (trie.has(entry) and entry.phrase.starts_with(prefix) and not hidden.has(entry.phrase))
    }
  }

  // Nothing is shown twice, or below something with a lower score, or out of order in a tie.
  claim if trie.is_sound() {
    every at in 0..result.size {
      every above in result[..at] {
        above != result[at]
          and above.score >= result[at].score
          and (above.score > result[at].score or above.phrase < result[at].phrase)
      }
    }
  }

  var suggestions = trie.complete(prefix, hidden), shown = List<Entry>()
  spec start = suggestions
  for size in page_sizes {
    invariant if trie.is_sound() { suggestions.gave(start, shown) }

    shown.append(suggestions.more(size))
  }

  while suggestions.next() is some(entry) {
    invariant if trie.is_sound() { suggestions.gave(start, shown) }

    shown.push(entry)
  }

  shown
}

// Hiding a phrase never costs the user a longer one that begins with it.
pub fn longer_phrases_survive(trie: Trie, unwanted: Text, longer: Entry) -> Bool {
  claim if trie.is_sound()
      and trie.has(longer)
      and longer.phrase.starts_with(unwanted)
      and longer.phrase.size > unwanted.size {
    result
  }

  read_all(trie, unwanted, Hidden.of([unwanted]), [10]).has(longer)
}
