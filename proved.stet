// What a user of the search box relies on, proved of the calls that an app makes. Like the claims
// in completions.stet, these are about a sound trie.

import ./completions { Entry, Hidden, Matching, Trie }
import ./loose
import ./model

// Reads pages of any sizes, and then the rest of the list one at a time.
pub fn read_all(
  trie: Trie,
  prefix: Str,
  hidden: Hidden,
  recent: [Entry],
  page_sizes: [Size],
) -> List<Entry> {
  // The list has every match that isn't hidden, and nothing else.
  claim if trie.is_sound() {
    every entry: Entry {
      result.has(entry)
        == (trie.offers(entry, recent)
          and trie.matching().finds(entry.phrase, prefix)
          and not hidden.has(entry.phrase))
    }
  }

  // Nothing is shown twice. A recent search is only ever below a newer one, of another phrase. Of
  // the rest, nothing is below something with a lower score, or out of order in a tie.
  claim if trie.is_sound() {
    every at in 0..result.size {
      every above in result[..at] {
        above != result[at]
          and if model.is_recent(recent, above.phrase)
              or model.is_recent(recent, result[at].phrase) {
                model.place(recent, above.phrase) < model.place(recent, result[at].phrase)
              } else {
                above.score >= result[at].score
                  and (above.score > result[at].score or above.phrase < result[at].phrase)
              }
      }
    }
  }

  var suggestions = trie.complete(prefix, hidden, recent), shown = List<Entry>()
  spec start = suggestions
  for size in page_sizes {
    invariant if trie.is_sound() { suggestions.gave(start, shown) }

    shown.append(suggestions.more(size))
  }

  while suggestions.next() is some(entry) {
    invariant if trie.is_sound() { suggestions.gave(start, shown) }

    shown.push(entry)
  }

  shown
}

// Hiding a phrase never costs the user a longer one that begins with it.
pub fn longer_phrases_survive(trie: Trie, unwanted: Text, longer: Entry) -> Bool {
  claim if trie.is_sound()
      and trie.has(longer)
      and longer.phrase.starts_with(unwanted)
      and longer.phrase.size > unwanted.size {
    result
  }

  proof loose_finds_what_exact_does(longer.phrase, unwanted)
  read_all(trie, unwanted, Hidden.of([unwanted]), [], [10]).has(longer)
}

// Rule 7. By `read_all`, a list has just the phrases that its way of matching finds.
pub proof fn loose_finds_what_exact_does(phrase: Str, typed: Str) {
  claim if Matching.exact.finds(phrase, typed) { Matching.loose.finds(phrase, typed) }

  if phrase.starts_with(typed) { loose.a_prefix_matches(phrase.bytes, typed.bytes) }
}

pub proof fn typing_more_finds_nothing_new(phrase: Str, typed: Str, longer: Str) {
  require longer.starts_with(typed)

  claim if Matching.loose.finds(phrase, longer) { Matching.loose.finds(phrase, typed) }

  loose.less_typing_still_matches(phrase.bytes, typed.bytes, longer.bytes)
}
