// What a user of the search box relies on, proved of the calls that an app makes. Like the claims
// in completions.stet, these are about a sound trie.

import ../completions { Entry, Hidden, Matching, Trie }
import ../loose
import ../specs/model

// Reads pages of any sizes, and then the rest of the list one at a time.
pub fn read_all(
  trie: Trie,
  prefix: Str,
  hidden: Hidden,
  recent: [Entry],
  page_sizes: [Size],
) -> List<Entry> {
  // The list has every match that isn't hidden, and nothing else.
  claim if trie.is_sound() {
    every entry: Entry {
      result.has(entry)
        == (trie.offers(entry, recent)
          and trie.matching().finds(entry.phrase, prefix)
          and not hidden.has(entry.phrase))
    }
  }

  // Nothing is shown twice. A recent search is only ever below a newer one, of another phrase. Of
  // the rest, nothing is below something with a lower score, or out of order in a tie.
  claim if trie.is_sound() {
    every at in 0..result.size {
      every above in result[..at] {
        above != result[at]
          and if model.is_recent(recent, above.phrase)
              or model.is_recent(recent, result[at].phrase) {
                model.place(recent, above.phrase) < model.place(recent, result[at].phrase)
              } else {
                above.score >= result[at].score
                  and (above.score > result[at].score or above.phrase < result[at].phrase)
              }
      }
    }
  }

  var suggestions = trie.complete(prefix, hidden, recent), shown = List<Entry>()
  spec start = suggestions
  for size in page_sizes {
    invariant if trie.is_sound() { suggestions.gave(start, shown) }

    shown.append(suggestions.more(size))
  }

  while suggestions.next() is some(entry) {
    invariant if trie.is_sound() { suggestions.gave(start, shown) }

    shown.push(entry)
  }

  shown
}

// Hiding a phrase never costs the user a longer one that begins with it.
pub fn longer_phrases_survive(trie: Trie, unwanted: Text, longer: Entry) -> Bool {
  claim if trie.is_sound()
      and trie.has(longer)
      and longer.phrase.starts_with(unwanted)
      and longer.phrase.size > unwanted.size {
    result
  }

  proof loose_finds_what_exact_does(longer.phrase, unwanted)
  read_all(trie, unwanted, Hidden.of([unwanted]), [], [10]).has(longer)
}

// Rule 7: a phrase, packed or recent, doesn't vanish when a keyboard adds a space after it.
pub fn finished_phrases_survive(trie: Trie, entry: Entry, hidden: Hidden, recent: [Entry]) -> Bool {
  claim if trie.is_sound()
      and trie.matching() == :loose
      and trie.offers(entry, recent)
      and not hidden.has(entry.phrase) {
    result
  }

  // What's typed is just what the phrase is taken to be, so it matches at its first word.
  proof loose.a_prefix_matches(entry.phrase.bytes, entry.phrase.bytes + [' '])
  read_all(trie, entry.phrase + " ", hidden, recent, [10]).has(entry)
}

spec fn was_searched(recent: [Entry], entry: Entry) -> Bool {
  any search in recent { search.phrase == entry.phrase }
}

spec fn others(list: [Entry], recent: [Entry]) -> [Entry] {
  list.filter(entry => not was_searched(recent, entry))
}

// Compares what a user sees with what they would have seen without their recent searches.
pub fn recent_searches_do_no_harm(
  trie: Trie,
  prefix: Str,
  hidden: Hidden,
  recent: [Entry],
) -> (List<Entry>, List<Entry>) {
  spec shown = result.0
  spec usual = result.1

  // Rule 5: a recent search has to match, and has only recent ones above it.
  claim if trie.is_sound() {
    every at in 0..shown.size {
      if was_searched(recent, shown[at]) {
        trie.matching().finds(shown[at].phrase, prefix)
          and every above in shown[..at] { was_searched(recent, above) }
      }
    }
  }

  // Rule 5: no phrase is lost, and the other suggestions are just the same, in the same order.
  claim if trie.is_sound() {
    every entry in usual {
      any other in shown { other.phrase == entry.phrase }
    }
  }

  claim if trie.is_sound() { others(shown, recent) == others(usual, recent) }

  with_recent = read_all(trie, prefix, hidden, recent, [])
  without = read_all(trie, prefix, hidden, [], [])
  proof if trie.is_sound() {
    others_are_ranked(with_recent, recent)
    others_are_ranked(without, recent)
    same_members_sorted(
      others(with_recent, recent),
      others(without, recent),
      (a, b) => model.outranks(a, b),
    )
  }

  (with_recent, without)
}

proof fn others_are_ranked(list: [Entry], recent: [Entry]) {
  require every at in 0..list.size {
    every earlier in 0..at {
      was_searched(recent, list[earlier])
        or was_searched(recent, list[at])
        or model.outranks(list[earlier], list[at])
    }
  }

  decreases list.size

  claim model.is_ranked(others(list, recent))

  if list.size > 0 { others_are_ranked(list[..list.size - 1], recent) }
}

// Rule 7. By `read_all`, a list has just the phrases that its way of matching finds.
pub proof fn loose_finds_what_exact_does(phrase: Str, typed: Str) {
  claim if Matching.exact.finds(phrase, typed) { Matching.loose.finds(phrase, typed) }

  if phrase.starts_with(typed) { loose.a_prefix_matches(phrase.bytes, typed.bytes) }
}

pub proof fn typing_more_finds_nothing_new(phrase: Str, typed: Str, longer: Str) {
  require longer.starts_with(typed)

  claim if Matching.loose.finds(phrase, longer) { Matching.loose.finds(phrase, typed) }

  loose.less_typing_still_matches(phrase.bytes, typed.bytes, longer.bytes)
}
