// Suggests the best completions of what has been typed, from a list of phrases with scores.
//
//     trie = Trie.pack([Entry { phrase: "cart", score: 9 }, Entry { phrase: "car", score: 5 }])
//     var suggestions = trie.complete("ca")
//     first_page = suggestions.more(10)
//     second_page = suggestions.more(10)
//
// The time that takes depends on how many you ask for, and not on how many match.

pub module

import ./packing { Packed }
import ./search { Search }
import ./sieves { Sieve }
import ./sorting

// A phrase and how popular it is. A higher score is better.
pub data Entry { phrase: Text, score: Int }

// The failure of `Trie.pack`. Its `phrase` was listed more than once.
pub type Duplicate = sorting.Duplicate

// A list of phrases, packed for searching. It never changes, and its copies share their memory.
pub type Trie {
  packed: Frozen<Packed>,
  pub readonly size: Size,  // The number of phrases.
}

// Packs entries, which can be in any order.
pub fn Trie.pack(entries: [Entry]) -> Trie fails Duplicate {
  Trie { packed: Frozen.of(packing.pack(entries)), size: entries.size }
}

// How many bytes the phrases and their scores take up.
pub fn Trie.packed_size(self) -> Size { @packed.size_in_bytes() }

// Phrases that a caller doesn't want suggested. Each hides only itself, and needn't be in the trie.
// Copies share their memory until one changes, so a large set costs nothing to pass to `complete`.
pub type Hidden { phrases: Frozen<Sieve> }

pub fn Hidden.of(phrases: [Text]) -> Hidden {
  claim every phrase: Text { result.has(phrase) == phrases.has(phrase) }

  Hidden { phrases: Frozen.of(Sieve.of(phrases)) }
}

pub inline fn Hidden.has(self, phrase: Str) -> Bool { @phrases.value.has(phrase) }

pub fn Hidden.add(edit self, phrase: Str) {
  claim every other: Text { @has(other) == (other == phrase or (old self).has(other)) }

  @phrases.edit_value(phrases => phrases.add(phrase))
}

pub fn Hidden.remove(edit self, phrase: Str) {
  claim every other: Text { @has(other) == (other != phrase and (old self).has(other)) }

  @phrases.edit_value(phrases => phrases.remove(phrase))
}

// Starts a list of the phrases that begin with the prefix. The highest score comes first, and ties
// are in alphabetical order, by code point. The list skips the phrases that are hidden now, and a
// later change to `hidden` only affects later lists.
pub fn Trie.complete(self, prefix: Str, take hidden: Hidden? = none) -> Suggestions {
  claim every phrase: Text {
    result.hides(phrase) == (old hidden is some(set) and set.has(phrase))
  }

  claim search.phrases_visited() == 0

  Suggestions { packed: @packed, search: Search.new(@packed.value, prefix), hidden }
}

// A list of completions, each of which is only found when it's asked for. It borrows nothing, so it
// can be kept until the user scrolls. A copy carries on from the same place by itself.
pub type Suggestions { packed: Frozen<Packed>, search: Search, hidden: Hidden? }

fn Suggestions.hides(self, phrase: Str) -> Bool { @hidden is some(hidden) and hidden.has(phrase) }

// How many hidden phrases the search has come up with in a call, on pages and one at a time.
spec fn Suggestions.hidden_met(self) -> Int {
  Search.page.calls.sum(call => (call.result else []).count(entry => @hides(entry.phrase)))
    + Suggestions.hides.calls.count(call => call.result == true)
}

pub Suggestions is Iterator {
  // Returns the best completion that hasn't been returned yet, or none if there are no more.
  fn next(edit self) -> Entry? {
    claim if result is some(entry) { not @hides(entry.phrase) }
    claim identical(@hidden, old @hidden)
    claim if succeeds {
      search.phrases_visited() + @search.revisits_left()
        <= 1 + (old self).hidden_met() + (old @search).revisits_left()
    }

    // The search knows nothing of what's hidden, so it still goes on to the longer phrases.
    while @search.next(@packed.value) is some(entry) {
      invariant search.phrases_visited() + @search.revisits_left()
        <= (old self).hidden_met() + (old @search).revisits_left()

      if not @hides(entry.phrase) { return entry }
    }

    none
  }
}

// Returns the next `count` completions, or fewer if the list runs out.
pub fn Suggestions.more(edit self, count: Size) -> List<Entry> {
  claim result.size <= count
  claim every entry in result { not @hides(entry.phrase) }
  claim identical(@hidden, old @hidden)
  claim if succeeds {
    search.phrases_visited() <= count + (old self).hidden_met() + search.most_revisited
  }

  var page = @search.page(@packed.value, count)
  if @hidden is none or not page.any(entry => @hides(entry.phrase)) { return page }

  spec found = page
  page.retain(entry => not @hides(entry.phrase))
  prove found.size == page.size + found.count(entry => (old self).hides(entry.phrase))
  prove search.phrases_visited() + @search.revisits_left() <= found.size + search.most_revisited
  prove Search.page.calls.size == 1
  prove Search.page.calls[0].result == found
  prove (old self).hidden_met() >= found.count(entry => (old self).hides(entry.phrase))
  prove search.phrases_visited() + @search.revisits_left()
    <= page.size + (old self).hidden_met() + search.most_revisited
  while page.size < count {
    invariant search.phrases_visited() + @search.revisits_left()
      <= page.size + (old self).hidden_met() + search.most_revisited

    page.push(@next() else break)
  }

  page
}
