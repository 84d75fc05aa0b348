// The words in which completions.stet makes its claims. A caller's own claims can use them too.

part of completions

pub spec fn Matching.finds(self, phrase: Str, typed: Str) -> Bool {
  match self {
    :exact => phrase.starts_with(typed)
    :loose => loose.is_match(phrase.bytes, typed.bytes)
  }
}

pub spec fn Trie.matching(self) -> Matching { @index.matching() }

// Whether an entry is stored in the trie.
pub spec fn Trie.has(self, entry: Entry) -> Bool { @index.has(entry) }

// Whether an entry may be suggested. A recent phrase has only the score of its newest search.
pub spec fn Trie.offers(self, entry: Entry, recent: [Entry]) -> Bool {
  if model.is_recent(recent, entry.phrase) { model.is_newest(recent, entry) } else { @has(entry) }
}

// Whether the trie's bytes are laid out as a search expects. The claims about suggestions are about
// such a trie. That `pack` gives one, which has just its entries, is tested in soundness.tests.
pub spec fn Trie.is_sound(self) -> Bool { @index.is_sound() }

pub spec fn Suggestions.matching(self) -> Matching { @matches.matching() }

pub spec fn Suggestions.is_sound(self) -> Bool { @matches.is_sound() }

spec fn Suggestions.recent(self) -> [Entry] {
  if @recents is some(recents) { recents.entries[..] } else { [] }
}

// Whether the list puts one entry before another.
pub spec fn Suggestions.precedes(self, a: Entry, b: Entry) -> Bool {
  model.precedes(@recent(), a, b)
}

// Whether the list has yet to suggest an entry.
pub spec fn Suggestions.has_left(self, entry: Entry) -> Bool {
  not @hides(entry.phrase)
    and if model.is_recent(@recent(), entry.phrase) {
      model.is_newest(@recent(), entry) and model.place(@recent(), entry.phrase) >= @recents_passed
    } else {
      @matches.has_left(entry)
    }
}

pub spec fn Suggestions.has_ended(self) -> Bool {
  every entry: Entry { not @has_left(entry) }
}

// Rules 2, 3 and 5: the page was the first of what the list had before, in order, and the list now
// has all the rest. Unlike `model.gave`, this goes by an order that has the recent searches first.
pub spec fn Suggestions.gave(self, before: Suggestions, page: [Entry]) -> Bool {
  @is_sound()
    and @recent() == before.recent()
    and (every at in 0..page.size {
      every earlier in 0..at { before.precedes(page[earlier], page[at]) }
    })
    and (every given in page { before.has_left(given) })
    and every entry: Entry {
      @has_left(entry) == (before.has_left(entry) and not page.has(entry))
        and (not @has_left(entry) or every given in page { before.precedes(given, entry) })
    }
}

// How many of the trie's phrases a call has found, and then skipped as hidden or recent.
spec fn Suggestions.phrases_skipped(self) -> Int {
  Matches.page.calls.sum(call => (call.result else []).count(entry => @skips(entry.phrase)))
    + Matches.next.calls.count(call => call.result is some(some(entry)) and @skips(entry.phrase))
}

// Rule 6: whether a call has visited only what it takes to find this many suggestions, and the
// phrases that it skipped on the way.
spec fn Suggestions.visited_only(self, before: Suggestions, count: Int, spare: Int) -> Bool {
  @matches.visited_only(before.matches, count + before.phrases_skipped(), spare)
}
