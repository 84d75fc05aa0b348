// The inner workings of a list. It has two sources, which it reads in turn: the recent searches
// that match, and then the trie's packed phrases.

part of completions

fn Suggestions.hides(self, phrase: Str) -> Bool { @hidden is some(hidden) and hidden.has(phrase) }

// Whether to leave out a packed phrase. One that's recent has had its turn already.
inline fn Suggestions.skips(self, phrase: Str) -> Bool {
  @hides(phrase) or (@recents is some(recents) and recents.has(phrase))
}

inline fn Suggestions.is_past_recents(self) -> Bool {
  if @recents is some(recents) { @recents_passed >= recents.entries.size } else { true }
}

inline fn Suggestions.next_recent(edit self) -> Entry? {
  claim identical(self, Suggestions { ..old self, recents_passed: @recents_passed })
  claim if (old self).is_sound() and result is some(entry) { @gave(old self, [entry]) }
  claim if result is some(entry) { not @hides(entry.phrase) }
  claim if result is none {
    @is_past_recents() and every entry: Entry { @has_left(entry) == (old self).has_left(entry) }
  }

  while @recents is some(recents) and @recents_passed < recents.entries.size {
    invariant every entry: Entry { @has_left(entry) == (old self).has_left(entry) }

    entry = copy recents.entries[@recents_passed]
    @recents_passed += 1
    if not @hides(entry.phrase) { return entry }
  }

  none
}

inline fn Suggestions.recent_page(edit self, count: Size) -> List<Entry> {
  claim identical(self, Suggestions { ..old self, recents_passed: @recents_passed })
  claim if (old self).is_sound() { @gave(old self, result) }
  claim every entry in result { not @hides(entry.phrase) }
  claim result.size == count or (result.size < count and @is_past_recents())

  var page = List<Entry>()
  while page.size < count { page.push(@next_recent() else break) }
  page
}

inline fn Suggestions.next_packed(edit self) -> Entry? {
  spec is_ready = (old self).is_sound() and (old self).is_past_recents()
  claim identical(self, Suggestions { ..old self, matches: @matches })
  claim if (old self).is_sound() { @is_sound() }
  claim if is_ready and result is some(entry) { @gave(old self, [entry]) }
  claim if is_ready and result is none { @gave(old self, []) and @has_ended() }
  claim if result is some(entry) { not @hides(entry.phrase) }
  claim if succeeds { @visited_only(old self, 1, spare: 0) }

  // The search knows nothing of what's hidden, so it still goes on to the longer phrases.
  while @matches.next() is some(entry) {
    invariant @visited_only(old self, 0, spare: 0)
    invariant if (old self).is_sound() { @is_sound() }

    // Passing a phrase that's skipped takes nothing from the list.
    invariant if is_ready {
      every other: Entry { @has_left(other) == (old self).has_left(other) }
    }

    if not @skips(entry.phrase) { return entry }
  }

  none
}

// Takes a whole page from the search, which is quicker than a phrase at a time, and then makes up
// for those that are skipped.
inline fn Suggestions.packed_page(edit self, count: Size) -> List<Entry> {
  spec is_ready = (old self).is_sound() and (old self).is_past_recents()
  claim identical(self, Suggestions { ..old self, matches: @matches })
  claim if (old self).is_sound() { @is_sound() }
  claim if is_ready {
    @gave(old self, result) and (result.size == count or @has_ended())
  }

  claim result.size <= count
  claim every entry in result { not @hides(entry.phrase) }
  claim if succeeds { @visited_only(old self, count, spare: 1) }

  var page = @matches.page(count)
  if @hidden is none and @recents is none { return page }

  // Each phrase that's dropped from the page is one of those that `phrases_skipped` counts.
  spec found = page
  full_size = page.size
  page.retain(entry => not @skips(entry.phrase))
  prove found.size == page.size + found.count(entry => (old self).skips(entry.phrase))
  proof if is_ready { skipping_leaves_a_page(old self, self, found, page) }

  while page.size < full_size {
    invariant @visited_only(old self, page.size, spare: 1)
    invariant if (old self).is_sound() { @is_sound() }

    page.push(@next_packed() else break)
  }

  page
}
