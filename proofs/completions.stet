// Lemmas for the claims about a list's pages.

part of completions

proof fn skipping_leaves_a_page(
  before: Suggestions,
  after: Suggestions,
  found: [Entry],
  page: [Entry],
) {
  require before.is_past_recents(),
    identical(after, Suggestions { ..before, matches: after.matches })
  require after.matches.gave(before.matches, found)
  require page == found.filter(entry => not before.skips(entry.phrase))

  claim after.gave(before, page)
}

proof fn pages_join_up(
  before: Suggestions,
  halfway: Suggestions,
  after: Suggestions,
  first: [Entry],
  second: [Entry],
) {
  require halfway.gave(before, first), after.gave(halfway, second)

  claim after.gave(before, first + second)
}
