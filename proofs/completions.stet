// A lemma for the claims about a list's pages.

part of completions

proof fn skipping_leaves_a_page(
  before: Suggestions,
  after: Suggestions,
  found: [Entry],
  page: [Entry],
) {
  require before.is_past_recents(),
    identical(after, Suggestions { ..before, matches: after.matches })
  require after.matches.gave(before.matches, found)
  require page == found.filter(entry => not before.skips(entry.phrase))

  claim after.gave(before, page)
}
