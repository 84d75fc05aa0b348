// The recent searches that match what was typed. Nothing here knows what's hidden.

import ./completions { Entry, Matching }
import ./loose
import ./plain

// The entries are newest first, and each phrase has only its newest.
pub type Recents { pub readonly entries: List<Entry>, phrases: Set<Text> }

pub fn Recents.find(searches: [Entry], matching: Matching, typed: Str) -> Frozen<Recents>? {
  wanted = if matching == :loose { plain.form_of(typed) } else { "" }
  var entries = List<Entry>(), phrases = Set<Text>()
  for search in searches {
    is_match = match matching {
      :exact => search.phrase.starts_with(typed)
      :loose => loose.matches_form(search.phrase, wanted)
    }

    if is_match and phrases.add(search.phrase) { entries.push(search) }
  }

  if entries.is_empty() { none } else { Frozen.of(Recents { entries, phrases }) }
}

pub fn Recents.has(self, phrase: Str) -> Bool { @phrases.has(phrase) }
