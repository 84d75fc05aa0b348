// The recent searches that match what was typed. Nothing here knows what's hidden.

import ./completions { Entry, Matching }
import ./loose
import ./plain
import ./specs/model

// The entries are newest first, and each phrase has only its newest.
pub type Recents { pub readonly entries: List<Entry>, phrases: Set<Text> }
  claim every phrase: Text { @phrases.has(phrase) == model.is_recent(@entries, phrase) }
  claim every at in 0..@entries.size { model.place(@entries, @entries[at].phrase) == at }

// Whether these are the newest search for each phrase that matches, in the order given.
pub spec fn are_matches(
  entries: [Entry],
  searches: [Entry],
  matching: Matching,
  typed: Str,
) -> Bool {
  (every entry in entries {
    matching.finds(entry.phrase, typed) and model.is_newest(searches, entry)
  })
    and (every search in searches {
      not matching.finds(search.phrase, typed) or model.is_recent(entries, search.phrase)
    })
    and every at in 0..entries.size {
      every earlier in 0..at {
        model.place(searches, entries[earlier].phrase) < model.place(searches, entries[at].phrase)
      }
    }
}

pub fn Recents.find(searches: [Entry], matching: Matching, typed: Str) -> Frozen<Recents>? {
  claim are_matches(
    if result is some(found) { found.entries[..] } else { [] },
    searches,
    matching,
    typed,
  )

  wanted = if matching == :loose { plain.form_of(typed) } else { "" }
  var entries = List<Entry>(), phrases = Set<Text>()
  for done, search in searches {
    invariant every entry in entries {
      matching.finds(entry.phrase, typed)
        and model.is_newest(searches, entry)
        and model.place(searches, entry.phrase) < done
    }

    invariant every at in 0..done {
      not matching.finds(searches[at].phrase, typed) or phrases.has(searches[at].phrase)
    }

    invariant every at in 0..entries.size {
      every earlier in 0..at {
        model.place(searches, entries[earlier].phrase) < model.place(searches, entries[at].phrase)
      }
    }

    is_match = match matching {
      :exact => search.phrase.starts_with(typed)
      :loose => loose.matches_form(search.phrase, wanted)
    }

    if is_match and phrases.add(search.phrase) { entries.push(search) }
  }

  if entries.is_empty() { none } else { Frozen.of(Recents { entries, phrases }) }
}

pub fn Recents.has(self, phrase: Str) -> Bool { @phrases.has(phrase) }
