// Suggests the best completions of what has been typed, from a list of phrases with scores.
//
//     trie = Trie.pack([Entry { phrase: "cart", score: 9 }, Entry { phrase: "car", score: 5 }])
//     var suggestions = trie.complete("ca")
//     first_page = suggestions.more(10)
//     second_page = suggestions.more(10)
//
// The time that takes depends on how many you ask for, and not on how many match.
//
// To put a user's own recent searches first, give them too, newest first:
//
//     var own_first = trie.complete("ca", recent: [Entry { phrase: "canoe", score: 0 }])
//
// To find a phrase however it's typed, and from any of its first 16 words, pack it loosely:
//
//     places = Trie.pack([Entry { phrase: "São Paulo", score: 9 }], :loose)
//     best = places.complete("PAU").first()
//
// A million phrases of a few words, which are 21 MB of text, then pack into 157 MB in about a
// second, and a keystroke takes about 1 µs. Loose matching has these limits:
// - The letter ə has no plainer form, since people type it as either a or e. So "səm" finds
//   "Şəmkir", and "semkir" doesn't.
// - An apostrophe doesn't start a word, so "ivoire" doesn't find "Côte d’Ivoire".
// - A full stop ends a word, so "usa" doesn't find "U.S.A.".
// - `_`, the Catalan middle dot and the Hebrew gershayim split words.
// - A half-typed Korean syllable may miss, so "한" doesn't find "하나".

pub module

part suggestions, specs/completions, proofs/completions

import ./indexes { Index, Matches }
import ./loose { LooseTrie }
import ./packing
import ./recents { Recents }
import ./search
import ./sieves { Sieve }
import ./sorting
import ./specs/model

// A phrase and how popular it is. A higher score is better.
pub data Entry { phrase: Text, score: Int }

// The failure of `Trie.pack`. Its `phrase` was listed more than once.
pub type Duplicate = sorting.Duplicate

// How a phrase is compared with what was typed.
// - `exact`: it begins with just those characters.
// - `loose`: it does from one of its first 16 words on, whatever the case and the accents, and the
//   spaces or punctuation between the words. So "sao p" and "PAULO" both find "São Paulo". A phrase
//   is matched as if it ended with a space, so "paulo " finds it too.
pub type Matching = exact | loose

// A list of phrases, packed for searching. It never changes, and its copies share their memory.
pub type Trie {
  index: Index,
  pub readonly size: Size,  // The number of phrases.
}

// Packs entries, which can be in any order.
pub fn Trie.pack(entries: [Entry], matching: Matching = :exact) -> Trie fails Duplicate {
  claim if succeeds {
    result.matching() == matching and result.size == entries.size
  }

  index: Index = match matching {
    :exact => :exact(Frozen.of(packing.pack(entries)))
    :loose => :loose(Frozen.of(LooseTrie.pack(entries)))
  }

  Trie { index, size: entries.size }
}

// How many bytes the phrases and their scores take up, with all that's kept to find them. For an
// exact trie that's at most eight times the bytes of its entries, with eight for a score, plus 8
// KB.
pub fn Trie.packed_size(self) -> Size { @index.size_in_bytes() }

// Phrases that a caller doesn't want suggested. Each hides only itself, spelled just so, and
// needn't be in the trie. Copies share their memory until one changes, so a large set costs nothing
// to pass to `complete`.
pub type Hidden { phrases: Frozen<Sieve> }

pub fn Hidden.of(phrases: [Text]) -> Hidden {
  claim every phrase: Text { result.has(phrase) == phrases.has(phrase) }

  Hidden { phrases: Frozen.of(Sieve.of(phrases)) }
}

pub inline fn Hidden.has(self, phrase: Str) -> Bool { @phrases.value.has(phrase) }

pub fn Hidden.add(edit self, phrase: Str) {
  claim every other: Text { @has(other) == (other == phrase or (old self).has(other)) }

  @phrases.edit_value(phrases => phrases.add(phrase))
}

pub fn Hidden.remove(edit self, phrase: Str) {
  claim every other: Text { @has(other) == (other != phrase and (old self).has(other)) }

  @phrases.edit_value(phrases => phrases.remove(phrase))
}

// Starts a list of the phrases that match the prefix. The highest score comes first, and ties
// are in alphabetical order, by code point. The list skips the phrases that are hidden now, and a
// later change to `hidden` only affects later lists.
//
// `recent` is a user's own searches, newest first, which needn't be in the trie. Those that match
// and aren't hidden come before all the rest, in that order and with the scores given here. A
// phrase only comes once, for its newest search, even if the trie has it too.
pub fn Trie.complete(
  self,
  prefix: Str,
  take hidden: Hidden? = none,
  recent: [Entry] = [],
) -> Suggestions {
  // Rules 1, 4 and 5: the list has every match that isn't itself hidden, and nothing else.
  claim if @is_sound() {
    result.is_sound() and every entry: Entry {
      result.has_left(entry)
        == (@offers(entry, recent)
          and @matching().finds(entry.phrase, prefix)
          and not (old hidden is some(set) and set.has(entry.phrase)))
    }
  }

  // Rules 2 and 5: the recent searches come first, in the order given, and then the rest by rank.
  claim if @is_sound() {
    every a: Entry {
      every b: Entry {
        if result.has_left(a) and result.has_left(b) {
          result.precedes(a, b) == model.precedes(recent, a, b)
        }
      }
    }
  }

  claim every phrase: Text {
    result.hides(phrase) == (old hidden is some(set) and set.has(phrase))
  }

  claim result.matching() == @matching()

  // Rule 6: starting a list visits none of its phrases.
  claim search.phrases_visited() == 0

  recents = if recent.is_empty() { none } else { Recents.find(recent, @index.matching(), prefix) }
  Suggestions { matches: @index.find(prefix), hidden, recents }
}

// A list of completions, each of which is only found when it's asked for. It borrows nothing, so it
// can be kept until the user scrolls. A copy carries on from the same place by itself.
pub type Suggestions {
  matches: Matches,
  hidden: Hidden?,
  recents: Frozen<Recents>?,  // None unless a recent search matches.
  recents_passed: Size = 0,
}

pub Suggestions is Iterator {
  // Returns the first suggestion that hasn't been returned yet, or none if there are no more.
  fn next(edit self) -> Entry? {
    spec is_sound = (old self).is_sound()
    claim if is_sound and result is some(entry) { @gave(old self, [entry]) }
    claim if is_sound and result is none { @gave(old self, []) and @has_ended() }
    claim if result is some(entry) { not @hides(entry.phrase) }
    claim identical(@hidden, old @hidden) and identical(@recents, old @recents)
    claim @matching() == (old self).matching()
    claim if succeeds { @visited_only(old self, 1, spare: 0) }

    @next_recent() else @next_packed()
  }
}

// Returns the next `count` completions, or fewer if the list runs out.
pub inline fn Suggestions.more(edit self, count: Size) -> List<Entry> {
  claim if (old self).is_sound() {
    @gave(old self, result) and (result.size == count or @has_ended())
  }

  claim result.size <= count
  claim every entry in result { not @hides(entry.phrase) }
  claim identical(@hidden, old @hidden) and identical(@recents, old @recents)
  claim @matching() == (old self).matching()
  claim if succeeds { @visited_only(old self, count, spare: 1) }

  if @is_past_recents() { return @packed_page(count) }
  var page = @recent_page(count)
  if page.size < count { page.append(@packed_page(count - page.size)) }
  page
}
