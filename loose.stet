// Loose matching, by way of an exact trie of *keys*. A phrase has a key for each of its first
// 16 words. That's its plain form from the word on, and then its rank as a tag, since other phrases
// may end the same way. If "New York" has rank 2, its keys and their scores are:
//
//     new york /2  (-32)
//     york /2      (-33)
//
// A key's score counts down through the ranks and their words. So a search of the keys finds the
// phrases in the right order, ties included, and a phrase's keys come one after another.

part specs/loose, proofs/loose

import parallel
import ./completions { Entry }
import ./packed { Packed }
import ./packing { Layout }
import ./plain
import ./rankings { Ranking }
import ./search { Search }
import ./sorting { Duplicate }
import ./specs/model { Item }

const max_words = 16

// No plain form has this character, so what's typed can't run on into a tag.
const tag_mark = '/'

pub type LooseTrie { keys: Packed, ranking: Ranking }

pub fn LooseTrie.pack(entries: [Entry], layout: Layout = Layout {}) -> LooseTrie fails Duplicate {
  ranking = Ranking.of(entries)
  var keys = List<Entry>()
  for own in take parallel.filled_by(ranking.count(), rank => keys_of(ranking, rank)) {
    keys.append(own)
  }

  trie = packing.pack(keys, layout) catch _ { panic("keys differ in their tags or their sizes") }
  LooseTrie { keys: trie, ranking }
}

// Gives a phrase's plain form from each of its first 16 words on, with any tag that follows it.
// `rest` starts at the word that was given last.
type Words { rest: Str, tag_size: Size = 0, given: Size = 0 }

Words is Iterator {
  inline fn next(edit self) -> Str? {
    if @given == max_words { return none }
    if @given > 0 {
      after = try @rest.cut(' ').1
      if after.size == @tag_size { return none }  // No word follows the space that ends a form.
      @rest = after
    }

    @given += 1
    @rest
  }
}

fn keys_of(ranking: Ranking, rank: Size) -> List<Entry> {
  var key = plain.form_of_phrase(ranking.entry(rank).phrase), keys = List<Entry>()
  form_size = key.size
  key.push(tag_mark)
  key.add_number(rank, 36)
  for word, rest in (Words { rest: key, tag_size: key.size - form_size }) {
    keys.push(Entry { phrase: rest, score: -(rank * max_words + word) })
  }

  keys
}

// Matches a phrase that isn't in a trie. `wanted` is the plain form of what was typed.
pub fn matches_form(phrase: Str, wanted: Str) -> Bool {
  claim every typed: Text {
    if wanted.bytes == plain.form_spec(typed.bytes) {
      result == is_match(phrase.bytes, typed.bytes)
    }
  }

  form = plain.form_of_phrase(phrase)
  var words = Words { rest: form }
  while words.next() is some(rest) {
    invariant words.is_in(form.bytes)
    invariant every at in 0..form.size + 1 {
      not (words.has_given(form.bytes, at) and wanted.bytes.is_prefix_of(form.bytes[at..]))
    }

    // Naming the word's start keeps the proof quick.
    spec start = form.size - rest.size
    prove starts_word(form.bytes, start) and rest.bytes == form.bytes[start..]

    if rest.size < wanted.size { return false }  // There's even less from a later word.
    if rest.starts_with(wanted) { return true }
  }

  // Any word after the sixteenth has too many spaces before it.
  proof spaces_only_add_up(form.bytes, form.size - words.rest.size)
  false
}

pub fn LooseTrie.size_in_bytes(self) -> Size { @keys.size_in_bytes() + @ranking.size_in_bytes() }

// It doesn't hold the trie, so each call has to be given the same one.
pub type LooseSearch { keys: Search, next_rank: Size = 0 }

pub fn LooseSearch.new(trie: LooseTrie, typed: Str) -> LooseSearch {
  claim if trie.is_sound() { result.is_all_of(trie, typed.bytes) }

  found = LooseSearch { keys: Search.new(trie.keys, plain.form_of(typed)) }
  proof if trie.is_sound() { the_keys_lead_to_the_matches(trie, found, typed.bytes) }
  found
}

// Returns the next best phrase, or none if there are no more.
pub fn LooseSearch.next(edit self, trie: LooseTrie) -> Entry? {
  spec is_sound = trie.is_sound() and (old self).is_sound(trie)
  claim if is_sound and result is some(entry) { @gave(trie, old self, [entry]) }
  claim if is_sound and result is none {
    @is_sound(trie) and @has_ended(trie) and (old self).has_ended(trie)
  }

  // Rule 6: it passes at most the other keys of the last phrase, and one of the next.
  claim if is_sound and succeeds { @visited_only(old self, 1) }

  // A key's number is its score, negated. All that are left have higher ones than this.
  spec var passed = (@next_rank - 1) * max_words
  loop {
    invariant if is_sound {
      @is_sound(trie)
        and @is_past(trie, passed)
        and @has_same_ranks(trie, old self)
        and (@next_rank - 1) * max_words <= passed < @next_rank * max_words
    }

    invariant if is_sound {
      @keys.visits_since(old @keys) <= passed - (@next_rank - 1) * max_words
    }

    spec before = self
    key = @keys.next(trie.keys) else break
    proof if is_sound { passing_a_key(trie, before, self, key, passed) }
    spec passed = -key.score
    rank = -key.score / max_words

    // A lower rank is that of the last phrase, which matched at another word too.
    if rank >= @next_rank {
      @next_rank = rank + 1
      entry = trie.ranking.entry(rank)
      proof if is_sound { giving_a_rank(trie, old self, self, rank, entry) }
      return entry
    }
  }

  none
}

pub fn LooseSearch.page(edit self, trie: LooseTrie, count: Size) -> List<Entry> {
  spec is_sound = trie.is_sound() and (old self).is_sound(trie)
  claim if is_sound {
    @gave(trie, old self, result) and (result.size == count or @has_ended(trie))
  }

  claim result.size <= count
  claim if is_sound and succeeds { @visited_only(old self, min(count, result.size + 1)) }

  var page = List<Entry>()
  while page.size < count {
    invariant if is_sound {
      @gave(trie, old self, page) and @visited_only(old self, page.size)
    }

    page.push(@next(trie) else break)
  }

  page
}
