// What matches loosely, what a search relies on the keys to be, and what it has left.

part of loose

// The rules' own figure, so that the claims would notice a change to `max_words`.
const word_limit = 16

// Whether one of the first 16 words of a plain form starts here. None follows its last space.
spec fn starts_word(form: [u8], at: Int) -> Bool {
  (at == 0 or (0 < at < form.size and form[at - 1] == ' '))
    and form[..at].count_of(' ') < word_limit
}

// Whether it's reading this form, with no tag, and has counted its words rightly.
spec fn Words.is_in(self, form: [u8]) -> Bool {
  start = form.size - @rest.size
  @tag_size == 0
    and start >= 0
    and @rest.bytes == form[start..]
    and if @given == 0 {
      start == 0
    } else {
      starts_word(form, start) and form[..start].count_of(' ') == @given - 1
    }
}

spec fn Words.has_given(self, form: [u8], at: Int) -> Bool {
  @given > 0 and at <= form.size - @rest.size and starts_word(form, at)
}

// Rule 1, for a loose list.
pub spec fn is_match(phrase: [u8], typed: [u8]) -> Bool {
  opaque

  form = plain.phrase_form_spec(phrase)
  any at in 0..form.size + 1 {
    starts_word(form, at) and plain.form_spec(typed).is_prefix_of(form[at..])
  }
}

spec fn rank_of(score: Int) -> Int { -score / max_words }

// Whether a key is for the word that starts here.
spec fn is_key(key: [u8], form: [u8], at: Int) -> Bool {
  starts_word(form, at) and (form[at..] + [tag_mark]).is_prefix_of(key)
}

spec fn LooseTrie.form(self, rank: Int) -> [u8] {
  plain.phrase_form_spec(@ranking.item(rank).phrase)
}

pub spec fn LooseTrie.count(self) -> Int { @ranking.count() }

pub spec fn LooseTrie.has(self, item: Item) -> Bool {
  any rank in 0..@ranking.count() { @ranking.item(rank) == item }
}

// All that the proofs of the search rely on. That `pack` gives such a trie is only tested.
pub spec fn LooseTrie.is_sound(self) -> Bool {
  @keys.is_sound()
    and @ranking.is_best_first()
    and @numbers_its_keys()
    and @has_only_words()
    and @has_every_word()
}

// Each key could be an Entry, and has a score of its own, which gives the rank of a phrase.
spec fn LooseTrie.numbers_its_keys(self) -> Bool {
  opaque

  every key in @keys.items() {
    is_utf8(key.phrase)
      and key.phrase.size <= 1 << 48
      and -max_words * @ranking.count() < key.score <= 0
      and every other in @keys.items() { other.score != key.score or other == key }
  }
}

spec fn LooseTrie.has_only_words(self) -> Bool {
  opaque

  every key in @keys.items() {
    form = @form(rank_of(key.score))
    any at in 0..form.size + 1 { is_key(key.phrase, form, at) }
  }
}

spec fn LooseTrie.has_every_word(self) -> Bool {
  opaque

  every rank in 0..@ranking.count() {
    form = @form(rank)
    every at in 0..form.size + 1 {
      not starts_word(form, at)
        or any key in @keys.items() { rank_of(key.score) == rank and is_key(key.phrase, form, at) }
    }
  }
}

spec fn LooseSearch.has_key(self, trie: LooseTrie, key: Entry) -> Bool {
  @keys.has_left(trie.keys, model.item_of(key))
}

// Whether the keys that are left are the trie's own, and come after the one with this number.
spec fn LooseSearch.is_past(self, trie: LooseTrie, number: Int) -> Bool {
  every key: Entry {
    not @has_key(trie, key) or (trie.keys.items().has(model.item_of(key)) and -key.score > number)
  }
}

pub spec fn LooseSearch.is_sound(self, trie: LooseTrie) -> Bool {
  @keys.is_sound(trie.keys) and @is_past(trie, (@next_rank - 1) * max_words)
}

spec fn LooseSearch.has_rank(self, trie: LooseTrie, rank: Int) -> Bool {
  opaque

  rank >= @next_rank and any key: Entry { @has_key(trie, key) and rank_of(key.score) == rank }
}

spec fn LooseSearch.has_same_ranks(self, trie: LooseTrie, other: LooseSearch) -> Bool {
  every rank in 0..trie.ranking.count() { @has_rank(trie, rank) == other.has_rank(trie, rank) }
}

pub spec fn LooseSearch.has_left(self, trie: LooseTrie, item: Item) -> Bool {
  opaque

  any rank in 0..trie.ranking.count() { @has_rank(trie, rank) and trie.ranking.item(rank) == item }
}

// The next three say what those of a `Search` do, but of phrases and not of keys.
pub spec fn LooseSearch.is_all_of(self, trie: LooseTrie, typed: [u8]) -> Bool {
  @is_sound(trie) and every item: Item {
    @has_left(trie, item) == (trie.has(item) and is_match(item.phrase, typed))
  }
}

pub spec fn LooseSearch.gave(self, trie: LooseTrie, before: LooseSearch, page: [Entry]) -> Bool {
  opaque

  @is_sound(trie)
    and model.gave(
      page,
      entry => before.has_left(trie, model.item_of(entry)),
      entry => @has_left(trie, model.item_of(entry)),
    )
}

pub spec fn LooseSearch.has_ended(self, trie: LooseTrie) -> Bool {
  every item: Item { not @has_left(trie, item) }
}

// Rule 6: whether a call has visited no more keys than this many phrases can have.
pub spec fn LooseSearch.visited_only(self, before: LooseSearch, phrases: Int) -> Bool {
  @keys.visits_since(before.keys) <= word_limit * phrases
}
