// Lemmas for the claims about a loose search.

part of loose

pub proof fn a_prefix_matches(phrase: [u8], typed: [u8]) {
  require is_utf8(typed), typed.is_prefix_of(phrase + [' '])

  claim is_match(phrase, typed)

  plain.typing_extends_a_form(typed, phrase + [' '])
  prove starts_word(plain.phrase_form_spec(phrase), 0)  // It matches at its first word.
}

pub proof fn less_typing_still_matches(phrase: [u8], typed: [u8], longer: [u8]) {
  require is_utf8(typed), typed.is_prefix_of(longer)

  claim if is_match(phrase, longer) { is_match(phrase, typed) }

  plain.typing_extends_a_form(typed, longer)
}

proof fn spaces_only_add_up(form: [u8], start: Int) {
  require 0 <= start <= form.size

  claim every at in start..form.size + 1 { form[..at].count_of(' ') >= form[..start].count_of(' ') }
}

// What's typed has no tag mark, so it can only match the part of a key before that.
proof fn a_key_matches_as_its_word_does(key: Item, form: [u8], at: Int, typed: [u8]) {
  require is_key(key.phrase, form, at)

  claim key.matches(plain.form_spec(typed)) == plain.form_spec(typed).is_prefix_of(form[at..])

  plain.a_form_has_no_slash(typed)
}

proof fn a_key_has_its_rank(trie: LooseTrie, found: LooseSearch, key: Item) {
  require trie.numbers_its_keys(), trie.keys.items().has(key), found.next_rank == 0
  require found.keys.has_left(trie.keys, key)

  claim found.has_rank(trie, rank_of(key.score))

  entry = Entry { phrase: key.phrase, score: key.score }
  prove model.item_of(entry) == key
  prove found.has_key(trie, entry)
}

proof fn a_matching_key_is_of_a_match(trie: LooseTrie, key: Item, typed: [u8]) {
  require trie.has_only_words(), trie.keys.items().has(key), key.matches(plain.form_spec(typed))

  claim is_match(trie.ranking.item(rank_of(key.score)).phrase, typed)

  form = trie.form(rank_of(key.score))
  prove every at in 0..form.size + 1 {
    if is_key(key.phrase, form, at) {
      is_match(trie.ranking.item(rank_of(key.score)).phrase, typed)
    }
  } by {
    a_key_matches_as_its_word_does(key, form, at, typed)
  }
}

proof fn a_match_has_a_matching_key(trie: LooseTrie, found: LooseSearch, typed: [u8], rank: Int) {
  require trie.has_every_word(), trie.numbers_its_keys(), found.next_rank == 0
  require found.keys.is_all_of(trie.keys, plain.form_spec(typed))
  require 0 <= rank < trie.ranking.count(), is_match(trie.ranking.item(rank).phrase, typed)

  claim found.has_rank(trie, rank)

  form = trie.form(rank)
  prove every at in 0..form.size + 1 {
    if starts_word(form, at) and plain.form_spec(typed).is_prefix_of(form[at..]) {
      found.has_rank(trie, rank)
    }
  } by {
    prove every key in trie.keys.items() {
      if rank_of(key.score) == rank and is_key(key.phrase, form, at) { found.has_rank(trie, rank) }
    } by {
      // The key for the word that matches is one that the search finds.
      a_key_matches_as_its_word_does(key, form, at, typed)
      a_key_has_its_rank(trie, found, key)
    }
  }
}

proof fn the_keys_lead_to_the_matches(trie: LooseTrie, found: LooseSearch, typed: [u8]) {
  require trie.is_sound(), found.next_rank == 0
  require found.keys.is_all_of(trie.keys, plain.form_spec(typed))

  claim found.is_all_of(trie, typed)

  prove every key: Entry {
    if found.has_key(trie, key) {
      is_match(trie.ranking.item(rank_of(key.score)).phrase, typed)
    }
  } by {
    a_matching_key_is_of_a_match(trie, model.item_of(key), typed)
  }

  prove every rank in 0..trie.ranking.count() {
    if is_match(trie.ranking.item(rank).phrase, typed) { found.has_rank(trie, rank) }
  } by {
    a_match_has_a_matching_key(trie, found, typed, rank)
  }
}

proof fn passing_a_key(
  trie: LooseTrie,
  before: LooseSearch,
  after: LooseSearch,
  key: Entry,
  passed: Int,
) {
  spec rank = rank_of(key.score)

  require trie.numbers_its_keys(), before.is_past(trie, passed), after.next_rank == before.next_rank
  require after.keys.gave(trie.keys, before.keys, [key])

  claim after.keys.is_sound(trie.keys) and after.is_past(trie, -key.score)
  claim passed < -key.score and key.score <= 0 and rank < trie.ranking.count()
  claim before.has_rank(trie, rank) == (rank >= before.next_rank)
  claim every other in 0..trie.ranking.count() {
    (other == rank or after.has_rank(trie, other) == before.has_rank(trie, other))
      and (other >= rank or not after.has_rank(trie, other))
  }
}

proof fn giving_a_rank(
  trie: LooseTrie,
  before: LooseSearch,
  after: LooseSearch,
  rank: Int,
  entry: Entry,
) {
  require trie.ranking.is_best_first(), after.is_sound(trie), 0 <= rank < trie.ranking.count()
  require model.item_of(entry) == trie.ranking.item(rank), before.has_rank(trie, rank)
  require every other in 0..trie.ranking.count() {
    after.has_rank(trie, other) == (other > rank and before.has_rank(trie, other))
      and (other >= rank or not before.has_rank(trie, other))
  }

  claim after.gave(trie, before, [entry])
}
