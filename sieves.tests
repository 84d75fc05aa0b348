// All of these but the empty one have the same mark.
table Phrase | text: Str {
  empty      | ""
  first      | "a same ending"
  second     | "b same ending"
  third      | "c same ending"
}

expect mark_of(Phrase.first.text) == mark_of(Phrase.third.text)

test "a sieve holds what a set would" (start: List<Phrase>, edits: List<(Phrase, Bool)>) {
  texts = start.map(phrase => "{phrase.text}")
  var sieve = Sieve.of(texts), set = Set.of(texts)
  for (phrase, is_added) in edits {
    if is_added {
      sieve.add(phrase.text)
      set.add(phrase.text)
    } else {
      sieve.remove(phrase.text)
      set.swap_remove(phrase.text)
    }

    for other in Phrase.all { expect sieve.has(other.text) == set.has(other.text) }
  }
}
