fn phrases_of(pairs: [(Str, Int)]) -> List<Phrase> {
  pairs.map(((text, score)) => Phrase { bytes: text.bytes, score })
}

test "the best phrase is the root, and the others branch off where they differ" {
  tree = split(phrases_of([("car", 5), ("card", 2), ("cart", 9), ("cat", 7), ("dog", 1)]))
  expect tree.root == 2
  expect tree.children(2).list() == [0, 1, 3, 4]
  expect tree.branches.map(branch => branch.shared) == [3, 3, 0, 2, 0]
}

test "a tie goes to the phrase that's first in the alphabet" {
  tree = split(phrases_of([("a", 1), ("ba", 1), ("bb", 1)]))
  expect tree.branches.map(branch => branch.parent) == [none, some(0), some(1)]
}

test "descendants are listed before their path, and siblings alphabetically" {
  tree = split(phrases_of([("aa", 1), ("ab", 2), ("b", 9), ("ca", 4), ("cb", 3)]))
  expect tree.bottom_up() == [0, 1, 4, 3, 2]
}

type Letter = a | b | c
type Word = List<Letter> where it.size <= 4
type Score = Int where 0 <= it <= 3

test "a parent is the best of the better phrases that share the most" (scores: Map<Word, Score>) {
  if scores.is_empty() { return }
  pairs =
    scores.map((word, score) => (word.map(letter => "{letter.name}").join(""), score)).sorted()
  phrases = pairs.map(((text, score)) => Phrase { bytes: text.bytes, score })
  tree = split(phrases)

  ranking = List.filled_by(phrases.size, index => index).sorted_by(index => -phrases[index].score)
  expect tree.root == ranking[0]
  for rank, index in ranking {
    overlaps =
      ranking[..rank].map(other => phrases[index].bytes.common_prefix(phrases[other].bytes).size)
    shared = overlaps.max() else continue
    expect tree.branches[index].shared == shared
    expect tree.branches[index].parent == ranking[try overlaps.find(shared)]
  }

  expect tree.bottom_up().sorted() == ranking.sorted()
}
