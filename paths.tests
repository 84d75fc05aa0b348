// Takes the phrases in alphabetical order, and returns them best first beside their tree.
fn tree_of(pairs: [(Str, Int)]) -> (List<Text>, Tree) {
  ranking: List<Text> = pairs.sorted_by(pair => -pair.1).map(pair => pair.0)
  ranks = pairs.map(pair => u8(ranking.find_where(text => text == pair.0) else panic("unranked")))
  shared: List<Size> = List.filled_by(pairs.size, index => {
    if index == 0 { 0 } else { pairs[index].0.common_prefix(pairs[index - 1].0).size }
  })

  (ranking, split(ranks, shared))
}

test "the best phrase is the root, and the others branch off where they differ" {
  (ranking, tree) = tree_of([("car", 5), ("card", 2), ("cart", 9), ("cat", 7), ("dog", 1)])
  expect ranking == ["cart", "cat", "car", "card", "dog"]
  expect tree.parents[..5] == [0, 0, 0, 0, 0]
  expect tree.shared[..5] == [0, 2, 3, 3, 0]
}

test "a tie goes to the phrase that's first in the alphabet" {
  (_, tree) = tree_of([("a", 1), ("ba", 1), ("bb", 1)])
  expect tree.parents[..3] == [0, 0, 1]
}

type Letter = a | b | c
type Word = List<Letter> where it.size <= 4
type Score = Int where 0 <= it <= 3

test "a parent is the best of the better phrases that share the most" (scores: Map<Word, Score>) {
  pairs =
    scores.map((word, score) => (word.map(letter => "{letter.name}").join(""), score)).sorted()
  (ranking, tree) = tree_of(pairs.first_items(max_paths).map(pair => (pair.0[..], pair.1)))
  for rank, text in ranking {
    overlaps = ranking[..rank].map(other => text.common_prefix(other).size)
    shared = overlaps.max() else continue
    expect tree.shared[rank] == shared
    expect Int(tree.parents[rank]) == (try overlaps.find(shared))
  }
}
