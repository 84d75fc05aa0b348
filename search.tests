import ./completions { Entry }

fn found(pairs: [(Str, Int)], prefix: Str) -> List<Text> {
  trie = packing.pack(pairs.map(((phrase, score)) => Entry { phrase, score }))
  var search = Search.new(trie, prefix), lines = List<Text>()
  while search.advance(trie) {
    lines.push("{search.current().bytes.utf8_lossy()} {search.current().score}")
  }

  lines
}

test "a prefix may end inside a label, at a fork or at the end of a phrase" {
  pairs = [("car", 5), ("card", 2), ("cart", 9), ("cat", 7), ("cattle", 6), ("dog", 1)]
  expect found(pairs, "") == ["cart 9", "cat 7", "cattle 6", "car 5", "card 2", "dog 1"]
  expect found(pairs, "car") == ["cart 9", "car 5", "card 2"]
  expect found(pairs, "catt") == ["cattle 6"]
  expect found(pairs, "dog") == ["dog 1"]
  expect found(pairs, each("b", "cab", "carts", "dot")).is_empty()
}

test "a tie between different depths is alphabetical" {
  pairs = [("aa", 1), ("ab", 2), ("b", 1), ("c", 9), ("da", 1), ("db", 3)]
  expect found(pairs, "") == ["c 9", "db 3", "ab 2", "aa 1", "b 1", "da 1"]
}

test "the top ten of 5,000 matches take ten visits" {
  scores_vary = each(true, false)
  texts = List.filled_by(5000, number => "item {number}")
  trie = packing.pack(List.filled_by(texts.size, number => {
    Entry { phrase: texts[number], score: if scores_vary { number * 7919 % 5003 } else { 0 } }
  }))

  var search = Search.new(trie, "it")
  for count in 1..=10 {
    expect search.advance(trie)
    expect search.visits.size == count and search.candidates.size <= count
  }
}
