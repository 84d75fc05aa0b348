test "a ranking has each entry as it was listed, best first" (scores: Map<Text, Int>) {
  modulus = each(2, Int.max_value())
  entries = scores.map((phrase, score) => Entry { phrase, score: score % modulus })
  ranking = Ranking.of(entries)
  expect List.filled_by(ranking.count(), rank => ranking.entry(rank))
    == entries.sorted_by(entry => (-entry.score, entry.phrase.char_list()))
}

test "of the phrases that are listed twice, the first by code point is named" {
  entries = ["b", "b", "A", "a", "a"].map(phrase => Entry { phrase, score: 1 })
  expect Ranking.of(entries) fails Duplicate { phrase: "a" }
}
