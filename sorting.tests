fn phrases_of(texts: [Text]) -> List<Phrase> {
  List.filled_by(texts.size, index => Phrase { bytes: texts[index].bytes, score: index })
}

fn expect_byte_order(texts: [Text]) {
  expected = phrases_of(texts).sorted_by(phrase => phrase.bytes)
  for index in 1..expected.size {
    if expected[index].bytes == expected[index - 1].bytes {
      first = expected[index].bytes.utf8_lossy()
      expect alphabetize(phrases_of(texts)) fails Duplicate { phrase: first }
      return
    }
  }

  sorted = alphabetize(phrases_of(texts))
  expect sorted.phrases == expected
  for index in 1..expected.size {
    expect sorted.shared[index]
      == expected[index].bytes.common_prefix(expected[index - 1].bytes).size
  }
}

test "any phrases sort as their bytes do" (texts: Set<Text>) { expect_byte_order(texts.keys()) }

// These make phrases that tie across several keys, and end anywhere in one.
table Piece | text: Str {
  nul       | "\u{0}"
  short     | "a"
  long      | "aaaaaa"
  highest   | "\u{10ffff}"
}

test "phrases with much in common sort as their bytes do" (words: List<List<Piece>>) {
  texts = words.map(word => word.map(piece => "{piece.text}").join(""))
  expect_byte_order(texts)
  expect_byte_order(Set.of(texts).keys())
}

test "a long tie is followed to its end" {
  stem = "x".repeat(each(6, 7, 8, 262, 263, 264, 1000))
  expect_byte_order([stem + "b", stem, stem + "\u{0}", stem + "a"])
  expect_byte_order([stem + "b", stem + "a", stem + "b", stem + "a"])
}

test "more phrases leave less room for the key" {
  count = each(255, 256, 257)
  expect_byte_order(List.filled_by(count, number => "number {number * 7919 % 1009}"))
}

test "ranking is a stable sort by falling score" (scores: List<Int>, modulus: u8) {
  phrases = scores.map(score => {
    Phrase { bytes: "", score: if modulus < 100 { score } else { score % 3 } }
  })

  var order = List<u64>()
  rank(phrases, edit order)
  positions = List.filled_by(phrases.size, index => u64(index))
  expect order == positions.sorted_by(index => -i128(phrases[index].score))
}
