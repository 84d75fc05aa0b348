fn texts_by_part(texts: [Text], part_size: Size) -> List<(Size, List<Text>)> {
  entries = texts.map(phrase => Entry { phrase, score: 0 })
  parts = divide(entries, part_size)
  List.filled_by(parts.depths.size, part => {
    phrases = parts.phrases(entries, part).map(phrase => phrase.bytes.utf8_lossy())
    (parts.depths[part], phrases.sorted())
  })
}

// A part's phrases share its crowded prefix, and no more than that with any phrase outside it.
fn expect_whole_subtrees(texts: [Text], part_size: Size) {
  parts = texts_by_part(texts, part_size)
  all = texts.sorted()
  expect parts.flat_map(part => part.1) == all

  var start = 0
  for (depth, phrases) in parts {
    if phrases.is_empty() { continue }
    end = start + phrases.size
    expect all[start].bytes.common_prefix(all[end - 1].bytes).size >= depth
    if start > 0 {
      expect all[start - 1].bytes.common_prefix(all[start].bytes).size <= depth
    }

    if end < all.size {
      expect all[end - 1].bytes.common_prefix(all[end].bytes).size <= depth
    }

    start = end
  }
}

table Letter | text: Str {
  nul        | "\u{0}"
  a          | "a"
  acute      | "é"
  highest    | "\u{10ffff}"
}

type PartSize = Int where 1 <= it <= 4

test "the parts hold every phrase, in order" (words: List<List<Letter>>, part_size: PartSize) {
  expect_whole_subtrees(words.map(word => word.map(letter => "{letter.text}").join("")), part_size)
}

test "a crowded prefix is divided further" {
  texts = List.filled_by(1000, number => "https://{number}")
  expect_whole_subtrees(texts, 20)
  expect texts_by_part(texts, 20).all(part => part.1.size <= 20)
}

test "phrases that agree for very long stay together" {
  texts = List.filled_by(10, number => "x".repeat(200) + "{number}")
  expect_whole_subtrees(texts, 2)
  expect texts_by_part(texts, 2).has((longest_crowded_prefix, texts))
}
