// An exact list as a caller sees it: its order, its pages and its hidden phrases.
import random
import tasks
import ./helpers {
  PageSize, Score, entries_of, expect_pages, expect_sorted_answers, found, phrases_of, prefixes_of,
}
import ./slow_model

test "the best come first, and asking for more continues the list" {
  trie = Trie.pack(entries_of([("cat", 7), ("card", 5), ("dog", 8), ("cart", 9), ("car", 5)]))
  var suggestions = trie.complete("ca")
  expect suggestions.more(0).is_empty()
  expect suggestions.next() == Entry { phrase: "cart", score: 9 }
  bookmark = copy suggestions
  expect phrases_of(suggestions.more(2)) == ["cat", "car"]
  expect phrases_of(suggestions.more(2)) == ["card"]
  expect suggestions.next() is none and suggestions.more(2).is_empty()
  expect phrases_of(bookmark.list()) == ["cat", "car", "card"]
}

test "ties are in order of code point, and case counts in a prefix" {
  trie = Trie.pack(entries_of([("éclair", 1), ("zoo", 1), ("apple", 1), ("Zoo", 1), ("", 1)]))
  expect phrases_of(trie.complete("").list()) == ["", "Zoo", "apple", "zoo", "éclair"]
  expect phrases_of(trie.complete("z").list()) == ["zoo"]
}

expect Trie.pack([]).complete("").first() is none
expect Trie.pack(entries_of([("a", 1), ("a", 2)])) fails Duplicate { phrase: "a" }

test "a refusal names the first phrase, by code point, that's listed twice" {
  entries = ["b", "b", "é", "é", "Z", "Z"].map(phrase => Entry { phrase, score: 0 })
  var message = ""
  _ = Trie.pack(entries, each(Matching.all)) catch e { message = "{e}" }
  expect message == `"Z" is listed more than once`
}

// With so few letters and scores, phrases overlap and tie. The two accented letters have the same
// first byte, so the trie forks inside a character.
table Letter | text: Str {
  a          | "a"
  nul        | "\u{0}"
  acute      | "é"
  grave      | "è"
}

type Word = List<Letter> where it.size <= 4

fn spelled(word: Word) -> Text { word.map(letter => "{letter.text}").join("") }

fn spelled_entries(scores: Map<Word, Score>) -> List<Entry> {
  scores.map((word, score) => Entry { phrase: spelled(word), score })
}

test "crowded phrases agree with sorting" (scores: Map<Word, Score>, typed: Word) {
  entries = spelled_entries(scores)
  expect_sorted_answers(
    entries,
    entries.flat_map(entry => prefixes_of(entry.phrase)) + [spelled(typed)],
  )
}

test "any phrases and scores agree with sorting" (scores: Map<Text, Int>, typed: Text) {
  entries = scores.map((phrase, score) => Entry { phrase, score })
  expect_sorted_answers(entries, scores.keys() + prefixes_of(typed))
}

test "pages of any sizes join up into the one list" (
  scores: Map<Word, Score>,
  sizes: List<PageSize>,
) {
  entries = spelled_entries(scores)
  expect_pages(Trie.pack(entries).complete(""), sizes, slow_model.exact_suggestions(entries, ""))
}

test "every way to score six nested phrases agrees with sorting" {
  phrases: List<Text> = ["", "a", "aa", "ab", "aba", "b"]
  for choice in 0..4.pow(phrases.size) {
    // Each phrase has one of three scores, or is left out.
    entries = List.filled_by(phrases.size, index => {
      Entry { phrase: phrases[index], score: choice / 4.pow(index) % 4 }
    })

    expect_sorted_answers(entries.filter(entry => entry.score > 0), phrases)
  }
}

test "thousands of phrases agree with sorting" {
  top_score = each(3, 1 << 40)
  var rng = random.new(top_score), scores = Map<Text, Int>()
  for _ in 0..3000 {
    scores[rng.below(1 << rng.below(30)).to_radix(7)] = rng.below(top_score)
  }

  entries = scores.map((phrase, score) => Entry { phrase, score })
  expect_sorted_answers(entries, List.filled_by(60, number => number.to_radix(7)) + [""])
}

test "hiding a phrase leaves the longer phrases that begin with it" {
  trie = Trie.pack(entries_of([("car", 9), ("cart", 7), ("cartoon", 8), ("cat", 1)]))
  hidden = Hidden.of(["car", "cartoon", "ca", "unknown"])
  expect phrases_of(trie.complete("", hidden).list()) == ["cart", "cat"]
  expect phrases_of(trie.complete("car", hidden).list()) == ["cart"]
  expect trie.complete("carto", hidden).first() is none
}

test "a change to what's hidden affects later lists, and not one that has started" {
  trie = Trie.pack(entries_of([("a", 3), ("b", 2), ("c", 1)]))
  var hidden = Hidden.of(["a"])
  var earlier = trie.complete("", hidden)
  hidden.remove("a")
  hidden.add("b")
  expect phrases_of(trie.complete("", hidden).list()) == ["a", "c"]
  expect phrases_of(earlier.more(9)) == ["b", "c"]
}

test "pages skip just the hidden phrases" (rows: Map<Word, (Score, Bool)>, typed: Word) {
  entries = rows.map((word, row) => Entry { phrase: spelled(word), score: row.0 })
  unwanted = rows.filter_map((word, row) => if row.1 { spelled(word) } else { none })
  trie = Trie.pack(entries)
  for prefix in prefixes_of(spelled(typed)) {
    expected =
      slow_model.exact_suggestions(entries, prefix).filter(entry => not unwanted.has(entry.phrase))
    var suggestions = trie.complete(prefix, Hidden.of(unwanted))
    for page in expected.chunks(2) { expect suggestions.more(2) == page }
    expect suggestions.next() is none
  }
}

test "lists that share a trie and hidden phrases can be read at the same time" {
  entries = List.filled_by(200, number => Entry { phrase: "{number}", score: number % 7 })
  trie = Trie.pack(entries, each(Matching.all))
  hidden = Hidden.of(["1", "20"])
  prefixes: List<Text> = ["", "1", "1", "2"]
  lists = tasks.map(prefixes, prefix => {
    trie.complete(prefix, hidden).map(entry => {
      _ = tasks.sleep(1ms)  // This lets the other lists have a turn.
      entry
    })
  })

  for index, prefix in prefixes {
    matches = slow_model.exact_suggestions(entries, prefix)
    expect lists[index] == matches.filter(entry => entry.phrase != "1" and entry.phrase != "20")
  }
}
