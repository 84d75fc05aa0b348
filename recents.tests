// Recent searches as a caller sees them, in exact and loose lists.
import tasks
import ./completions { Hidden, Trie }
import ./helpers {
  PageSize, Score, Typing, entries_of, expect_pages, found, loose_trie, phrases_of, prefixes_of,
  typed_out,
}
import ./slow_model

fn recipes() -> Trie {
  Trie.pack(entries_of([
    ("pizza dough", 990),
    ("pancakes", 950),
    ("pasta bake", 820),
    ("paella", 640),
  ]))
}

fn recent_recipes() -> List<Entry> {
  entries_of([("pan sizes", 1), ("soup", 2000), ("parsnips", 5)])
}

test "recent searches that match come first, in the order given" {
  (trie, recent) = (recipes(), recent_recipes())
  expect trie.complete("pa", recent: recent).list() == entries_of([
    ("pan sizes", 1),
    ("parsnips", 5),
    ("pancakes", 950),
    ("pasta bake", 820),
    ("paella", 640),
  ])
  expect found(trie, "pan", recent: recent) == ["pan sizes", "pancakes"]
  expect found(trie, "s", recent: recent) == ["soup"]
  expect found(trie, "pi", recent: recent) == ["pizza dough"]
  expect found(trie, each("Pa", "sizes"), recent: recent).is_empty()
}

test "in an exact list, every character counts in a recent search and in a packed phrase" {
  trie = Trie.pack(entries_of([("\u{feff}Paris", 3), ("Paris", 2), ("Paris;Texas", 1)]))
  recent = entries_of([("Paris hotels", 0)])
  expect found(trie, "Par", recent: recent) == ["Paris hotels", "Paris", "Paris;Texas"]
  expect found(trie, "Paris ", recent: recent) == ["Paris hotels"]
  expect found(trie, "\u{feff}", recent: recent) == ["\u{feff}Paris"]
  expect found(trie, "Texas", recent: recent).is_empty()
}

test "recent searches match loosely in a loose list" {
  trie = loose_trie([("New York", 90), ("York", 50)])
  recent = entries_of([("Hotels in YORK", 0), ("São Tomé", -3)])
  expect found(trie, "york", recent: recent) == ["Hotels in YORK", "New York", "York"]
  expect trie.complete("sao t", recent: recent).list() == recent[1..]
  expect found(trie, "-", recent: recent) == ["Hotels in YORK", "São Tomé", "New York", "York"]
  expect found(trie, "ork", recent: recent).is_empty()
}

test "a recent search matches loosely from its first 16 words, and may run on past them" {
  (sixteen, seventeen) = ("a b c d e f g h i j k l m n o p", "a b c d e f g h i j k l m n o p q")
  (trie, recent) = (loose_trie([(sixteen, 1)]), entries_of([(seventeen, 0)]))
  expect found(trie, "p ", recent: recent) == [seventeen, sixteen]
  expect found(trie, "p q ", recent: recent) == [seventeen]
  expect found(trie, "q", recent: recent).is_empty()
}

test "recent searches aren't added to the trie" {
  trie = Trie.pack([], each(Matching.all))
  expect found(trie, "", recent: entries_of([("b", 1), ("a", 1)])) == ["b", "a"]
  expect trie.size == 0 and trie.complete("").first() is none
}

test "a phrase comes once, for its newest search, even if it's packed too" {
  recent = entries_of([("paella", 1), ("pan", 2), ("paella", 3), ("pancakes", 950)])
  var suggestions = recipes().complete("pa", recent: recent)
  expect suggestions.more(3) == entries_of([("paella", 1), ("pan", 2), ("pancakes", 950)])
  expect suggestions.more(1) == entries_of([("pasta bake", 820)])
  expect suggestions.next() is none
}

test "a recent search only stands in for a phrase that's spelled the same" {
  trie = loose_trie([("York", 50), ("york", 40), ("York Minster", 30)])
  recent = entries_of([("YORK", 0), ("york", 0)])
  expect found(trie, "yo", recent: recent) == ["YORK", "york", "York", "York Minster"]
}

test "a hidden recent search isn't suggested, and hides nothing else" {
  recent = entries_of([("pan", 3), ("paella", 2), ("pan sizes", 1)])
  var suggestions = recipes().complete("pa", Hidden.of(["pan", "paella"]), recent)
  expect phrases_of(suggestions.more(2)) == ["pan sizes", "pancakes"]
  expect phrases_of(suggestions.more(2)) == ["pasta bake"]
}

test "hiding a recent search or a packed phrase leaves the other, if it's spelled differently" {
  (trie, recent) = (loose_trie([("York", 50)]), entries_of([("york", 0)]))
  expect found(trie, "yo", ["York"], recent) == ["york"]
  expect found(trie, "yo", ["york"], recent) == ["York"]
}

test "recent searches take places on a page, and run on to the next" {
  var suggestions = recipes().complete("", recent: recent_recipes())
  expect suggestions.more(0).is_empty()
  expect phrases_of(suggestions.more(2)) == ["pan sizes", "soup"]
  var bookmark = copy suggestions
  expect phrases_of(suggestions.more(2)) == ["parsnips", "pizza dough"]
  for phrase in ["pancakes", "pasta bake", "paella"] { expect suggestions.next()?.phrase == phrase }
  expect suggestions.next() is none
  expect phrases_of(bookmark.more(10))
    == ["parsnips", "pizza dough", "pancakes", "pasta bake", "paella"]
}

test "pages go on past hidden and recent phrases at the end of a shortlist" {
  items = List.filled_by(100, score => Entry { phrase: "item {score.zero_pad(2)}", score })
  (trie, hidden) = (Trie.pack(items, each(Matching.all)), Hidden.of(["item 56", "item 55"]))
  recent = entries_of([("item 54", 7), ("item 56", 8)])
  var suggestions = trie.complete("item", hidden, recent)
  expect suggestions.more(43) == [recent[0]] + items[58..].reversed()
  expect suggestions.more(3) == [items[57], items[53], items[52]]
  expect suggestions.more(1000) == items[..52].reversed()
  expect suggestions.next() is none

  var usual = trie.complete("item", hidden)
  expect usual.more(44) == items[57..].reversed() + [items[54]]
  expect usual.more(2) == [items[53], items[52]]
}

test "a list keeps the recent searches that it began with" {
  var recent = recent_recipes()
  var suggestions = recipes().complete("pan", recent: recent)
  recent[0].phrase = "pancakes"
  expect phrases_of(suggestions.more(9)) == ["pan sizes", "pancakes"]
  expect found(recipes(), "pan", recent: recent) == ["pancakes"]
}

test "pages with recent searches agree with the slow model" (
  scores: Map<Typing, Score>,
  searches: List<(Typing, Score)>,
  hidings: List<Typing>,
  typing: Typing,
  sizes: List<PageSize>,
  matching: Matching,
) {
  entries = scores.map((keys, score) => Entry { phrase: typed_out(keys), score })
  own = searches.map(((keys, score)) => Entry { phrase: typed_out(keys), score })
  recent = own
    + entries.filter(entry => entry.score == 0)
    + own.reversed().map(entry => Entry { ..entry, score: 9 })
  unwanted =
    hidings.map(keys => typed_out(keys)) + phrases_of(own.filter(entry => entry.score == 2))
  trie = Trie.pack(entries, matching)
  for typed in prefixes_of(typed_out(typing)) {
    expected = match matching {
      :exact => slow_model.recent_first(
        recent.filter(entry => entry.phrase.starts_with(typed)),
        slow_model.exact_suggestions(entries, typed),
        unwanted,
      )
      :loose => slow_model.recent_first(
        recent.filter(entry => slow_model.is_match(entry.phrase, typed)),
        slow_model.loose_suggestions(entries, typed),
        unwanted,
      )
    }

    expect_pages(trie.complete(typed, Hidden.of(unwanted), recent), sizes, expected)
  }
}

test "copies of a list with recent searches can be read at the same time, past a shortlist" {
  entries = List.filled_by(200, number => Entry { phrase: "{number}", score: number % 7 })
  recent = entries.filter(entry => entry.score == 3).reversed()
  start = Trie.pack(entries, each(Matching.all)).complete("", recent: recent)
  page_sizes: List<Size> = [1, 7, 44]
  lists = tasks.map(page_sizes, size => {
    var suggestions = copy start, shown = List<Entry>()
    for _ in 0..=entries.size / size {
      shown.append(suggestions.more(size))
      _ = tasks.sleep(1ms)  // This lets the other lists have a turn.
    }

    shown
  })

  expected = recent + slow_model.exact_suggestions(entries, "").filter(entry => entry.score != 3)
  for list in lists { expect list == expected }
}
