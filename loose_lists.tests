// A loose list as a caller sees it: its words, its order, its pages and its hidden phrases.
import ./completions { Duplicate, Entry, Hidden, Trie }
import ./helpers {
  PageSize, Score, Typing, entries_of, expect_pages, finds, found, loose_trie, phrases_of,
  prefixes_of, typed_out,
}
import ./slow_model

test "loose matching finds a phrase in any case, and from any of its words" {
  pairs = [("Yorkshire Dales", 95), ("New York", 90), ("Newark", 70), ("York", 50), ("New", 40)]
  trie = loose_trie(pairs)
  expect found(trie, "NEW") == ["New York", "Newark", "New"]
  for typed in ["new y", "  new -y"] { expect found(trie, typed) == ["New York"] }
  expect found(trie, "new ") == ["New York", "New"]
  expect found(trie, "york") == ["Yorkshire Dales", "New York", "York"]
  expect found(trie, "ork").is_empty() and found(trie, "york new").is_empty()

  exact = Trie.pack(entries_of(pairs))
  expect found(exact, "new y").is_empty()
  expect found(exact, "York") == ["Yorkshire Dales", "York"]
}

expect loose_trie([]).complete("").first() is none

test "a phrase with an empty plain form is only found when what's typed has one too" {
  pairs = [("...", Int.max_value()), ("a", 0), ("", Int.min_value())]
  trie = loose_trie(pairs)
  for typed in ["", " "] { expect trie.complete(typed).list() == entries_of(pairs) }
  for typed in ["a ", ". a"] { expect found(trie, typed) == ["a"] }
  expect found(trie, "", [""]) == ["...", "a"]
}

test "a loose match starts in the first 16 words, and may run on past them" {
  phrase = "a b c d e f g h i j k l m n o p q r"
  trie = loose_trie([(phrase, 1)])
  expect found(trie, each("p", "p q r")) == [phrase]
  expect found(trie, "q").is_empty()
}

fn yorks() -> List<(Str, Int)> {
  [("New Yorker", 95), ("New York", 90), ("New York Times", 70), ("York", 50), ("New", 40)]
}

test "a space after the last word keeps a loose phrase, and still ends the word" {
  trie = loose_trie(yorks())
  expect found(trie, each("new york ", "New York,")) == ["New York", "New York Times"]
  expect found(trie, "york ") == ["New York", "New York Times", "York"]
  expect found(trie, "new ") == ["New Yorker", "New York", "New York Times", "New"]
  expect found(trie, "new york t") == ["New York Times"]
  expect found(trie, "new yor ").is_empty()
  expect found(Trie.pack(entries_of(yorks())), "New York ") == ["New York Times"]
}

test "a space after the last word keeps a recent search too" {
  (trie, recent) = (loose_trie(yorks()), entries_of([("hotels in york", 0)]))
  expect found(trie, "york ", recent: recent)
    == ["hotels in york", "New York", "New York Times", "York"]
  expect found(trie, "york ", ["New York"], recent) == ["hotels in york", "New York Times", "York"]
}

test "any phrase is found when it's typed to its end, from its start or a later word" (
  text: Text,
  keys: Typing,
) {
  ending = text + typed_out(keys)
  phrase = each("", "a ", "a ".repeat(15)) + ending
  for gap in ["", " ", ", ", "\u{3000}"] { expect finds(ending + gap, phrase) }
}

test "a phrase that matches at two words counts once, even at the end of a page" {
  trie = loose_trie([("Bora Bora", 9), ("Bora", 8), ("Tora Bora", 7), ("Bordeaux", 6)])
  expect trie.size == 4
  var suggestions = trie.complete("bor")
  expect phrases_of(suggestions.more(1)) == ["Bora Bora"]
  bookmark = copy suggestions
  expect phrases_of(suggestions.more(2)) == ["Bora", "Tora Bora"]
  expect phrases_of(suggestions.more(5)) == ["Bordeaux"]
  expect suggestions.next() is none
  expect phrases_of(bookmark.list()) == ["Bora", "Tora Bora", "Bordeaux"]
  expect found(trie, "bora b") == ["Bora Bora"]
}

test "loose ties go by the whole phrase as it was listed" {
  trie = loose_trie([("apple", 1), ("Zone A", 1), ("\u{c1}lamo", 1), ("Avenue", 1)])
  expect found(trie, "a") == ["Avenue", "Zone A", "apple", "\u{c1}lamo"]
}

test "loose hiding and duplicates go by exact spelling" {
  pairs = [("Polish", 7), ("polish", 6), ("Polish food", 5), ("nail polish", 4)]
  (trie, all) = (loose_trie(pairs), phrases_of(entries_of(pairs)))
  expect found(trie, "pol") == all
  expect found(trie, "pol", ["Polish"]) == all[1..]
  expect found(trie, "pol", ["nail polish"]) == all[..3]
  expect found(trie, "pol", ["POLISH"]) == all
  expect loose_trie(pairs + [("polish", 1)]) fails Duplicate { phrase: "polish" }
}

test "loose pages are what sorting the matches that aren't hidden would give" (
  rows: Map<Typing, (Score, Bool)>,
  typing: Typing,
  sizes: List<PageSize>,
) {
  entries = rows.map((keys, row) => Entry { phrase: typed_out(keys), score: row.0 })
  unwanted = rows.filter_map((keys, row) => if row.1 { typed_out(keys) } else { none })
  trie = Trie.pack(entries, :loose)
  expect trie.size == entries.size
  for typed in prefixes_of(typed_out(typing)) {
    matches = slow_model.loose_suggestions(entries, typed)
    expected = matches.filter(entry => not unwanted.has(entry.phrase))
    expect_pages(trie.complete(typed, Hidden.of(unwanted)), sizes, expected)
  }
}

test "loose matching never loses a phrase" (texts: Set<Text>, typings: Set<Typing>, slip: Text) {
  texts_and_typings = Set.of(texts.keys() + typings.map(keys => typed_out(keys)))
  entries = texts_and_typings.map(phrase => Entry { phrase, score: 0 })
  (loosely, exactly) = (Trie.pack(entries, :loose), Trie.pack(entries))
  for entry in entries {
    var before = Set.of(phrases_of(entries))
    for typed in prefixes_of(entry.phrase + slip) {
      now = Set.of(found(loosely, typed))
      expect now.has_all(Set.of(found(exactly, typed))) and before.has_all(now)
      before = now
    }
  }
}
