import random
import tasks
import unicode
import ./helpers {
  PageSize, Score, entries_of, expect_pages, expect_sorted_answers, found, phrases_of, prefixes_of,
}
import ./slow_model

test "the best come first, and asking for more continues the list" {
  trie = Trie.pack(entries_of([("cat", 7), ("card", 5), ("dog", 8), ("cart", 9), ("car", 5)]))
  var suggestions = trie.complete("ca")
  expect suggestions.more(0).is_empty()
  expect suggestions.next() == Entry { phrase: "cart", score: 9 }
  bookmark = copy suggestions
  expect phrases_of(suggestions.more(2)) == ["cat", "car"]
  expect phrases_of(suggestions.more(2)) == ["card"]
  expect suggestions.next() is none and suggestions.more(2).is_empty()
  expect phrases_of(bookmark.list()) == ["cat", "car", "card"]
}

test "ties are in order of code point, and case counts in a prefix" {
  trie = Trie.pack(entries_of([("éclair", 1), ("zoo", 1), ("apple", 1), ("Zoo", 1), ("", 1)]))
  expect phrases_of(trie.complete("").list()) == ["", "Zoo", "apple", "zoo", "éclair"]
  expect phrases_of(trie.complete("z").list()) == ["zoo"]
}

expect Trie.pack([]).complete("").first() is none
expect Trie.pack(entries_of([("a", 1), ("a", 2)])) fails Duplicate { phrase: "a" }

// With so few letters and scores, phrases overlap and tie. The two accented letters have the same
// first byte, so the trie forks inside a character.
table Letter | text: Str {
  a          | "a"
  nul        | "\u{0}"
  acute      | "é"
  grave      | "è"
}

type Word = List<Letter> where it.size <= 4

fn spelled(word: Word) -> Text { word.map(letter => "{letter.text}").join("") }

fn spelled_entries(scores: Map<Word, Score>) -> List<Entry> {
  scores.map((word, score) => Entry { phrase: spelled(word), score })
}

test "crowded phrases agree with sorting" (scores: Map<Word, Score>, typed: Word) {
  entries = spelled_entries(scores)
  expect_sorted_answers(
    entries,
    entries.flat_map(entry => prefixes_of(entry.phrase)) + [spelled(typed)],
  )
}

test "any phrases and scores agree with sorting" (scores: Map<Text, Int>, typed: Text) {
  entries = scores.map((phrase, score) => Entry { phrase, score })
  expect_sorted_answers(entries, scores.keys() + prefixes_of(typed))
}

test "pages of any sizes join up into the one list" (
  scores: Map<Word, Score>,
  sizes: List<PageSize>,
) {
  entries = spelled_entries(scores)
  expect_pages(Trie.pack(entries).complete(""), sizes, slow_model.exact_suggestions(entries, ""))
}

test "every way to score six nested phrases agrees with sorting" {
  phrases: List<Text> = ["", "a", "aa", "ab", "aba", "b"]
  for choice in 0..4.pow(phrases.size) {
    // Each phrase has one of three scores, or is left out.
    entries = List.filled_by(phrases.size, index => {
      Entry { phrase: phrases[index], score: choice / 4.pow(index) % 4 }
    })

    expect_sorted_answers(entries.filter(entry => entry.score > 0), phrases)
  }
}

test "the highest and lowest scores can be neighbors" {
  extremes = [Int.min_value(), -1, 0, Int.max_value()]
  entries = entries_of([("a", each(extremes)), ("ab", each(extremes)), ("abc", each(extremes))])
  expect_sorted_answers(entries, ["", "ab", "abc"])
}

test "phrases can fork far into a long label" {
  stem = "x".repeat(each(63, 64, 255, 256, 65_535, 65_536))
  entries = [
    Entry { phrase: stem + "best", score: 9 },
    Entry { phrase: stem + "other", score: 5 },
    Entry { phrase: stem, score: 3 },
    Entry { phrase: "a" + stem, score: 1 },
  ]

  expect_sorted_answers(entries, ["", stem, stem + "o", stem + "b", stem + "x"])
}

test "each phrase can extend the one before, with scores that rise, fall or tie" {
  slope = each(-1, 0, 1)
  entries = List.filled_by(300, size => Entry { phrase: "a".repeat(size), score: slope * size })
  expect_sorted_answers(entries, ["", "a".repeat(150), "a".repeat(299), "a".repeat(300)])
}

test "thousands of phrases agree with sorting" {
  top_score = each(3, 1 << 40)
  var rng = random.new(top_score), scores = Map<Text, Int>()
  for _ in 0..3000 {
    scores[rng.below(1 << rng.below(30)).to_radix(7)] = rng.below(top_score)
  }

  entries = scores.map((phrase, score) => Entry { phrase, score })
  expect_sorted_answers(entries, List.filled_by(60, number => number.to_radix(7)) + [""])
}

test "scores from the whole range of Int agree with sorting, where addresses take three bytes" {
  var rng = random.new(1)
  entries = List.filled_by(20_000, number => {
    score = (rng.below(1 << 32) <<% 32) | rng.below(1 << 32)
    Entry { phrase: "{number} is a phrase of thirty bytes", score }
  })

  expect_sorted_answers(entries, ["1", "19", "199", "1999", "5", "77", "9 ", "9x"])
}

test "phrases on both sides of the limits of a cluster and a shortlist agree with sorting" {
  count = each(63, 64, 65)
  ending = "x".repeat(each(0, 252, 253, 1019, 1020, 1030))
  entries =
    List.filled_by(count, number => Entry { phrase: "a{number}{ending}", score: number % 5 })
  expect_sorted_answers(entries, ["", "a", "a6", "a62x", "a62{ending}", "a62{ending}x"])
}

// The characters of each pair differ only in their last byte, so a stem has to stop before them.
const near_twins = [("b", "a"), ("é", "è"), ("杲", "東"), ("😁", "😀")]

test "the deepest fork can be at a cluster's limit, when the first is inside a character" {
  (later, earlier) = each(near_twins)
  stem = earlier + "x".repeat(each(248..=257))
  entries = entries_of([(later, each(0, 3)), (stem + "a", 1), (stem + "b", 2)])
  expect_sorted_answers(entries, ["", later, earlier, stem, stem + "a", stem + "b", stem + "x"])
}

test "the endings can fill a cluster, when its first fork is inside a character" {
  (later, earlier) = each(near_twins)
  entries =
    entries_of([(later + "y".repeat(32_764), 1), (earlier + "x".repeat(each(32_760..=32_771)), 2)])
  expect_sorted_answers(entries, ["", later, earlier, entries[0].phrase, entries[1].phrase])
}

// Such a fork's shortlist is empty, so the walk that follows it has only its prefix to go by.
test "phrases too long for a shortlist can fork after any byte of a character" {
  other = each("𠀀", "🎉", "😁")  // These share one, two and three bytes with "😀".
  stem = "😀" + "x".repeat(300)
  entries = entries_of([("a", 0), (other, 1), (stem + "a", 2), (stem + "b", 3)])
  expect_sorted_answers(entries[each(0, 1)..], ["", other, "😀", stem])
}

test "hiding a phrase leaves the longer phrases that begin with it" {
  trie = Trie.pack(entries_of([("car", 9), ("cart", 7), ("cartoon", 8), ("cat", 1)]))
  hidden = Hidden.of(["car", "cartoon", "ca", "unknown"])
  expect phrases_of(trie.complete("", hidden).list()) == ["cart", "cat"]
  expect phrases_of(trie.complete("car", hidden).list()) == ["cart"]
  expect trie.complete("carto", hidden).first() is none
}

test "a change to what's hidden affects later lists, and not one that has started" {
  trie = Trie.pack(entries_of([("a", 3), ("b", 2), ("c", 1)]))
  var hidden = Hidden.of(["a"])
  var earlier = trie.complete("", hidden)
  hidden.remove("a")
  hidden.add("b")
  expect phrases_of(trie.complete("", hidden).list()) == ["a", "c"]
  expect phrases_of(earlier.more(9)) == ["b", "c"]
}

test "pages skip just the hidden phrases" (rows: Map<Word, (Score, Bool)>, typed: Word) {
  entries = rows.map((word, row) => Entry { phrase: spelled(word), score: row.0 })
  unwanted = rows.filter_map((word, row) => if row.1 { spelled(word) } else { none })
  trie = Trie.pack(entries)
  for prefix in prefixes_of(spelled(typed)) {
    expected =
      slow_model.exact_suggestions(entries, prefix).filter(entry => not unwanted.has(entry.phrase))
    var suggestions = trie.complete(prefix, Hidden.of(unwanted))
    for page in expected.chunks(2) { expect suggestions.more(2) == page }
    expect suggestions.next() is none
  }
}

test "lists that share a trie and hidden phrases can be read at the same time" {
  entries = List.filled_by(200, number => Entry { phrase: "{number}", score: number % 7 })
  trie = Trie.pack(entries, each(Matching.all))
  hidden = Hidden.of(["1", "20"])
  prefixes: List<Text> = ["", "1", "1", "2"]
  lists = tasks.map(prefixes, prefix => {
    trie.complete(prefix, hidden).map(entry => {
      _ = tasks.sleep(1ms)  // This lets the other lists have a turn.
      entry
    })
  })

  for index, prefix in prefixes {
    matches = slow_model.exact_suggestions(entries, prefix)
    expect lists[index] == matches.filter(entry => entry.phrase != "1" and entry.phrase != "20")
  }
}

// The bytes that a caller handed over, with eight for each score.
fn input_size(entries: [Entry]) -> Int { entries.sum(entry => entry.phrase.size + 8) }

// Rule 8.
fn most_room(entries: [Entry]) -> Int { 8 * input_size(entries) + 8192 }

test "a log of every keystroke of a long search packs into a few times its size" {
  entries = prefixes_of("how to boil an egg ".repeat(13))
    .map(typed => { Entry { phrase: typed, score: typed.size } })

  expect Trie.pack(entries).packed_size() <= 5 * input_size(entries)
  expect_sorted_answers(entries, phrases_of(entries))
}

// Adds a trunk that forks again and again, and returns its tip. Its measurements are drawn on a
// log scale, so they fall on both sides of the limits of a cluster and a shortlist.
fn add_trunk(edit rng: random.Rng, edit phrases: Set<Text>, root: Str) -> Text {
  forks = rng.below(1 << rng.between(4, 8))
  gap = rng.between(1, 1 << rng.below(9))
  twigs = rng.between(1, 1 << rng.below(4))
  twig_size = rng.below(1 << rng.below(10))
  var trunk: Text = copy root
  for _ in 0..=forks {
    trunk.add("-".repeat(gap))
    for number in 0..twigs { phrases.put(trunk + "{number}".repeat(twig_size)) }
    if trunk.size > 600 { break }
  }

  trunk
}

test "phrases of any shape pack into a few times their size" (seed: u64) {
  var rng = random.new(seed), phrases = Set<Text>(), tips: List<Text> = [""]
  for number in 0..rng.between(1, 6) {
    root = tips[rng.below(tips.size)] + "{number}"
    tips.push(add_trunk(edit rng, edit phrases, root))
  }

  (slope, spread) = (rng.between(-1, 1), 1 << rng.below(62))
  entries = phrases.map(phrase => {
    Entry { phrase, score: if slope == 0 { rng.below(spread) } else { slope * phrase.size } }
  })

  expect Trie.pack(entries).packed_size() <= most_room(entries)
}

// A few phrases that leave one trunk at its root, at its tip or anywhere.
fn small_shape(edit rng: random.Rng, tip: Size) -> List<Text> {
  List.filled_by(rng.between(3, 6), number => {
    depth = [0, tip, tip, rng.below(2 * tip)][rng.below(4)]
    twig = Char(["abcdef", "uvwxyz"][rng.below(2)][number])  // It's before or after the trunk.
    "m".repeat(depth) + "{twig}".repeat(1 + rng.below(1 << rng.below(9)))
  })
}

// Such a list has no cheaper phrases to pay for what its one shape costs. The tips are around the
// deepest fork that a cluster or a shortlist can have.
test "many copies of any small shape pack into eight times their size, and are all found" {
  var rng = random.new(each(0..200))
  shape = small_shape(edit rng, each(250..=256))
  spread = 1 << [0, 10, 62][rng.below(3)]
  var entries = List<Entry>()
  for number in 0..(1 << rng.between(4, 9)) {
    start = "{Char(u8('!' + number % 94))}{Char(u8('!' + number / 94))}"
    for ending in shape {
      entries.push(Entry { phrase: start + ending, score: rng.below(spread) })
    }
  }

  trie = Trie.pack(entries)
  expect trie.packed_size() <= most_room(entries)
  for entry in entries { expect trie.complete(entry.phrase).has(entry) }
}

test "many long stems that each lead to a few phrases pack into eight times their size" {
  spread = each(1, 1000, 1 << 62)
  endings = ["a".repeat(253), "a".repeat(254), "b"]
  var rng = random.new(1), entries = List<Entry>()
  for first in u8('!')..=u8('~') {
    for second in u8('!')..=u8('~') {
      for ending in endings {
        phrase = "{Char(first)}{Char(second)}{ending}"
        entries.push(Entry { phrase, score: rng.below(spread) })
      }
    }
  }

  trie = Trie.pack(entries)
  expect trie.size == 26_508 and input_size(entries) == 4_753_768
  expect trie.packed_size() <= 38_038_336
  if spread == 1 {
    expect found(trie, "~~") == endings.map(ending => "~~{ending}")
  }

  for prefix in ["!", "!!a", "Az", "~", "~~", "~~b", "~~{endings[0]}", "~~{endings[1]}a"] {
    expect trie.complete(prefix).list() == slow_model.exact_suggestions(entries, prefix)
  }
}

fn loose_trie(pairs: [(Str, Int)]) -> Trie { Trie.pack(entries_of(pairs), :loose) }

test "loose matching finds a phrase in any case, and from any of its words" {
  pairs = [("Yorkshire Dales", 95), ("New York", 90), ("Newark", 70), ("York", 50), ("New", 40)]
  trie = loose_trie(pairs)
  expect found(trie, "NEW") == ["New York", "Newark", "New"]
  for typed in ["new y", "  new -y"] { expect found(trie, typed) == ["New York"] }
  expect found(trie, "new ") == ["New York", "New"]
  expect found(trie, "york") == ["Yorkshire Dales", "New York", "York"]
  expect found(trie, "ork").is_empty() and found(trie, "york new").is_empty()

  exact = Trie.pack(entries_of(pairs))
  expect found(exact, "new y").is_empty()
  expect found(exact, "York") == ["Yorkshire Dales", "York"]
}

test "loose matching ignores accents, and suggests a phrase as it was listed" {
  cafes = [("Caf\u{e9}", 5), ("Cafe\u{301}", 4)]
  trie = loose_trie(cafes + [("Straße", 3), ("Łódź", 2), ("İstanbul", 1)])
  expect trie.complete(each("cafe", "CAFÉ")).list() == entries_of(cafes)
  expect found(trie, "strass") == ["Straße"]
  expect found(trie, "lodz") == ["Łódź"]
  expect found(trie, each("ist", "ıst")) == ["İstanbul"]
}

test "loose matching takes punctuation as a space, drops an apostrophe, and keeps + and #" {
  trie = loose_trie([("St. Louis", 4), ("Macy’s", 3), ("C++", 2), ("C#", 1), ("...", 0)])
  expect found(trie, "st l") == ["St. Louis"]
  expect found(trie, each("macys", "macy's")) == ["Macy’s"]
  expect found(trie, "c") == ["C++", "C#"]
  expect found(trie, "c+") == ["C++"]
  expect found(trie, each("", "-")) == ["St. Louis", "Macy’s", "C++", "C#", "..."]
}

test "loose matching sees through ħ, the ʻokina, double quotes and Unicode's hyphen, but not ə" {
  (hawaii, denis) = ("Hawai\u{2bb}i", "Saint\u{2010}Denis")
  trie = loose_trie([("Xagħra", 5), (hawaii, 4), ("Hotel “Europa”", 3), (denis, 2), ("Şəmkir", 1)])
  for typed in ["xaghra", "XAGĦRA"] { expect found(trie, typed) == ["Xagħra"] }
  for typed in ["hawaii", "hawai'i", "hawai\u{2bc}i"] { expect found(trie, typed) == [hawaii] }
  for typed in ["europa", `hotel "e`] { expect found(trie, typed) == ["Hotel “Europa”"] }
  for typed in ["denis", "saint-d"] { expect found(trie, typed) == [denis] }
  expect found(trie, "səm") == ["Şəmkir"]
  expect found(trie, "semkir").is_empty()
}

test "punctuation doesn't hide a word" {
  pairs = [
    ("Hotel „Adler“", 9),
    ("Café «Flore»", 8),
    ("¿Qué pasa?", 7),
    ("Yahoo! Mail", 6),
    ("Paris;Texas", 5),
    ("東京、大阪", 4),
    ("ニュー・ヨーク", 3),
  ]

  trie = loose_trie(pairs)
  for typed in ["adler", "hotel a"] { expect found(trie, typed) == ["Hotel „Adler“"] }
  expect found(trie, "flore") == ["Café «Flore»"]
  expect found(trie, "que") == ["¿Qué pasa?"]
  for typed in ["yahoo m", "yahoo!"] { expect found(trie, typed) == ["Yahoo! Mail"] }
  expect found(trie, "texas") == ["Paris;Texas"]
  expect found(trie, "大阪") == ["東京、大阪"]
  expect found(trie, "ヨーク") == ["ニュー・ヨーク"]
  expect trie.complete("?").list() == entries_of(pairs)
}

test "a trademark sign is a space and an acute accent an apostrophe, but # and & stay" {
  trie = loose_trie([
    ("Nike® Air", 7),
    ("Nike™ Air", 6),
    ("O\u{b4}Brien", 5),
    ("C#", 4),
    ("C major", 3),
    ("AT&T", 2),
    ("Côte d’Ivoire", 1),
  ])

  expect found(trie, "nike a") == ["Nike® Air", "Nike™ Air"]
  for typed in ["obrien", "o'b"] { expect found(trie, typed) == ["O\u{b4}Brien"] }
  expect found(trie, "c#") == ["C#"]
  expect found(trie, "c ") == ["C major"]
  expect found(trie, "at&") == ["AT&T"]
  for typed in ["niket", "t", "brien", "ivoire"] { expect found(trie, typed).is_empty() }
}

test "Arabic and Hebrew marks needn't be typed" {
  trie = loose_trie([("أحمد", 5), ("مُحَمَّد", 4), ("שָׁלוֹם", 3), ("ג\u{5f3}ורג\u{5f3}", 2)])
  for typed in ["احمد", "أح"] { expect found(trie, typed) == ["أحمد"] }
  for typed in ["محمد", "مح\u{640}مد"] { expect found(trie, typed) == ["مُحَمَّد"] }
  expect found(trie, "שלום") == ["שָׁלוֹם"]
  expect found(trie, "ג'ו") == ["ג\u{5f3}ורג\u{5f3}"]
}

test "invisible characters don't stop a match, or start a word" {
  pairs = [("\u{feff}Paris", 3), ("Paris", 2), ("Wasch\u{ad}maschine", 1)]
  (trie, entries) = (loose_trie(pairs), entries_of(pairs))
  expect trie.size == 3
  for typed in ["par", "\u{200e}par"] { expect trie.complete(typed).list() == entries[..2] }
  expect found(trie, "par", ["Paris"]) == ["\u{feff}Paris"]
  expect found(trie, "waschm") == ["Wasch\u{ad}maschine"]
  expect found(trie, "maschine").is_empty()
  expect trie.complete("\u{200b}").list() == entries
}

test "loose matching has the limits that the introduction gives" {
  trie = loose_trie([("Côte d’Ivoire", 3), ("U.S.A.", 2), ("하나", 1)])
  expect found(trie, each("ivoire", "usa", "한")).is_empty()
  expect found(trie, "divoire") == ["Côte d’Ivoire"]
  expect found(trie, "u.s.a") == ["U.S.A."]
  expect found(trie, "하") == ["하나"]
}

test "a phrase that matches at two words counts once, even at the end of a page" {
  trie = loose_trie([("Bora Bora", 9), ("Bora", 8), ("Tora Bora", 7), ("Bordeaux", 6)])
  expect trie.size == 4
  var suggestions = trie.complete("bor")
  expect phrases_of(suggestions.more(1)) == ["Bora Bora"]
  bookmark = copy suggestions
  expect phrases_of(suggestions.more(2)) == ["Bora", "Tora Bora"]
  expect phrases_of(suggestions.more(5)) == ["Bordeaux"]
  expect suggestions.next() is none
  expect phrases_of(bookmark.list()) == ["Bora", "Tora Bora", "Bordeaux"]
  expect found(trie, "bora b") == ["Bora Bora"]
}

test "loose ties go by the whole phrase as it was listed" {
  trie = loose_trie([("apple", 1), ("Zone A", 1), ("\u{c1}lamo", 1), ("Avenue", 1)])
  expect found(trie, "a") == ["Avenue", "Zone A", "apple", "\u{c1}lamo"]
}

test "loose hiding and duplicates go by exact spelling" {
  pairs = [("Polish", 7), ("polish", 6), ("Polish food", 5), ("nail polish", 4)]
  (trie, all) = (loose_trie(pairs), phrases_of(entries_of(pairs)))
  expect found(trie, "pol") == all
  expect found(trie, "pol", ["Polish"]) == all[1..]
  expect found(trie, "pol", ["nail polish"]) == all[..3]
  expect found(trie, "pol", ["POLISH"]) == all
  expect loose_trie(pairs + [("polish", 1)]) fails Duplicate { phrase: "polish" }
}

test "a loose match starts in the first 16 words, and may run on past them" {
  phrase = "a b c d e f g h i j k l m n o p q r"
  trie = loose_trie([(phrase, 1)])
  expect found(trie, each("p", "p q r")) == [phrase]
  expect found(trie, "q").is_empty()
}

expect loose_trie([]).complete("").first() is none

table Keystroke | text: Str {
  a             | "a"
  capital       | "Á"
  ligature      | "æ"
  accent        | "\u{301}"
  space         | " "
  hyphen        | "-"
  apostrophe    | "'"
}

type Typing = List<Keystroke> where it.size <= 6

fn typed_out(keys: Typing) -> Text { keys.map(key => "{key.text}").join("") }

test "loose pages are what sorting the matches that aren't hidden would give" (
  rows: Map<Typing, (Score, Bool)>,
  typing: Typing,
  sizes: List<PageSize>,
) {
  entries = rows.map((keys, row) => Entry { phrase: typed_out(keys), score: row.0 })
  unwanted = rows.filter_map((keys, row) => if row.1 { typed_out(keys) } else { none })
  trie = Trie.pack(entries, :loose)
  expect trie.size == entries.size
  for typed in prefixes_of(typed_out(typing)) {
    matches = slow_model.loose_suggestions(entries, typed)
    expected = matches.filter(entry => not unwanted.has(entry.phrase))
    expect_pages(trie.complete(typed, Hidden.of(unwanted)), sizes, expected)
  }
}

test "loose matching never loses a phrase" (texts: Set<Text>, typings: Set<Typing>, slip: Text) {
  texts_and_typings = Set.of(texts.keys() + typings.map(keys => typed_out(keys)))
  entries = texts_and_typings.map(phrase => Entry { phrase, score: 0 })
  (loosely, exactly) = (Trie.pack(entries, :loose), Trie.pack(entries))
  for entry in entries {
    var before = Set.of(phrases_of(entries))
    for typed in prefixes_of(entry.phrase + slip) {
      now = Set.of(found(loosely, typed))
      expect now.has_all(Set.of(found(exactly, typed))) and before.has_all(now)
      before = now
    }
  }
}

fn recipes() -> Trie {
  Trie.pack(entries_of([
    ("pizza dough", 990),
    ("pancakes", 950),
    ("pasta bake", 820),
    ("paella", 640),
  ]))
}

fn recent_recipes() -> List<Entry> {
  entries_of([("pan sizes", 1), ("soup", 2000), ("parsnips", 5)])
}

test "recent searches that match come first, in the order given" {
  (trie, recent) = (recipes(), recent_recipes())
  expect trie.complete("pa", recent: recent).list() == entries_of([
    ("pan sizes", 1),
    ("parsnips", 5),
    ("pancakes", 950),
    ("pasta bake", 820),
    ("paella", 640),
  ])
  expect found(trie, "pan", recent: recent) == ["pan sizes", "pancakes"]
  expect found(trie, "s", recent: recent) == ["soup"]
  expect found(trie, "pi", recent: recent) == ["pizza dough"]
  expect found(trie, each("Pa", "sizes"), recent: recent).is_empty()
}

test "recent searches take places on a page, and run on to the next" {
  var suggestions = recipes().complete("", recent: recent_recipes())
  expect suggestions.more(0).is_empty()
  expect phrases_of(suggestions.more(2)) == ["pan sizes", "soup"]
  var bookmark = copy suggestions
  expect phrases_of(suggestions.more(2)) == ["parsnips", "pizza dough"]
  for phrase in ["pancakes", "pasta bake", "paella"] { expect suggestions.next()?.phrase == phrase }
  expect suggestions.next() is none
  expect phrases_of(bookmark.more(10))
    == ["parsnips", "pizza dough", "pancakes", "pasta bake", "paella"]
}

test "recent searches match loosely in a loose list" {
  trie = loose_trie([("New York", 90), ("York", 50)])
  recent = entries_of([("Hotels in YORK", 0), ("São Tomé", -3)])
  expect found(trie, "york", recent: recent) == ["Hotels in YORK", "New York", "York"]
  expect trie.complete("sao t", recent: recent).list() == recent[1..]
  expect found(trie, "-", recent: recent) == ["Hotels in YORK", "São Tomé", "New York", "York"]
  expect found(trie, "ork", recent: recent).is_empty()
}

fn yorks() -> List<(Str, Int)> {
  [("New Yorker", 95), ("New York", 90), ("New York Times", 70), ("York", 50), ("New", 40)]
}

test "a space after the last word keeps a loose phrase, and still ends the word" {
  trie = loose_trie(yorks())
  expect found(trie, each("new york ", "New York,")) == ["New York", "New York Times"]
  expect found(trie, "york ") == ["New York", "New York Times", "York"]
  expect found(trie, "new ") == ["New Yorker", "New York", "New York Times", "New"]
  expect found(trie, "new york t") == ["New York Times"]
  expect found(trie, "new yor ").is_empty()
  expect found(Trie.pack(entries_of(yorks())), "New York ") == ["New York Times"]
}

test "a space after the last word keeps a recent search too" {
  (trie, recent) = (loose_trie(yorks()), entries_of([("hotels in york", 0)]))
  expect found(trie, "york ", recent: recent)
    == ["hotels in york", "New York", "New York Times", "York"]
  expect found(trie, "york ", ["New York"], recent) == ["hotels in york", "New York Times", "York"]
}

// Whether typing finds a phrase, which has to be the same for a packed one and a recent search.
fn finds(typed: Str, phrase: Str) -> Bool {
  entries = [Entry { phrase, score: 0 }]
  packed = Trie.pack(entries, :loose).complete(typed).list()
  expect Trie.pack([], :loose).complete(typed, recent: entries).list() == packed
  packed == entries
}

test "any phrase is found when it's typed to its end, from its start or a later word" (
  text: Text,
  keys: Typing,
) {
  ending = text + typed_out(keys)
  phrase = each("", "a ", "a ".repeat(15)) + ending
  for gap in ["", " ", ", ", "\u{3000}"] { expect finds(ending + gap, phrase) }
}

// Every character that has a Unicode property, such as a general category.
fn chars_with(property: Str) -> List<Char> {
  var chars = List<Char>()
  for range in (unicode.property_ranges(property) else panic("no such property")).chunks(2) {
    for code in range[0]..=range[1] { chars.push(Char.of(u32(code)) else continue) }
  }

  chars
}

test "no punctuation hides a word or has to be typed, apart from # % & * @" {
  for char in chars_with("Punctuation") + "®™©\u{b4}".char_list() {
    phrase = "one{char}two"
    stays = "#%&*@".contains(unicode.nfkd("{char}"))
    is_apostrophe = "'＇‘’\u{5f3}\u{b4}".contains("{char}")
    is_space = not stays and not is_apostrophe
    expect finds("two", phrase) == is_space and finds("one two", phrase) == is_space
    expect finds("onetwo", phrase) == is_apostrophe
    expect finds("one{char}t", phrase) and finds("one{char}t", "one two") == is_space
  }
}

// Whether a character inside a word makes no difference, in a phrase or in what's typed.
fn is_ignored(char: Char) -> Bool {
  marked = "one{char}two"
  finds("onetwo", marked) and finds(marked, "onetwo") and not finds("two", marked)
}

test "of all Unicode's marks, the accents and Arabic and Hebrew vowels needn't be typed" {
  for char in chars_with("Mark") + ['\u{640}'] {
    is_accent = char is '\u{300}'..='\u{36f}'
    is_hebrew = char is '\u{591}'..='\u{5c7}'
    is_arabic = char is '\u{640}' | '\u{64b}'..='\u{65f}' | '\u{670}'
    is_invisible = unicode.is_default_ignorable(char)  // Such as a variation selector.
    expect is_ignored(char) == (is_accent or is_hebrew or is_arabic or is_invisible)
  }
}

test "no invisible character stops a match or starts a word, wherever it is" {
  for char in chars_with("Default_Ignorable_Code_Point") {
    everywhere = "{char}o{char}ne{char} {char} two{char}"
    expect is_ignored(char) and finds("one two ", everywhere) and finds(everywhere, "one two")
  }
}

test "recent searches aren't added to the trie" {
  trie = Trie.pack([], each(Matching.all))
  expect found(trie, "", recent: entries_of([("b", 1), ("a", 1)])) == ["b", "a"]
  expect trie.size == 0 and trie.complete("").first() is none
}

test "a list keeps the recent searches that it began with" {
  var recent = recent_recipes()
  var suggestions = recipes().complete("pan", recent: recent)
  recent[0].phrase = "pancakes"
  expect phrases_of(suggestions.more(9)) == ["pan sizes", "pancakes"]
  expect found(recipes(), "pan", recent: recent) == ["pancakes"]
}

test "a phrase comes once, for its newest search, even if it's packed too" {
  recent = entries_of([("paella", 1), ("pan", 2), ("paella", 3), ("pancakes", 950)])
  var suggestions = recipes().complete("pa", recent: recent)
  expect suggestions.more(3) == entries_of([("paella", 1), ("pan", 2), ("pancakes", 950)])
  expect suggestions.more(1) == entries_of([("pasta bake", 820)])
  expect suggestions.next() is none
}

test "a recent search only stands in for a phrase that's spelled the same" {
  trie = loose_trie([("York", 50), ("york", 40), ("York Minster", 30)])
  recent = entries_of([("YORK", 0), ("york", 0)])
  expect found(trie, "yo", recent: recent) == ["YORK", "york", "York", "York Minster"]
}

test "a hidden recent search isn't suggested, and hides nothing else" {
  recent = entries_of([("pan", 3), ("paella", 2), ("pan sizes", 1)])
  var suggestions = recipes().complete("pa", Hidden.of(["pan", "paella"]), recent)
  expect phrases_of(suggestions.more(2)) == ["pan sizes", "pancakes"]
  expect phrases_of(suggestions.more(2)) == ["pasta bake"]
}

test "hiding a recent search or a packed phrase leaves the other, if it's spelled differently" {
  (trie, recent) = (loose_trie([("York", 50)]), entries_of([("york", 0)]))
  expect found(trie, "yo", ["York"], recent) == ["york"]
  expect found(trie, "yo", ["york"], recent) == ["York"]
}

test "pages with recent searches agree with the slow model" (
  scores: Map<Typing, Score>,
  searches: List<(Typing, Score)>,
  hidings: List<Typing>,
  typing: Typing,
  sizes: List<PageSize>,
  matching: Matching,
) {
  entries = scores.map((keys, score) => Entry { phrase: typed_out(keys), score })
  own = searches.map(((keys, score)) => Entry { phrase: typed_out(keys), score })
  recent = own
    + entries.filter(entry => entry.score == 0)
    + own.reversed().map(entry => Entry { ..entry, score: 9 })
  unwanted =
    hidings.map(keys => typed_out(keys)) + phrases_of(own.filter(entry => entry.score == 2))
  trie = Trie.pack(entries, matching)
  for typed in prefixes_of(typed_out(typing)) {
    expected = match matching {
      :exact => slow_model.recent_first(
        recent.filter(entry => entry.phrase.starts_with(typed)),
        slow_model.exact_suggestions(entries, typed),
        unwanted,
      )
      :loose => slow_model.recent_first(
        recent.filter(entry => slow_model.is_match(entry.phrase, typed)),
        slow_model.loose_suggestions(entries, typed),
        unwanted,
      )
    }

    expect_pages(trie.complete(typed, Hidden.of(unwanted), recent), sizes, expected)
  }
}

test "copies of a list with recent searches can be read at the same time, past a shortlist" {
  entries = List.filled_by(200, number => Entry { phrase: "{number}", score: number % 7 })
  recent = entries.filter(entry => entry.score == 3).reversed()
  start = Trie.pack(entries, each(Matching.all)).complete("", recent: recent)
  page_sizes: List<Size> = [1, 7, 44]
  lists = tasks.map(page_sizes, size => {
    var suggestions = copy start, shown = List<Entry>()
    for _ in 0..=entries.size / size {
      shown.append(suggestions.more(size))
      _ = tasks.sleep(1ms)  // This lets the other lists have a turn.
    }

    shown
  })

  expected = recent + slow_model.exact_suggestions(entries, "").filter(entry => entry.score != 3)
  for list in lists { expect list == expected }
}
