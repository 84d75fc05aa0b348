import random
import ./helpers { any_layout, in_pages }
import ./indexes { Index }
import ./slow_model

fn index_of(entries: [Entry], layout: Layout = Layout {}) -> Index {
  :loose(Frozen.of(LooseTrie.pack(entries, layout)))
}

fn expect_slow_answers(entries: [Entry], typings: [Text], layout: Layout = Layout {}) {
  index = index_of(entries, layout)
  for typed in typings {
    expect in_pages(index, typed, 3) == slow_model.loose_suggestions(entries, typed)
  }
}

test "any phrases and scores agree with the slow model" (scores: Map<Text, Int>, typed: Text) {
  entries = scores.map((phrase, score) => Entry { phrase, score })
  expect_slow_answers(entries, scores.keys() + [typed, ""])
}

// Many of these have the same plain form, or none. The last two look like a tag.
const pieces: List<Text> = ["a", "A", "á", "æ", "e", "\u{301}", " ", "-", "'", "\u{0}", "/", "1"]

// The long piece takes a phrase up to its sixteenth word, and two take it past a shortlist's limit.
fn made_up_text(edit rng: random.Rng, most_pieces: Size) -> Text {
  var text = ""
  for _ in 0..rng.between(0, most_pieces) {
    text.add(if rng.below(20) == 0 { "wordiness ".repeat(14) } else { pieces[rng.below(12)] })
  }

  text
}

test "crowded phrases agree with the slow model in every layout" (seed: u64) {
  var rng = random.new(seed), scores = Map<Text, Int>()
  for _ in 0..rng.below(30) { scores[made_up_text(edit rng, 7)] = rng.below(3) }
  layout = any_layout(edit rng)
  entries = scores.map((phrase, score) => Entry { phrase, score })
  expect_slow_answers(entries, List.filled_by(10, _ => made_up_text(edit rng, 3)), layout)
}

test "a phrase matches by itself just when a trie would find it" (seed: u64) {
  var rng = random.new(seed)
  phrase = made_up_text(edit rng, 12)
  (chars, index) = (phrase.char_list(), index_of([Entry { phrase, score: 0 }]))
  for start in 0..=chars.size {
    typed = Text.from_chars(chars[start..].first_items(rng.below(12))) + made_up_text(edit rng, 1)
    is_found = not in_pages(index, typed, 1).is_empty()
    expect matches_form(phrase, plain.form_of(typed)) == is_found
    expect slow_model.is_match(phrase, typed) == is_found
  }
}

expect matches_form("A B C D E F G H I J K L M N O P Q R", "p q r")
expect not matches_form("A B C D E F G H I J K L M N O P Q R", "q")

test "a phrase that matches at all of its words is suggested once, on any page" {
  entries = List.filled_by(20, count => Entry { phrase: "la ".repeat(count), score: count % 3 })
  expect_slow_answers(entries, ["", "l", "la la", "la ".repeat(17)])
}

test "what's typed never matches a tag" {
  entries = List.filled_by(40, number => Entry { phrase: "x" + "'".repeat(number), score: 0 })
  index = index_of(entries)
  expect in_pages(index, each("x", "x/"), 7) == entries  // A typed slash is a space.
  expect in_pages(index, each("x/1", "x /1", "x1", "/1", "1", "x\u{ff0f}1"), 7).is_empty()
}

test "the space that ends a phrase doesn't cost it another key" {
  ranking = Ranking.of([Entry { phrase: each("New York", "New York."), score: 0 }])
  expect keys_of(ranking, 0).map(key => key.phrase) == ["new york /0", "york /0"]
}

test "the top ten of 5,000 with one plain form or one ending need only a shortlist" {
  is_one_form = each(true, false)
  entries = List.filled_by(5000, number => {
    marks = number.to_radix(2).replace("0", ".").replace("1", "-")
    Entry { phrase: if is_one_form { "{marks}Shop" } else { "Item {number} Shop" }, score: 0 }
  })

  trie = LooseTrie.pack(entries)
  var search = LooseSearch.new(trie, "shop")
  expect search.page(trie, 10) == entries.sorted_by(entry => entry.phrase[..])[..10]
  expect search.keys is :on_shortlist(shortlist) and shortlist.left == 34
}

test "the packed size counts the spellings too, however little of them is in the keys" {
  trie = LooseTrie.pack([Entry { phrase: "'".repeat(50_000), score: 0 }])
  expect 50_000 < trie.size_in_bytes() < 52_000
}
