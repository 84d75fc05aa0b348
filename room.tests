// How much room an exact trie takes, in the shapes that cost the most.
import random
import ./completions { Trie }
import ./helpers { expect_sorted_answers, found, phrases_of, prefixes_of }
import ./slow_model

// The bytes that a caller handed over, with eight for each score.
fn input_size(entries: [Entry]) -> Int { entries.sum(entry => entry.phrase.size + 8) }

// Rule 8.
fn most_room(entries: [Entry]) -> Int { 8 * input_size(entries) + 8192 }

test "a log of every keystroke of a long search packs into a few times its size" {
  entries = prefixes_of("how to boil an egg ".repeat(13))
    .map(typed => { Entry { phrase: typed, score: typed.size } })

  expect Trie.pack(entries).packed_size() <= 5 * input_size(entries)
  expect_sorted_answers(entries, phrases_of(entries))
}

// Adds a trunk that forks again and again, and returns its tip. Its measurements are drawn on a
// log scale, so they fall on both sides of the limits of a cluster and a shortlist.
fn add_trunk(edit rng: random.Rng, edit phrases: Set<Text>, root: Str) -> Text {
  forks = rng.below(1 << rng.between(4, 8))
  gap = rng.between(1, 1 << rng.below(9))
  twigs = rng.between(1, 1 << rng.below(4))
  twig_size = rng.below(1 << rng.below(10))
  var trunk: Text = copy root
  for _ in 0..=forks {
    trunk.add("-".repeat(gap))
    for number in 0..twigs { phrases.put(trunk + "{number}".repeat(twig_size)) }
    if trunk.size > 600 { break }
  }

  trunk
}

test "phrases of any shape pack into a few times their size" (seed: u64) {
  var rng = random.new(seed), phrases = Set<Text>(), tips: List<Text> = [""]
  for number in 0..rng.between(1, 6) {
    root = tips[rng.below(tips.size)] + "{number}"
    tips.push(add_trunk(edit rng, edit phrases, root))
  }

  (slope, spread) = (rng.between(-1, 1), 1 << rng.below(62))
  entries = phrases.map(phrase => {
    Entry { phrase, score: if slope == 0 { rng.below(spread) } else { slope * phrase.size } }
  })

  expect Trie.pack(entries).packed_size() <= most_room(entries)
}

// A few phrases that leave one trunk at its root, at its tip or anywhere.
fn small_shape(edit rng: random.Rng, tip: Size) -> List<Text> {
  List.filled_by(rng.between(3, 6), number => {
    depth = [0, tip, tip, rng.below(2 * tip)][rng.below(4)]
    twig = Char(["abcdef", "uvwxyz"][rng.below(2)][number])  // It's before or after the trunk.
    "m".repeat(depth) + "{twig}".repeat(1 + rng.below(1 << rng.below(9)))
  })
}

// Such a list has no cheaper phrases to pay for what its one shape costs. The tips are around the
// deepest fork that a cluster or a shortlist can have.
test "many copies of any small shape pack into eight times their size, and are all found" {
  var rng = random.new(each(0..200))
  shape = small_shape(edit rng, each(250..=256))
  spread = 1 << [0, 10, 62][rng.below(3)]
  var entries = List<Entry>()
  for number in 0..(1 << rng.between(4, 9)) {
    start = "{Char(u8('!' + number % 94))}{Char(u8('!' + number / 94))}"
    for ending in shape {
      entries.push(Entry { phrase: start + ending, score: rng.below(spread) })
    }
  }

  trie = Trie.pack(entries)
  expect trie.packed_size() <= most_room(entries)
  for entry in entries { expect trie.complete(entry.phrase).has(entry) }
}

test "many long stems that each lead to a few phrases pack into eight times their size" {
  spread = each(1, 1000, 1 << 62)
  endings = ["a".repeat(253), "a".repeat(254), "b"]
  var rng = random.new(1), entries = List<Entry>()
  for first in u8('!')..=u8('~') {
    for second in u8('!')..=u8('~') {
      for ending in endings {
        phrase = "{Char(first)}{Char(second)}{ending}"
        entries.push(Entry { phrase, score: rng.below(spread) })
      }
    }
  }

  trie = Trie.pack(entries)
  expect trie.size == 26_508 and input_size(entries) == 4_753_768
  expect trie.packed_size() <= 38_038_336
  if spread == 1 {
    expect found(trie, "~~") == endings.map(ending => "~~{ending}")
  }

  for prefix in ["!", "!!a", "Az", "~", "~~", "~~b", "~~{endings[0]}", "~~{endings[1]}a"] {
    expect trie.complete(prefix).list() == slow_model.exact_suggestions(entries, prefix)
  }
}
