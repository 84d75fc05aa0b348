// An exact list at the extremes of its scores and phrases, and at the limits of its records.
import random
import ./completions { Entry }
import ./helpers { entries_of, expect_sorted_answers }

test "the highest and lowest scores can be neighbors" {
  extremes = [Int.min_value(), -1, 0, Int.max_value()]
  entries = entries_of([("a", each(extremes)), ("ab", each(extremes)), ("abc", each(extremes))])
  expect_sorted_answers(entries, ["", "ab", "abc"])
}

test "scores from the whole range of Int agree with sorting, where addresses take three bytes" {
  var rng = random.new(1)
  entries = List.filled_by(20_000, number => {
    score = (rng.below(1 << 32) <<% 32) | rng.below(1 << 32)
    Entry { phrase: "{number} is a phrase of thirty bytes", score }
  })

  expect_sorted_answers(entries, ["1", "19", "199", "1999", "5", "77", "9 ", "9x"])
}

test "phrases can fork far into a long label" {
  stem = "x".repeat(each(63, 64, 255, 256, 65_535, 65_536))
  entries = [
    Entry { phrase: stem + "best", score: 9 },
    Entry { phrase: stem + "other", score: 5 },
    Entry { phrase: stem, score: 3 },
    Entry { phrase: "a" + stem, score: 1 },
  ]

  expect_sorted_answers(entries, ["", stem, stem + "o", stem + "b", stem + "x"])
}

test "each phrase can extend the one before, with scores that rise, fall or tie" {
  slope = each(-1, 0, 1)
  entries = List.filled_by(300, size => Entry { phrase: "a".repeat(size), score: slope * size })
  expect_sorted_answers(entries, ["", "a".repeat(150), "a".repeat(299), "a".repeat(300)])
}

test "phrases on both sides of the limits of a cluster and a shortlist agree with sorting" {
  count = each(63, 64, 65)
  ending = "x".repeat(each(0, 252, 253, 1019, 1020, 1030))
  entries =
    List.filled_by(count, number => Entry { phrase: "a{number}{ending}", score: number % 5 })
  expect_sorted_answers(entries, ["", "a", "a6", "a62x", "a62{ending}", "a62{ending}x"])
}

// The characters of each pair differ only in their last byte, so a stem has to stop before them.
const near_twins = [("b", "a"), ("é", "è"), ("杲", "東"), ("😁", "😀")]

test "the deepest fork can be at a cluster's limit, when the first is inside a character" {
  (later, earlier) = each(near_twins)
  stem = earlier + "x".repeat(each(248..=257))
  entries = entries_of([(later, each(0, 3)), (stem + "a", 1), (stem + "b", 2)])
  expect_sorted_answers(entries, ["", later, earlier, stem, stem + "a", stem + "b", stem + "x"])
}

test "the endings can fill a cluster, when its first fork is inside a character" {
  (later, earlier) = each(near_twins)
  entries =
    entries_of([(later + "y".repeat(32_764), 1), (earlier + "x".repeat(each(32_760..=32_771)), 2)])
  expect_sorted_answers(entries, ["", later, earlier, entries[0].phrase, entries[1].phrase])
}

// Such a fork's shortlist is empty, so the walk that follows it has only its prefix to go by.
test "phrases too long for a shortlist can fork after any byte of a character" {
  other = each("𠀀", "🎉", "😁")  // These share one, two and three bytes with "😀".
  stem = "😀" + "x".repeat(300)
  entries = entries_of([("a", 0), (other, 1), (stem + "a", 2), (stem + "b", 3)])
  expect_sorted_answers(entries[each(0, 1)..], ["", other, "😀", stem])
}
