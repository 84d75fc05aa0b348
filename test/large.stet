// Runs lists that are too large for the ordinary tests, in the shapes most likely to cause trouble.
import completions { Entry, Hidden, Trie }

fn check(name: Str, entries: [Entry], prefix: Str, unwanted: [Text] = []) {
  skipped = Set.of(unwanted)
  var expected = entries.filter(entry => {
    entry.phrase.starts_with(prefix) and not skipped.has(entry.phrase)
  })

  expected.sort_by(entry => (-entry.score, entry.phrase[..]))
  if Trie.pack(entries).complete(prefix, Hidden.of(unwanted)).list() != expected {
    panic("{name}: the suggestions differ from sorting")
  }

  Console.print("{name}: {expected.size} suggestions agree with sorting")
}

fn main() {
  numbers = List.filled_by(1_000_000, index => {
    Entry { phrase: "number {index * 7919 % 1_000_003}", score: index % 1009 }
  })

  check("a million phrases", numbers, "num")
  check("all tied", numbers.map(entry => Entry { ..entry, score: 0 }), "number 1")
  check("nearly all hidden", numbers, "", numbers[3..].map(entry => entry.phrase))

  // Falling scores nest every path in the one before. Rising ones hang them all on the root.
  for (name, slope) in [("deepest", -1), ("widest", 1)] {
    chain = List.filled_by(10_000, size => Entry { phrase: "a".repeat(size), score: slope * size })
    check(name, chain, "a".repeat(5000))
  }

  stem = "é".repeat(10_000_000)
  long = List.filled_by(3, index => Entry { phrase: "{stem}{index}", score: index })
  check("20 MB phrases", long, stem)
}
