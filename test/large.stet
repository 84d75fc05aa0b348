// Runs lists that are too large for the ordinary tests, in the shapes most likely to cause trouble.
import completions { Entry, Hidden, Trie }
import random

fn check(name: Str, entries: [Entry], prefix: Str, unwanted: [Text] = []) {
  skipped = Set.of(unwanted)
  var expected = entries.filter(entry => {
    entry.phrase.starts_with(prefix) and not skipped.has(entry.phrase)
  })

  expected.sort_by(entry => (-entry.score, entry.phrase[..]))
  trie = Trie.pack(entries)
  if trie.complete(prefix, Hidden.of(unwanted)).list() != expected {
    panic("{name}: the suggestions differ from sorting")
  }

  if trie.packed_size() > 8 * entries.sum(entry => entry.phrase.size + 8) + 8192 {
    panic("{name}: the trie takes {trie.packed_size()} bytes")
  }

  Console.print("{name}: {expected.size} suggestions agree with sorting")
}

// Phrases of up to five words, where some words are far more common, and most scores tie.
fn made_up_log(edit rng: random.Rng, count: Size) -> List<Entry> {
  letters = "etaoinshrdlcéè東京🎉".char_list()
  words = List.filled_by(50_000, _ => {
    word = List.filled_by(rng.between(2, 8), _ => letters[rng.below(rng.below(letters.size) + 1)])
    Text.from_chars(word)
  })

  var phrases = Set<Text>()
  while phrases.size < count {
    phrase =
      List.filled_by(rng.between(1, 5), _ => words[rng.below(words.size >> rng.below(15))][..])
    phrases.put(phrase.join(" "))
  }

  phrases.map(phrase => Entry { phrase, score: count / (1 + rng.below(count)) })
}

// Types phrases and then a slip, and reads enough pages at each keystroke to get past a shortlist.
fn check_typing(count: Size) {
  var rng = random.new(1)
  var entries = made_up_log(edit rng, count)
  trie = Trie.pack(entries)
  entries.sort_by(entry => entry.phrase[..])

  var prefixes = Set<Text>()
  for _ in 0..2000 {
    typed = entries[rng.below(count)].phrase + "#"
    for size in 0..=typed.size { prefixes.put(typed.first_bytes(size)) }
  }

  for prefix in prefixes {
    rest = entries[entries.partition_point(entry => entry.phrase < prefix)..]
    matches = rest[..rest.partition_point(entry => entry.phrase.starts_with(prefix))]
    var order = List.filled_by(matches.size, index => index)
    order.sort_by_int(index => -matches[index].score)
    best = order.first_items(60).map(index => matches[index])
    unwanted: List<Text> = best.filter(_ => rng.below(10) == 0).map(entry => entry.phrase)
    expected = best.filter(entry => not unwanted.has(entry.phrase))

    var suggestions = trie.complete(prefix, Hidden.of(unwanted))
    for page in expected.chunks(10) {
      if suggestions.more(page.size) != page { panic("\"{prefix}\": a page differs from sorting") }
    }

    if suggestions.next() != order.get(60).map(index => matches[index]) {
      panic("\"{prefix}\": the list goes on wrongly")
    }
  }

  Console.print("a search log: {prefixes.size} prefixes agree with sorting")
}

fn main() {
  check_typing(5_000_000)

  numbers = List.filled_by(1_000_000, index => {
    Entry { phrase: "number {index * 7919 % 1_000_003}", score: index % 1009 }
  })

  check("a million phrases", numbers, "num")
  check("all tied", numbers.map(entry => Entry { ..entry, score: 0 }), "number 1")
  check("nearly all hidden", numbers, "", numbers[3..].map(entry => entry.phrase))

  // Falling scores nest every path in the one before. Rising ones hang them all on the root.
  for (name, slope) in [("deepest", -1), ("widest", 1)] {
    chain = List.filled_by(10_000, size => Entry { phrase: "a".repeat(size), score: slope * size })
    check(name, chain, "a".repeat(5000))
  }

  stem = "é".repeat(10_000_000)
  long = List.filled_by(3, index => Entry { phrase: "{stem}{index}", score: index })
  check("20 MB phrases", long, stem)
}
