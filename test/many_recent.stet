// There's no limit on recent searches. Work that grew with their square would never finish here.
import completions { Entry, Hidden, Trie }

const count = 1_000_000

fn main() {
  // These are best first. Every other one is recent too, twice over, and with another score.
  packed = List.filled_by(count, number => Entry { phrase: "Item {number}", score: -number })
  newest = List.filled_by(count / 2, half => Entry { phrase: "Item {2 * half}", score: half })
  recent = newest + newest.reversed() + [Entry { phrase: "Éé ".repeat(1_000_000), score: 0 }]
  others = packed.filter(entry => entry.score % 2 != 0)
  hidden = Hidden.of(["Item 0", "Item 1"])
  expected = copy newest[1..] + others[1..]

  for (trie, typed) in [(Trie.pack(packed), "It"), (Trie.pack(packed, :loose), "it")] {
    var suggestions = trie.complete(typed, hidden, recent)
    for page in expected.chunks(10) {
      if suggestions.more(10) != page { panic("\"{typed}\": a page is wrong") }
    }

    if suggestions.next() is not none { panic("\"{typed}\": the list goes on") }
    Console.print("\"{typed}\": {expected.size} suggestions are in order")
  }
}
