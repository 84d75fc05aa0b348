// Checks rule 6 by the clock, on the calls that a caller makes. The claims count the phrases that a
// call visits, and this would notice any other work that grows with the matches.
import completions { Entry, Hidden, Trie }

// Each call takes about as long on both tries. Work that grew with the matches would take 200 times
// as long on the larger.
const few_matches = 5000
const many_matches = 1_000_000
const largest_ratio = 10

// A shortlist answers the first, and the others go on to a walk.
type Reading = first_page | scrolling | one_at_a_time

// Why the search has to step past every tenth phrase, if it does.
type Skipping = nothing | hidden | recent

fn trie_of(count: Size, top_score: Int) -> Trie {
  Trie.pack(List.filled_by(count, number => {
    Entry { phrase: "item {number}", score: number * 7919 % top_score }
  }))
}

// Every phrase has the same score and the same last word.
fn shops(count: Size) -> Trie {
  entries =
    List.filled_by(count, number => Entry { phrase: "Item {number.zero_pad(6)} Shop", score: 0 })
  trie = Trie.pack(entries, :loose)
  var suggestions = trie.complete("shop")
  if suggestions.more(3) != entries[..3] { panic("the first shops aren't the first listed") }
  trie
}

// Every phrase has the same score and the same plain form, and matches at each of its 16 words.
fn lookalikes(count: Size) -> Trie {
  entries = List.filled_by(count, number => {
    marks = number.to_radix(2, 18).replace("0", ".").replace("1", "-")
    Entry { phrase: marks + "Shop ".repeat(16), score: 0 }
  })

  Trie.pack(entries, :loose)
}

fn read_top(trie: Trie, typed: Str, hidden: Hidden?, recent: [Entry], reading: Reading) {
  var suggestions = trie.complete(typed, hidden, recent)
  is_full = match reading {
    :first_page => suggestions.more(10).size == 10
    :scrolling => List.filled_by(10, _ => suggestions.more(10)).all(page => page.size == 10)
    :one_at_a_time => List.filled_by(100, _ => suggestions.next()).all(entry => entry is not none)
  }

  if not is_full { panic("{reading}: the list ended early") }
}

// A busy machine can slow some rounds, but not all of them.
fn best_time(trie: Trie, typed: Str, skipping: Skipping, reading: Reading) -> Duration {
  var best = trie.complete(typed), fastest = 1h
  tenths = best.more(100).chunks(10).map(page => page[9])
  hidden = if skipping == :hidden {
    some(Hidden.of(tenths.map(entry => entry.phrase)))
  } else {
    none
  }

  recent = if skipping == :recent { tenths } else { List<Entry>() }
  for _ in 0..20 {
    start = Clock.monotonic()
    for _ in 0..10 { read_top(trie, typed, hidden, recent, reading) }
    fastest = min(fastest, Clock.monotonic() - start)
  }

  fastest
}

fn compare(name: Str, small: Trie, large: Trie, typed: Str) {
  for reading in Reading.all {
    for skipping in Skipping.all {
      few = best_time(small, typed, skipping, reading)
      many = best_time(large, typed, skipping, reading)
      Console.print("{name}, {reading}: {few} with few matches, and {many} with many")
      if many > (few + 1us) * largest_ratio {
        panic("{name}, {reading}: the time grows with the matches")
      }
    }
  }
}

fn main() {
  // With a top score of 1, every phrase ties.
  for top_score in [1, 1_000_003] {
    compare("exact", trie_of(few_matches, top_score), trie_of(many_matches, top_score), "it")
  }

  // Here, work that grew with the matches would take 100 times as long.
  compare("one ending", shops(2000), shops(200_000), "shop")
  compare("one plain form", lookalikes(2000), lookalikes(200_000), "shop")
}
