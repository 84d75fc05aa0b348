// Checks rule 6 by the clock, on the calls that a caller makes. The claims count the phrases that a
// call visits, and this would notice any other work that grows with the matches.
import completions { Entry, Hidden, Trie }

// Each call takes about as long on both tries. Work that grew with the matches would take 200 times
// as long on the larger.
const few_matches = 5000
const many_matches = 1_000_000
const largest_ratio = 10

// A shortlist answers the first, and the others go on to a walk.
type Reading = first_page | scrolling | one_at_a_time

fn trie_of(count: Size, top_score: Int) -> Trie {
  Trie.pack(List.filled_by(count, number => {
    Entry { phrase: "item {number}", score: number * 7919 % top_score }
  }))
}

fn read_top(trie: Trie, hidden: Hidden?, reading: Reading) {
  var suggestions = trie.complete("it", hidden)
  is_full = match reading {
    :first_page => suggestions.more(10).size == 10
    :scrolling => List.filled_by(10, _ => suggestions.more(10)).all(page => page.size == 10)
    :one_at_a_time => List.filled_by(100, _ => suggestions.next()).all(entry => entry is not none)
  }

  if not is_full { panic("{reading}: the list ended early") }
}

// A busy machine can slow some rounds, but not all of them.
fn best_time(trie: Trie, is_hiding: Bool, reading: Reading) -> Duration {
  var best = trie.complete("it"), fastest = 1h
  unwanted = best.more(100).filter(entry => entry.phrase.ends_with("0")).map(entry => entry.phrase)
  hidden = if is_hiding { some(Hidden.of(unwanted)) } else { none }
  for _ in 0..20 {
    start = Clock.monotonic()
    for _ in 0..10 { read_top(trie, hidden, reading) }
    fastest = min(fastest, Clock.monotonic() - start)
  }

  fastest
}

fn main() {
  // With a top score of 1, every phrase ties.
  for top_score in [1, 1_000_003] {
    (small, large) = (trie_of(few_matches, top_score), trie_of(many_matches, top_score))
    for reading in Reading.all {
      for is_hiding in [false, true] {
        few = best_time(small, is_hiding, reading)
        many = best_time(large, is_hiding, reading)
        Console.print("{reading}: {few} with few matches, and {many} with many")
        if many > (few + 1us) * largest_ratio {
          panic("{reading}: the time grows with the matches")
        }
      }
    }
  }
}
