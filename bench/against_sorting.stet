// Times the package on made-up searches, beside sorting every match, and checks that the two agree.
// Its one argument is the number of phrases, which is a million if it's left out.
import completions { Entry, Hidden, Trie }
import random
import ./inputs { count_argument, made_up_log }

const page_size = 10

// The obvious way: find the matches in an alphabetical list, and sort them all by score.
fn sorted_matches(alphabetical: [Entry], prefix: Str, count: Size) -> List<Entry> {
  rest = alphabetical[alphabetical.partition_point(entry => entry.phrase < prefix)..]
  matches = rest[..rest.partition_point(entry => entry.phrase.starts_with(prefix))]
  var order = List.filled_by(matches.size, index => index)
  order.sort_by_int(index => -matches[index].score)
  order.first_items(count).map(index => matches[index])
}

fn top(trie: Trie, prefix: Str, hidden: Hidden? = none) -> List<Entry> {
  var suggestions = trie.complete(prefix, hidden)
  suggestions.more(page_size)
}

fn time(name: Str, prefixes: [Text], answer: fn(Str) -> List<Entry>) {
  start = Clock.monotonic()
  found = prefixes.sum(prefix => answer(prefix).size)
  micros = F64((Clock.monotonic() - start).micros()) / F64(prefixes.size)
  mean_found = F64(found) / F64(prefixes.size)
  Console.print(
    "  {name.pad_end(20)}{micros.to_fixed(2).pad_start(10)} us for {mean_found.to_fixed(1)}"
  )
}

fn compare(trie: Trie, alphabetical: [Entry], prefixes: [Text]) {
  sample = prefixes.first_items(100)  // Sorting is too slow to run on them all.
  for prefix in sample {
    if top(trie, prefix) != sorted_matches(alphabetical, prefix, page_size) {
      panic("the completions of \"{prefix}\" are wrong")
    }
  }

  hidden = Hidden.of(prefixes.filter_map(prefix => trie.complete(prefix).first()?.phrase))
  time("sorting", sample, prefix => sorted_matches(alphabetical, prefix, page_size))
  time("trie", prefixes, prefix => top(trie, prefix))
  time("trie, best hidden", prefixes, prefix => top(trie, prefix, hidden))
}

fn main() {
  count = count_argument(0, 1_000_000)
  var rng = random.new(1)
  var entries = made_up_log(edit rng, count)
  rng.shuffle(edit entries)
  start = Clock.monotonic()
  trie = Trie.pack(entries)
  Console.print("packed {trie.size} phrases in {Clock.monotonic() - start}")
  text_size = entries.sum(entry => entry.phrase.size)
  Console.print("{text_size} bytes of text, and their scores, take {trie.packed_size()} bytes")

  entries.sort_by(entry => entry.phrase[..])
  if trie.complete("").list() != sorted_matches(entries, "", count) {
    panic("the whole list is wrong")
  }

  for typed in [1, 3, 6] {
    Console.print("\nthe top {page_size} for a prefix of {typed}:")
    prefixes = List.filled_by(100_000, _ => {
      Text.from_chars(entries[rng.below(count)].phrase.char_list().first_items(typed))
    })

    compare(trie, entries, prefixes)
  }
}
