// Times a busy search box: a log of phrases is packed once, and then searches are typed a character
// at a time. It prints a digest of the suggestions, so that two builds can be compared.
//
//     search_box [PHRASES [SEARCHES [flat] [loose] [recent]]]
//
// With `flat`, rare phrases are searched for as often as popular ones, which defeats the caches.
// With `loose`, the log is packed for loose matching. With `recent`, each list is given the twenty
// searches before it.
import completions { Entry, Hidden, Trie }
import random
import ./inputs { count_argument, made_up_log, zipf }

const page_size = 10
const recent_count = 20

// What someone types, and which user they are, if it's one who has hidden some phrases.
data Search { text: Text, user: Size? }

fn made_up_search(edit rng: random.Rng, phrase: Str, users: Size) -> Search {
  var typed = phrase.char_list()
  if rng.below(10) == 0 { typed[rng.below(typed.size)] = '#' }
  user = if rng.below(4) == 0 { some(rng.below(users)) } else { none }
  Search { text: Text.from_chars(typed), user }
}

data Tally { lists: Int = 0, suggestions: Int = 0, digest: Int = 0 }

fn Tally.read(edit self, page: [Entry]) {
  @suggestions += page.size
  for entry in page {
    last_byte = entry.phrase.bytes.last() else 0
    @digest = @digest *% 31 +% (entry.score + entry.phrase.size + last_byte)
  }
}

fn type_out(trie: Trie, text: Str, hidden: Hidden?, recent: [Entry], edit tally: Tally) {
  for end in 1..=text.size {
    if not text.is_boundary(end) { continue }
    var suggestions = trie.complete(text[..end], hidden, recent)
    tally.read(suggestions.more(page_size))
    tally.lists += 1
    if tally.lists % 20 == 0 {
      for _ in 0..3 { tally.read(suggestions.more(page_size)) }
    }
  }
}

fn main() {
  phrase_count = count_argument(0, 5_000_000)
  search_count = count_argument(1, 1_000_000)
  is_flat = Env.args().any(argument => argument == "flat")
  is_loose = Env.args().any(argument => argument == "loose")
  has_recent = Env.args().any(argument => argument == "recent")

  var rng = random.new(1)
  var entries = made_up_log(edit rng, phrase_count)
  users = List.filled_by(1000, _ => {
    Hidden.of(List.filled_by(50, _ => entries[zipf(edit rng, min(phrase_count, 10_000))].phrase))
  })

  searches = List.filled_by(search_count, _ => {
    rank = if is_flat { rng.below(phrase_count) } else { zipf(edit rng, phrase_count) }
    made_up_search(edit rng, entries[rank].phrase, users.size)
  })

  rng.shuffle(edit entries)
  start = Clock.monotonic()
  trie = Trie.pack(entries, if is_loose { :loose } else { :exact })
  packed = Clock.monotonic()

  var tally = Tally {}, recent = List<Entry>()
  for search in searches {
    hidden = search.user.map(user => users[user])
    type_out(trie, search.text, hidden, recent, edit tally)
    if has_recent {
      recent.insert(0, Entry { phrase: search.text, score: 0 })
      recent.truncate(recent_count)
    }
  }

  typing = Clock.monotonic() - packed
  text_size = entries.sum(entry => entry.phrase.size)
  Console.print("{tally.lists} lists gave {tally.suggestions} suggestions, digest {tally.digest}")
  Log.line("packing: {(packed - start).ms()} ms, {text_size} bytes of text in {trie.packed_size()}")
  Log.line("typing: {typing.ms()} ms, {typing.micros() * 1000 / tally.lists} ns a keystroke")
}
