// Runs lists that are too large for the ordinary tests through loose matching. Each phrase is made
// up from its plain form, so the answers are known without the package's help.
import completions { Entry, Hidden, Trie }
import random

// `form` has a space before each word, even the first, and one after the last.
data Sample { entry: Entry, form: Text }

// Each pair is a spelling and its plain form.
const letters = [
  ("e", "e"),
  ("t", "t"),
  ("A", "a"),
  ("o", "o"),
  ("s", "s"),
  ("É", "e"),
  ("a\u{301}", "a"),
  ("ß", "ss"),
  ("Ø'", "o"),
  ("Ж", "ж"),
  ("東", "東"),
]

const gaps = [" ", " ", "-", ", ", " / "]

// Phrases of up to five words, where some letters are far more common, and most scores tie.
fn made_up_log(edit rng: random.Rng, count: Size) -> List<Sample> {
  var seen = Set<Text>(), samples = List<Sample>()
  while samples.size < count {
    var phrase = "", form = ""
    for word in 0..rng.between(1, 5) {
      if word > 0 { phrase.add(gaps[rng.below(gaps.size)]) }
      form.add(" ")
      for _ in 0..rng.between(1, 7) {
        (spelling, plain) = letters[rng.below(rng.below(letters.size) + 1)]
        phrase.add(spelling)
        form.add(plain)
      }
    }

    if seen.has(phrase) { continue }
    seen.add(phrase)
    form.add(" ")
    samples.push(Sample { entry: Entry { phrase, score: count / (1 + rng.below(count)) }, form })
  }

  samples
}

// Types phrases from any word, and reads enough pages at each keystroke to get past a shortlist.
fn check_typing(count: Size) {
  var rng = random.new(1)
  var samples = made_up_log(edit rng, count)
  trie = Trie.pack(samples.map(sample => sample.entry), :loose)
  samples.sort_by(sample => (-sample.entry.score, sample.entry.phrase[..]))
  if trie.complete("").list() != samples.map(sample => sample.entry) {
    panic("the whole list differs from sorting")
  }

  for _ in 0..30 {
    words = samples[rng.below(count)].form.words().list()
    var typed = "", matches = List.filled_by(count, index => index)
    for char in (words[rng.below(words.size)..].join(" ") + " ").char_list() {
      typed.push_char(char)
      wanted = " " + typed
      matches.retain(index => samples[index].form.contains(wanted))
      best = matches.first_items(60).map(index => samples[index].entry)
      unwanted: List<Text> = best.filter(_ => rng.below(10) == 0).map(entry => entry.phrase)
      var suggestions = trie.complete(typed.upper_ascii(), Hidden.of(unwanted))
      for page in best.filter(entry => not unwanted.has(entry.phrase)).chunks(10) {
        if suggestions.more(page.size) != page { panic("\"{typed}\": a page differs from sorting") }
      }

      if suggestions.next() != matches.get(60).map(index => samples[index].entry) {
        panic("\"{typed}\": the list goes on wrongly")
      }
    }
  }

  Console.print("a search log of {trie.size} phrases agrees with sorting")
}

// The entries are best first, and all match.
fn check_all_found(name: Str, entries: [Entry], typed: Str) {
  if Trie.pack(entries.reversed(), :loose).complete(typed).list() != entries {
    panic("{name}: the suggestions differ from sorting")
  }

  Console.print("{name}: {entries.size} suggestions agree with sorting")
}

fn main() {
  check_typing(1_000_000)

  chain = List.filled_by(3000, size => Entry { phrase: "A ".repeat(size), score: -size })
  check_all_found("nested", chain[1500..], "a-".repeat(1500))

  stem = "Éé ".repeat(1_000_000)
  long = List.filled_by(3, index => Entry { phrase: "{stem}{index}", score: -index })
  check_all_found("5 MB phrases", long, stem[10..])
}
