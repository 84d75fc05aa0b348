// A search box for a recipe site. Someone types "pan", scrolls down, and then hides a suggestion.
import completions { Entry, Hidden, Trie }

const searches: List<Entry> = [
  Entry { phrase: "pad thai", score: 710 },
  Entry { phrase: "paella", score: 640 },
  Entry { phrase: "pancakes", score: 950 },
  Entry { phrase: "pancakes without eggs", score: 420 },
  Entry { phrase: "paneer tikka", score: 380 },
  Entry { phrase: "panettone", score: 150 },
  Entry { phrase: "panna cotta", score: 380 },
  Entry { phrase: "pasta bake", score: 820 },
  Entry { phrase: "pizza dough", score: 990 },
]

const page_size = 3

fn show(heading: Str, page: [Entry]) {
  Console.print(heading)
  for entry in page { Console.print("  {entry.score}  {entry.phrase}") }
}

fn main() {
  // Pack the phrases once, and start a new list at each keystroke.
  trie = Trie.pack(searches)
  var suggestions = trie.complete("p")
  show("Typed \"p\"", suggestions.more(page_size))

  suggestions = trie.complete("pan")
  show("Typed \"pan\"", suggestions.more(page_size))
  show("Scrolled down", suggestions.more(page_size))

  hidden = Hidden.of(["pancakes"])
  suggestions = trie.complete("pan", hidden)
  show("Hid \"pancakes\"", suggestions.more(page_size))
}
