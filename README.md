# completions

A Stet package for the list under a search box. Give it phrases with popularity scores, and it
returns the completions of a prefix one at a time, best first, without visiting the other matches.
Out of a million phrases, the top ten take about a microsecond.

Add it to your project with `stet add PATH_TO_THIS_FOLDER search/completions`, and then:

```stet
import search/completions { Entry, Hidden, Trie }

fn main() {
  trie = Trie.pack([
    Entry { phrase: "car", score: 90 },
    Entry { phrase: "cart", score: 40 },
    Entry { phrase: "card", score: 40 },
    Entry { phrase: "cat", score: 70 },
  ])

  // Prints cat and card. Hiding "car" doesn't hide the phrases that begin with it.
  var suggestions = trie.complete("ca", Hidden.of(["car"]))
  for entry in suggestions.more(2) { Console.print(entry.phrase) }

  // Asking again continues the same list, and prints cart.
  for entry in suggestions.more(2) { Console.print(entry.phrase) }
}
```

demo/main.stet is a longer example. Build it with `stet build demo/main.stet -o tmp/demo`, and run
tmp/demo.

| Call | What it does |
|-|-|
| `Trie.pack(entries)` | Packs the phrases, once. Fails with `Duplicate` if one is listed twice. |
| `trie.complete(prefix)`, `trie.complete(prefix, hidden)` | Starts a list of suggestions. |
| `suggestions.next()` | Returns the next entry, or none. A `for` loop works too. |
| `suggestions.more(count)` | Returns the next `count` entries, or fewer at the end of the list. |
| `Hidden.of(phrases)`, with `add`, `remove` and `has` | Holds the phrases that a caller doesn't want. |
| `trie.size`, `trie.packed_size()` | The number of phrases, and the bytes that they take up. |

The suggestions are those that sorting every match by score would give, with ties in alphabetical
order. That means by code point, so "Zoo" comes before "apple". A prefix is matched exactly. To
ignore case or accents, normalize both the phrases and what's typed.

A trie never changes, and copying one is cheap. A list of suggestions borrows nothing, so you can
keep it in your app's state until the user scrolls. It holds each phrase that it has passed, until
it's dropped.

## How it works
It's the score-decomposed trie of Hsu and Ottaviano's "Space-Efficient Data Structures for Top-k
Completion" (2013). Each node holds the best phrase under it, and the alternatives branch off that
phrase in falling order of score. Each score is stored as a drop from the parent's:

    cart (9) ─┬─ after "ca":  t (-2) ── after "cat": tle (-1)
              ├─ after "car": the phrase ends (-4)
              └─ after "":    dog (-8)

A search follows the prefix down to one node, which is the best completion. From there it reads one
node for each phrase that it returns or hides, and picks the next from a small heap.

| File | Its job |
|-|-|
| completions.stet | What callers import |
| paths.stet | Splits the prefix tree into paths by score |
| nodes.stet | Writes and reads a node's bytes |
| packing.stet | Lays the nodes out, so that their addresses break ties alphabetically |
| search.stet | Finds the prefix, and walks on from it best first |

## Speed
Build the benchmark with `stet build bench/main.stet -o tmp/bench`, and run tmp/bench. It makes up a
million phrases, which are 19.7 MB of text. With their scores they pack into 16.4 MB, in about 0.3 s.
These were the mean times for the top ten, on one core:

| Letters typed | This package | Sorting the matches, found by binary search |
|-:|-:|-:|
| 1 | 0.7 µs | 4,300 µs |
| 3 | 1.1 µs | 68 µs |
| 6 | 1.3 µs | 5 µs |

## What's proved, and what's tested
Proved, for every call that returns:
- A list never suggests a phrase that was hidden when it began.
- A `Hidden` holds exactly the phrases that were put in it and not removed.
- `more` never returns more than was asked for.
- Turning a score into a drop and back gives the same score. Storing the drop in bytes is only tested.

Only tested, against sorting every match:
- The suggestions are all of the matches and no others, with their own scores, best first and with
  ties in alphabetical order.
- Pages join up into one list, with no repeats or gaps.
- Hiding a phrase hides nothing else.

Those tests use generated lists, extreme scores, very long and deeply nested phrases, and a million
phrases at once. Another counts the nodes that the top ten visit. Indexes and arithmetic are checked
at run time wherever the compiler can't show that they're safe.
