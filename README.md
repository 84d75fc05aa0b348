# completions

A Stet package for the list under a search box. Give it phrases with popularity scores, and it
returns the completions of a prefix one at a time, best first, without visiting the other matches.
Out of five million phrases, a keystroke's suggestions take about 0.3 µs.

Add it to your project with `stet add PATH_TO_THIS_FOLDER search/completions`, and then:

```stet
import search/completions { Entry, Hidden, Trie }

fn main() {
  trie = Trie.pack([
    Entry { phrase: "car", score: 90 },
    Entry { phrase: "cart", score: 40 },
    Entry { phrase: "card", score: 40 },
    Entry { phrase: "cat", score: 70 },
  ])

  // Prints cat and card. Hiding "car" doesn't hide the phrases that begin with it.
  var suggestions = trie.complete("ca", Hidden.of(["car"]))
  for entry in suggestions.more(2) { Console.print(entry.phrase) }

  // Asking again continues the same list, and prints cart.
  for entry in suggestions.more(2) { Console.print(entry.phrase) }
}
```

demo/main.stet is a longer example. Build it with `stet build demo/main.stet -o tmp/demo`, and run
tmp/demo.

| Call | What it does |
|-|-|
| `Trie.pack(entries)`, `Trie.pack(entries, :loose)` | Packs the phrases, once. Fails with `Duplicate` if one is listed twice. |
| `trie.complete(prefix)`, `trie.complete(prefix, hidden)` | Starts a list of suggestions. |
| `trie.complete(prefix, recent: searches)`, `trie.complete(prefix, hidden, searches)` | Starts one with a user's recent searches first. |
| `suggestions.next()` | Returns the next entry, or none. A `for` loop works too. |
| `suggestions.more(count)` | Returns the next `count` entries, or fewer at the end of the list. |
| `Hidden.of(phrases)`, with `add`, `remove` and `has` | Holds the phrases that a caller doesn't want. |
| `trie.size`, `trie.packed_size()` | The number of phrases, and all the bytes that the trie keeps. |

The suggestions are those that sorting every match by score would give, with ties in alphabetical
order. That means by code point, so "Zoo" comes before "apple". A prefix is matched exactly,
unless you pack the list for loose matching:

```stet
import search/completions { Entry, Trie }

fn main() {
  places = [
    Entry { phrase: "New York", score: 90 },
    Entry { phrase: "São Paulo", score: 80 },
    Entry { phrase: "York", score: 50 },
  ]

  trie = Trie.pack(places, :loose)
  for entry in trie.complete("sao p") { Console.print(entry.phrase) }  // São Paulo
  for entry in trie.complete("YORK") { Console.print(entry.phrase) }   // New York, and York
}
```

A loose list finds a phrase from any of its first 16 words. It ignores case, accents, Arabic and Hebrew
marks, apostrophes and invisible characters. It takes a run of spaces, punctuation and ® ™ © as one
space, though `# % & * @` stay. NOTES.md has the exact steps that make this *plain form*. A phrase is
matched as if it ended with a space, so "new york " finds "New York", and not "New Yorker". Each phrase
is suggested once, as it was listed. Ties, hiding and duplicates go by that spelling too, so "Para" and
"Pará" are two phrases. Loose matching has these limits:
- The letter ə has no plainer form, since people type it as either a or e. So "səm" finds "Şəmkir",
  and "semkir" doesn't.
- An apostrophe doesn't start a word, so "ivoire" doesn't find "Côte d’Ivoire".
- A full stop ends a word, so "usa" doesn't find "U.S.A.".
- A half-typed Korean syllable may miss, so "한" doesn't find "하나".

Loose matching costs some time and more room:

| A million phrases of one to five words, in 21 MB of text | Exact | Loose |
|-|-:|-:|
| Packing, on four cores | 0.12 s | 0.7 to 0.9 s, or 1.9 s on one |
| A keystroke | 0.2 to 0.3 µs | 0.6 to 1 µs |
| The packed trie | 36 MB | 157 MB |
| The benchmark's peak memory, with its input | 145 MB | 490 MB |

The room grows with the words, since a phrase is spelled out again from each. The 4,963 names of
regions take 360 KB, or seven times their text. A million phrases of 16 words take 1.3 GB, or 13
times, and phrases of 200 words take 17 times.

To put a user's own recent searches first, give them to `complete`, newest first:

```stet
import search/completions { Entry, Trie }

fn main() {
  trie = Trie.pack([Entry { phrase: "pancakes", score: 950 }, Entry { phrase: "paella", score: 640 }])
  searches = [
    Entry { phrase: "pan sizes", score: 1 },
    Entry { phrase: "soup", score: 2 },
    Entry { phrase: "paella", score: 3 },
  ]

  // Prints pan sizes, paella and pancakes.
  for entry in trie.complete("pa", recent: searches) { Console.print(entry.phrase) }
}
```

They match as the trie's phrases do, and needn't be in it. Those that match come in the order given,
with the spelling and the score that you gave, and take places on a page like any other suggestion.
A hidden one is left out. A phrase comes only once, for its newest search, even if it's packed too.
That goes by exact spelling, so a recent "york" and a packed "York" are both suggested, and hiding
one leaves the other. Each is compared at every keystroke, and twenty add about 0.1 µs to an exact
list and 1.6 µs to a loose one.

A trie never changes, and copying one is cheap. A list of suggestions borrows nothing, so you can
keep it in your app's state until the user scrolls. Its memory grows with how far it has been read,
until it's dropped. Changing a `Hidden` copies it if a list still holds it, which takes about 3 ms
for half a million phrases.

## How it works
It's the score-decomposed trie of Hsu and Ottaviano's "Space-Efficient Data Structures for Top-k
Completion" (2013). Each node holds the best phrase under it, and the alternatives branch off that
phrase in falling order of score. Each score is stored as a drop from the parent's:

    cart (9) ─┬─ after "ca":  t (-2) ── after "cat": tle (-1)
              ├─ after "car": the phrase ends (-4)
              └─ after "":    dog (-8)

A search follows the prefix down to one path, which is the best completion. From there, only the
alternatives of the paths that it has passed can be next. Three things make that fast:
- **Clusters.** A subtree of up to 64 paths is one record, numbered best first, so picking the next
  takes a bit mask and no heap.
- **Shortlists.** Each fork above the clusters keeps its first 44 answers, or fewer where phrases are
  very long or deeply nested. A list that's read further walks the nodes, with a small heap.
- **A directory** leads from a prefix to its shortlist or cluster, with one load for each byte.

A loose list keeps its phrases in the order in which they're suggested, beside an exact trie of
*keys*. Each of a phrase's first 16 words has a key, which is the plain form from there on, and is
scored by the phrase's rank. So a phrase's keys come out together, and all but the first are skipped.

| File | Its job |
|-|-|
| completions.stet | What callers import |
| indexes.stet | Passes each call to an exact or a loose trie |
| plain.stet | Makes the plain form of a text |
| loose.stet, rankings.stet | Pack and search a loose list's keys, and keep its phrases as listed |
| parts.stet, sorting.stet | Divide the phrases into parts that fit a core's cache, and sort each |
| paths.stet | Splits a cluster's prefix tree into paths by score |
| packing.stet | Builds the parts on every core, and joins them |
| packed.stet, room.stet | Hold a finished exact trie, and limit its room |
| storage.stet | The bytes and the text, whose addresses break ties alphabetically |
| nodes.stet, clusters.stet, shortlists.stet | Write and read the three kinds of record |
| directory.stet, prefixes.stet | Look up a prefix, and compare it with the trie |
| search.stet | Starts a list, and fills its pages |
| walks.stet | Walks the nodes best first, past the end of a shortlist |
| sieves.stet | Holds the hidden phrases |
| recents.stet | Picks the recent searches that match |
| proofs/rules.stet | Claims the rules of a whole list |
| specs/ | Define the claims' words, such as a sound trie |
| proofs/ | Lemmas, and saved proofs |

## Speed
Build a benchmark with `stet build bench/search_box.stet -o tmp/bench`, and run tmp/bench. It makes
up five million phrases, which are 107 MB of text, and types a million searches a character at a
time, with some slips, scrolling and hidden phrases. For the loose figures above, run
`tmp/bench 1000000 300000 loose`, and add `recent` for recent searches. The rest are for exact
matching, on a shared machine with four cores:

| | Now | With nodes alone, before tuning |
|-|-:|-:|
| Packing | 0.5 s, or 1.1 s on one core | 2.2 to 2.9 s |
| A keystroke, on one core | 0.25 to 0.34 µs | 0.9 to 1.2 µs |
| The packed trie | 175 MB | 86 MB |
| The benchmark's peak memory, with its input | 690 MB | 890 MB |

The speed costs room, since clusters and shortlists spell their phrases out. That shows most where
phrases are nearly alike. A million numbered ones take 20 MB, up from 6. If each of 10,000 phrases
extends the one before, they take their full 50 MB, up from 60 KB, and ten times as long to pack.
Reading far past a shortlist is no faster than it was, and the top 100 take about a quarter longer.

An exact trie takes at most eight times the bytes of its entries, plus 8 KB, where an entry is its
phrase and eight bytes for its score. Shortlists get only about twice the room of the phrases
themselves. So a log of every keystroke of long searches packs into three times its size, and a search
of it takes up to 4 µs. The directory gets the room that's left, up to 540 MB, and where it stops, a
search follows the nodes. It takes a contrived list to use that up, such as thousands of 250-byte
stems that each lead to a few phrases.

bench/against_sorting.stet compares the package with sorting, on a million phrases. These were the mean times
for the top ten:

| Letters typed | This package | Sorting the matches, found by binary search |
|-:|-:|-:|
| 1 | 0.3 µs | 6,300 µs |
| 3 | 0.3 µs | 110 µs |
| 6 | 0.7 µs | 8 µs |

## What's proved, and what's tested
Searching is proved, and nearly all of packing is only tested. The proofs take it that the trie is *sound*, which
means that it was packed correctly. So a mistake in packing could still lose a phrase, change a score
or spoil the order.

### Proved
On a sound trie, exact or loose, for any prefix, hidden phrases, recent searches and page sizes:
- The suggestions are exactly the trie's phrases and the recent searches that match the prefix and
  aren't hidden, each with its own spelling and score. So hiding a phrase hides nothing else. A recent
  phrase comes once, with the score of its newest search.
- Recent searches come first, in the order given. The rest come best first, with ties in the order of
  their UTF-8 bytes, which is that of code points.
- Giving recent searches loses no phrase, and the other suggestions are the same, in the same order.
- Calls of `next` and `more` continue one list, with no repeats or gaps. A page is only short if the
  list has ended.
- Loose matching finds every phrase that exact matching does, and typing more never brings in a new
  one.
- In a loose list, typing a whole phrase and then a space finds it, unless it's hidden.
- Getting the top few doesn't visit the other matches. Starting a list visits none of the trie's
  phrases. `next` and `more` visit at most one for each suggestion that's asked for, and one for each
  hidden or recent phrase that they skip. A loose list may make 16 times as many visits, since a
  phrase can match at each of 16 words, and another 16 for each page. Either kind may make up to 255
  extra visits, once in the whole list. This counts visits, and the time is only tested.

On any trie, sound or not:
- A list never suggests a phrase that was hidden when it began.
- A `Hidden` holds exactly the phrases that were put in it and not removed.
- `more` never returns more than was asked for.

The proofs are about calls that return, and don't rule out a panic or a loop that never ends. Indexes
and arithmetic are checked at run time wherever the compiler can't show that they're safe.

### Only tested
- **That `Trie.pack` gives a sound trie, with just the phrases and scores that it was given.**
  Its records have to be in the right order, spell the phrases under them, and have the right
  shortlists and directory. A loose one also needs its phrases ranked, with keys for just their first
  16 words. soundness.tests checks that on small lists in many layouts. It isn't checked at run time.
  Larger lists are compared with sorting every match, with extreme scores, very long and deeply nested
  phrases, forks inside a character, and five million phrases at once. Loose lists are compared with
  a slow model, and with a million phrases whose plain forms are known. Three pieces are proved: a
  score survives being turned into a drop and back, a directory's cell has room for its fields, and
  the size test for a cluster allows for a stem that stops up to three bytes early.
- **That the plain form is the one that Unicode and NOTES.md mean.** The code is proved to match a
  definition of the six steps, which takes Stet's Unicode tables as given. It also takes it that
  the first four steps only lower the case of an ASCII character. plain.tests compares the code
  with examples, and with a slow model of the steps on every code point. completions.tests tries each
  of Unicode's punctuation marks, combining marks and invisible characters in a search.
- **That packing refuses a phrase that's listed twice,** and names the right one.
- **That an exact trie takes at most eight times the room of its entries, plus 8 KB.** The directory
  is proved never to take a trie past that, beyond its first 64 bytes. That the other records fit is
  only tested. completions.tests draws nested lists of many shapes, and many copies of one small
  shape. The most that we've seen those records take is six times. A loose trie's room is only
  measured.
- **That the rest of a search's work doesn't grow with the matches.** The proof counts phrases, and not
  edges, bytes or the heap's work. search.tests counts the edges that a walk looks at or steps over.
  test/top_few.stet times a caller's calls on 5,000 matches and on a million, and loose ones on
  2,000 and 200,000 that share a score and an ending or a plain form. The work can grow with
  the phrases that *don't* match, since a walk may step over an edge for each way of leaving the
  prefix. A 3,000-byte prefix that 93 other phrases leave at every byte takes 0.5 ms.
- **That a great many recent searches don't stall a list.** test/many_recent.stet gives it a million.
