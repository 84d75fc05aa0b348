# completions

This is a Stet package for the list under a search box. You give it phrases with popularity scores,
and it returns the completions of what has been typed, best first, without visiting the other
matches. It can also skip phrases that a user has hidden, put their recent searches first, and match
whatever the case and the accents.

## Using it
Add the package to your project with `stet add PATH_TO_THIS_FOLDER search/completions`. Then save
this program as src/main.stet, and run it with `stet run src/main.stet`.

```stet
import search/completions { Entry, Hidden, Trie }

fn show(page: [Entry]) { Console.print(page.map(entry => entry.phrase).join(", ")) }

fn main() {
  places = [
    Entry { phrase: "New York", score: 90 },
    Entry { phrase: "São Paulo", score: 80 },
    Entry { phrase: "Newark", score: 70 },
    Entry { phrase: "York", score: 50 },
    Entry { phrase: "New York Mills", score: 10 },
  ]

  // Pack the phrases once, and start a new list at each keystroke.
  trie = Trie.pack(places)
  var suggestions = trie.complete("New")
  show(suggestions.more(2))  // New York, Newark
  show(suggestions.more(2))  // New York Mills

  // Hiding a phrase doesn't hide the longer ones that begin with it.
  show(trie.complete("New", Hidden.of(["New York"])).list())  // Newark, New York Mills

  // A user's recent searches come first, if they match.
  searches = [Entry { phrase: "Yosemite", score: 0 }, Entry { phrase: "Paris", score: 0 }]
  show(trie.complete("Yo", recent: searches).list())  // Yosemite, York

  // A loose list ignores case and accents, and finds a phrase from a later word.
  loose = Trie.pack(places, :loose)
  show(loose.complete("sao p").list())  // São Paulo
  show(loose.complete("YORK").list())   // New York, York, New York Mills
}
```

To try the package without a project, run `stet run demo/main.stet` in this folder.

| Call | What it does |
|-|-|
| `Trie.pack(entries)`, `Trie.pack(entries, :loose)` | Packs the phrases. It fails with `Duplicate` if one is listed twice. |
| `trie.complete(prefix, hidden, recent)` | Starts a list of suggestions. You can leave out the last two. |
| `suggestions.next()` | Returns the next entry, or none. A `for` loop works too. |
| `suggestions.more(count)` | Returns the next `count` entries, or fewer at the end of the list. |
| `Hidden.of(phrases)`, with `add`, `remove` and `has` | Holds the phrases that a user doesn't want. |
| `trie.size`, `trie.packed_size()` | Give the number of phrases, and all the bytes that the trie keeps. |

The highest score comes first. Ties go by code point, so "Zoo" comes before "apple". A trie never
changes, and copying one is cheap. A list borrows nothing, so you can keep it until the user scrolls.

**Exact matching** is the default. A phrase has to begin with just what was typed, and case, accents
and spaces all count.

**Loose matching** finds a phrase from any of its first 16 words. It ignores case, accents, Arabic and
Hebrew marks, apostrophes and invisible characters. It takes a run of spaces, punctuation and ® ™ © as
one space, though `# % & * @` stay. NOTES.md has the steps that make this *plain form*. A phrase is
matched as if it ended with a space, so "new york " finds "New York", and not "New Yorker".

**Recent searches** are given newest first. They match as the trie's phrases do, and needn't be in it.
Each keeps the score that you gave it, and takes a place on a page like any other suggestion. A phrase
comes only once, for its newest search, even if it's packed too, and a hidden one is left out.

## Limits
- Ties, hiding, duplicates and recent searches go by exact spelling, even in a loose list. So "Para"
  and "Pará" are two phrases. A recent "york" and a packed "York" are both suggested, and hiding one
  leaves the other.
- The letter ə has no plainer form, since people type it as either a or e. So "səm" finds "Şəmkir",
  and "semkir" doesn't.
- An apostrophe doesn't start a word, so "ivoire" doesn't find "Côte d’Ivoire". Nor does a symbol, so
  "pepper" doesn't find "salt+pepper".
- A full stop ends a word, so "usa" doesn't find "U.S.A.".
- `_`, the Catalan middle dot and the Hebrew gershayim split words. So "snakecase" doesn't find
  "snake_case", "collegi" doesn't find "Col·legi", and "צהל" doesn't find "צה״ל".
- A half-typed Korean syllable may miss, so "한" doesn't find "하나".
- In a JavaScript build, a megabyte of typing stalls a loose search for over a minute. If strangers
  can send you searches, limit their length.

## Speed and room
These figures are from a shared machine with four cores, for phrases of one to five words.

| | 5 million, exact | 1 million, exact | 1 million, loose |
|-|-:|-:|-:|
| The phrases' text | 107 MB | 21 MB | 21 MB |
| The packed trie | 175 MB | 36 MB | 157 MB |
| Peak memory, with the input | 690 MB | 150 MB | 510 MB |
| Packing, on four cores | 0.5 s | 0.12 s | 0.7 s |
| Packing, on one core | 1.1 s | 0.26 s | 1.5 s |
| A keystroke | 0.3 µs | 0.2 to 0.3 µs | 0.6 to 1 µs |

To measure them, run `stet build bench/search_box.stet -o tmp/bench`, and then `tmp/bench`, or
`tmp/bench 1000000 300000 loose`. bench/against_sorting.stet compares the package with sorting the
matches. For the top ten of a million phrases after one letter, that's 0.2 µs against 2,000 µs.

Some uses cost more:
- Every recent search is compared at each keystroke. Twenty add about 0.1 µs to an exact list. In a
  loose list they add 1.6 µs in English, about 7 µs in Vietnamese, and 25 µs in Russian or Korean.
- A list is slower after its first 44 suggestions, and its memory grows with how far it has been read.
- Changing a `Hidden` copies it if a list still holds it, which takes about 3 ms for half a million
  phrases.
- A search can be slowed by phrases that don't match. A 3,000-byte prefix that 93 other phrases leave
  at every byte takes 0.5 ms. In a log of every keystroke of long searches, a search takes up to 4 µs.
- An exact trie takes at most eight times the bytes of its entries, plus 8 KB, where an entry is its
  phrase and eight bytes for its score. A contrived list can use all of that, and that log of
  keystrokes takes three times. Phrases that are nearly alike save little room. A million numbered
  ones take 20 MB, and 10,000 that each extend the one before take their full 50 MB.
- A loose trie has no such limit, since it spells a phrase out again from each word. Short names take
  seven times their text, phrases of 16 words take 13 times, and those of 200 words take 17 times.

## What's proved, and what's only tested
Searching is proved, and nearly all of packing is only tested. The proofs take it that the trie is
*sound*, which means that it was packed correctly. So a mistake in packing could still lose a phrase,
change a score or spoil the order. The proofs are about calls that return, and don't rule out a panic
or a loop that never ends. To check it all, run `stet prove` and `stet test --scripts`.

These are proved of a sound trie, exact or loose, for any prefix, hidden phrases, recent searches and
page sizes:
- The suggestions are exactly the packed phrases and the recent searches that match and aren't hidden,
  each with its own spelling and score. A recent phrase comes once, with its newest search's score.
- Recent searches come first, in the order given. The rest come best first, with ties by code point,
  and giving recent searches neither loses nor reorders them.
- Calls of `next` and `more` continue one list, with no repeats or gaps. A page is only short if the
  list has ended.
- Loose matching finds every phrase that exact matching does, and a whole phrase that's typed with a
  space after it. Typing more never brings in a new phrase.
- Getting the top few doesn't visit the other matches. Starting a list visits no phrase. `next` and
  `more` visit at most one for each suggestion that's asked for, and one for each hidden or recent
  phrase that they skip. A loose list may make 16 times as many visits, and another 16 for each page.
  Either kind may make up to 255 extra visits, once in the whole list.

Even if a trie isn't sound, it's proved that a list never suggests a phrase that was hidden when it
began, and that `more` never returns more than was asked for. It's also proved that a `Hidden` holds
exactly the phrases that were put in it and not removed.

These are only tested:
- **`Trie.pack` gives a sound trie, with just the phrases and scores that it was given.** Small lists
  are checked for that in many layouts. Larger ones, of up to five million phrases, are compared with
  sorting every match.
- **Packing refuses a phrase that's listed twice,** and names the right one.
- **The plain form is the one that Unicode and NOTES.md mean.** The code is proved to match a
  definition of the steps, which takes Stet's Unicode tables as given, and assumes that the first four
  steps only lower the case of ASCII. Tests compare the code with a slow model on every code point.
- **An exact trie keeps to its limit on room.** Its directory is proved never to take it past that,
  beyond the directory's first 64 bytes. That the rest fits is tested on lists of many shapes. A loose
  trie's room is only measured.
- **A search's time doesn't grow with the matches.** The proof counts visits and no other work, so a
  script times the same calls on few matches and on many.
- **A great many recent searches don't stall a list.** A script gives it a million.

## Finding your way in the code
The package is the score-decomposed trie of Hsu and Ottaviano's "Space-Efficient Data Structures for
Top-k Completion" (2013). Each node holds the best phrase under it, and the alternatives branch off in
falling order of score. Small subtrees are packed as *clusters*, each larger fork keeps its first
answers as a *shortlist*, and a *directory* of up to 540 MB leads from a prefix to either. A loose list
is an exact trie of plain forms, with a key for each word. Each file begins by saying what it does.

| Where | What's there |
|-|-|
| completions.stet | Everything that callers import |
| suggestions.stet, recents.stet, sieves.stet | A list's pages, its recent searches and its hidden phrases |
| indexes.stet, loose.stet, rankings.stet, plain.stet | The choice of matching, and loose matching |
| search.stet, walks.stet, prefixes.stet | Searching an exact trie |
| packing.stet, parts.stet, sorting.stet, paths.stet, room.stet | Building an exact trie, within its limit on room |
| packed.stet, storage.stet, nodes.stet, clusters.stet, shortlists.stet, directory.stet | A finished trie and its records |
| specs/, proofs/ | The claims' definitions and lemmas. The rules of a whole list are in proofs/rules.stet, which proved.stet imports. |
| The .tests files, test/ | The tests, with a slow model and shared helpers, and the scripts for large lists |
| NOTES.md | The rules that must always hold, which the code cites by number |
