# Reviews

## 2027-01-07, of bc72396
**No bug was found.**

### What was tried
The package was added to a separate program with `stet add`, and called from an optimized build.
- About 4,400 random lists of up to 140,000 phrases, exact and loose, were compared with a model that
  was written in Python from NOTES.md. All 228,000 searches agreed. They mixed hidden phrases, recent
  searches, `next`, copies and pages of 0 to 2^56. The lists had ties, the extremes of Int, empty
  phrases, NULs, forks inside a character, sizes around each limit of the layout, and duplicates.
- The plain form agreed with that model for every character that Unicode 14 assigns. Newer ones
  weren't compared.
- Packing and searching were timed on 300,000 long URLs, 12,000 nested phrases, 9 MB phrases, a
  million Korean phrases, 390,000 phrases with an empty plain form, and 5 MB of typing. The slowest
  packing took 3.7 s. The slowest search took 0.3 s, to pass a million hidden phrases.
- 5,000 copies of a half-read list were read in parallel, and gave the same pages. The demo ran, and
  the search box benchmark gave about the times and packed sizes in README.md.

### For the owner to decide
Each of these follows NOTES.md, but a user could be surprised by it. The first six are in a loose list.
1. **A space after the last word loses the phrase.** "new york " doesn't find "New York", so the
   suggestion vanishes if a phone's keyboard adds a space.
2. **A word after an apostrophe can't be found.** "ivoire" doesn't find "Côte d’Ivoire", and "aquila"
   doesn't find "L'Aquila".
3. **Some punctuation still hides a word.** "adler" doesn't find "Hotel „Adler“", "flore" doesn't find
   "Café «Flore»", and "que" doesn't find "¿Qué pasa?". An acute accent that's used as an apostrophe
   becomes a space, so neither "obrien" nor "o'b" finds "O´Brien". Nor does "usa" find "U.S.A.".
4. **Recent searches can fill a page with one place.** With the recent searches "york", "YORK" and
   "york ", typing "yo" gives all three, and the packed "York" too. Recent searches are usually spelled
   as they were typed, so this will be common. It's an open question in NOTES.md.
5. **Hiding a phrase leaves its recent spellings.** With "York" hidden, those three still come first.
   That matters if an app hides phrases because they're offensive or private.
6. **Two limits that README.md gives.** A phrase isn't found from its seventeenth word, and neither
   "semkir" nor "samkir" finds "Şəmkir".
7. **A recent search that's hidden isn't suggested,** though the ticket says that every one that
   matches is. That's the other open question in NOTES.md.

## 2027-01-07, a second look, of a6c9fca
**No bug was found.**

### What was tried
This went where the first review didn't, again from a separate program that added the package.
- **Other builds.** About 45,000 random lists, with 25 searches each, agreed with sorting every match.
  Each phrase was grown from a piece of another, often cut near 255 bytes, and the hidden phrases
  changed between searches. Most ran natively, with AVX-512, without it, or with every guard kept.
  1,300 ran as Wasm and 500 as JavaScript, and 300 gave the same result in all of those and in a
  caller's release. Eight Python threads packed tries and shared one, and got the right pages.
- **Sizes past the tests'.** Sampled searches and the whole list were right for 40 million phrases,
  17 million that share 130 bytes, 4.8 GB of text, a directory that's filled to its limit, and a loose
  list with 19 million keys. Four duplicates among two million phrases named the right one.
- **Newer characters.** The plain form agreed with a model on node's Unicode 17 tables for every code
  point, including the 15,104 that are newer than Unicode 14. For those, the model lowers the case.
- **The ticket's rule on speed.** Without recent searches, the search box benchmark gives the same
  suggestions as at 28444c5, before they were added, and its times are within the noise.
- README.md's three examples print what they say.

### For the owner to decide
These are new, and the seven above still stand. All but the second are in a loose list.
1. **In a JavaScript build, a very long paste stalls a search.** With `--lib js` on node 20, typing
   "word " over and over took 10 ms for 10 KB, 0.1 to 0.2 s for 100 KB, and 100 s for 1 MB. Wasm took
   15 ms for that 1 MB, and a native build 3 ms. A recent search of 100 KB adds 0.2 s to a keystroke.
   It isn't counted as a bug, since nobody types that much and README.md offers no JavaScript build.
   It would matter to a node server that takes strangers' searches of any length.
2. **An exact trie can take 19 times the room of its entries.** README.md says a few times, and that
   the worst known list takes a little over eight. Take each pair of characters from `!` to `~`, and
   list it with three endings: 253 a's, 254 a's, and "b". Those 26,508 entries are 4.8 MB, with eight
   bytes for each score. They pack into 56 MB with random scores below 1,000, and into 93 MB with ones
   below 2^62. The answers are right, and a real list is unlikely to have that shape.
3. **Recent searches cost ten times as much in other scripts.** README.md gives 1.6 µs for twenty.
   Twenty of three or four words took 3 µs in English, 11 µs in Vietnamese, and 28 to 29 µs in Russian
   or Korean.
4. **A character that nobody can see still counts.** "par" doesn't find "Paris" with a byte order mark
   before it, as the first line of a file may have. Nor does "par" find "Paris" if it's pasted with a
   left-to-right mark, and "waschm" doesn't find "Waschmaschine" with a soft hyphen after "Wasch".
5. **Arabic and Hebrew marks aren't ignored,** though README.md says that accents are, and people
   usually leave these out. "احمد" doesn't find "أحمد", "محمد" doesn't find "مُحَمَّد", and "שלום" doesn't
   find "שָׁלוֹם".
6. **A Korean suggestion can vanish halfway through a word.** On the way to "하나" a keyboard shows
   "하", "한" and "하나", and the second doesn't find it. Nor does "고" find "과자".
7. **More punctuation that has to be typed, or that hides a word.** "yahoo m" doesn't find
   "Yahoo! Mail", and "nike a" finds neither "Nike® Air" nor "Nike™ Air". "texas" doesn't find
   "Paris;Texas", "大阪" doesn't find "東京、大阪", and "ヨーク" doesn't find "ニュー・ヨーク".
