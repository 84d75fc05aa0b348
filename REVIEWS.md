# Reviews

## 2027-01-07, of bc72396
**No bug was found.**

### What was tried
The package was added to a separate program with `stet add`, and called from an optimized build.
- About 4,400 random lists of up to 140,000 phrases, exact and loose, were compared with a model that
  was written in Python from NOTES.md. All 228,000 searches agreed. They mixed hidden phrases, recent
  searches, `next`, copies and pages of 0 to 2^56. The lists had ties, the extremes of Int, empty
  phrases, NULs, forks inside a character, sizes around each limit of the layout, and duplicates.
- The plain form agreed with that model for every character that Unicode 14 assigns. Newer ones
  weren't compared.
- Packing and searching were timed on 300,000 long URLs, 12,000 nested phrases, 9 MB phrases, a
  million Korean phrases, 390,000 phrases with an empty plain form, and 5 MB of typing. The slowest
  packing took 3.7 s. The slowest search took 0.3 s, to pass a million hidden phrases.
- 5,000 copies of a half-read list were read in parallel, and gave the same pages. The demo ran, and
  the search box benchmark gave about the times and packed sizes in README.md.

### For the owner to decide
Each of these follows NOTES.md, but a user could be surprised by it. The first six are in a loose list.
1. **A space after the last word loses the phrase.** "new york " doesn't find "New York", so the
   suggestion vanishes if a phone's keyboard adds a space.
2. **A word after an apostrophe can't be found.** "ivoire" doesn't find "Côte d’Ivoire", and "aquila"
   doesn't find "L'Aquila".
3. **Some punctuation still hides a word.** "adler" doesn't find "Hotel „Adler“", "flore" doesn't find
   "Café «Flore»", and "que" doesn't find "¿Qué pasa?". An acute accent that's used as an apostrophe
   becomes a space, so neither "obrien" nor "o'b" finds "O´Brien". Nor does "usa" find "U.S.A.".
4. **Recent searches can fill a page with one place.** With the recent searches "york", "YORK" and
   "york ", typing "yo" gives all three, and the packed "York" too. Recent searches are usually spelled
   as they were typed, so this will be common. It's an open question in NOTES.md.
5. **Hiding a phrase leaves its recent spellings.** With "York" hidden, those three still come first.
   That matters if an app hides phrases because they're offensive or private.
6. **Two limits that README.md gives.** A phrase isn't found from its seventeenth word, and neither
   "semkir" nor "samkir" finds "Şəmkir".
7. **A recent search that's hidden isn't suggested,** though the ticket says that every one that
   matches is. That's the other open question in NOTES.md.
