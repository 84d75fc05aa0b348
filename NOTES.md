# Notes

## Rules that must always hold
1. The suggestions are exactly the phrases, packed or recent, that match what was typed and aren't
   hidden. Each comes once, spelled as it was listed and with the score that it was given.
2. Those that aren't recent come best first, with ties in the order of the code points of the whole
   phrase as listed.
3. Asking for more continues the same list. Nothing is repeated, and nothing is missed.
4. A hidden phrase is never suggested, at any of its words. It hides nothing else, not even the longer
   phrases that begin with it, or those with the same plain form.
5. The recent searches that are suggested come before all the rest, in the order given. Giving them
   never loses one of the other suggestions, or changes their order.
6. Getting the top few doesn't visit the other matches, however many there are, and however many
   share a plain form, an ending or a score. A search may step over phrases that don't match.
7. Loose matching never loses a phrase. It finds all that exact matching finds for the same typing,
   and it finds a whole phrase that's typed with a space after it. Typing one more character never
   brings in a phrase that didn't match before.
8. An exact list of any shape packs into at most eight times the bytes of its entries, plus 8 KB. An
   entry's bytes are those of its phrase, and eight for its score.

## Other rules
- Any text is a phrase, even an empty one, and any Int is a score.
- If several phrases are listed twice, packing names the one that's first by code point.
- A trie's size counts each phrase once, however many words it has.
- A phrase completes itself. An empty prefix matches every phrase, and in loose matching so does
  one whose plain form is empty.
- A loose match starts at one of the first 16 words of a phrase's plain form, and may run on past the
  sixteenth. A word starts at the beginning of that form, and after each space but the one that ends
  it.
- A plain form is made in six steps:
  1. Each of ® ™ © becomes a space, and ´ (U+00B4) is dropped.
  2. Each character, by itself, is replaced by its compatibility decomposition (NFKD).
  3. The accents U+0300 to U+036F are dropped. So are Arabic's U+0640, U+064B to U+065F and U+0670,
     and Hebrew's nonspacing marks (category Mn) from U+0591 to U+05C7. So is every invisible
     character, which Unicode calls Default_Ignorable_Code_Point. Other marks stay.
  4. Case is folded in full, so ß becomes ss.
  5. ø becomes o, ł becomes l, đ and ð become d, ħ becomes h, ı becomes i, æ becomes ae, œ becomes
     oe, and þ becomes th. The apostrophes ' ‘ ’, the ʻokina (U+02BB), the modifier apostrophe
     (U+02BC) and the Hebrew geresh (U+05F3) are dropped. Other letters stay.
  6. Each run of white space (Unicode's White_Space, so not a zero-width space) and punctuation
     (its category P) becomes one space, but `# % & * @` stay. A space at the start is dropped, and
     one at the end stays.
- A hidden phrase needn't be in the trie, and doesn't use up a place on a page.
- There can be any number of recent searches, and they aren't added to the trie.
- A list keeps the hidden phrases and the recent searches that it began with, so later changes affect
  only later lists. A copy of a list carries on from the same place.
