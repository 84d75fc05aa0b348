# Notes

## Open questions
None.

## Rules that must always hold
1. The suggestions are exactly the phrases, packed or recent, that match what was typed. Each comes
   once, spelled as it was listed and with the score that it was given.
2. Those that aren't recent come best first, with ties in the order of the code points of the whole
   phrase as listed.
3. Asking for more continues the same list. Nothing is repeated, and nothing is missed.
4. A hidden phrase is never suggested.
5. Hiding a phrase hides nothing else, not even the longer phrases that begin with it, or those
   with the same plain form.
6. Getting the top few doesn't visit the other matches, however many there are, and however many
   share a plain form, an ending or a score. A search may step over phrases that don't match.
7. Loose matching never loses a phrase. It finds all that exact matching finds for the same typing,
   and typing one more character never brings in a phrase that didn't match before.
8. A recent search is only suggested if it matches what was typed, and then it comes before all that
   aren't recent.
9. Giving recent searches never loses one of the other suggestions, or changes their order.
10. In a loose list, typing a whole phrase and then a space finds that phrase, unless it's hidden.
11. An exact list of any shape packs into at most eight times the bytes of its entries, plus 8 KB. An
    entry's bytes are those of its phrase, and eight for its score.

## Other rules
- Matching is exact unless the list was packed for loose matching. A phrase matches exactly if it
  begins with what was typed, and case, accents and spaces all count.
- A phrase matches loosely if, from the start of one of its first 16 words, its plain form begins
  with that of what was typed. The phrase is taken to end with a space. The match may run on past
  the sixteenth word. A word starts at the beginning of the plain form, and after each space but
  that last one.
- A plain form is made in this order, after each of ® ™ © has become a space and ´ (U+00B4) has been
  dropped:
  1. Each character, by itself, is replaced by its compatibility decomposition (NFKD).
  2. The accents U+0300 to U+036F are dropped. So are Arabic's U+0640, U+064B to U+065F and U+0670,
     and Hebrew's nonspacing marks (category Mn) from U+0591 to U+05C7. So is every invisible
     character, which Unicode calls Default_Ignorable_Code_Point. Other marks stay.
  3. Case is folded in full, so ß becomes ss.
  4. ø becomes o, ł becomes l, đ and ð become d, ħ becomes h, ı becomes i, æ becomes ae, œ becomes
     oe, and þ becomes th. The apostrophes ' ‘ ’, the ʻokina (U+02BB), the modifier apostrophe
     (U+02BC) and the Hebrew geresh (U+05F3) are dropped. Other letters stay, including ə.
  5. Each run of white space and punctuation (Unicode's category P) becomes one space, but
     `# % & * @` stay. A space at the start is dropped, and one at the end stays.
- White space is what Unicode calls White_Space, so a zero-width space isn't any.
- A phrase completes itself. An empty prefix matches every phrase, and in loose matching so does
  one whose plain form is empty.
- Any text is a phrase, even an empty one, and any Int is a score. Higher is better.
- Packing refuses a phrase that's listed twice with exactly the same spelling. If there are several,
  it names the one that's first by code point. Phrases that only share a plain form are all kept.
- A trie's size counts each phrase once, and its packed size counts all that it keeps.
- Hiding goes by exact spelling, and hides a phrase at all of its words.
- A hidden phrase needn't be in the trie, and doesn't use up a place on a page.
- A list skips the phrases that were hidden when it began. Later changes affect only later lists.
- Recent searches come in the order given, whatever their scores, and there can be any number. They
  match as the trie's own phrases do, needn't be in the trie, and aren't added to it.
- A recent search takes a place on a page like any other suggestion.
- A list uses the recent searches that it began with, and a copy carries on from the same place.
