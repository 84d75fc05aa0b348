# Notes

## Open questions
- **Which alphabet?** SPEC.md breaks ties "in alphabetical order", and names no language. Phrases are
  compared by Unicode code point, so "Zoo" comes before "apple", and "zoo" before "éclair".
- **What does a phrase that's listed twice mean?** Its scores could be added, or the highest or the
  last could win. Packing refuses the list and names the phrase, so that the caller chooses.
- **How small is "packed"?** Tuning traded room for speed. An ordinary list takes 1.6 times the size
  of its text, where nodes alone took 0.8 and were about four times as slow. Deeply nested phrases
  take three times, and a list that's made to fill the directory takes eight. Smaller shortlists or
  a smaller directory would save room, and slow a keystroke.
- **May a search step over phrases that don't match?** SPEC.md only rules out visiting the other
  matches. A walk skips the branches that leave the prefix one at a time, which can take 0.5 ms for
  a prefix of thousands of bytes. An index of each node's edges would avoid that, and take more room.

## Rules that must always hold
1. The suggestions are exactly the phrases that begin with what was typed, each with the score that
   it was given.
2. They come best first, with ties in alphabetical order.
3. Asking for more continues the same list. Nothing is repeated, and nothing is missed.
4. A hidden phrase is never suggested.
5. Hiding a phrase hides nothing else, not even the longer phrases that begin with it.
6. Getting the top few doesn't visit the other matches, however many there are.

## Other rules
- What was typed is matched exactly: case, accents and spaces all count.
- A phrase completes itself, and an empty prefix matches every phrase.
- Any text is a phrase, even an empty one, and any Int is a score. Higher is better.
- If several phrases are listed twice, packing names the one that's first in the alphabet.
- A hidden phrase needn't be in the trie, and doesn't use up a place on a page.
- A list skips the phrases that were hidden when it began. Later changes affect only later lists.
