# Notes

## Open questions
- **Which drafting style?** SPEC.md names none. Its examples fit Canadian federal bills, so the
  levels are theirs: 5, (2), (b), (iv), (A), (I), from the outside in.

## Rules that must always hold
1. A label that could be a letter or a Roman numeral is settled by its neighbors, or else I'm shown
   both readings. It's never guessed in silence.
2. A provision inserted with a decimal number never shifts the pairing of later ones.
3. Every provision of either version is in the outline once, and it's called missing exactly when
   the other version doesn't have it.
4. References are compared by the provisions that they reach, however they're worded.
5. A range reaches everything from its first provision to its last, inserted ones included, and
   nothing else.
6. I'm told that the versions agree only when nothing is wrong.
