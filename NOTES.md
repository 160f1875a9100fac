# Notes

## Open questions about the spec
- **Is a change of spacing a changed word?** Taken as no. Words are compared without the white space
  around them, so rewrapping a paragraph changes no word. The new spacing is still marked, since the
  edits have to give the second draft byte for byte.
- **How small is "small enough for both"?** Taken as an old table of at most 64 MiB, which is two
  drafts of 4,095 words each.
- **Do ambiguous deletions move too?** The spec names insertions. Deletions are treated alike.

## Rules that must always hold
1. Applying the edits to my first draft gives my second, byte for byte.
2. I can't mistake my own text for a mark: both drafts can be read back from what's printed.
3. The new method deletes and inserts as many words as the old one, which is the fewest possible.
4. Moving an edit to make it read better never adds a changed word.
5. Long drafts don't run me out of memory: it grows with their lengths, not with their product.
6. I'm told that the counts match only if the old comparer really ran and agreed.
