# Notes

## Open questions about the spec
None.

## Rules that must always hold
1. Applying the edits to my first draft gives my second, byte for byte.
2. I can't mistake my own text for a mark: both drafts can be read back from the marked-up text,
   byte-order marks included. If I ask for `--words-only`, I lose the first one's spacing and its
   leading byte-order mark, but none of its words, and no paragraph break at a changed one.
3. The new method deletes and inserts as many words as the old one, which is the fewest possible,
   however long it takes to find them.
4. Moving an edit to make it read better never adds a changed word.
5. Long drafts don't run me out of memory: it grows with their lengths, not with their product.
6. I'm told that the counts match only if the old comparer really ran and agreed.
7. If a draft has a NUL byte, I get a refusal, and nothing on standard output.
8. A leading byte-order mark never changes the counts, or where the edits land.
9. Accepting every change gives my second draft, byte for byte. Rejecting every change gives my first,
   byte for byte, or with `--words-only` its words.
10. Whatever I pick, each number means the change that the list shows under it. That change is taken or
    undone whole, and no word is lost, split or run into another.
11. The list hides nothing: every mark of the comparison is in exactly one of its lines, and can be
    read back from it exactly. It has no ASCII control byte but its own line ends.
12. No draft's file is altered. If `--output` names one, even by another spelling, a symbolic link or a
    hard link, the run is refused with exit code 2.
13. What `--output` saves is, byte for byte, what the same command would print without it.
14. Its FILE has either all that it had before or the whole new result, never part of one.
15. A run that's refused, with exit code 2, leaves FILE as it was, and doesn't create it.
16. Rejecting a change brings back my first draft's paragraph breaks at its words, with or without
    `--words-only`.

## Other rules
- A word is a run of bytes between ASCII white space. Case and punctuation are part of it. Nothing is
  decoded.
- Spacing isn't a word, so rewrapping a paragraph changes no word.
- Drafts are "small enough for both" if the old table takes at most 64 MiB.
- No newline is added, to the text or before the counts. On a terminal, the counts follow straight on
  if the text doesn't end in one.
- Only the first draft that can't be read or has a NUL byte is reported.
- An ambiguous insertion or deletion goes where it's whole sentences. Failing that, it goes beside a
  change in the other draft, as a replacement, and failing that, to the strongest breaks: paragraph,
  sentence, clause, line. Of equally good places it takes the last.
- To make a replacement, both drafts' edits may move, and one may join another edit that isn't whole
  sentences.
- A sentence ends at a blank line, or at `.`, `!`, `?` or `…` and any closing quotes, brackets or
  footnote numbers. Lines may end in LF, CR LF or CR. It doesn't end before a word that starts with a to
  z, nor at initials (`J.`, `U.S.`), a list's number (one or two digits that start a line) or an English
  abbreviation that's listed in src/boundaries.stet. Some, such as `No.`, only count before a number.
  So does one that's listed with a capital but written all in lower case, as in `fig. 3`.
- A footnote in brackets holds digits, commas, hyphens, en dashes and `^`. After the punctuation, `“`,
  `‘`, `«`, `‹` and `›` close a quote too. An abbreviation is still one inside any of those quotes.
- Edits that can slide into each other are joined, but a whole sentence is split off from an edit to
  the sentence beside it. What's left then goes to the nearest place where it's whole sentences, if any.
- Other words are kept in place of a sentence's, from the edited sentences on either side of it, if
  that keeps as many and marks more sentences whole. If either of two sentences could be the new one,
  it's the one that leaves a single word edited.
- An unchanged sentence or heading is kept in one piece if the other draft has it whole, and no other
  kept word is in the way. That comes before the rules above. So if a draft only gains or only loses
  sentences, every mark that has words holds whole ones.
- Spacing plays no part in choosing between two copies of a sentence, so a change of spacing may be
  marked that the other copy wouldn't need.
- With `--words-only`, an insertion's leading white space is left outside its mark where the first
  draft's words would otherwise run together.
- A paragraph break is a blank line between two words, and several blank lines are one break. With
  `--words-only`, one with no changed word beside it in either draft is never marked, even between two
  marks of one change. If mixed line ends leave it unclear whether a rejection would alter a break, as
  with LF CR or CR CR LF, the place is marked.
- If my choice of changes starts the result with a word that begins with a byte-order mark's bytes,
  nothing is put in front of it, though a later comparison takes those bytes for a byte-order mark.
- In a replacement, the deletion is printed first.
- If the counts differ, the marked-up text, the list or the resulting draft is still printed. If the old
  table can't be allocated, the counts are "Not confirmed", and the exit code is 0.
- `--list` and `--words-only` may be repeated. A number in NUMBERS may have leading zeros, but no sign.
- A wrong command line, such as malformed NUMBERS, is reported before the drafts are read. A number
  that's past the last change is only found once they've been compared.
- That refusal says "there is 1 change", "there are 0 changes" or "there are 1,200 changes". The
  numbers in the list have no commas.
- FILE is only looked at once there's a result, so any other refusal comes before a word about it.
- FILE may be `-`, but a name that looks like an option has to be written `--output=-x` or `./-x`.
- A FILE that's replaced keeps its permissions. If it's a symbolic link, the file that it leads to is
  saved. Other hard links to it keep the old text.
- A FILE that can't be replaced whole can't be written, and exits with 3: a read-only file, one in a
  read-only folder, a pipe, or a device or stream such as /dev/stdout. /dev/null is allowed.
- FILE is saved before the counts are checked and printed, so it has the new result if they differ or
  are lost. It may also have it after exit code 3 if the disk fails just after it was put in place.
- A run that's killed while it saves may leave a hidden file beside FILE, which the next save removes.
- The search counts in 32 bits, so a draft of over four billion words ends in a panic.
