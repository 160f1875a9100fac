# Notes

## Open questions about the spec
None.

## Rules that must always hold
1. Neither draft is lost. Both can be read back from the marked-up text, so I can't mistake my own text
   for a mark. Accepting every change gives my second draft, and rejecting every change gives my first.
   All of that is byte for byte, byte-order marks included, except that with `--words-only` I lose the
   first draft's spacing and its leading byte-order mark, but none of its words.
2. My first draft's paragraph breaks at a changed word are never lost, even with `--words-only`. They
   can be read back from the marked-up text, and rejecting the change brings them back.
3. The edits delete and insert as many words as the old comparer's, which is the fewest possible, however
   long it takes to find them. Moving an edit to make it read better never adds a changed word.
4. Long drafts don't run me out of memory: it grows with their lengths, not with their product.
5. I'm told that the counts match only if the old comparer really ran and agreed.
6. If a draft has a NUL byte, I get a refusal, and nothing on standard output.
7. A leading byte-order mark never changes the counts, or where the edits land.
8. Whatever I pick, each number means the change that the list shows under it. That change is taken or
   undone whole, and no word is lost, split or run into another.
9. The list hides nothing: every mark of the comparison is in exactly one of its lines, and can be
   read back from it exactly. It has no ASCII control byte but its own line ends.
10. No draft's file is altered. If `--output` names one, even by another spelling, a symbolic link or a
    hard link, the run is refused with exit code 2.
11. The FILE of `--output` has either all that it had before or, byte for byte, all that the same command
    would print without that option. A run that's refused, with exit code 2, leaves FILE as it was, and
    doesn't create it.

## Other rules
Words and sentences:
- A word is a run of bytes between ASCII white space. Case and punctuation are part of it. Nothing is
  decoded.
- A paragraph break is a blank line between two words, and several blank lines are one break.
- A sentence ends at a blank line, or at `.`, `!`, `?` or `…` and any closing quotes, brackets or
  footnote numbers. After the punctuation, `“`, `‘`, `«`, `‹` and `›` close a quote too. A footnote in
  brackets holds digits, commas, hyphens, en dashes and `^`.
- That punctuation ends no sentence before a word that starts with a to z, nor in initials (`J.`,
  `U.S.`), a list's number (one or two digits that start a line) or an English abbreviation that's
  listed in src/boundaries.stet, even inside quotes. Some abbreviations, such as `No.`, only count before
  a number. So does one that's listed with a capital but written all in lower case, as in `fig. 3`.

Where edits land:
- An unchanged sentence or heading is kept in one piece if the other draft has it whole, and no other
  kept word is in the way. That comes before the rules below. So if a draft only gains or only loses
  sentences, every mark that has words holds whole ones.
- An ambiguous insertion or deletion goes where it's whole sentences. Failing that, it goes beside a
  change in the other draft, as a replacement, and failing that, to the strongest breaks: paragraph,
  sentence, clause, line. Of equally good places it takes the last.
- To make a replacement, both drafts' edits may move, and one may join another edit that isn't whole
  sentences. The deletion is printed first.
- Edits that can slide into each other are joined, but a whole sentence is split off from an edit to
  the sentence beside it. What's left then goes to the nearest place where it's whole sentences, if any.
- Other words are kept in place of a sentence's, from the edited sentences on either side of it, if
  that keeps as many and marks more sentences whole. If either of two sentences could be the new one,
  it's the one that leaves a single word edited.
- Spacing plays no part in choosing between two copies of a sentence, so a change of spacing may be
  marked that the other copy wouldn't need.

With `--words-only`:
- An insertion's leading white space is left outside its mark where the first draft's words would
  otherwise run together.
- A paragraph break with no changed word beside it in either draft is never marked, even between two
  marks of one change. If mixed line ends leave it unclear whether a rejection would alter a break, as
  with LF CR or CR CR LF, the place is marked.

The command line and refusals:
- `--list` and `--words-only` may be repeated. A number in NUMBERS may have leading zeros, but no sign.
- A FILE whose name looks like an option has to be written `--output=-x` or `./-x`.
- Only the first fault is reported. They're looked for in this order: in the command line, such as
  malformed NUMBERS; in the first draft; in the second; a number that's past the last change; and FILE.
- A number past the last change gets "there is 1 change", "there are 0 changes" or "there are 1,200
  changes". The numbers in the list have no commas.
- The search counts in 32 bits, so a draft of over four billion words ends in a panic.

The result:
- No newline is added, to the text or before the counts. On a terminal, the counts follow straight on
  if the text doesn't end in one.
- If my choice of changes starts the result with a word that begins with a byte-order mark's bytes,
  nothing is put in front of it, though a later comparison takes those bytes for a byte-order mark.
- The result is printed or saved before the counts are checked and printed, so I get it even if they
  differ or are lost.
- If the old table can't be allocated, the counts are "Not confirmed", and the exit code is 0.

Saving:
- A FILE that's replaced keeps its permissions. If it's a symbolic link, the file that it leads to is
  saved. Other hard links to it keep the old text.
- A FILE that can't be replaced whole can't be written, and exits with 3: a read-only file (except for
  root), one in a read-only folder, a pipe, or a device or stream such as /dev/stdout. /dev/null is
  allowed.
- FILE may have the new result after exit code 3, if the disk fails just after it was put in place.
- A run that's killed while it saves may leave a hidden file beside FILE. The next save removes it, even
  if it's named as a draft.
- A draft that comes through a pipe is just that pipe, so FILE may be the file that feeds it. An empty
  pipe is an empty draft, even if the command that feeds it failed.
