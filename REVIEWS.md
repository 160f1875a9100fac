# Reviews

## 2027-01-06, at 8fba211
One small bug, in where edits land. I found no wrong count, lost word, panic or partly saved FILE.

### Bug: a replaced word is shown as two edits, with a kept word between them
    first:   It was very very cold. We were not cold.
    second:  It was not very cold.
    printed: It was {+not +}very [-very -]cold.[- We were not cold.-]
    right:   It was [-very-]{+not+} very cold.[- We were not cold.-]

Either `very` could be deleted. NOTES.md says that an ambiguous edit that can't be whole sentences
"goes beside a change in the other draft, as a replacement". No unchanged sentence is in the way, and
without `We were not cold.` the program does print the replacement.

It also happens with no sentence to split off. `b c a a` against `c b c c a` prints
`{+c +}b c {+c +}a[- a-]`, where the rule gives `{+c +}b c [-a-]{+c+} a`. A replacement was missed in 137
of 40,000 drawn revisions with a small vocabulary. It only makes the marks harder to read.

### For the owner to decide
I saw each of these. They may be deliberate, but could hurt a user.
1. Rejecting with `--words-only` can add or lose a paragraph break, with no warning.
   `We saw the old\ndog run.\n` against `We saw the\n  dog run.\n`, with `--reject 1`, gives
   `We saw the old\n\n  dog run.\n`. Neither draft has that blank line. And `Title\n\nThe dog ran.`
   against `Title page The dog ran.` gives `Title The dog ran.`
2. Listing with `--words-only` and then rejecting without it undoes another change, and exits with 0.
   For `We all\nsaw it was late and then we went home.` against
   `We all saw it was early and then we went out.`, the list's 2 is `home.`, but `--reject 2` brings
   back `late`. README.md warns of this.
3. A pipe that's empty by mistake can wipe the last good result, with exit code 0. A mistyped number in
   `drafts --reject 9 a b | drafts --accept 1 --output FILE a /dev/stdin` leaves FILE empty. So does one
   pipe under two names, as in `drafts --accept 1 --output FILE /dev/stdin /dev/fd/0`.
4. Exit code 3 doesn't always mean that FILE was kept: with `2>/dev/full`, it has the new result.
   NOTES.md says so.
5. NOTES.md says that a read-only FILE exits with 3. Run as root, a FILE of mode 444 is replaced, with
   exit code 0, as other tools would do.
6. Rule 12 has two far corners. `cat a | drafts --output a /dev/stdin b` replaces the draft `a` with
   markup. And if the hidden file that a killed save left is named as a draft, saving to the same FILE
   removes it.

Already settled by the owner, and still so: UTF-16 with no NUL (`犬が走った。`) gives unreadable marks and
"agrees". Adding one word at the start of a million and 200,000 at the end takes 29 s.

### What else I tried
- 3,000 drawn pairs with would-be marks, backslashes, byte-order marks and every kind of white space,
  with and without `--words-only`, against a separate model of the counts, the list and the saved draft.
- 20,000 drawn pairs that only gain or only lose sentences: every mark held whole ones.
- Up to two million words: a draft doubled, one inside another, rewrapped, or all one word or sentence
  repeated. Also an empty draft, and a word of 50 MB. None took over 8 s.
- `--output` with odd, long and non-UTF-8 names, links, devices, a draft by other spellings, closed
  streams, a kill during the save, and 20 runs at once. Malformed and huge NUMBERS.
- Not tried: a real disk that fills or fails, or any user but root.
