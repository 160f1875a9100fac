# Reviews

## 2027-01-06, at 8fba211
One small bug, in where edits land. I found no wrong count, lost word, panic or partly saved FILE.

### Bug: a replaced word is shown as two edits, with a kept word between them
    first:   It was very very cold. We were not cold.
    second:  It was not very cold.
    printed: It was {+not +}very [-very -]cold.[- We were not cold.-]
    right:   It was [-very-]{+not+} very cold.[- We were not cold.-]

Either `very` could be deleted. NOTES.md says that an ambiguous edit that can't be whole sentences
"goes beside a change in the other draft, as a replacement". No unchanged sentence is in the way, and
without `We were not cold.` the program does print the replacement.

It also happens with no sentence to split off. `b c a a` against `c b c c a` prints
`{+c +}b c {+c +}a[- a-]`, where the rule gives `{+c +}b c [-a-]{+c+} a`. A replacement was missed in 137
of 40,000 drawn revisions with a small vocabulary. It only makes the marks harder to read.

### For the owner to decide
I saw each of these. They may be deliberate, but could hurt a user.
1. Rejecting with `--words-only` can add or lose a paragraph break, with no warning.
   `We saw the old\ndog run.\n` against `We saw the\n  dog run.\n`, with `--reject 1`, gives
   `We saw the old\n\n  dog run.\n`. Neither draft has that blank line. And `Title\n\nThe dog ran.`
   against `Title page The dog ran.` gives `Title The dog ran.`
2. Listing with `--words-only` and then rejecting without it undoes another change, and exits with 0.
   For `We all\nsaw it was late and then we went home.` against
   `We all saw it was early and then we went out.`, the list's 2 is `home.`, but `--reject 2` brings
   back `late`. README.md warns of this.
3. A pipe that's empty by mistake can wipe the last good result, with exit code 0. A mistyped number in
   `drafts --reject 9 a b | drafts --accept 1 --output FILE a /dev/stdin` leaves FILE empty. So does one
   pipe under two names, as in `drafts --accept 1 --output FILE /dev/stdin /dev/fd/0`.
4. Exit code 3 doesn't always mean that FILE was kept: with `2>/dev/full`, it has the new result.
   NOTES.md says so.
5. NOTES.md says that a read-only FILE exits with 3. Run as root, a FILE of mode 444 is replaced, with
   exit code 0, as other tools would do.
6. Rule 12 has two far corners. `cat a | drafts --output a /dev/stdin b` replaces the draft `a` with
   markup. And if the hidden file that a killed save left is named as a draft, saving to the same FILE
   removes it.

Already settled by the owner, and still so: UTF-16 with no NUL (`犬が走った。`) gives unreadable marks and
"agrees". Adding one word at the start of a million and 200,000 at the end takes 29 s.

### What else I tried
- 3,000 drawn pairs with would-be marks, backslashes, byte-order marks and every kind of white space,
  with and without `--words-only`, against a separate model of the counts, the list and the saved draft.
- 20,000 drawn pairs that only gain or only lose sentences: every mark held whole ones.
- Up to two million words: a draft doubled, one inside another, rewrapped, or all one word or sentence
  repeated. Also an empty draft, and a word of 50 MB. None took over 8 s.
- `--output` with odd, long and non-UTF-8 names, links, devices, a draft by other spellings, closed
  streams, a kill during the save, and 20 runs at once. Malformed and huge NUMBERS.
- Not tried: a real disk that fills or fails, or any user but root.

## 2027-01-06, a second review, at e6b4063
The code is as it was for the review above. Two more small bugs, both in where edits land. I found no
wrong count, lost word, panic or partly saved FILE.

### Bug: a new sentence isn't always split off from an edit to the one beside it
    first:   Rent is due in May.
    second:  Rent is due by May. The lease ends in June.
    printed: Rent is due {+by May. The lease ends +}in [-May.-]{+June.+}
    right:   Rent is due [-in-]{+by+} May.{+ The lease ends in June.+}

Both delete 1 word and insert 6, and NOTES.md says that "a whole sentence is split off from an edit to
the sentence beside it". What's printed reads as if May had become June. With the drafts swapped, the
program gets it right. The next one goes wrong in both directions:

    first:   The board of the firm met in May.
    second:  The new board of the firm is small. The board of the firm first met in May.
    printed: The {+new +}board of the firm {+is small. The board of the firm first +}met in May.
    right:   {+The new board of the firm is small. +}The board of the firm {+first +}met in May.

The new sentence is spread over two changes, so it can't be rejected by itself: `--reject 2` gives
`The new board of the firm met in May.` I drew 10,000 revisions of real English prose, each with one
sentence added or cut and one word edited in its neighbor. In 65, that sentence was only partly marked,
though marking it whole would change no more words.

### Bug: some sentence ends are missed, so a new sentence is marked from its middle
Each second draft only gains a sentence, which NOTES.md says is marked whole. It also says that a sentence
ends at its punctuation "and any closing quotes, brackets or footnote numbers". The first draft is the
unmarked text, and the second is all of it.

    printed: Costs rose.[1–3] The {+bird flew.[5–7] The +}dog ran.
    right:   Costs rose.[1–3] {+The bird flew.[5–7] +}The dog ran.

    printed: „Es ist spät.“ Der {+Mann rief: „Halt!“ Der +}Hund lief.
    right:   „Es ist spät.“ {+Der Mann rief: „Halt!“ +}Der Hund lief.

    printed: Reads took 2 ms. The {+writes took 5 ms. The +}test passed.
    right:   Reads took 2 ms. {+The writes took 5 ms. +}The test passed.

The same happens with `rose.[1, 2]`, `rose.1`, `»Halt!«` and `« Oui. »`. It's right with `[1-3]`,
`“Halt!”` and `ns.` The list of abbreviations has the title `Ms.`, but not `ms.` or `MS.`, and neither of
those ends a sentence.

### For the owner to decide
1. A moved sentence is two changes, and nothing says that they belong together. For
   `Pay is due in May. The dog ran home and slept all day.` against the same two sentences swapped,
   `--reject 2` loses `Pay is due in May.`, which both drafts have, and `--reject 1` gives it twice.
2. A draft can hide a change from someone who reads `--list` on a terminal, since escape bytes are
   passed on. For `We pay 10 now and it is due in May.` against
   `We pay 99 now and it is due in \e7\e[1A\e[2K\e8June.`, where `\e` is ESC, tmux shows only change 2.
3. Placing the edits can be slow where the search is quick, on very repetitive text. Take 100,000 lines
   of `0` against 300,000, each followed by `End`. That takes 0.1 s, but 27 s if the second draft is
   double-spaced. With 500,000 against a million, I stopped it after four minutes. No report is likely
   to look like this.
4. If main.foreign is missing, or too few files may be opened, the exit code is 2. README.md gives that
   code only for faults in the command line or the drafts. The message is clear, and FILE is kept.

Already settled by the owner, and still so: cutting every second sentence of 300,000 words takes 27 s,
and swapping the halves takes 50 s.

### What else I tried
- 150,000 drawn pairs with headings, capitals inside sentences and edits on both sides. No unchanged
  sentence was torn. In 113, two edits that could slide together were left apart, much as in the first
  review's bug: `Al c d.` against `Al d. Al c c c.` gives `{+Al d. +}Al {+c +}c [-d.-]{+c.+}`.
- A moved chapter, a short extract of a million words, sparse tables, dot leaders, LF against CR LF,
  4,095 words of 2 KB, ten million brackets, 100 MB of spacing, and 60 million words a side. None took
  over 14 s. Also both sides of the old table's limit, with drafts of equal and unequal length.
- A draft replaced while it's read, non-blocking pipes, a pipe that stalls for 35 s, and the program's
  own markup as a draft.
- `--output` with `..` after a link, a dangling link, a draft on standard input, a umask and extended
  attributes. Misspelled and shortened options, `--`, and `--help` among other options.
- Still not tried: a real disk that fills or fails, or any user but root.
