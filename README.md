# drafts

This command is for editors who compare two drafts of a long report. It prints the text with the words
that were `[-deleted-]` and `{+inserted+}`. It can also list the changes, and make a new draft from the
ones that you pick.

It replaces an old C comparer (legacy/), whose table ran out of memory on long drafts. It keeps that
comparer's word splitter, and finds the fewest edits with Myers's algorithm in linear space. Where an
edit could be shown in several places, it picks one that reads as a whole sentence or phrase.

## Comparing two drafts
Run `stet build`, which needs a C compiler. It writes the program as tmp/main, and a folder named
main.foreign, which has to stay beside it. Then give the program the older draft and the newer one:

    $ echo 'The dog ran. It was late.' > first.txt
    $ echo 'The bird flew. The dog ran. It was early.' > second.txt
    $ tmp/main first.txt second.txt
    {+The bird flew. +}The dog ran. It was [-late.-]{+early.+}
    1 word deleted, 4 inserted. The old comparer agrees.

The last line goes to standard error. It counts the changed words, and says whether the old comparer got
the same counts. If the drafts are too long for the old comparer, it says "Not confirmed".

Changes of spacing are marked too, but aren't counted as words. If lines were rewrapped, add
`--words-only` to leave those changes unmarked.

## Deciding on each change
`--list` numbers the changes. `--reject NUMBERS` then prints the draft with those undone and the rest
made, and `--accept NUMBERS` prints it with just those made. Give only one of the three. NUMBERS is
numbers and ranges joined by commas, in any order, such as `7,2-4`.

`--output FILE` saves any result instead of printing it. FILE is created or replaced whole, and the last
line still goes to standard error.

    $ tmp/main --list first.txt second.txt
    1. line 1 (was 1): {+The bird flew. +}The dog ran. It was
    2. line 1 (was 1): The dog ran. It was [-late.-]{+early.+}
    1 word deleted, 4 inserted. The old comparer agrees.
    $ tmp/main --reject 2 --output third.txt first.txt second.txt
    1 word deleted, 4 inserted. The old comparer agrees.
    $ cat third.txt
    The bird flew. The dog ran. It was late.

Take care with two things:
- A moved sentence is a deletion and an insertion, which are usually two changes. Decide them alike, or
  the sentence is lost or doubled.
- `--words-only` changes the numbering, so give it to both commands or to neither.

## What's proved
These hold for drafts of any length, in every run that finishes. They don't rule out a panic, or running
out of memory. They start from the parsed command line and the bytes that were read, and end where the
result is handed over to be printed or saved.

When drafts are compared:
- Both drafts read back from the marked-up text, byte for byte, and nothing else is printed with it.
  With `--words-only`, the second is still exact, and the first has the same words in the same order.
- A name that's given twice is the same draft on both sides.
- A leading byte-order mark reads back apart from the words, and never changes the counts.
- The edits are the fewest possible: no other way to line up the words deletes or inserts fewer, even
  when the last line says "Not confirmed". The search for them always ends.
- The marks hold exactly as many words as are counted, and none starts or ends inside a word.
- Moving edits for readability adds no changed word.
- The verdict is "agrees" exactly when the old comparer ran on these drafts' words and got the same two
  counts. It's "too long" exactly when the table would be over 64 MiB, and then it's never built.

When you decide on changes:
- The list has one line for each change. Every mark is on its change's line, once, in order and byte for
  byte, and the list has no other marks. Marks are grouped into changes as described under "The list",
  and a marked byte-order mark counts as change 1.
- The list has no ASCII control byte but its own line ends.
- `--accept` and `--reject` go by the list's numbers, given the same drafts and the same choice of
  `--words-only`. The result is the unmarked text, what each accepted change inserts and what each
  rejected one deletes. No word of those is lost, split or run into another.
- Accepting every change gives the second draft, and rejecting every change gives the first, byte for
  byte. With `--words-only`, rejecting brings back the first draft's words, and any leading byte-order
  mark is the second draft's.

When a run is refused or its result is saved:
- A run is refused, with exit code 2, if a draft has a NUL byte, two of `--list`, `--accept` and
  `--reject` are combined, a number is past the last change, or FILE's name is empty or is found to be a
  draft's. Once the program has started, the only other reasons are a command line that can't be parsed
  and a draft that can't be read.
- A refused run prints no result and no counts, and creates or changes no file.
- Without `--output`, no file is written. With it, the result doesn't go to standard output. It's saved
  at most once, and only after the system has said that FILE is neither draft.
- If printing or saving reports a failure, the exit code is 3, with no counts.
- A comparison only exits with 0 if the result and a last line were written, and the old comparer
  didn't disagree.

## What's only tested
Many of these tests use drawn drafts, which are made up at random.

- **The C code.** Nothing is proved about it, and it runs in a sandbox. Every run checks that the
  splitter's words are exactly the runs of bytes between white space, and panics if they aren't.
- **That the old comparer finds the fewest edits too,** and so agrees. That's tried on every pair of
  short word lists, and on random ones. Longer drafts are counted again by a third method, in test/.
- **Where edits land.** On drawn drafts, an unchanged sentence or heading is matched with its copy, and no
  sentence is partly marked if a draft only gains or only loses sentences. Beside an edited word, a
  sentence is marked whole if it can be. Sliding makes an edit whole sentences if it can, and one that
  can't be goes beside a change in the other draft if it can. A leading byte-order mark moves no edit.
  Weaker breaks are tested by examples.
- **Where sentences end.** That's tried on drawn text with English, French and German quotes,
  abbreviations, footnotes and lists.
- **Paragraph breaks with `--words-only`.** On drawn drafts, rejecting brings back the first draft's
  breaks at the changed words, and a mark is only white space just where such a break needs it.
- **The rest of the list,** which is its line numbers, the unmarked words in its excerpts, and the wording
  of a byte-order mark's line. The whole list, and the drafts that result, are compared with a model in
  test/changes.py, on drawn drafts and on 100,000 changes.
- **Reading the command line and the drafts' files.** That includes refusing malformed NUMBERS, a missing
  FILE, and a repeated `--accept`, `--reject` or `--output`.
- **Writing the result out.** FILE gets exactly what the same command prints without `--output`, on drawn
  drafts and on a million words. It's always the earlier file or the whole result, on a simulated disk
  that fills up, fails or loses power, with a run that's killed, and with two runs at once.
- **The messages, and the exit codes that aren't named above.** That covers the wording and numbers of
  the last line, which file a refusal names, and how many changes it says there are.
- **That a run finishes.** Moving the edits ends, nothing panics, and time and memory stay in bounds, on
  drafts of up to a million words.

## Details and limits
NOTES.md has the finer rules.

### The drafts
- Drafts have to be plain text, such as UTF-8 or Latin-1. One that has a NUL byte anywhere is refused,
  as UTF-16 and .docx files usually are. Such a file isn't noticed if it has no NUL, and no other byte
  is refused.
- One UTF-8 byte-order mark (BOM) at the very start of a draft is no part of any word. It's printed
  first: bare if both drafts have one, and otherwise by itself as `[-BOM-]` or `{+BOM+}`. With
  `--words-only`, it's bare if the second draft has one, and otherwise left out. Anywhere else, even
  straight after the first, those bytes are part of a word.
- If the two names are spelled the same, they're one draft, which is read once, so it may be a pipe.
  One pipe under two different names isn't noticed, and the second draft is then empty.
- The old comparer confirms the counts if its table fits in 64 MiB, which is 4,095 words a side.

### The marks
- Where a draft's own text would spell a mark, a backslash goes between the two characters, as in
  `[\-1, 1]`. A draft's own backslashes are doubled. Marks don't nest, so read them from left to right:
  `[-x[-]` deletes `x[`.
- With `--words-only`, the first draft's words can still be read back, but not its spacing. Where
  rejecting a changed word would then lose or invent a paragraph break, that place is marked just as it
  is without the option, even if one mark is only spacing.
- If a sentence is added or cut and its neighbor is edited, a whole sentence is marked whenever that
  changes no more words. It may not be if the sentence and its edited neighbors have over 5,000 words,
  or the passage in their place in the other draft has.
- No sentence is seen to end after `rose.[1, 2]`, `rose.1`, `« Oui. »` or `MS.`, so a new sentence there
  may be marked from its middle. In `« Oui. »`, a sentence is seen to end just before `»` instead.

### The list
- Marks with fewer than three unmarked words between them are one change, even if they're only
  spacing. A marked leading byte-order mark is change 1, by itself.
- `line` is in the second draft and `was` in the first. Each is that of the draft's first word at or
  after the change's start, or else of its last word, or else 1. Lines end at LF, CR LF or CR.
- An excerpt has up to five unmarked words on each side, with one space for each run of white space.
  Inside a mark, white space other than a space is written `\n`, `\r`, `\t`, `\v` or `\f`.
- Anywhere in the list, each other byte from 01 to 1F, and 7F, is written as `\x` and two lowercase hex
  digits, such as `\x1b`, so that a terminal won't act on it. Bytes from 80 up stay as they are, even
  Unicode's control characters. So do all control bytes in the marked-up text and in resulting drafts.

### A resulting draft
- It's plain text. With `--words-only`, its unmarked spacing and its leading byte-order mark are the
  second draft's, but the paragraph breaks beside and among a rejected change's deleted or inserted
  words are the first draft's.
- If a number is past the last change, you're only told how many changes there are.
- The last line is always about the whole comparison, whichever changes you pick.

### Saving
- FILE never holds part of a result. `-` is a name like any other.
- A run that's refused, with exit code 2, leaves FILE as it was, so a mistyped number loses nothing.
- No draft is altered: if FILE is one of the two, under any name, the run is refused.
- If FILE can't be written, the exit code is 3, with a message that names it and no counts. Its folder
  has to exist.

### Exit codes
| Code | Meaning |
|-:|-|
| 0 | The drafts were compared, whether or not they differ. |
| 1 | The old comparer got other counts. |
| 2 | The command line is wrong, a number is past the last change, a draft can't be read or is refused, or FILE is a draft. It may also mean that the C module can't start, as when main.foreign is missing. |
| 3 | Some of the output or the last line was lost, or the result can't be saved. |
| 101 | The program panicked. |
| 102 | Memory ran out. |

### Time and memory
Memory grows with the drafts' length, and time mostly with the square of the changed words. Both are
about the same with `--list`, `--accept`, `--reject` or `--output`, even for a million changes.

| Words in each draft | Changed words | Time | Memory |
|-:|-:|-:|-:|
| 100,000 | 25,000 | 0.7 s | 20 MB |
| 100,000, with no sentence in common | 122,000 | 23 s | 20 MB |
| 1,000,000 | 13,000 | 0.6 s | 135 MB |
| 1,000,000 | 65,000 | 5 s | 135 MB |
| 10,000,000 | 25,000 | 6 s | 1.3 GB |

Placing the edits can be slow on very repetitive text, even where the search is quick. Comparing 100,000
lines of `0` with 300,000 double-spaced ones, each followed by `End`, takes about half a minute.
