# drafts

Compares two drafts of a long report word by word, and prints the text with what was `[-deleted-]`
and `{+inserted+}`. It replaces the table in an old C comparer (legacy/) with Myers's algorithm in
linear space, keeps that comparer's word splitter, and moves ambiguous edits so that they read as
whole sentences or phrases.

## Running it
`stet build` writes tmp/main, and needs a C compiler. Keep the folder main.foreign beside it.

    $ echo 'The dog ran. It was late.' > first.txt
    $ echo 'The bird flew. The dog ran. It was early.' > second.txt
    $ tmp/main first.txt second.txt
    {+The bird flew. +}The dog ran. It was [-late.-]{+early.+}
    1 word deleted, 4 inserted. The old comparer agrees.

- The last line goes to standard error. The old comparer confirms the counts if its table fits in
  64 MiB, which is 4,095 words a side. Otherwise the line says "Not confirmed".
- Changes of spacing are marked, but aren't counted as words. `--words-only` leaves them unmarked,
  which helps if lines were rewrapped. The first draft's words can still be read back, but not its
  spacing. But where rejecting a changed word would then lose or invent a paragraph break, that place
  is marked just as it is without the option, even if one mark is only spacing.
- If a sentence is added or cut and its neighbor is edited, a whole sentence is marked whenever that
  changes no more words. It may not be if the sentence and its edited neighbors have over 5,000 words,
  or the passage in their place in the other draft has.
- No sentence is seen to end after `rose.[1, 2]`, `rose.1`, `« Oui. »` or `MS.`, so a new sentence there
  may be marked from its middle.
- Where a draft's own text would spell a mark, a backslash goes between the two characters, as in
  `[\-1, 1]`. A draft's own backslashes are doubled. Marks don't nest, so read them from left to right:
  `[-x[-]` deletes `x[`.
- Drafts have to be plain text, such as UTF-8 or Latin-1. One that has a NUL byte anywhere is refused,
  as UTF-16 and .docx files usually are. Such a file isn't noticed if it has no NUL, and no other byte
  is refused.
- One UTF-8 byte-order mark (BOM) at the very start of a draft is no part of any word. It's printed
  first: bare if both drafts have one, and otherwise by itself as `[-BOM-]` or `{+BOM+}`. With
  `--words-only`, it's bare if the second draft has one, and otherwise left out. Anywhere else, even
  straight after the first, those bytes are part of a word.
- If the two names are spelled the same, they're one draft, which is read once, so it may be a pipe.
  One pipe under two different names isn't noticed, and the second draft is then empty.
- It exits with 0 whether or not the drafts differ, 1 if the two methods' counts do, 2 for a wrong
  command line, a number past the last change, or a draft that can't be read or is refused, and 3 if
  any of the output or the last line was lost, or the result can't be saved. A panic or a lack of
  memory ends it with 101 or 102.

## Deciding on each change
`--list` numbers the changes. `--reject NUMBERS` then prints the draft with those undone and the rest
made, and `--accept NUMBERS` with just those made. Give only one of the three.

    $ tmp/main --list first.txt second.txt
    1. line 1 (was 1): {+The bird flew. +}The dog ran. It was
    2. line 1 (was 1): The dog ran. It was [-late.-]{+early.+}
    1 word deleted, 4 inserted. The old comparer agrees.
    $ tmp/main --reject 2 --output third.txt first.txt second.txt
    1 word deleted, 4 inserted. The old comparer agrees.
    $ cat third.txt
    The bird flew. The dog ran. It was late.

- Marks with fewer than three unmarked words between them are one change, even if they're only
  spacing. A marked leading byte-order mark is change 1, by itself.
- `line` is in the second draft and `was` in the first. Each is that of the draft's first word at or
  after the change's start, or else of its last word, or else 1. Lines end at LF, CR LF or CR.
- An excerpt has up to five unmarked words on each side, with one space for each run of white space.
  Inside a mark, white space other than a space is written `\n`, `\r`, `\t`, `\v` or `\f`.
- Anywhere in the list, each other byte from 01 to 1F, and 7F, is written as `\x` and two lowercase hex
  digits, such as `\x1b`, so that a terminal won't act on it. Bytes from 80 up stay as they are, even
  Unicode's control characters. So do all control bytes in the marked-up text and in resulting drafts.
- NUMBERS is numbers and ranges joined by commas, such as `7,2-4`, in any order. If one is past the
  last change, you're only told how many there are.
- The result is plain text. With `--words-only`, its unmarked spacing and its leading byte-order mark
  are the second draft's, but the paragraph breaks beside and among a rejected change's deleted or
  inserted words are the first draft's. That option changes the numbering, so give it to both commands
  or neither.
- The last line is always about the whole comparison.

## Saving the result
`--output FILE` saves what would have been printed: the marked-up text, the list or the resulting
draft. The last line still goes to standard error.

- FILE is created, or replaced whole. It never holds part of a result. `-` is a name like any other.
- A run that's refused, with exit code 2, leaves FILE as it was, so a mistyped number loses nothing.
- No draft is altered: if FILE is one of the two, under any name, the run is refused.
- If FILE can't be written, the exit code is 3, with a message that names it and no counts. Its folder
  has to exist.

## Time and memory
Memory grows with the drafts' length, and time mostly with the square of the changed words. Both are
about the same with `--list`, `--accept`, `--reject` or `--output`, even for a million changes.

| Words in each draft | Changed words | Time | Memory |
|-:|-:|-:|-:|
| 100,000 | 25,000 | 0.7 s | 20 MB |
| 100,000, with no sentence in common | 122,000 | 23 s | 20 MB |
| 1,000,000 | 13,000 | 0.6 s | 135 MB |
| 1,000,000 | 65,000 | 5 s | 135 MB |
| 10,000,000 | 25,000 | 6 s | 1.3 GB |

## What's proved
These hold for drafts of any length, in every run that finishes. They don't rule out a panic, or running
out of memory. With `--output`, "printed" means handed over to be saved.

Comparing:
- Both drafts read back from the marked-up text, byte for byte, and nothing else is printed with it.
  With `--words-only`, the second is still exact, and the first has the same words in the same order.
- A name that's given twice is the same draft on both sides.
- A leading byte-order mark is marked up as described above. It's no word, and never changes the counts.
- The edits are the fewest possible: no other way to line up the words deletes or inserts fewer, even
  when the last line says "Not confirmed". The search for them always ends.
- The marks hold exactly as many words as are counted, and none starts or ends inside a word.
- Moving edits for readability adds no changed word.
- The verdict is "agrees" exactly when the old comparer ran on these drafts' words and got the same two
  counts. It's "too long" exactly when the table would be over 64 MiB, and then it's never built.

Deciding on changes:
- The list has one line for each change, grouped as described above. Every mark is on its change's
  line, once, in order and byte for byte, and the list has no other marks. A marked byte-order mark
  counts as change 1. What its line says, and the other lines' line numbers and unmarked words, are only
  tested.
- The list has no ASCII control byte but its own line ends.
- `--accept` and `--reject` go by the list's numbers, given the same drafts and the same choice of
  `--words-only`. The result is the unmarked text, what each accepted change inserts and what each
  rejected one deletes. No word of those is lost, split or run into another.
- Accepting every change gives the second draft, and rejecting every change gives the first, byte for
  byte. With `--words-only`, rejecting brings back the first draft's words, and any leading byte-order
  mark is the second draft's. That it brings back the paragraph breaks at the changed words is only
  tested.

Refusing and saving:
- A run is refused, with exit code 2, if a draft has a NUL byte, two of `--list`, `--accept` and
  `--reject` are combined, a number is past the last change, or FILE's name is empty or is found to be a
  draft's. The only other reasons are a command line that can't be parsed and a draft that can't be read.
- A refused run prints no result and no counts, and creates or changes no file.
- Without `--output`, no file is written. With it, the result doesn't go to standard output. It's saved
  at most once, and only after the system has said that FILE is neither draft.
- If printing or saving reports a failure, the exit code is 3, with no counts.
- A comparison only exits with 0 if the result and a last line were written, and the old comparer
  didn't disagree.

The steps before and after all of these are only tested:
- Reading the command line, including NUMBERS and FILE, and reading the drafts' files.
- Putting the counts and the verdict into the last line.
- Writing the result out. So it isn't proved that FILE gets exactly the result, or that it never holds
  part of one.

## What's checked as it runs
Nothing is proved about the C, which runs in a sandbox. Every run checks that the splitter's words
are exactly the runs of bytes between white space, and panics if they aren't. On small drafts, the
counts are checked against the old table.

## What's only tested
- That the old comparer finds the fewest edits too, and so agrees. That's tried on every pair of short
  word lists, and on random ones. Longer drafts are counted again by a third method, in test/.
- Where edits land. On drawn drafts, an unchanged sentence or heading is matched with its copy, and no
  sentence is partly marked if a draft only gains or only loses sentences. Beside an edited word, a
  sentence is marked whole if it can be. On drawn runs, sliding makes an edit whole sentences if it can.
  On drawn drafts, one that can't be goes beside a change in the other draft if it can. Weaker breaks are
  tested by examples.
- That a leading byte-order mark moves no edit, on drawn drafts.
- Finding where sentences end, on drawn text with English, French and German quotes, abbreviations,
  footnotes and lists.
- That with `--words-only`, rejecting brings back the first draft's paragraph breaks at the changed
  words, and that a mark is only white space just where such a break needs it, on drawn drafts.
- The list's line numbers and the unmarked words in its excerpts. The whole list, and the drafts that
  result, are compared with a model in test/changes.py, on drawn drafts and on 100,000 changes.
- Refusing malformed NUMBERS or a repeated `--accept` or `--reject`, and saying how many changes there
  are.
- That FILE gets exactly what the same command prints without `--output`, on drawn drafts and on a
  million words, and that a missing FILE or a repeated `--output` is refused.
- That FILE is always the earlier file or the whole result. That's tried on a simulated disk that
  fills up, fails or loses power, with a run that's killed, and with two runs at once.
- The C module, reading the files, printing, the wording and numbers of the last line, which file a
  refusal names, and the other exit codes.
- That moving the edits ends, and that the whole run finishes without a panic, and its time and memory,
  on drafts of up to a million words.
