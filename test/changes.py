#!/usr/bin/env python3
"""Compares --list, --accept and --reject of the built program, $PROGRAM, with a plain model.

The model works from the marked-up text that's printed without those options, and from the files.
"""
import bisect
import random
import re

from program import BOM, DRAFTS, check_peak_memory, run, write_drafts

MARK = re.compile(rb"\\.|(\[-(?:\\.|[^\\])*?-\]|\{\+(?:\\.|[^\\])*?\+\})", re.DOTALL)
SPELLINGS = {b"\n": rb"\n", b"\r": rb"\r", b"\t": rb"\t", b"\v": rb"\v", b"\f": rb"\f"}


def split_at_marks(markup):
    """Unmarked text and marks by turns, starting and ending with unmarked text. Escapes stay in."""
    parts, done = [], 0
    for found in MARK.finditer(markup):
        if found[1]:
            parts += [markup[done : found.start()], found[1]]
            done = found.end()
    return parts + [markup[done:]]


def without(parts, opening):
    """The plain text of parts that start with unmarked text, leaving out one kind of mark."""
    texts = [
        part if at % 2 == 0 else b"" if part.startswith(opening) else part[2:-2]
        for at, part in enumerate(parts)
    ]
    return re.sub(rb"\\(.)", rb"\1", b"".join(texts), flags=re.DOTALL)


def word_lines(file):
    text = file.removeprefix(BOM)
    ends = [found.end() for found in re.finditer(rb"\r\n|\r|\n", text)]
    return [1 + bisect.bisect_right(ends, word.start()) for word in re.finditer(rb"\S+", text)]


class Model:
    def __init__(self, markup, words_only):
        marked = [] if words_only else [b"[-" + BOM + b"-]", b"{+" + BOM + b"+}"]
        self.opening = next(start for start in marked + [BOM, b""] if markup.startswith(start))
        self.bom_count = int(self.opening in marked)
        self.parts = split_at_marks(markup[len(self.opening) :])
        self.groups = []  # The positions in `parts` of each change's first mark and its last.
        for at in range(1, len(self.parts), 2):
            if self.groups and len(self.parts[at - 1].split()) < 3:
                self.groups[-1][1] = at
            else:
                self.groups.append([at, at])
        self.count = self.bom_count + len(self.groups)

    def excerpt(self, first, last):
        words = [found.start() for found in re.finditer(rb"\S+", self.parts[first - 1])][-5:]
        leading = self.parts[first - 1][words[0] :] if words else b""
        trailing = re.match(rb"(\s*\S+){0,5}", self.parts[last + 1])[0]
        excerpt = b"".join(
            re.sub(rb"[\t-\r]", lambda found: SPELLINGS[found[0]], part)
            if at % 2
            else re.sub(rb"\s+", b" ", part)
            for at, part in enumerate([leading, *self.parts[first : last + 1], trailing])
        )
        return re.sub(rb"[\x01-\x1f\x7f]", lambda found: rb"\x%02x" % ord(found[0]), excerpt)

    def lines(self, file, other_opening):
        lines, words, done = word_lines(file), 0, 0
        for first, _ in self.groups:
            words += len(without(self.parts[done : first - 1], other_opening).split())
            done = first - 1
            position = words + len(self.parts[done].split())
            yield lines[min(position, len(lines) - 1)] if lines else 1

    def listed(self, before, after):
        verb = b"deleted" if self.opening.startswith(b"[") else b"inserted"
        lines = [b"byte-order mark " + verb] * self.bom_count
        new_lines, old_lines = self.lines(after, b"[-"), self.lines(before, b"{+")
        for group, line, was in zip(self.groups, new_lines, old_lines):
            lines.append(b"line %d (was %d): %s" % (line, was, self.excerpt(*group)))
        return b"".join(b"%d. %s\n" % numbered for numbered in enumerate(lines, 1))

    def applied(self, accepted):
        """The result's byte-order mark, and the texts that follow it."""
        bom = without(split_at_marks(self.opening), b"[-" if 1 in accepted else b"{+")
        texts, done = [], 0
        for number, (_, last) in enumerate(self.groups, self.bom_count + 1):
            dropped = b"[-" if number in accepted else b"{+"
            for at in range(done, last, 2):
                texts.append(without([self.parts[at]], b""))
                texts.append(without([b"", self.parts[at + 1]], dropped))
            done = last + 1
        return bom, texts + [without(self.parts[done:], b"")]


def check(before, after, words_only):
    """Returns how many changes there are."""
    write_drafts(before, after)
    flags = ["--words-only"] * words_only
    case = (before[:500], after[:500], flags)
    code, markup, counts = run(*flags, *DRAFTS)
    assert code == 0, case
    model = Model(markup, words_only)
    assert run(*flags, "--list", *DRAFTS) == (0, model.listed(before, after), counts), case

    code, output, message = run(*flags, "--accept", f"1-{model.count + 1}", *DRAFTS)
    assert (code, output) == (2, b"") and f" {model.count:,} change".encode() in message, case
    if model.count == 0:
        return 0

    # The same long range many times mustn't take long.
    every = ",".join([f"1-{model.count}"] * 10_000)
    assert run(*flags, "--accept", every, *DRAFTS) == (0, after, counts), case
    code, first, _ = run(*flags, "--reject", every, *DRAFTS)
    if words_only:
        first = first.removeprefix(BOM) if after.startswith(BOM) else first
        assert code == 0 and first.split() == before.removeprefix(BOM).split(), case
    else:
        assert (code, first) == (0, before), case

    numbers = range(1, model.count + 1)
    picks = rng.choices(numbers, k=min(model.count, 10_000))
    option = rng.choice(["--accept", "--reject"])
    bom, texts = model.applied(set(picks) if option == "--accept" else set(numbers) - set(picks))
    body = b"".join(texts)
    picked = ",".join(map(str, picks))
    assert run(*flags, option, picked, *DRAFTS) == (0, bom + body, counts), (case, picks)
    assert body.split() == [word for text in texts for word in text.split()], (case, picks)
    return model.count


rng = random.Random(1)
WORDS = rb"The dog ran. a b so, [ ] - + { } [-1 -] {+} \ \n".split() + [BOM, BOM + b"a", b"\xa3"]
WORDS += [b"\x1b[2K", b"a\x01\x7f", b"\\\x1f", rb"\x1b", b"\x9b"]
SPACES = [b" "] * 8 + [b"  ", b"\n", b"\r\n", b"\r", b"\n\n", b" \n ", b"\t", b"\v", b"\f"]


def drawn_file(words, spaces, edit_rate):
    """Changes some of the words and of the spaces before them."""
    text = b""
    for word, space in zip(words, spaces):
        if rng.random() < edit_rate:
            space = rng.choice(SPACES)
        for new in rng.choices(WORDS, k=rng.randrange(3)) if rng.random() < edit_rate else [word]:
            text += space + new
    text = rng.choice([text, text.lstrip()]) + rng.choice([b"", b"\n", b"\r"])
    return rng.choice([b"", b"", BOM]) + text


for _ in range(100):
    size, edit_rate = rng.choice([0, 1, 3, 10, 40, 40]), rng.choice([0.03, 0.1, 0.3])
    words, spaces = rng.choices(WORDS, k=size), rng.choices(SPACES, k=size)
    before, after = drawn_file(words, spaces, edit_rate), drawn_file(words, spaces, edit_rate)
    check(before, after, words_only=False)
    check(before, after, words_only=True)

# Every line's ending is a change, and one line in a hundred has a changed word too.
lines = [b"It is line %d." % number for number in range(100_000)]
revised = [line.replace(b"00.", b"01,") for line in lines]
before, after = b"\r\n".join(lines) + b"\r\n", b"\n".join(revised) + b"\n"
assert check(before, after, words_only=False) == 100_000
assert check(before, after, words_only=True) == 999

check_peak_memory()
