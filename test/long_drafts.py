#!/usr/bin/env python3
"""Runs the built program, $PROGRAM, on drafts of up to a million words.

Each run's output is read back into both drafts, and its marked words are counted. Where the old
table is too large, the fewest edits are known by construction, or worked out here in another way.
"""
import random
import re

from program import BOM, DRAFTS, check_peak_memory, run, write_drafts

AGREES = "The old comparer agrees."
TOO_LONG = "Not confirmed: the drafts are too long for the old comparer."

# The simpler (?:\\.|[^\\])*? takes a gigabyte here, which would count toward each child's peak.
TEXT = rb"([^\\]*?(?:\\.[^\\]*?)*?)"
MARKUP = re.compile(rb"\[-" + TEXT + rb"-\]|\{\+" + TEXT + rb"\+\}|\\(.)", re.DOTALL)


def unescaped(text):
    return re.sub(rb"\\(.)", rb"\1", text or b"", flags=re.DOTALL)


def read_back(markup, group):
    """Group 1 gives the first draft, and group 2 the second."""
    return MARKUP.sub(lambda found: found[3] or unescaped(found[group]), markup)


def marked_words(markup, group):
    return sum(len((found[group] or b"").split()) for found in MARKUP.finditer(markup))


def fewest_edits(before, after):
    """The words to delete and insert, by Hyyro's form of the table, which keeps a row as bits."""
    short, long = sorted([before.split(), after.split()], key=len)
    matches = {}
    for at, word in enumerate(short):
        matches[word] = matches.get(word, 0) | 1 << at

    row = ones = (1 << len(short)) - 1
    for word in long:
        matched = row & matches.get(word, 0)
        row = ((row + matched) | (row - matched)) & ones

    kept = len(short) - bin(row).count("1")
    return len(before.split()) - kept, len(after.split()) - kept


def check(name, before, after, verdict, expected_counts=None, words_only=False):
    expected_counts = expected_counts or fewest_edits(before, after)
    write_drafts(before, after)
    flags = ["--words-only"] * words_only
    code, markup, message = run(*DRAFTS, *flags)
    assert code == 0, (name, code, message)
    first = read_back(markup, 1)
    assert first.split() == before.split() if words_only else first == before, name
    assert read_back(markup, 2) == after, name

    deleted, inserted = marked_words(markup, 1), marked_words(markup, 2)
    noun = "word" if deleted == 1 else "words"
    summary = f"{deleted:,} {noun} deleted, {inserted:,} inserted. {verdict}\n"
    assert message.decode() == summary, (name, message, summary)
    assert (deleted, inserted) == expected_counts, (name, deleted, inserted, expected_counts)
    return markup


rng = random.Random(1)
VOCABULARY = [b"the", b"of", b"a"] * 300 + [b"word%d" % n for n in range(5000)]


def sentence(size):
    return b"The " + b" ".join(rng.choices(VOCABULARY, k=size - 1)) + b". "


def long_report():
    sentences = [sentence(20) for _ in range(50_000)]
    revised = list(sentences)
    for at in range(50, len(revised), 200):
        # No other sentence has the new words, so the fewest edits are known.
        revised[at] = b"The new%d sentence of a draft%d. " % (at, at) + revised[at]
        revised[at + 100] = b""

    before, after = b"".join(sentences), b"".join(revised)
    markup = check("a long report", before, after, TOO_LONG, (5000, 1500))
    assert len(re.findall(rb"\{\+The new\d+ sentence of a draft\d+\. \+\}", markup)) == 250
    assert len(re.findall(rb"\. \[-The [^.]*\. -\]", markup)) == 250

    write_drafts(BOM + before, after)
    _, with_bom, _ = run(*DRAFTS)
    assert with_bom == b"[-" + BOM + b"-]" + markup


def tangled_report():
    """Each new sentence shares words with the edited one before it, and is still marked whole."""
    sentences = [sentence(20) for _ in range(50_000)]
    first, second = list(sentences), list(sentences)
    for at in range(50, len(sentences), 50):
        first[at] += b"Rent is due in May%d. " % at
        second[at] += b"Rent is due by May%d. The lease ends in June%d. " % (at, at)

    before, after = b"".join(first), b"".join(second)
    markup = check("a tangled report", before, after, TOO_LONG, (999, 5994))
    right = rb"due \[-in-\]\{\+by\+\} May\d+\. \{\+The lease ends in June\d+\. \+\}"
    assert len(re.findall(right, markup)) == 999


def revised(words, vocabulary):
    """Cuts, adds, moves, repeats and reverses passages of very different lengths."""
    words = list(words)
    for _ in range(400):
        at, size = rng.randrange(len(words)), rng.choice([1, 1, 2, 5, 20, 200])
        passage = words[at : at + size]
        new = rng.choices(vocabulary, k=rng.randrange(size + 1))
        words[at : at + size] = rng.choice([[], new, new + passage, passage * 2, passage[::-1]])
        if rng.random() < 0.2:
            to = rng.randrange(len(words))
            words[to:to] = passage
    return words


def wrapped(words):
    return b"".join(word + rng.choice([b" "] * 8 + [b"\n", b"\n\n"]) for word in words)


def irregular_revision(name, vocabulary):
    words = rng.choices(vocabulary, k=60_000)
    before, after = wrapped(words), wrapped(revised(words, vocabulary))
    counts = fewest_edits(before, after)
    check(name, before, after, TOO_LONG, counts)
    check(name + ", words only", before, after, TOO_LONG, counts, words_only=True)


def awkward_bytes(size):
    return bytes(rng.choices(b"[]{}-+\\ \r\n\x01\xa3.a", k=size))


def nul_at_the_very_end():
    write_drafts(b"a " * 1_000_000, b"a " * 1_000_000 + b"\0")
    code, printed, message = run(*DRAFTS)
    assert (code, printed) == (2, b""), message
    assert b"second" in message and b"UTF-8 plain text" in message, message


long_report()
tangled_report()
nul_at_the_very_end()
irregular_revision("an irregular revision", VOCABULARY + [b"The", b"end."] * 200)
irregular_revision("one with few different words", [b"No", b"No.", b"Yes."])
check("the largest table", sentence(4095), sentence(4095), AGREES)
check("unrelated drafts", sentence(20_000), sentence(20_000), TOO_LONG)
check("a far shorter first draft", sentence(50), sentence(1_000_000), TOO_LONG)
check("a far shorter second draft", b"b " * 1_000_000, b"a " * 50, TOO_LONG, (1_000_000, 50))
check("an empty draft", b"", b"a " * 1_000_000, AGREES, (0, 1_000_000))
check("one word repeated", b"a " * 1_000_000, (b"a " * 999 + b"b ") * 1000, TOO_LONG, (1000, 1000))
check("one sentence repeated", b"No. " * 500_000, b"No. " * 1_000_000, TOO_LONG, (0, 500_000))
check("marks in the text", awkward_bytes(20_000), awkward_bytes(20_000), AGREES)

check_peak_memory()
