#!/usr/bin/env python3
"""Runs the built program, $PROGRAM, on drafts of up to a million words.

Each run's output is read back into both drafts, and its marked words are counted.
"""
import os
import random
import re
import resource
import subprocess

MAX_MEGABYTES = 400  # The old table would take 4 TB for a million words.
MAX_SECONDS = 60  # Each run takes about one.
AGREES = "The old comparer agrees."
TOO_LONG = "Not confirmed: the drafts are too long for the old comparer."

# The simpler (?:\\.|[^\\])*? takes a gigabyte here, which would count toward each child's peak.
TEXT = rb"([^\\]*?(?:\\.[^\\]*?)*?)"
MARKUP = re.compile(rb"\[-" + TEXT + rb"-\]|\{\+" + TEXT + rb"\+\}|\\(.)", re.DOTALL)


def unescaped(text):
    return re.sub(rb"\\(.)", rb"\1", text or b"", flags=re.DOTALL)


def read_back(markup, group):
    """Group 1 gives the first draft, and group 2 the second."""
    return MARKUP.sub(lambda found: found[3] or unescaped(found[group]), markup)


def marked_words(markup, group):
    return sum(len((found[group] or b"").split()) for found in MARKUP.finditer(markup))


def check(name, before, after, verdict, expected_counts=None):
    for path, text in ("first", before), ("second", after):
        with open(path, "wb") as file:
            file.write(text)

    command = [os.environ["PROGRAM"], "first", "second"]
    run = subprocess.run(command, capture_output=True, check=True, timeout=MAX_SECONDS)
    assert read_back(run.stdout, 1) == before, name
    assert read_back(run.stdout, 2) == after, name

    deleted, inserted = marked_words(run.stdout, 1), marked_words(run.stdout, 2)
    noun = "word" if deleted == 1 else "words"
    summary = f"{deleted:,} {noun} deleted, {inserted:,} inserted. {verdict}\n"
    assert run.stderr.decode() == summary, (name, run.stderr, summary)
    assert expected_counts in (None, (deleted, inserted)), (name, deleted, inserted)
    return run.stdout


rng = random.Random(1)
VOCABULARY = [b"the", b"of", b"a"] * 300 + [b"word%d" % n for n in range(5000)]


def sentence(size):
    return b"The " + b" ".join(rng.choices(VOCABULARY, k=size - 1)) + b". "


def long_report():
    sentences = [sentence(20) for _ in range(50_000)]
    revised = list(sentences)
    for at in range(50, len(revised), 200):
        # No other sentence has the new words, so the fewest edits are known.
        revised[at] = b"The new%d sentence of a draft%d. " % (at, at) + revised[at]
        revised[at + 100] = b""

    markup = check("a long report", b"".join(sentences), b"".join(revised), TOO_LONG, (5000, 1500))
    assert len(re.findall(rb"\{\+The new\d+ sentence of a draft\d+\. \+\}", markup)) == 250
    assert len(re.findall(rb"\. \[-The [^.]*\. -\]", markup)) == 250


def awkward_bytes(size):
    return bytes(rng.choices(b"[]{}-+\\ \r\n\0\xa3.a", k=size))


long_report()
check("the largest table", sentence(4095), sentence(4095), AGREES)
check("unrelated drafts", sentence(20_000), sentence(20_000), TOO_LONG)
check("a far shorter first draft", sentence(50), sentence(1_000_000), TOO_LONG)
check("a far shorter second draft", b"b " * 1_000_000, b"a " * 50, TOO_LONG, (1_000_000, 50))
check("an empty draft", b"", b"a " * 1_000_000, AGREES, (0, 1_000_000))
check("one word repeated", b"a " * 1_000_000, (b"a " * 999 + b"b ") * 1000, TOO_LONG, (1000, 1000))
check("marks in the text", awkward_bytes(20_000), awkward_bytes(20_000), AGREES)

megabytes = resource.getrusage(resource.RUSAGE_CHILDREN).ru_maxrss // 1024
assert megabytes < MAX_MEGABYTES, megabytes
