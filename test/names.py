#!/usr/bin/env python3
"""Runs the built program, $PROGRAM, on names that only a real machine has."""
import os
import subprocess


def check(names, piped, markup, counts):
    command = [os.environ["PROGRAM"], *names]
    run = subprocess.run(command, input=piped, capture_output=True, timeout=60)
    expected = (0, markup, counts + b" inserted. The old comparer agrees.\n")
    assert (run.returncode, run.stdout, run.stderr) == expected, run


# One pipe that's named twice is one draft.
check(["/dev/stdin", "/dev/stdin"], b"a b c\n", b"a b c\n", b"0 words deleted, 0")

# Names that aren't UTF-8 may look the same once they're decoded, but these are two drafts.
for name, text in (b"draft\xfe", b"a"), (b"draft\xff", b"b"):
    with open(name, "wb") as file:
        file.write(text)

check([b"draft\xfe", b"draft\xff"], b"", b"[-a-]{+b+}", b"1 word deleted, 1")
