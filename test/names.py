#!/usr/bin/env python3
"""Runs the built program, $PROGRAM, on names that only a real machine has."""
from program import run


def check(names, piped, markup, counts):
    result = run(*names, input=piped)
    expected = (0, markup, counts + b" inserted. The old comparer agrees.\n")
    assert result == expected, result


# One pipe that's named twice is one draft.
check(["/dev/stdin", "/dev/stdin"], b"a b c\n", b"a b c\n", b"0 words deleted, 0")

# Names that aren't UTF-8 may look the same once they're decoded, but these are two drafts.
for name, text in (b"draft\xfe", b"a"), (b"draft\xff", b"b"):
    with open(name, "wb") as file:
        file.write(text)

check([b"draft\xfe", b"draft\xff"], b"", b"[-a-]{+b+}", b"1 word deleted, 1")
