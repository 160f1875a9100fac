#!/usr/bin/env python3
"""Runs the built program, $PROGRAM, with --output on real links, pipes and a large result."""
import os
import resource
from pathlib import Path

from program import DRAFTS, run, write_drafts

MARKUP = b"[-a-]{+b+}"
EARLIER = b"An earlier result.\n"


def everything():
    return {path: os.path.isfile(path) and path.read_bytes() for path in Path().rglob("*")}


def check_saved(name):
    counts = b"1 word deleted, 1 inserted. The old comparer agrees.\n"
    assert run("--output", name, *DRAFTS) == (0, b"", counts), name


def check_not_saved(name, exit_code, **settings):
    had = everything()
    code, printed, message = run("--output", name, *DRAFTS, **settings)
    assert (code, printed) == (exit_code, b""), (name, code, message)
    assert name.encode() in message and b"deleted," not in message, (name, message)
    assert everything() == had, name


def replaced_files():
    Path("private").write_bytes(EARLIER)
    os.chmod("private", 0o600)
    os.symlink("private", "link")
    check_saved("link")
    assert os.path.islink("link") and Path("private").read_bytes() == MARKUP
    assert os.stat("private").st_mode & 0o777 == 0o600

    check_saved(b"third\xff")
    assert Path(os.fsdecode(b"third\xff")).read_bytes() == MARKUP
    check_saved("/dev/null")


def drafts_by_other_names():
    os.symlink("first", "symbolic")
    os.link("second", "hard")
    for name in "symbolic", "hard", os.path.abspath("first"):
        check_not_saved(name, 2)


def places_that_cannot_be_replaced():
    os.mkdir("folder")
    os.mkfifo("pipe")
    os.symlink("loop", "loop")
    os.symlink("nowhere/third", "dangling")
    for name in "folder", "new/", "nowhere/third", "first/third", "pipe", "loop", "dangling":
        check_not_saved(name, 3)

    check_not_saved("/dev/stdout", 3)
    Path("opened").write_bytes(EARLIER)
    with open("opened", "r+b") as file:
        check_not_saved(f"/dev/fd/{file.fileno()}", 3, pass_fds=[file.fileno()])


def limit_file_size():
    resource.setrlimit(resource.RLIMIT_FSIZE, (1_000_000, 1_000_000))


def a_million_words():
    text = b"".join(b"Item %d costs \xa35.\r\n" % number for number in range(250_000))
    write_drafts(text, text.replace(b"000 costs", b"000 cost"))
    Path("third").write_bytes(EARLIER)
    check_not_saved("third", 3, preexec_fn=limit_file_size)
    for options in [], ["--list"], ["--reject", "2-100"], ["--words-only", "--accept", "7"]:
        code, printed, counts = run(*options, *DRAFTS)
        assert code == 0, options
        assert run(*options, "--output", "third", *DRAFTS) == (0, b"", counts), options
        assert Path("third").read_bytes() == printed, options


write_drafts(b"a", b"b")
replaced_files()
drafts_by_other_names()
places_that_cannot_be_replaced()
a_million_words()
