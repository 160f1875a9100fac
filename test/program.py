"""How the scripts here run the built program, $PROGRAM. It has no #!, so it isn't run itself."""
import os
import resource
import subprocess
from pathlib import Path

MAX_SECONDS = 60  # The longest run takes about one.
MAX_MEGABYTES = 400  # The old table would take 4 TB for a million words.
BOM = b"\xef\xbb\xbf"
DRAFTS = ("first", "second")


def write_drafts(before, after):
    for name, text in zip(DRAFTS, (before, after)):
        Path(name).write_bytes(text)


def run(*arguments, **settings):
    """Returns the exit code, standard output and standard error. Settings go to subprocess.run."""
    command = [os.environ["PROGRAM"], *arguments]
    done = subprocess.run(command, capture_output=True, timeout=MAX_SECONDS, **settings)
    return done.returncode, done.stdout, done.stderr


def check_peak_memory():
    """Covers every run so far. A child's peak includes the script's own memory."""
    megabytes = resource.getrusage(resource.RUSAGE_CHILDREN).ru_maxrss // 1024
    assert megabytes < MAX_MEGABYTES, megabytes
