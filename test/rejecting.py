#!/usr/bin/env python3
"""Checks that rejecting an answer, with its hint, takes at most about five times as long as accepting
it would, plus a second."""
import os
import resource
import subprocess

# These leave room for the "about", and for a machine that's slower or busy.
MAX_RATIO = 6
EXTRA_SECONDS = 2


def seconds_for(exit_code, *arguments):
    """Counts processor time, which depends less on what else the machine is doing."""
    start = resource.getrusage(resource.RUSAGE_CHILDREN)
    reply = subprocess.run([os.environ["PROGRAM"], *arguments], capture_output=True)
    end = resource.getrusage(resource.RUSAGE_CHILDREN)
    assert reply.returncode == exit_code, (reply.returncode, reply.stderr)
    return end.ru_utime + end.ru_stime - start.ru_utime - start.ru_stime


def complaint(puzzle, answer):
    """The puzzle has to have two colors, and be tested at every size."""
    own = f"{os.getpid()}.puzzle"
    seconds_for(0, "make", own, answer, "--colors", "blue,white", "--says", "Its own picture.")
    accepted = seconds_for(0, "judge", own, answer)
    os.remove(own)

    # One timing can be unlucky.
    for _ in range(2):
        rejected = seconds_for(1, "judge", puzzle, answer)
        if rejected <= MAX_RATIO * accepted + EXTRA_SECONDS:
            return None
    return f"{puzzle} {answer[:60]}…: accepted in {accepted:.2f} s, and rejected in {rejected:.2f} s"


def nest(level, depth, innermost="r+c"):
    """In a level, X stands for the level below it."""
    before, after = level.split("X")
    return before * depth + innermost + after * depth


if __name__ == "__main__":
    text = complaint("scotland", nest("max(c^r,4-n)>(X)", 1000))
    assert not text, text
