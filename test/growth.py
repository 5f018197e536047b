#!/usr/bin/env python3
"""Checks that a deep nest's verdict and hint take time in proportion to its length.

It nests comparisons under every operator, on every side, and judges each nest at two depths.
"""
import os
import resource
import subprocess
from concurrent.futures import ProcessPoolExecutor

SHALLOW, DEEP = 750, 6000

# The deep nest is 8 times as long. Work that grew with the square would take 64 times as long.
MAX_RATIO = 32

# The ratio of two very short times is mostly noise.
ALWAYS_ALLOWED_SECONDS = 1

SYMBOLS = "|| && == != < <= > >= | ^ & << >> + - * / %".split()

# In a level, X stands for the level below it.
LEVELS = [
    *(f"(X){symbol}(r<c)" for symbol in SYMBOLS),
    *(f"(r<c){symbol}(X)" for symbol in SYMBOLS),
    *(f"{name}(r<c,X)" for name in ["min", "max"]),
    *(f"{name}(X)+(r<c)" for name in ["-", "~", "!", "abs"]),
    "(X)?r<c:r>c", "r<c?(X):r>c", "r<c?r>1:X", "r!=c&&(r<c||X)",
]


def seconds_to_judge(level, depth):
    """Counts processor time, which depends less on what else the machine is doing."""
    before, after = level.split("X")
    answer = f"{before * depth}r{after * depth}"
    start = resource.getrusage(resource.RUSAGE_CHILDREN)
    reply = subprocess.run([os.environ["PROGRAM"], "judge", "checkers", answer], capture_output=True)
    end = resource.getrusage(resource.RUSAGE_CHILDREN)
    assert reply.returncode == 1, f"{level}: exit code {reply.returncode}"
    return end.ru_utime + end.ru_stime - start.ru_utime - start.ru_stime


def complaint(level):
    # One timing can be unlucky.
    for _ in range(2):
        shallow, deep = seconds_to_judge(level, SHALLOW), seconds_to_judge(level, DEEP)
        if deep <= max(MAX_RATIO * shallow, ALWAYS_ALLOWED_SECONDS):
            return None
    return f"{level}: {shallow:.2f} s at depth {SHALLOW}, and {deep:.2f} s at depth {DEEP}"


if __name__ == "__main__":
    with ProcessPoolExecutor(4) as pool:
        complaints = [text for text in pool.map(complaint, LEVELS) if text]
    assert not complaints, "\n" + "\n".join(complaints)
