#!/usr/bin/env python3
"""Checks that the time for a deep nest's verdict and hint doesn't grow with the square of its length.

It nests comparisons under every operator, on every side, and judges each nest at two depths. This
guards these nests only, since some answers do lose a shortcut as they grow.
"""
from running import expect_no_complaints, timed

SHALLOW, DEEP = 750, 6000

# The deep nest is 8 times as long. Work that grew with the square would take 64 times as long.
MAX_RATIO = 32

# The ratio of two very short times is mostly noise.
ALWAYS_ALLOWED_SECONDS = 1

SYMBOLS = "|| && == != < <= > >= | ^ & << >> + - * / %".split()

# In a level, X stands for the level below it.
LEVELS = [
    *(f"(X){symbol}(r<c)" for symbol in SYMBOLS),
    *(f"(r<c){symbol}(X)" for symbol in SYMBOLS),
    *(f"{name}(r<c,X)" for name in ["min", "max"]),
    *(f"{name}(X)+(r<c)" for name in ["-", "~", "!", "abs"]),
    "(X)?r<c:r>c", "r<c?(X):r>c", "r<c?r>1:X", "r!=c&&(r<c||X)",
]


def seconds_to_judge(level, depth):
    before, after = level.split("X")
    _, seconds = timed(1, "judge", "checkers", f"{before * depth}r{after * depth}")
    return seconds


def complaint(level):
    # One timing can be unlucky.
    for _ in range(2):
        shallow, deep = seconds_to_judge(level, SHALLOW), seconds_to_judge(level, DEEP)
        if deep <= max(MAX_RATIO * shallow, ALWAYS_ALLOWED_SECONDS):
            return None
    return f"{level}: {shallow:.2f} s at depth {SHALLOW}, and {deep:.2f} s at depth {DEEP}"


if __name__ == "__main__":
    expect_no_complaints(complaint, LEVELS)
