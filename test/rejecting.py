#!/usr/bin/env python3
"""Checks that rejecting an answer, with its hint, takes at most about five times as long as accepting
it would, plus a second.

It draws nests of costly operators, and puts each where a different part of a hint has to pay for it.
"""
import os
import random

from running import expect_no_complaints, paint, timed

# These leave room for the "about", and for a machine that's slower or busy.
MAX_RATIO = 6
EXTRA_SECONDS = 2

SCOTLAND = "(r==c||r+c==n-1)"

# X stands for a nest that gives 0 or 1. It's deeper where the verdict doesn't run it at every size.
SETTINGS = [
    ("X", 400),
    (f"n-9?(X):!{SCOTLAND}", 400),  # It's swapped.
    (f"n>255?(X):{SCOTLAND}", 1500),  # The largest size is drawn.
    (f"r<0?n>9&&(X)||{SCOTLAND}:r&&{SCOTLAND}", 1500),  # The verdict skips it, and a hint wakes it.
]

OPERANDS = ["max(c^r,4-n)", "r*c/n", "r*c*c*n%(r+c+1)", "r*r+c*c-n", "min(r,n-c)", "r*c%7", "r+c-n"]

# In a level, A stands for an operand, and X for the level below it.
LEVELS = ["(X)+(A<c)", "(A<c)-(X)", "(A<c)-(X)*n%65537", "(A>n)^-(X)", "A>r?-(X):n", "max(A<n,X)+c"]


def complaint(answer):
    own = f"{os.getpid()}.puzzle"
    paint("make", own, answer, "--colors", "blue,white", "--says", "Its own picture.", check=True)
    _, accepted = timed(0, "judge", own, answer)
    os.remove(own)

    # One timing can be unlucky.
    for _ in range(2):
        _, rejected = timed(1, "judge", "scotland", answer)
        if rejected <= MAX_RATIO * accepted + EXTRA_SECONDS:
            return None
    return f"{answer[:60]}…: accepted in {accepted:.2f} s, and rejected in {rejected:.2f} s"


def any_nest(depth):
    """Each level has a number of its own, so that no two share their work."""
    level, operand, text = random.choice(LEVELS), random.choice(OPERANDS), "r+c"
    for i in range(depth):
        text = level.replace("A", "(" + operand.replace("r", f"(r+{i}-{depth // 2})", 1) + ")").replace("X", text)
    return f"({text})&1"


def memorized_sum_keeps_its_best_hint():
    """Each term is run at every size, so the search takes more than the second that any answer gets."""
    squares = [(r, c, min(r, c, 39 - r, 39 - c) % 3) for r in range(40) for c in range(40)]
    answer = "+".join(f"(r*40/n=={r}&&c*40/n=={c})*{color}" for r, c, color in squares)
    reply = paint("judge", "rings", answer)
    assert "from 3,700,517 to 3,700,508 over all sizes" in reply.stdout, reply.stdout[-200:]


if __name__ == "__main__":
    memorized_sum_keeps_its_best_hint()
    random.seed(1)
    answers = [
        "max(c^r,4-n)>(" * 1000 + "r+c" + ")" * 1000,
        *(setting.replace("X", any_nest(depth)) for setting, depth in SETTINGS for _ in range(4)),
    ]
    expect_no_complaints(complaint, answers)
