#!/usr/bin/env python3
"""Makes puzzles with the built program, at their real size and on a real disk."""
import os
import random
import resource
import subprocess
import unicodedata
import zlib

from running import PROGRAM, TIMING_NOTE, paint, timed

SIGNATURE = b"paint puzzle 1\n"
LONGEST_ARGUMENT = 128 * 1024 - 1
ALL_COLORS = "white,blue,red,yellow"


def make(name, formula, colors=ALL_COLORS, sizes="all", says="A test.", size=None, **options):
    shown = ["--size", size] if size else []
    return paint("make", name, formula, "--colors", colors, "--sizes", sizes, "--says", says, *shown, **options)


def expect_refusal(reply, code, name):
    assert (reply.returncode, reply.stdout) == (code, "") and name in reply.stderr, reply


def copies_play_as_the_originals():
    for name, formula, colors, sizes, size in [
        ("scotland", "r==c||r+c==n-1", "blue,white", "all", "9"),
        ("czechia", "c<=r&&r+c<n?2:r>=n/2", "white,red,blue", "even", "12"),
        ("diamond", "abs(r-n/2)+abs(c-n/2)<=n/2", "green,yellow", "odd", "11"),
        ("france", "c*3/n", "blue,white,red", "3", "9"),
        ("tiles", "r&2|c>>1&1", ALL_COLORS, "all", "8"),
    ]:
        shown = paint("show", name).stdout
        says = shown.split("\n\n")[0]
        made = make(f"{name}.puzzle", formula, colors, sizes, says.replace("\n", " "), size)
        assert made.stdout == shown.replace(says, says.replace("\n", " ")), made

        # The long ones are counted in two regions, by size and by row.
        memorized = [f"{named}=={i}&&c=={i}?1:" for named in "nr" for i in range(20)]
        for answer in [
            formula, "0", "r<c", "r*c/n%4", "r==c||r+c==n", "1/(r-c)", f"({formula})^(r>200&&c==n-1)",
            f"1-({formula})", "".join(memorized[:20]) + formula, "".join(memorized[20:]) + formula,
        ]:
            copy, original = paint("judge", f"{name}.puzzle", answer), paint("judge", name, answer)
            assert (copy.returncode, copy.stdout) == (original.returncode, original.stdout), (name, answer)


def largest_puzzle_is_small_and_quick():
    noise = "(r*73+c*151+n)*(r*c+n*29)>>7&3"
    assert make("noise.puzzle", noise, says="a" * LONGEST_ARGUMENT).returncode == 0
    assert os.path.getsize("noise.puzzle") <= 2_000_000
    assert "right on par" in paint("judge", "noise.puzzle", noise).stdout

    reply, seconds = timed(1, "judge", "noise.puzzle", f"r<=n?(c<n-1?{noise}:0):1")
    assert "to 0 over all sizes" in reply.stdout, reply
    assert seconds < 0.1, f"It took {seconds:.2f} s. {TIMING_NOTE}"


def longest_formulas_are_right_on_par():
    for name, formula in [
        ("sum.puzzle", "c*3/n" + "+0" * 65000),
        ("nest.puzzle", "(" * 32000 + "r" + "<c)" * 32000),
    ]:
        assert f"Par is {len(formula)} characters." in make(name, formula, sizes="3").stdout
        assert "right on par" in paint("judge", name, formula).stdout


def crafted_files_are_harmless():
    """Changes a few bytes and mends the checksum, so that only the puzzle's own rules are left."""
    make("small.puzzle", "(r+c)%3", "red,green,blue", "32")
    with open("small.puzzle", "rb") as file:
        original = file.read()[len(SIGNATURE) + 4:]
    codes = set()
    for _ in range(1000):
        body = bytearray(original)
        for _ in range(random.randint(1, 3)):
            at = random.randrange(random.choice([60, 150, len(body)]))
            body[at:at + random.choice([0, 1, 1, 1, 2])] = random.randbytes(random.choice([0, 1, 1, 1, 9]))
        with open("crafted.puzzle", "wb") as file:
            file.write(SIGNATURE + zlib.crc32(body).to_bytes(4, "little") + body)
        for reply in paint("show", "crafted.puzzle"), paint("judge", "crafted.puzzle", "r<c"):
            codes.add(reply.returncode)
            if reply.returncode not in (0, 1):
                expect_refusal(reply, 2, "crafted.puzzle")
            assert all(char == "\n" or unicodedata.category(char) != "Cc" for char in reply.stdout)
    assert codes == {0, 1, 2}, codes


def other_kinds_of_file_are_refused():
    os.mkdir("folder.puzzle")
    os.mkfifo("pipe.puzzle")
    os.symlink("/dev/zero", "endless.puzzle")
    os.symlink("nowhere", "link.puzzle")
    with open("huge.puzzle", "wb") as file:
        file.truncate(1 << 30)
    for name in ["folder.puzzle", "pipe.puzzle", "endless.puzzle", "link.puzzle", "huge.puzzle"]:
        expect_refusal(paint("show", name), 2, name)
        expect_refusal(make(name, "0"), 2, name)
    os.remove("huge.puzzle")


def named_file_is_allowed_however_it_is_named():
    """The runtime denies every file but the first operand, so it has to find the one that main does."""
    os.mkdir("class")
    os.symlink("class", "linked")
    options = ["--says", "decoy.puzzle", "--colors=red,blue", "--sizes", "32"]
    for name in ["-a.puzzle", "a,b *.puzzle", "class/../b.puzzle", "linked/c.puzzle", os.path.abspath("d.puzzle")]:
        made = paint("make", *options, "--", name, "r%2")
        assert (made.returncode, made.stderr) == (0, ""), made
        assert paint("show", "--", name).stdout == made.stdout
        assert paint("judge", "--", name, "-r&1").returncode == 0
    os.symlink("../d.puzzle", "class/shortcut.puzzle")
    assert paint("judge", "class/shortcut.puzzle", "r%2").returncode == 0


def failed_write_leaves_nothing():
    before = set(os.listdir())
    expect_refusal(make("missing/a.puzzle", "0"), 3, "missing/a.puzzle")
    limited = make("a.puzzle", "0", preexec_fn=lambda: resource.setrlimit(resource.RLIMIT_FSIZE, (9999, 9999)))
    expect_refusal(limited, 3, "a.puzzle")
    assert set(os.listdir()) == before


def failed_make_leaves_anothers_puzzle():
    command = [PROGRAM, "make", "raced.puzzle", "r%2", "--colors", "red,blue", "--says", "x"]
    quiet = {"stdout": subprocess.DEVNULL, "stderr": subprocess.DEVNULL}
    for _ in range(200):
        with subprocess.Popen(["sh", "-c", 'ulimit -f 8; exec "$@"', "sh", *command], **quiet) as failing:
            assert subprocess.run(command, **quiet).returncode == 0
        assert failing.returncode in (2, 3) and os.path.exists("raced.puzzle"), "lost"
        os.remove("raced.puzzle")


def lost_output_leaves_the_puzzle():
    assert make("lost.puzzle", "0", preexec_fn=lambda: os.close(1)).returncode == 3
    assert paint("show", "lost.puzzle").returncode == 0


random.seed(1)
copies_play_as_the_originals()
largest_puzzle_is_small_and_quick()
longest_formulas_are_right_on_par()
crafted_files_are_harmless()
other_kinds_of_file_are_refused()
named_file_is_allowed_however_it_is_named()
failed_write_leaves_nothing()
failed_make_leaves_anothers_puzzle()
lost_output_leaves_the_puzzle()
