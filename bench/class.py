"""Makes up a class's 1,000 answers, and times built programs on them.

Of those, 250 are right, 700 have a slip or two or assume the shown size, 45 memorize the picture
that's shown, and 5 memorize every small size.

    python3 bench/class.py tmp/old tmp/main    # checks that they print the same, and times each
    python3 bench/class.py tmp/main --list     # prints the answers
"""
import os
import random
import re
import subprocess
import sys
import time

# Each puzzle's shown size, and some right answers.
PUZZLES = {
    "poland": (8, ["r >= n / 2", "r*2/n", "r < n/2 ? 0 : 1", "2*r >= n", "r / (n/2)", "r > n/2 - 1"]),
    "france": (9, [
        "c * 3 / n", "c / (n/3)", "c < n/3 ? 0 : c < 2*n/3 ? 1 : 2", "(c>=n/3)+(c>=n-n/3)",
        "(3*c >= n) + (3*c >= 2*n)",
    ]),
    "checkers": (8, [
        "(r + c) % 2", "(r^c)&1", "r%2 != c%2", "r + c & 1", "r % 2 == 0 ? c % 2 : 1 - c % 2",
        "(r * (2*n + 1) + c) % 2",
    ]),
    "scotland": (9, [
        "r == c || r + c == n - 1", "!((r-c)*(n+~r-c))", "r==c || c==n-1-r ? 1 : 0",
        "abs(2*r-n+1) == abs(2*c-n+1)", "(r == c) | (r == n - c - 1)",
        "r == c || r + c > 0 && r + c < n && (r + c) % (n - 1) == 0",
    ]),
    "frame": (8, [
        "r == 0 || c == 0 || r == n - 1 || c == n - 1", "n<2||!(r%(n-1)&&c%(n-1))",
        "min(r,c) == 0 || max(r,c) == n-1", "!(r > 0 && c > 0 && r < n-1 && c < n-1)",
        "r*c*(n-1-r)*(n-1-c) == 0", "r < 1 ? 1 : c < 1 ? 1 : r > n-2 ? 1 : c > n-2 ? 1 : 0",
    ]),
    "czechia": (12, [
        "c <= r && r + c < n ? 2 : r >= n / 2", "c>r||c+r>=n?r*2/n:2",
        "c <= min(r, n-1-r) ? 2 : r / (n/2)",
        "r < n/2 ? (c <= r ? 2 : 0) : (c <= n-1-r ? 2 : 1)",
    ]),
    "diamond": (11, [
        "abs(r - n / 2) + abs(c - n / 2) <= n / 2", "abs(2*r+1-n)+abs(2*c+1-n)<n",
        "r+c >= n/2 && r+c <= 3*(n/2) && r-c <= n/2 && c-r <= n/2",
        "abs(r-c) <= n/2 && abs(r+c-n+1) <= n/2",
        "(r < n/2 ? n/2-r : r-n/2) + (c < n/2 ? n/2-c : c-n/2) <= n/2 ? 1 : 0",
    ]),
    "japan": (11, [
        "(r - n / 2) * (r - n / 2) + (c - n / 2) * (c - n / 2) <= n * n * 9 / 100",
        "25*((2*r+1-n)*(2*r+1-n)+(2*c+1-n)*(2*c+1-n))<=9*n*n",
        "100*((r-n/2)*(r-n/2)+(c-n/2)*(c-n/2)) <= 9*n*n ? 1 : 0",
    ]),
    "tiles": (8, [
        "r & 2 | c >> 1 & 1", "r%4/2*2+c%4/2", "(r/2%2)*2 + c/2%2", "(c>>1&1) << 0 | (r>>1&1) << 1",
        "r%4 < 2 ? (c%4 < 2 ? 0 : 1) : (c%4 < 2 ? 2 : 3)",
    ]),
    "sierpinski": (8, ["!(r & c)", "(r^c)==r+c", "(r & c) == 0", "(r | c) == r + c", "r & c ? 0 : 1"]),
    "rings": (12, [
        "min(min(r, c), n - 1 - max(r, c)) % 3", "(n-1-max(abs(2*r+1-n),abs(2*c+1-n)))/2%3",
        "min(min(r, c), min(n-1-r, n-1-c)) % 3", "min(min(r, n-r-1), min(c, n-c-1)) % 3",
        "(r + c < n ? (r < c ? r : c) : (r > c ? n-1-r : n-1-c)) % 3",
    ]),
    "spiral": (11, [
        "min(min(r, c), n - 1 - max(r, c)) % 2 == (r == c + 1 && r * 2 < n)",
        "~min(min(r,n-1-r),min(c+(r==c+1),n-1-c))&1",
        "(min(min(r,c), min(n-1-r,n-1-c)) + (r == c+1 && r <= n/2)) % 2 == 0",
        "r <= c+1 && r+c < n ? r%2 == 0 : r+c >= n-1 ? max(r,c)%2 == 0 : c%2 == 0",
    ]),
}
STEPS = {"poland": (2, 2), "france": (3, 3), "czechia": (2, 2), "diamond": (1, 2), "japan": (1, 2),
         "spiral": (1, 2)}
SLIPS = {
    "<": ["<=", "<=", ">"], "<=": ["<", "<", ">="], ">": [">=", ">=", "<"], ">=": [">", ">", "<="],
    "==": ["!=", "<=", ">="], "!=": ["=="], "&&": ["||"], "||": ["&&"], "+": ["-"], "-": ["+"],
    "*": ["+"], "/": ["%"], "%": ["/"], "&": ["|", "^"], "|": ["&"], "^": ["&", "|"],
    ">>": ["<<"], "<<": [">>"], "min": ["max"], "max": ["min"], "r": ["c"], "c": ["r"],
    "n": ["(n-1)", "(n+1)"],
}


def slipped(answer):
    tokens = re.findall(r"\s+|\w+|[<>=!]=|&&|\|\||<<|>>|.", answer)
    places = [at for at, token in enumerate(tokens) if token in SLIPS or token.isdigit()]
    # Comparisons and numbers are what students most often get wrong.
    weights = [3 if tokens[at].isdigit() or tokens[at][0] in "<>" else 1 for at in places]
    at = random.choices(places, weights)[0]
    if tokens[at].isdigit():
        tokens[at] = "n" if random.random() < 0.05 else str(abs(int(tokens[at]) + random.choice([-1, 1])))
    else:
        tokens[at] = random.choice(SLIPS[tokens[at]])
    return "".join(tokens)


def wrong_answer(puzzle):
    shown, answers = PUZZLES[puzzle]
    answer = random.choice(answers)
    if random.random() < 0.25:
        return re.sub(r"\bn\b", str(shown), answer, count=random.choice([0, 0, 1]))
    return slipped(slipped(answer)) if random.random() < 0.35 else slipped(answer)


def picture(program, puzzle, size):
    command = [program, "draw", "--numbers", "--size", str(size), "--", PUZZLES[puzzle][1][0]]
    lines = subprocess.run(command, capture_output=True, text=True).stdout.splitlines()
    return [[int(word) for word in line.split()] for line in lines]


def memorized(rows, style, guard=""):
    squares = [(r, c, color) for r, row in enumerate(rows) for c, color in enumerate(row)]
    colored = [square for square in squares if square[2]]
    if style == "choices":
        return "".join(f"{guard}r=={r}&&c=={c}?{color}:" for r, c, color in squares) + "0"
    if style == "either" and all(color == 1 for _, _, color in colored):
        return "||".join(f"{guard}r=={r}&&c=={c}" for r, c, _ in colored) or "0"
    if style in ("either", "sum"):
        return "+".join(f"({guard}r=={r}&&c=={c})*{color}" for r, c, color in colored) or "0"
    if style == "index":
        return "".join(f"r*n+c=={r * len(rows) + c}?{color}:" for r, c, color in colored) + "0"
    if style == "bits":
        patterns = [sum(color << 2 * c for c, color in enumerate(row)) for row in rows]
        return "".join(f"r=={r}?{bits:#x}>>2*c&3:" for r, bits in enumerate(patterns)) + "0"
    runs = ["".join(f"c<{c}?{row[c - 1]}:" for c in range(1, len(row)) if row[c] != row[c - 1])
            + str(row[-1]) for row in rows]
    return "".join(f"r=={r}?({run}):" for r, run in enumerate(runs)) + "0"


def every_size_memorized(program, puzzle, largest, style):
    first, step = STEPS.get(puzzle, (1, 1))
    pictures = {n: picture(program, puzzle, n) for n in range(first, largest + 1, step)}
    if style == "choices":
        return "".join(f"n=={n}?({memorized(rows, style)}):" for n, rows in pictures.items()) + "0"
    return "||".join(memorized(rows, style, f"n=={n}&&") for n, rows in pictures.items())


def judged(program, puzzle, answer):
    reply = subprocess.run([program, "judge", puzzle, answer], capture_output=True)
    return reply.returncode, reply.stdout, reply.stderr


def answers(program):
    random.seed(1)
    names, load = list(PUZZLES), []
    while len(load) < 250:
        puzzle = names[len(load) % 12]
        load.append(("right", puzzle, random.choice(PUZZLES[puzzle][1])))
    while len(load) < 950:
        puzzle = names[len(load) % 12]
        answer = wrong_answer(puzzle)
        if judged(program, puzzle, answer)[0] == 1:
            load.append(("wrong", puzzle, answer))
    while len(load) < 995:
        puzzle = names[len(load) % 12]
        style = random.choice(["choices", "choices", "either", "sum", "index", "bits", "runs", "runs"])
        answer = memorized(picture(program, puzzle, PUZZLES[puzzle][0]), style)
        if 100 <= len(answer) <= 2000:
            load.append(("shown", puzzle, answer))
    for puzzle, largest, style in [
        ("checkers", 16, "either"), ("rings", 12, "choices"), ("sierpinski", 16, "choices"),
        ("spiral", 16, "either"), ("czechia", 16, "choices"),
    ]:
        load.append(("sizes", puzzle, every_size_memorized(program, puzzle, largest, style)))
    return load


def seconds_for(program, load):
    quiet = [(os.POSIX_SPAWN_OPEN, 1, os.devnull, os.O_WRONLY, 0)]
    start = time.perf_counter()
    for _, puzzle, answer in load:
        os.waitpid(os.posix_spawn(program, [program, "judge", puzzle, answer], {}, file_actions=quiet), 0)
    return time.perf_counter() - start


def main():
    programs = [argument for argument in sys.argv[1:] if argument != "--list"]
    load = answers(programs[0])
    if "--list" in sys.argv:
        print("\n".join("\t".join(entry) for entry in load))
        return
    for _, puzzle, answer in load:
        if len({judged(program, puzzle, answer) for program in programs}) > 1:
            sys.exit(f"The programs disagree on {puzzle} {answer}")
    for program in programs:
        rounds = [seconds_for(program, load)]
        while sum(rounds) < 3:
            rounds.append(seconds_for(program, load))
        print(f"{program}: {min(rounds):.3f} s for {len(load):,} answers (best of {len(rounds)})")


if __name__ == "__main__":
    main()
