#!/usr/bin/env python3
"""Compares the built program's squares with Python's own arithmetic.

The tests in src/ run vector code a lane at a time. The scripts run the real instructions, and this
one tries them on every operator and on generated formulas.
"""
import operator
import random
import re

from running import paint


class Fault(Exception):
    pass


def wrap(number):
    return (int(number) + 2**31) % 2**32 - 2**31


def divide(a, b):
    if b == 0:
        raise Fault
    return abs(a) // abs(b) * (1 if (a < 0) == (b < 0) else -1)


def shift_count(count):
    if not 0 <= count <= 31:
        raise Fault
    return count


UNARY = {"-": operator.neg, "~": operator.invert, "!": operator.not_, "abs": abs}
BINARY = {
    "+": operator.add, "-": operator.sub, "*": operator.mul,
    "/": divide, "%": lambda a, b: a - divide(a, b) * b,
    "<<": lambda a, b: a << shift_count(b), ">>": lambda a, b: a >> shift_count(b),
    "&": operator.and_, "|": operator.or_, "^": operator.xor,
    "==": operator.eq, "!=": operator.ne, "<": operator.lt, "<=": operator.le,
    ">": operator.gt, ">=": operator.ge, "min": min, "max": max,
}
EDGES = [0, 1, -1, 2, -2, 3, 7, 31, 32, 65537, 2**24 + 1, 2**31 - 1, -(2**31), 1 - 2**31]


# A formula is a pair of its text and a function that evaluates it at a place.
def number(value):
    return hex(value % 2**32), lambda place: value


def variable(name):
    return name, lambda place: place[name]


def unary(symbol, operand):
    return f"{symbol}({operand[0]})", lambda place: wrap(UNARY[symbol](operand[1](place)))


def binary(symbol, left, right):
    (a, f), (b, g) = left, right
    text = f"{symbol}({a}, {b})" if symbol.isalpha() else f"({a} {symbol} {b})"
    if symbol == "&&":
        return text, lambda place: int(f(place) != 0 and g(place) != 0)
    if symbol == "||":
        return text, lambda place: int(f(place) != 0 or g(place) != 0)
    return text, lambda place: wrap(BINARY[symbol](f(place), g(place)))


def choice(condition, then, otherwise):
    text = f"({condition[0]} ? {then[0]} : {otherwise[0]})"
    return text, lambda place: (then if condition[1](place) else otherwise)[1](place)


def edge_value_at(name):
    formula = number(EDGES[0])
    for index in range(1, len(EDGES)):
        formula = choice(binary("==", variable(name), number(index)), number(EDGES[index]), formula)
    return formula


def any_formula(depth):
    if depth == 0:
        if random.random() < 0.6:
            return variable(random.choice("rcrcn"))
        return number(random.choice(EDGES + [wrap(random.getrandbits(32))] * 4))
    first, second, third = (any_formula(d) for d in (depth - 1, random.randrange(depth), 0))
    kind = random.random()
    if kind < 0.1:
        return unary(random.choice(list(UNARY)), first)
    if kind < 0.25:
        return choice(*random.sample([first, second, third], 3))
    return binary(random.choice([*BINARY, "&&", "||", "*", "/"]), *random.sample([first, second], 2))


def check(formula, size):
    text, evaluate = formula
    words = paint("draw", "--numbers", "--size", str(size), "--", text, check=True).stdout.split()
    assert len(words) == size * size, f"{text} has {len(words)} squares at size {size}"
    for at, word in enumerate(words):
        place = {"r": at // size, "c": at % size, "n": size}
        try:
            expected = str(evaluate(place))
        except Fault:
            expected = "!"
        assert word == expected, f"{text} at {place} gave {word}, not {expected}"


def likely_formula(depth):
    """Favors what students write, which the compiler splits into rows and columns."""
    if depth == 0:
        return variable(random.choice("rcrcn")) if random.random() < 0.7 else number(random.randrange(4))
    first, second = random.sample([likely_formula(depth - 1), likely_formula(random.randrange(depth))], 2)
    kind = random.random()
    if kind < 0.1:
        return unary("abs", first)
    if kind < 0.2:
        return choice(likely_formula(1), first, second)
    return binary(random.choice("+ + - - * % / & min max < <= == && ||".split()), first, second)


def check_count(formula, size):
    """Spoils a right answer at one size, and checks how many squares the judge says are wrong."""
    text, evaluate = formula
    answer = f"(r + c) % 2 ^ (n == {size} && {text})"
    reply = paint("judge", "checkers", answer)
    expected = 0
    for at in range(size * size):
        try:
            expected += evaluate({"r": at // size, "c": at % size, "n": size}) != 0
        except Fault:
            expected += 1
    counted = re.search(r"it gets ([\d,]+) of", reply.stdout)
    found = int(counted[1].replace(",", "")) if counted else 0
    assert (found, reply.returncode) == (expected, int(expected > 0)), f"{answer}: {found}, not {expected}"


random.seed(1)
for symbol in UNARY:
    check(unary(symbol, edge_value_at("c")), len(EDGES))
for symbol in [*BINARY, "&&", "||"]:
    check(binary(symbol, edge_value_at("r"), edge_value_at("c")), len(EDGES))
for symbol in "/%":
    dividend = binary("*", binary("+", variable("r"), variable("c")), number(0x3779B1E5))
    divisor = binary(">>", binary("*", variable("c"), number(0x61C88647)), binary("%", variable("r"), number(32)))
    check(binary(symbol, dividend, divisor), 256)
for _ in range(600):
    check(any_formula(random.randint(1, 6)), random.choice([1, 2, 7, 15, 16, 17, 33]))
for divisor in [1, 3, 7, 49, 255, 65537, 2**24 + 1, -1, -3, -(2**31)]:
    for scale in [4099, 0x3779B1E5]:
        dividend = binary("*", binary("-", variable("r"), variable("c")), number(scale))
        check(binary("/", dividend, number(divisor)), 64)
for _ in range(300):
    check_count(likely_formula(random.randint(1, 4)), random.choice([5, 17, 32, 33, 70, 130]))
for _ in range(40):
    check_count(likely_formula(random.randint(2, 4)), random.choice([255, 256]))
    check_count(any_formula(random.randint(2, 4)), random.choice([193, 255, 256]))
