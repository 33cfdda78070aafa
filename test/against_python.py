#!/usr/bin/env python3
"""Checks the built program's answers with Python, which ranks these operators as C does.

Python reads the same text that the program does, so this covers the parser and the printer, and
words wider than 64 bits. An argument sets the number of rounds.
"""
import os
import random
import re
import subprocess
import sys

NAMES = ["r", "g", "b", "alpha"]
rng = random.Random(1)


def run(*arguments):
    return subprocess.run([os.environ["PROGRAM"], *arguments], capture_output=True, text=True)


def value(text, inputs, bits):
    return eval(text.replace("ULL", ""), {}, inputs) % (1 << bits)


def number(bits):
    return rng.choice(["1", "2", "3", "0b101", hex(rng.getrandbits(bits)), str(1 << bits - 1)])


def grouped(text):
    """A name gets two pairs of parentheses, since in one it could be refused as a cast."""
    return f"(({text}))" if text in NAMES else f"({text})"


def bitwise(names, masks, depth=2):
    def operand():
        if depth > 0 and rng.random() < 0.2:
            return grouped(bitwise(names, masks, depth - 1))
        return rng.choice(names * 2 + masks)

    text = rng.choice(["", "", "~"]) + operand()
    for _ in range(rng.randrange(3)):
        text += f" {rng.choice('&|^')} {rng.choice(['', '', '~'])}{operand()}"
    return text


def linear(names, masks, bits):
    text = number(bits)
    for _ in range(rng.randint(1, 6)):
        form = rng.choice(["{term}", "{term}", "-{term}", "{n} * {term}", "~({term} + {n} << {shift})"])
        term = grouped(bitwise(names, masks))
        text += f" {rng.choice('+-')} " + form.format(term=term, n=number(bits), shift=rng.randrange(bits))
    return text


def expect_same(first, second, bits):
    for _ in range(100):
        inputs = {name: rng.getrandbits(bits) for name in NAMES}
        assert value(first, inputs, bits) == value(second, inputs, bits), (first, second, bits, inputs)


def check_compare(first, second, bits):
    """Returns whether the program called the two the same."""
    result = run("compare", "--bits", str(bits), first, second)
    if result.returncode == 0:
        expect_same(first, second, bits)
        return True

    assert result.returncode == 1, result
    inputs = {name: int(digits) for name, digits in re.findall(r"(\w+) = (\d+)", result.stdout)}
    shown = [int(digits) for digits in re.findall(r"gives (\d+)", result.stdout)]
    assert all(each < 1 << bits for each in inputs.values()), result
    assert shown == [value(first, inputs, bits), value(second, inputs, bits)], result
    assert shown[0] != shown[1], result
    return False


rounds = int(sys.argv[1]) if len(sys.argv) > 1 else 60
shortened = separated = 0
for _ in range(rounds):
    bits = rng.choice([1, 2, 5, 8, 16, 32, 63, 64, 65, 128, 257])
    names = NAMES[: rng.randint(1, 4)]
    masks = [hex(rng.getrandbits(bits)) + "ULL" for _ in range(rng.choice([0, 0, 1, 2]))]
    text = linear(names, masks, bits)

    result = run("simplify", "--bits", str(bits), text)
    assert result.returncode == 0, result
    shorter = result.stdout.strip()
    expect_same(text, shorter, bits)
    assert check_compare(text, shorter, bits), (text, shorter, bits)
    shortened += shorter != text

    # This changes at most one bit of the result, and only for some inputs.
    slip = f"(({bitwise(names, masks)}) & 1ULL << {rng.randrange(bits)})"
    separated += not check_compare(text, f"({shorter}) + {slip}", bits)

print(f"of {rounds} expressions, {shortened} were shortened and {separated} separated from a slip")
assert shortened > rounds / 2 and separated > rounds / 2
