#!/usr/bin/env python3
"""Checks the built program's reading of text against a C compiler's.

The parser is proved to follow src/grammar.stet, and this checks that that is C's grammar. It tries
every run of up to three operators with no parentheses. The operands are constants, since the method
accepts any mix of operators on those.
"""
import itertools
import os
import random
import shutil
import subprocess
import sys

OPERATORS = ["|", "^", "&", "<<", "+", "-", "*"]
rng = random.Random(1)


def literal(value):
    digits = rng.choice(["{}", "0x{:x}", "0X{:X}", "0{:o}", "0b{:b}"]).format(value)
    return digits + rng.choice(["ULL", "ull", "LLU", "uLL"])  # These make C work in 64 bits.


def text_with(operators):
    def operand():
        return rng.choice(["", "", "", "-", "~", "+", "-~", "~-", "- -"]) + literal(rng.getrandbits(64))

    text = operand()
    for operator in operators:
        right = literal(rng.randint(1, 9)) if operator == "<<" else operand()
        # The space is needed in x - -y.
        space = " " if operator in "+-" else rng.choice(["", " ", "\t", "\n"])
        text += rng.choice(["", " "]) + operator + space + right
    return text


def shifts_by_arithmetic(operators):
    return any(a == "<<" and b in "+-*" for a, b in zip(operators, operators[1:]))


def values_in_c(texts):
    prints = "".join(f'printf("%llu\\n", {text});\n' for text in texts)
    with open("values.c", "w") as file:
        file.write(f"#include <stdio.h>\nint main(void) {{\n{prints}}}\n")
    subprocess.run([compiler, "-w", "-o", "values", "values.c"], check=True)
    return subprocess.run(["./values"], check=True, capture_output=True, text=True).stdout.split()


def compare(first, second):
    command = [os.environ["PROGRAM"], "compare", "--bits", "64", "--", first, second]
    return subprocess.run(command, capture_output=True, text=True)


compiler = shutil.which("gcc") or shutil.which("cc")
if not compiler:
    with open(os.environ["SKIP_FILE"], "w") as file:
        file.write("there's no C compiler")
    sys.exit(0)

runs = [run for size in range(4) for run in itertools.product(OPERATORS, repeat=size)]
texts = [text_with(run) for run in runs * 3 if not shifts_by_arithmetic(run)]
for text, value in zip(texts, values_in_c(texts), strict=True):
    result = compare(text, value)
    assert result.returncode == 0, result

for run in filter(shifts_by_arithmetic, runs):
    result = compare(text_with(run), "0")
    assert result.returncode == 2 and "a shift has to be by a plain number" in result.stderr, result

print(f"{len(texts)} texts gave what they do in C")
