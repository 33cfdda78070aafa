#!/usr/bin/env python3
"""Checks the built program against gcc where C itself defines no value.

That's where a number has no type, or a signed value overflows. An argument sets the number of
expressions for each word size.
"""
import os
import random
import re
import shutil
import subprocess
import sys

rng = random.Random(1)


def run(command, bits, *texts):
    arguments = [os.environ["PROGRAM"], command, "--bits", str(bits), "--", *texts]
    return subprocess.run(arguments, capture_output=True, text=True)


def output_of_c(statements):
    """Runs each in a function of its own, and returns the lines that they print."""
    with open("main.c", "w") as file:
        file.write("#include <stdint.h>\n#include <stdio.h>\n")
        file.writelines(f"void f{at}(void) {{ {statement} }}\n" for at, statement in enumerate(statements))
        file.write("int main(void) {\n" + "".join(f"f{at}();\n" for at in range(len(statements))) + "}\n")
    subprocess.run([compiler, "-w", "-o", "main", "main.c"], check=True)
    return subprocess.run(["./main"], check=True, capture_output=True, text=True).stdout.splitlines()


def words_in_c(texts, bits):
    lines = output_of_c([f'printf("%llu\\n", (unsigned long long)({text}));' for text in texts])
    return [int(line) % (1 << bits) for line in lines]


def literal(value):
    return rng.choice(["{}", "{}", "0x{:X}", "0{:o}"]).format(value) + rng.choice(["", "", "", "u", "LL", "ULL"])


def with_right_operand(left, bits):
    count = rng.choice([0, bits - 1, rng.randrange(bits)])
    return rng.choice([f"{left} >> {count}", f"{left} / {literal(1 << count)}", f"{left} % {literal(1 << count)}"])


def check_huge_numbers(bits, count):
    """The compiler says which numbers it has no type for, and what the accepted texts give."""
    lefts = []
    for _ in range(count):
        number = literal(rng.choice([8, 1 << 63, 1 << 63, 1 << 64, 1 << 65]) + rng.choice([-1, 0, 0, 1]))
        lefts.append(rng.choice(["{}", "-{}", "({} & 1)", "(1 + {})"]).format(number))

    source = "".join(f"long n{at} = {left};\n" for at, left in enumerate(lefts))
    warnings = subprocess.run([compiler, "-fsyntax-only", "-xc", "-"], input=source, capture_output=True, text=True)
    huge_lines = set(map(int, re.findall(r"^<stdin>:(\d+):\d+: warning: integer constant is", warnings.stderr, re.MULTILINE)))
    assert count / 4 < len(huge_lines) < count * 3 / 4, warnings

    # The last one has a divisor with no type, which gcc takes to be signed.
    texts = [with_right_operand(left, bits) for left in lefts] + ["-7 % 9223372036854775808"] * (bits == 64)
    for line, (text, word) in enumerate(zip(texts, words_in_c(texts, bits), strict=True), 1):
        result = run("compare", bits, text, f"{word}ULL")
        assert result.returncode in [0, 2], f"at {bits} bits, {text} doesn't give gcc's {word}"
        if line <= count:
            assert ("number that's too large for C" in result.stderr) == (line in huge_lines), (bits, text, result)


compiler = shutil.which("gcc")
if not compiler:
    with open(os.environ["SKIP_FILE"], "w") as file:
        file.write("there's no gcc")
    sys.exit(0)

rounds = int(sys.argv[1]) if len(sys.argv) > 1 else 300
for word_size in [64, 48, 32, 16]:
    check_huge_numbers(word_size, rounds)
