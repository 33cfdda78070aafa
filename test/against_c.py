#!/usr/bin/env python3
"""Checks that a C compiler agrees with the built program, on what it reads and what it prints."""
import itertools
import random
import re

from harness import compile_c, lines_with_message, require_compiler, run, variable_type, words_in_c

OPERATORS = ["|", "^", "&", "<<", "+", "-", "*"]
rng = random.Random(1)


def literal(value, suffixes=("ULL", "ull", "LLU", "uLL")):
    """The usual suffixes make C work in 64 bits."""
    digits = rng.choice(["{}", "0x{:x}", "0X{:X}", "0{:o}", "0b{:b}"]).format(value)
    return digits + rng.choice(suffixes)


def text_with(operators):
    def operand():
        return rng.choice(["", "", "", "-", "~", "+", "-~", "~-", "- -"]) + literal(rng.getrandbits(64))

    text = operand()
    for operator in operators:
        right = literal(rng.randint(1, 9)) if operator == "<<" else operand()
        # The space is needed in x - -y.
        space = " " if operator in "+-" else rng.choice(["", " ", "\t", "\n"])
        text += rng.choice(["", " "]) + operator + space + right
    return text


def shifts_by_arithmetic(operators):
    return any(a == "<<" and b in "+-*/%" for a, b in zip(operators, operators[1:]))


def is_refused(result):
    return result.returncode == 2 and result.stdout == ""


def check_grammar():
    """The parser is proved to follow src/grammar.stet, and this checks that that is C's grammar.

    It tries every run of up to three operators with no parentheses. The operands are constants,
    since the method accepts any mix of operators on those.
    """
    runs = [each for size in range(4) for each in itertools.product(OPERATORS, repeat=size)]
    texts = [text_with(each) for each in runs * 3 if not shifts_by_arithmetic(each)]
    for text, value in zip(texts, words_in_c(texts, 64), strict=True):
        result = run("compare", 64, text, str(value))
        assert result.returncode == 0, result

    for operators in filter(shifts_by_arithmetic, runs):
        result = run("compare", 64, text_with(operators), "0")
        assert result.returncode == 2 and "a shift has to be by a plain number" in result.stderr, result

    print(f"{len(texts)} texts gave what they do in C")


def check_right_shift_grouping():
    """Puts >> beside each other operator. Its numbers are small, so few of them need a mask."""
    runs = [each for size in range(1, 4) for each in itertools.product([*OPERATORS, ">>"], repeat=size) if ">>" in each]
    texts = []
    for operators in runs:
        rights = [rng.randint(1, 5) if operator in ["<<", ">>"] else rng.getrandbits(24) for operator in operators]
        texts.append(literal(rng.getrandbits(24)) + "".join(f" {a} {literal(b)}" for a, b in zip(operators, rights)))

    for operators, text, value in zip(runs, texts, words_in_c(texts, 64), strict=True):
        shape = "".join("s" if each in ["<<", ">>"] else "a" if each in "+-*" else "b" for each in operators)
        result = run("compare", 64, text, str(value))
        if "sa" in shape:
            assert is_refused(result) and "a shift has to be by a plain number" in result.stderr, result
        elif re.search(r"[-+*](<<)*>>", "".join(operators)):
            assert is_refused(result) and "Write its value in gcc" in result.stderr, result
        else:
            assert result.returncode == 0, result


def check_division_grouping():
    """Puts / and % beside each other operator but >>, which would need a mask."""
    runs = [each for size in range(1, 4) for each in itertools.product([*OPERATORS, "/", "%"], repeat=size) if {"/", "%"} & {*each}]
    texts = []
    for operators in runs:
        rights = [1 << rng.randint(1, 4) if operator in ["<<", "/", "%"] else rng.getrandbits(24) for operator in operators]
        texts.append(literal(rng.getrandbits(24)) + "".join(f" {a} {literal(b)}" for a, b in zip(operators, rights)))

    for operators, text, value in zip(runs, texts, words_in_c(texts, 64), strict=True):
        result = run("compare", 64, text, str(value))
        if shifts_by_arithmetic(operators):
            assert is_refused(result) and "a shift has to be by a plain number" in result.stderr, result
        else:
            assert result.returncode == 0, result


def random_constant(operators, bits):
    if operators == 0:
        near = rng.choice([0, 2, 16, 1 << 16, 1 << 30, 1 << 31, 1 << 31, 1 << 32, 1 << 63])
        value = rng.choice([max(near + rng.randint(-2, 1), 0), rng.randint(0, near)])
        return literal(value, ["", "", "", "", "", "u", "u", "U", "l", "LL", "UL", "llu"])

    operator = rng.choice([*OPERATORS, "sign", "sign"])
    if operator == "sign":
        return f"{rng.choice('-~+')}({random_constant(operators - 1, bits)})"
    if operator == "<<":
        count = rng.choice([0, 1, 30, 31, 32, rng.randrange(bits)])
        return f"({random_constant(operators - 1, bits)}) << {literal(count, ['', 'u', 'ULL'])}"
    on_left = rng.randrange(operators)
    return f"({random_constant(on_left, bits)}) {operator} ({random_constant(operators - 1 - on_left, bits)})"


def check_constants(bits):
    """A constant is either refused or has the value that C gives it, however its numbers are written."""
    texts = [random_constant(rng.randrange(5), bits) for _ in range(1000)]
    values = words_in_c(texts, 64)
    results = {text: run("compare", bits, text, f"{value}ULL") for text, value in zip(texts, values, strict=True)}
    refused = [text for text, result in results.items() if is_refused(result) and "ULL" in result.stderr]
    wrong = [text for text, result in results.items() if result.returncode != 0 and text not in refused]
    assert not wrong, f"at {bits} bits, {len(wrong)} constants don't have C's value, such as {min(wrong, key=len)}"
    assert len(refused) < len(results) / 3, f"at {bits} bits, {len(refused)} constants were refused"


def check_printed_numbers(bits):
    """A replacement that's pasted into C gives what the original stands for.

    C takes a number's type from its length, so this tries every length, in each place that a
    number can be printed.
    """
    forms = ["{n}", "-{n}", "{n} * x", "-{n} * x", "x - {n}", "-{n} - x", "x & {n}", "x & ~{n}", "x | ~{n}"]
    cases, texts = [], []
    for length, form in itertools.product(range(1, bits + 1), forms):
        original = "(" + form.format(n=(1 << length - 1) | rng.getrandbits(length)) + ") + x - x"
        result = run("simplify", bits, original)
        assert "down to" in result.stderr, result
        replacement = result.stdout.strip()
        for x in [1, (1 << bits) - 1, rng.getrandbits(bits)]:
            cases.append((original, replacement, x))
            texts.append(re.sub(r"\bx\b", f"({variable_type(bits)}){x}ULL", replacement))

    for (original, replacement, x), value in zip(cases, words_in_c(texts, bits), strict=True):
        expected = eval(original, {"x": x}) % (1 << bits)
        assert value == expected, f"at {bits} bits, C gives {value} for {replacement} if x is {x}, not {expected}"


def check_casts():
    """Wherever C reads (name)-x as a cast, it's refused, and not taken for a subtraction.

    The names are all those in C's headers of integer types, apart from the compiler's private ones.
    """
    def with_headers(text, flag):
        headers = "".join(f"#include <{name}.h>\n" for name in ["stddef", "stdint", "uchar", "wchar"])
        return compile_c(headers + text, "-std=c11", "-w", flag, "-P")

    def is_number_type(name):
        return with_headers(f"typedef {name} T; T f(int x) {{ return ({name})-x * 2; }}", "-fsyntax-only").returncode == 0

    words = set(re.findall(r"\b[a-z]\w*", with_headers("", "-E").stdout))
    types = sorted(filter(is_number_type, words))
    assert "unsigned" in types and "uint8_t" in types, types
    missed = [name for name in types if run("simplify", 32, f"({name})-x").returncode != 2]
    assert not missed, f"these casts weren't refused: {missed}"


def check_own_casts():
    """Whatever a cast to a typedef is applied to, and wherever it stands, it's refused.

    The compiler says which of these texts are C, so the test doesn't share the program's rule.
    """
    signs = [each for size in range(3) for each in itertools.product([*"+-~!*&", "(T)"], repeat=size)]
    operands = ["x", "_p", "1", "(x)", "(_p)", "(_p + 1)"]
    places = ["{0}", "{0} + y", "y - {0}", "2 * {0}", "~{0}", "({0}) & 255", "y ^ {0}", "{0} - {0}"]
    texts = []
    for run_of_signs, operand, place in itertools.product(signs, operands, places):
        tokens = ["(", "T", ")", *run_of_signs, operand]
        texts.append(place.format("".join(token + rng.choice(["", "", " ", "\t "]) for token in tokens)))

    functions = "".join(f"T f{at}(int x, int y, int *_p) {{ return {text}; }}\n" for at, text in enumerate(texts))
    bad_lines = lines_with_message("typedef unsigned char T;\n#line 1\n" + functions, "error")
    casts = [text for line, text in enumerate(texts, 1) if line not in bad_lines]
    assert len(texts) / 4 < len(casts) < len(texts), len(casts)

    commands = [["simplify", 32, text] for text in casts] + [["compare", 8, "x", text] for text in casts]
    missed = [command for command in commands if not is_refused(run(*command))]
    assert not missed, f"{len(missed)} of {len(commands)} casts weren't refused, such as {missed[0]}"


require_compiler("gcc", "cc")

check_grammar()
check_right_shift_grouping()
check_division_grouping()
check_casts()
check_own_casts()
for word_size in [33, 48, 64]:
    check_constants(word_size)
for word_size in [8, 16, 32, 64, 48, 33]:
    check_printed_numbers(word_size)
