#!/usr/bin/env python3
"""Checks shifts and divisions against a C compiler, and the refusals of shifts against README's rule.

An expression is a name, a Number, or a tuple of an operator and its operands. An argument sets the
number of expressions for each word size.
"""
import collections
import random
import re
import sys

from harness import require_compiler, run, words_unless_trapped

Number = collections.namedtuple("Number", "value text")
Case = collections.namedtuple("Case", "text inputs expected")
NAMES = ["x", "y"]
rng = random.Random(1)


def has_advice(result):
    return "Add a mask" in result.stderr or "Write its value in gcc" in result.stderr


def random_inputs(bits):
    return {name: rng.getrandbits(bits) for name in NAMES}


def number(bits):
    length = rng.choice([1, 4, 8, bits, bits, min(bits + 1, 64), 31, 32, 64])
    value = rng.choice([(1 << length) - 1, 1 << length - 1, rng.getrandbits(length)])
    digits = hex(value) if value >> 63 or rng.random() < 0.7 else str(value)
    return Number(value, digits + rng.choice(["", "", "", "u", "L", "ULL"]))


def divisor(bits):
    value = 1 << rng.choice([min(2, bits - 1), min(31, bits - 1), rng.randrange(bits)])
    digits = hex(value) if value >> 63 or rng.random() < 0.5 else str(value)
    return Number(value, digits + rng.choice(["", "", "", "u", "L", "ULL"]))


def bitwise(operators, bits, is_constant=False, divisions=()):
    def operand(size):
        return bitwise(size, bits, is_constant, divisions)

    if operators == 0:
        return number(bits) if is_constant or rng.random() < 0.35 else rng.choice(NAMES)

    is_constant = is_constant or rng.random() < 0.1
    operator = rng.choice(["~", "<<", "<<", ">>", ">>", "&", "&", "|", "^", *divisions] + ["+", "-", "*"] * is_constant)
    if operator == "~":
        return operator, operand(operators - 1)
    if operator in ["<<", ">>"]:
        return operator, operand(operators - 1), rng.choice([min(1, bits - 1), rng.randrange(bits)])
    if operator in divisions:
        return operator, operand(operators - 1), divisor(bits)
    on_left = rng.randrange(operators)
    return operator, operand(on_left), operand(operators - 1 - on_left)


def text_of(tree):
    match tree:
        case Number(_, text) | (str() as text):
            return text
        case (operator, operand):
            return f"({operator}{text_of(operand)})"
        case (operator, left, right):
            return f"({text_of(left)} {operator} {text_of(right)})"
    return str(tree)


def parts(tree):
    is_leaf = isinstance(tree, (Number, str, int))
    return [tree] + ([] if is_leaf else [part for operand in tree[1:] for part in parts(operand)])


def value_of(tree, inputs, bits):
    """Every result wraps to the word."""
    match tree:
        case Number(value, _):
            return value % (1 << bits)
        case str():
            return inputs[tree]
        case int():
            return tree
        case (_, operand):
            return ~value_of(operand, inputs, bits) % (1 << bits)
    operator, left, right = tree
    operator = operator.replace("/", "//")
    return eval(f"{value_of(left, inputs, bits)} {operator} {value_of(right, inputs, bits)}") % (1 << bits)


def possible_bits(tree, bits):
    match tree:
        case Number(value, _):
            return value
        case str():
            return (1 << bits) - 1
        case ("&", left, right):
            return possible_bits(left, bits) & possible_bits(right, bits)
        case ("|" | "^", left, right):
            return possible_bits(left, bits) | possible_bits(right, bits)
        case ("<<", operand, count):
            return possible_bits(operand, bits) << count
        case (">>", operand, count):
            return possible_bits(operand, bits) >> count
    return -1


def is_narrow(number):
    may_be_unsigned = "u" in number.text or number.text.startswith("0x")
    return "L" not in number.text and number.value < 1 << 31 + may_be_unsigned


def needs_mask(tree, bits):
    def is_skipped(operand):
        numbers = [part for part in parts(operand) if isinstance(part, Number)]
        has_variable = any(part in NAMES for part in parts(operand))
        return has_variable and (bits >= 64 or (bits == 32 and all(map(is_narrow, numbers))))

    operands = [part[1] for part in parts(tree) if type(part) is tuple and part[0] == ">>"]
    return any(possible_bits(operand, bits) >> bits and not is_skipped(operand) for operand in operands)


def with_hidden_numbers(text):
    """Reads each number from memory, or the compiler would work out a constant with no trap."""
    return re.sub(r"\b\d\w*", r"(*(volatile __typeof__(\g<0>) *)&(__typeof__(\g<0>)){\g<0>})", text)


def expect_in_c(cases, bits):
    values = words_unless_trapped([(with_hidden_numbers(text), inputs) for text, inputs, _ in cases], bits)
    for case, value in zip(cases, values, strict=True):
        assert value in [None, case.expected], f"at {bits} bits, C gives {value} for {case}"
    assert values.count(None) < len(values) / 2


def compared_with_zero(tree, bits):
    """The zero has every name in it, so a difference comes with an input for each."""
    return run("compare", bits, text_of(tree), "0 * x + 0 * y")


def accepted_cases(tree, result, drawn, bits):
    """Checks any difference that's shown, and returns cases for its inputs, all ones and those drawn."""
    samples = [dict.fromkeys(NAMES, (1 << bits) - 1), *drawn]
    if result.returncode == 1:
        shown = {name: int(digits) for name, digits in re.findall(r"(\w+) = (\d+)", result.stdout)}
        assert f"first gives {value_of(tree, shown, bits)}" in result.stdout, result
        samples.append(shown)
    return [Case(text_of(tree), inputs, value_of(tree, inputs, bits)) for inputs in samples]


def check_shifts(bits, count):
    """What's accepted gives what C does, and a shift is refused just when README's rule says."""
    cases, refused = [], 0
    for _ in range(count):
        tree = rng.choice([(">>", bitwise(rng.randrange(5), bits), rng.randrange(bits)), bitwise(6, bits)])
        result = compared_with_zero(tree, bits)
        if bits > 32 and "suffix ULL" in result.stderr:
            continue
        if "signed value overflows" in result.stderr and not needs_mask(tree, bits):
            continue  # overflows_against_c.py checks these.
        assert (result.returncode == 2) == has_advice(result) == needs_mask(tree, bits), result
        if result.returncode == 2:
            refused += 1
            continue

        drawn = [{name: rng.getrandbits(rng.choice([1, bits])) for name in NAMES} for _ in range(5)]
        cases += accepted_cases(tree, result, drawn, bits)

    expect_in_c(cases, bits)
    assert count / 50 < refused < count * 3 / 4, (bits, refused)


def check_divisions(bits, count):
    """What's accepted gives what C does, and a dividend is only refused if C's answer could differ."""
    cases, blamed = [], []
    for _ in range(count):
        operand = bitwise(rng.randrange(5), bits, divisions="/%")
        tree = rng.choice([(rng.choice("/%"), operand, divisor(bits)), bitwise(6, bits, divisions="/%")])
        result = compared_with_zero(tree, bits)
        if result.returncode == 2:
            assert has_advice(result) or (bits > 32 and "suffix ULL" in result.stderr), result
            blamed += re.findall(r": (.*) ([/%]) (\w+) is outside the method: it divides", result.stderr)
            continue

        cases += accepted_cases(tree, result, [random_inputs(bits)], bits)

    for operand, operator, by in blamed:
        is_too_large = f"({operand}) > {(1 << bits) - 1}ULL"
        fault = f"({operand}) < 0 || {is_too_large}" if operator == "/" else f"({operand}) + 0 * {by} < 0"
        cases.append(Case(fault, random_inputs(bits), expected=1))

    expect_in_c(cases, bits)
    assert blamed and len(cases) > count, (bits, len(blamed), len(cases))


def check_pasted_replacements(bits, count, divisions=()):
    """A replacement is accepted when it's given back, and means the same when it's pasted into C."""
    cases = []
    while len(cases) < 4 * count:
        first, second = [bitwise(rng.randrange(4), bits, divisions=divisions) for _ in range(2)]
        tree = (rng.choice("+-"), ("|", first, second), (rng.choice("&^"), second, first))
        result = run("simplify", bits, text_of(tree))
        assert result.returncode == run("compare", bits, text_of(tree), text_of(tree)).returncode, result
        if "down to" in result.stderr:
            replacement = result.stdout.strip()
            assert "/" not in replacement and "%" not in replacement, result
            assert run("compare", bits, replacement, text_of(tree)).returncode == 0, result
            for _ in range(4):
                inputs = random_inputs(bits)
                cases.append(Case(replacement, inputs, value_of(tree, inputs, bits)))

    expect_in_c(cases, bits)


require_compiler("gcc", "cc")

rounds = int(sys.argv[1]) if len(sys.argv) > 1 else 300
word_sizes = [1, 5, 8, 16, 24, 31, 32, 33, 48, 63, 64]
for word_size in word_sizes:
    check_shifts(word_size, rounds)
    check_pasted_replacements(word_size, rounds // 10)
for word_size in word_sizes:
    check_divisions(word_size, rounds)
    check_pasted_replacements(word_size, rounds // 10, "/%")
