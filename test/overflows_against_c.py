#!/usr/bin/env python3
"""Checks the built program against gcc where C itself defines no value.

That's where a number has no type, or a signed value overflows. It also follows the advice in the
refusals. An argument sets the number of expressions for each word size.
"""
import ast
import random
import re
import sys

from harness import (
    lines_with_message,
    output_of_statements,
    require_compiler,
    run,
    variable_type,
    words_in_c,
    words_unless_trapped,
)

rng = random.Random(1)


def word_of(text, inputs, bits):
    """What the text gives if every result wraps to the word. Python ranks the operators as C does."""
    def value_of(node):
        match node:
            case ast.Name(name):
                return inputs[name]
            case ast.UnaryOp(operator, inner):
                node = ast.UnaryOp(operator, ast.Constant(value_of(inner)))
            case ast.BinOp(left, operator, right):
                node = ast.BinOp(ast.Constant(value_of(left)), operator, ast.Constant(value_of(right)))
        return eval(ast.unparse(node)) % (1 << bits)

    in_python = re.sub(r"\b0(?=\d)", "0o", re.sub("[uUL]", "", text)).replace("/", "//")
    return value_of(ast.parse(in_python, mode="eval").body)


def literal(value):
    return rng.choice(["{}", "{}", "0x{:X}", "0{:o}"]).format(value) + rng.choice(["", "", "", "u", "LL", "ULL"])


def with_right_operand(left, bits):
    count = rng.choice([0, bits - 1, rng.randrange(bits)])
    return rng.choice([f"{left} >> {count}", f"{left} / {literal(1 << count)}", f"{left} % {literal(1 << count)}"])


def check_huge_numbers(bits, count):
    """The compiler says which numbers it has no type for, and what the accepted texts give."""
    lefts = []
    for _ in range(count):
        number = literal(rng.choice([8, 1 << 63, 1 << 63, 1 << 64, 1 << 65]) + rng.choice([-1, 0, 0, 1]))
        lefts.append(rng.choice(["{}", "-{}", "({} & 1)", "(1 + {})"]).format(number))

    source = "".join(f"long n{at} = {left};\n" for at, left in enumerate(lefts))
    huge_lines = lines_with_message(source, "warning: integer constant is")
    assert count / 4 < len(huge_lines) < count * 3 / 4, (bits, len(huge_lines))

    # The last one has a divisor with no type, which gcc takes to be signed.
    texts = [with_right_operand(left, bits) for left in lefts] + ["-7 % 9223372036854775808"] * (bits == 64)
    for line, (text, word) in enumerate(zip(texts, words_in_c(texts, bits), strict=True), 1):
        result = run("compare", bits, text, f"{word}ULL")
        assert result.returncode in [0, 2], f"at {bits} bits, {text} doesn't give gcc's {word}"
        if line <= count:
            is_blamed = "divides a number that's too large" in result.stderr
            assert is_blamed == (line in huge_lines), (bits, text, result)


def operand(operators, bits, names):
    """A bitwise expression or a constant, in parentheses, with numbers that overflow easily."""
    if operators == 0:
        if names and rng.random() < 0.5:
            return f"(({rng.choice(names)}))"
        return literal(rng.choice([0, 1, 7, 0xFF, 0xFF, 0x80, (1 << min(bits, 63)) - 1, rng.getrandbits(min(bits, 63))]))

    names = names if rng.random() < 0.7 else []
    operator = rng.choice(["~", "<<", "<<", "<<", "down", "&", "|", "^"] + ([] if names else ["+", "-", "*"]))
    if operator == "~":
        return f"(~{operand(operators - 1, bits, names)})"
    if operator == "<<":
        return f"({operand(operators - 1, bits, names)} << {rng.choice([bits - 1, bits - 8, rng.randrange(bits)])})"
    if operator == "down":
        return f"({with_right_operand(operand(operators - 1, bits, names), bits)})"
    on_left = rng.randrange(operators)
    return f"({operand(on_left, bits, names)} {operator} {operand(operators - 1 - on_left, bits, names)})"


def check_overflows(bits, count):
    """What's accepted gives what gcc gives, and a constant that's blamed for an overflow doesn't."""
    accepted, blamed = [], []
    for _ in range(count):
        left = operand(rng.randrange(1, 6), bits, rng.choice([[], ["x"], ["x", "y"]]))
        text = with_right_operand(left, bits)
        result = run("compare", bits, text, text)
        if result.returncode == 0:
            for _ in range(4):
                inputs = {name: rng.choice([0, (1 << bits) - 1, rng.getrandbits(bits)]) for name in "xy"}
                accepted.append((text, inputs))
        blamed += re.findall(r": ([^xy]*(?:0x[^xy]*)*) is outside the method: it gives something else", result.stderr)

    in_c = [f"({{ {variable_type(bits)} x = {inputs['x']}u, y = {inputs['y']}u; {text}; }})" for text, inputs in accepted]
    for (text, inputs), word in zip(accepted, words_in_c(in_c, bits), strict=True):
        assert word == word_of(text, inputs, bits), f"at {bits} bits, gcc gives {word} for {text} if {inputs}"
    for text, word in zip(blamed, words_in_c(blamed, bits), strict=True):
        assert word != word_of(text, {}, bits), f"at {bits} bits, {text} is refused, and is right"
    assert len(accepted) > count and (blamed or bits not in [32, 64]), (bits, len(accepted), len(blamed))


def check_advice(bits, count):
    """Following the advice changes neither the value nor the type in gcc, unless it says that it can."""
    cases = []
    for _ in range(count):
        text = with_right_operand(operand(rng.randrange(5), bits, ["x"]), bits)
        result = run("compare", bits, text, text)
        if result.returncode == 0 or "suffix ULL" in result.stderr or "too large for C" in result.stderr:
            continue
        part, advice = re.fullmatch(r"bittricks: (.*) is outside the method: [^.]*\. (.*)\n", result.stderr).groups()
        if re.search(r"\bx\b", part):
            assert advice.startswith("Add a mask") and "can change the result in C" in advice, result
        else:
            given = re.fullmatch(r"Write its value in gcc, which is (-?\d+)(?:, as (.*))?", advice)
            assert given, f"at {bits} bits, the advice for {part} is: {advice}"
            cases.append((part, given[1], given[2] or given[1]))
            assert run("compare", bits, cases[-1][2], cases[-1][2]).returncode == 0, result

    prints = [
        f'printf(({part}) < 0 ? "%lld %d\\n" : "%llu %d\\n", (long long)({part}), ({part}) == ({written})'
        f" && sizeof({part}) == sizeof({written}) && (({part}) * 0 - 1 < 0) == (({written}) * 0 - 1 < 0));"
        for part, _, written in cases
    ]
    for case, line in zip(cases, output_of_statements(prints), strict=True):
        assert line == f"{case[1]} 1", (bits, case, line)
    assert len(cases) > count / 30, (bits, len(cases))


def overflows_in_c(texts, bits):
    """Says of each text whether gcc traps it, for any of the inputs that are near the word's ends.

    Each result is stored before it's used, or gcc could do a signed sum in the unsigned type around it.
    """
    def stored(node):
        match node:
            case ast.Name(name):
                return name.removeprefix("_")
            case ast.UnaryOp(operator, inner):
                text = ast.unparse(ast.UnaryOp(operator, ast.Name(stored(inner))))
            case ast.BinOp(left, operator, right):
                text = ast.unparse(ast.BinOp(ast.Name(stored(left)), operator, ast.Name(stored(right))))
        return f"({{ volatile __auto_type result{id(node)} = {text}; result{id(node)}; }})"

    def step_by_step(text):
        return stored(ast.parse(re.sub(r"\b\d", r"_\g<0>", text), mode="eval").body)

    top = (1 << bits) - 1
    ends = [value & top for value in [0, top, 0xFF, ~0xFF, 0xF0, ~0xF0, top >> 1, top // 2 + 1]]
    samples = [{"x": x, "y": y} for x in ends for y in ends]
    words = words_unless_trapped([(text, inputs) for text in map(step_by_step, texts) for inputs in samples], bits)
    return [None in words[start : start + len(samples)] for start in range(0, len(words), len(samples))]


def check_replacement_overflows(bits, count):
    """A replacement only overflows if the original can, and then it gets no suffix.

    Each term is largest and least at inputs that overflows_in_c tries, and so is any sum of them.
    """
    pairs = []
    for _ in range(count):
        factors = [rng.choice([1, 320, 20000, 1 << bits - 1, rng.getrandbits(bits - 1)]) for _ in range(2)]
        suffixes = rng.choice([[""], ["u"], ["L"], ["", "u"]])
        text = rng.choice(["0", "7"]) + rng.choice(suffixes)
        for _ in range(rng.randint(2, 3)):
            term = rng.choice(["x", "y", "x", "y", "~x", "(x & y)", "(x | y)", "(x ^ y)", "(x & 0xFF)", "(y ^ 0xFF)"])
            text += f" {rng.choice('++-')} {rng.choice(factors)}{rng.choice(suffixes)} * {term}"
        result = run("simplify", bits, text)
        assert result.returncode == 0, result
        pairs.append((text, result.stdout.strip()))

    pairs = [(text, replacement) for text, replacement in pairs if replacement != text]
    verdicts = iter(overflows_in_c([each for pair in pairs for each in pair], bits))
    for (text, replacement), mine, theirs in zip(pairs, verdicts, verdicts):
        assert mine or not theirs, f"at {bits} bits, {replacement} overflows and {text} doesn't"
        assert not mine or "u" not in replacement, f"at {bits} bits, {text} overflows, and became {replacement}"
    suffixed = sum("u" in replacement for _, replacement in pairs)
    assert suffixed > count / 10 if bits == 16 else bits == 15 or suffixed == 0, (bits, suffixed)


require_compiler("gcc")

assert overflows_in_c(["7 + 1 * y + 32768 * y + 32768u * (x | y)", "320 * y"], 16) == [True, False]

rounds = int(sys.argv[1]) if len(sys.argv) > 1 else 300
for word_size in [16, 15, 8, 24, 32, 64]:
    check_replacement_overflows(word_size, rounds // 2)
for word_size in [64, 48, 32, 16]:
    check_huge_numbers(word_size, rounds)
for word_size in [8, 16, 24, 32, 48, 64]:
    check_advice(word_size, rounds)
    check_overflows(word_size, 4 * rounds)
