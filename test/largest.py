#!/usr/bin/env python3
"""Runs the built program on the longest, deepest and widest inputs."""
import os
import random
import subprocess
import time

rng = random.Random(1)


def expect(title, exit_code, text, *arguments):
    start = time.monotonic()
    result = subprocess.run([os.environ["PROGRAM"], *arguments], capture_output=True, text=True)
    print(f"{title}: {time.monotonic() - start:.1f} s")
    output = result.stdout + result.stderr
    assert result.returncode == exit_code and text in output, (title, result.returncode, output[-300:])


def expect_shortened(title, bits, text):
    expect(title, 0, f"same for every {bits}-bit input", "simplify", "--bits", str(bits), text)


def random_bitwise(operators):
    if operators == 0:
        return rng.choice(["a", "b", "c", "d", "~a", "~b"])
    on_left = rng.randrange(operators)
    return f"({random_bitwise(on_left)}{rng.choice('&|^')}{random_bitwise(operators - 1 - on_left)})"


# Linux allows 128 KB in one argument.
longest = "+".join(f"{rng.randrange(1000)}*{random_bitwise(5)}" for _ in range(4000))
expect_shortened("simplify 4,000 terms", 64, longest)
expect("compare 4,000 terms", 0, "same", "compare", "--bits", "64", longest, longest + "+0")

masked = "+".join(f"({random_bitwise(3)}&{rng.getrandbits(64)})" for _ in range(2000))
expect_shortened("a different vector at each position", 64, masked)

expect_shortened("the longest chain", 8, "x" + "-x" * 4095)
expect_shortened("the longest bitwise chain", 8, "x" + "^y" * 4095)
expect_shortened("the deepest nesting", 8, "x+(" * 999 + "x" + ")" * 999)
expect("a refusal that quotes the longest chain", 2, "outside", "simplify", "--bits", "8", "(x" + "-x" * 4094 + ")*y")
expect_shortened("the longest narrow constant", 64, "1" + "^1u" * 4095)
expect("a refusal that quotes the longest narrow constant", 2, "ULL", "simplify", "--bits", "64", "1u" + "*1" * 4094 + "-2")
expect("too long a narrow constant", 2, "too long", "simplify", "--bits", "64", "1" + "+1" * 60000)
expect_shortened("the most possible casts", 8, "+".join(["(" + "(x)-" * 3000 + "1)"] * 10) + "+x")
expect("too long a chain", 2, "too long", "simplify", "--bits", "8", "x" + "+x" * 60000)
expect("too deep a nesting", 2, "too deeply", "simplify", "--bits", "8", "(" * 120000)

expect_shortened("16,384 bits", 16384, "(a|b)+(a&b)+3*(c^d)+6*(c&d)")
expect("a difference in the last of 16,384 bits", 1, "the second gives 0\n", "compare", "--bits", "16384", "x", "x&~(1ULL<<16383)")


def eight_pairs(bits):
    shifts = [f"{rng.choice('abcd')}{rng.choice(['<<', '>>'])}{rng.randrange(bits // 4)}" for _ in range(8)]
    return f"({'^'.join(shifts)})"


# The limit of eight doesn't add up across a sum. slow/shifts.py has sums that fill an argument.
terms = [eight_pairs(64) for _ in range(200)]
expect("compare 200 terms of eight pairs", 0, "same", "compare", "--bits", "64", "+".join(terms), "+".join(reversed(terms)))
expect_shortened("simplify 200 terms of eight pairs", 64, "+".join(terms + terms[:1]))
fields = "+".join(f"((({random_bitwise(1)})>>{rng.randrange(64)}&{rng.getrandbits(64)})<<{rng.randrange(64)})" for _ in range(2000))
expect_shortened("2,000 moved fields", 64, fields)
expect_shortened("the longest chain of shifts", 64, "x" + "<<1>>1" * 2047)
expect_shortened("the highest bits above the word", 48, "((x" + "<<47" * 4000 + "&1)|y)>>1")
expect("a refusal that quotes the longest chain of shifts", 2, "mask", "simplify", "--bits", "48", "x" + "<<47" * 4094 + ">>1")
expect_shortened("shifts in 16,384 bits", 16384, "(x|x>>9000)-(x&x>>9000)+((y>>8)<<8|y&255)")
ends = "&".join(f"x>>{2340 * step}" for step in range(8))
expect("a difference that takes eight bits of 16,384", 1, "the first gives 1\n", "compare", "--bits", "16384", ends, "0")

expect_shortened("the longest chain of divisions", 64, "x" + "/1%0x100" * 2047)
expect_shortened("the longest constant dividend", 64, "3UL" + "*3" * 4094 + "/2")
expect("a refusal that quotes the longest dividend", 2, "negative", "simplify", "--bits", "16", "~(x" + "%256" * 4093 + ")%8")
expect("too long a divisor", 2, "power of two", "simplify", "--bits", "8", "x/(1" + "+1" * 60000 + ")")
channels = "+".join(f"{random_bitwise(1)}/{1 << rng.randrange(32)}%{1 << rng.randrange(32)}*{rng.randrange(1000)}" for _ in range(500))
expect_shortened("500 channels", 64, channels)
expect_shortened("divisions in 16,384 bits", 16384, f"x/{1 << 9000:#x}*{1 << 9000:#x}+x%{1 << 9000:#x}")

# With 16 bits, each term needs a suffix. In the second sum, the search for an overflow gives up.
unsigned = "+".join(f"{rng.randrange(1 << 16)}u*({'^'.join(f'{name}>>{rng.randrange(16)}' for name in 'abcda')})" for _ in range(1000))
expect("1,000 terms that need a suffix", 0, "u * (", "simplify", "--bits", "16", unsigned + "+0")
expect("4,000 terms that nearly overflow", 0, "20000u * (", "simplify", "--bits", "16", "32768*(a&b)+32768*(a^b)" + "+0*a" * 4000 + "+20000u*c+20000u*d")
expect_shortened("the longest chain over an overflow", 32, "((p|0L)&0xFF<<24)" + ">>1<<1" * 2045)
cancelled = "(p|0L)<<31&1<<31"
expect_shortened("overflows that cancel in the longest chain", 32, f"({cancelled}^{cancelled}{'^q' * 4080})>>31")
expect("a refusal of an overflow in the longest chain", 2, "gcc", "simplify", "--bits", "32", f"({cancelled}{'^q' * 4080})>>31")
expect("the longest number that's too large", 2, "too large", "simplify", "--bits", "64", "0x" + "F" * 120000 + "/2")
