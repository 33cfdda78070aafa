#!/usr/bin/env python3
"""Runs the built program, $PROGRAM, on sums of shifts that fill Linux's 128 KB for an argument."""
import os
import random
import subprocess
import time

rng = random.Random(1)


def filled(term):
    terms = [term() for _ in range(4000)]
    while len("+".join(terms)) > 128_000:
        terms.pop()
    return terms


def shifted():
    return f"{rng.choice('abcd')}{rng.choice(['<<', '>>'])}{rng.randrange(16)}"


def run(title, *arguments):
    start = time.monotonic()
    result = subprocess.run([os.environ["PROGRAM"], *arguments, "--bits", "64"], capture_output=True, text=True)
    print(f"{title}: {time.monotonic() - start:.1f} s", flush=True)
    assert result.returncode == 0, (title, result.stderr[-300:])


for title, term in [
    ("eight pairs", lambda: f"({'^'.join(shifted() for _ in range(8))})"),
    ("four pairs", lambda: f"({'^'.join(shifted() for _ in range(4))})"),
    ("four masked pairs", lambda: f"({'^'.join(f'{shifted()}&{rng.getrandbits(64):#x}' for _ in range(4))})"),
    ("channels", lambda: f"{rng.choice('abcd')}/{1 << rng.randrange(32)}%{1 << rng.randrange(32)}*{rng.getrandbits(24)}"),
]:
    terms = filled(term)
    run(f"compare {len(terms)} terms of {title}", "compare", "+".join(terms), "+".join(reversed(terms)))
    run(f"simplify {len(terms)} terms of {title}", "simplify", "+".join(terms + terms[:1]))
