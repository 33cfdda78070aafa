# bittricks

Proves or shortens sums of bitwise expressions, in up to four variables and at any word size.

Build it with `stet build -o tmp/bittricks`, and put that file on your PATH.

    $ bittricks simplify --bits 32 '(x ^ y) + 2 * (x & y)'
    x + y
    4 operators down to 1, same for every 32-bit input

    $ bittricks simplify --bits 16 '(pixel | 0x1F) - (pixel & 0x1F)'
    pixel ^ 0x1F
    3 operators down to 1, same for every 16-bit input

    $ bittricks compare --bits 8 '128 * (x + y)' '128 * (x ^ y)'
    same for every 8-bit input

    $ bittricks compare --bits 9 '128 * (x + y)' '128 * (x ^ y)'
    different in 9-bit words
      x = 1
      y = 1
      the first gives 256 (0x100)
      the second gives 0

    $ bittricks simplify --bits 32 'x * y'
    bittricks: x * y is outside the method: it multiplies one variable by another

`simplify` prints one expression on standard output, and its summary on standard error. If it finds
nothing with fewer operators, it prints yours. The exit code is 0 for an answer from `simplify` or
for "same", 1 for "different", and 2 for anything that's refused.

## What it reads

Expressions have C's syntax and precedence, so `x & y + 1` means `x & (y + 1)`. Every variable and
number is an unsigned word of the stated size, and every result wraps around. C's promotions and
suffixes play no part, so `~0u` is all ones at any size. Numbers may be decimal, hex, binary or octal.

| Accepted | Refused |
|-|-|
| `&`, `\|` and `^` of variables, constants and other bitwise expressions | those three on the result of arithmetic, as in `x & (x - 1)` or `(x << 8) \| y` |
| `+`, `-` and `~` of anything accepted | `>>`, `/`, `%`, comparisons and logical operators |
| `*` by a constant | a product of two variables |
| `<<` by a plain number below the word size | any other shift |
| parentheses | casts and `sizeof` |

## How it works

In such a sum, each bit position adds its own share to the result. So an expression is fixed by its
result for zero and by a vector of coefficients, one for each way to set the variables' bits at one
position. `compare` compares those, and a case on which they differ is itself the separating input.
`simplify` tries sets of cheap bitwise expressions, and solves for the multiples of them that give
the same vector, modulo the word size. Its effort is limited, so it may miss a shorter form,
especially of a long sum or one with masks.

An ordinary expression takes under a second. Time grows with the word size, to about five seconds
at 131,072 bits, and with the length, to about ten for 4,000 terms. The word size isn't capped, so
one in the billions runs out of time or memory.

## How far to trust it

**Proved,** for every expression and word size, given the claims of Stet's big-number library:
- If `compare` finds no difference, the two parsed expressions give the same result for every input.
- If it finds one, the inputs fit the word size, the two results are what the expressions give for
  them, and those differ.

So whatever is accepted gets a right verdict, and none is a guess. What an expression gives is
defined by `Expression.value` in src/expression.stet.

**Checked on every call:** a replacement's text is parsed again, and is only printed if it has fewer
operators and that proved comparison finds no difference. It's proved that this check can't be
skipped in making a replacement.

**Only tested:** parsing text as C would, which forms are accepted and which refused, counting
operators, how short a replacement is, and the command line and its messages. The tests compare with
the processor's own arithmetic, with trying every input at small sizes, and with Python's reading of
the same text at up to 257 bits.
