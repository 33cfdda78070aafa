# bittricks

Proves or shortens sums of bitwise expressions, in up to four variables and at any word size.

Build it with `stet build -o tmp/bittricks`, and put that file on your PATH.

    $ bittricks simplify --bits 32 '(x ^ y) + 2 * (x & y)'
    x + y
    4 operators down to 1, same for every 32-bit input

    $ bittricks simplify --bits 16 '(pixel | 0x1F) - (pixel & 0x1F)'
    pixel ^ 0x1F
    3 operators down to 1, same for every 16-bit input

    $ bittricks compare --bits 8 '128 * (x + y)' '128 * (x ^ y)'
    same for every 8-bit input

    $ bittricks compare --bits 9 '128 * (x + y)' '128 * (x ^ y)'
    different in 9-bit words
      x = 1
      y = 1
      the first gives 256 (0x100)
      the second gives 0

    $ bittricks simplify --bits 32 'x * y'
    bittricks: x * y is outside the method: it multiplies one variable by another

`simplify` prints one expression on standard output, and its summary on standard error. If it finds
nothing with fewer operators, it prints yours. The exit code is 0 for an answer from `simplify` or
for "same", 1 for "different", and 2 for anything that's refused.

## What it reads

Expressions have C's syntax and precedence, so `x & y + 1` means `x & (y + 1)`. Every variable and
number is an unsigned word of the stated size, and every result wraps around. C's promotions play no
part, but above 32 bits a constant is refused if C would cut it short (see below). Numbers may be
decimal, hex, binary or octal.

| Accepted | Refused |
|-|-|
| `&`, `\|` and `^` of variables, constants and other bitwise expressions | those three on the result of arithmetic, as in `x & (x - 1)` or `(x << 8) \| y` |
| `+`, `-` and `~` of anything accepted | `>>`, `/`, `%`, comparisons and logical operators |
| `*` by a constant | a product of two variables |
| `<<` by a plain number below the word size | any other shift |
| parentheses | casts and `sizeof` |

A constant is any accepted form that has no variable, such as `(1 << 4) - 1`.

### Casts

The names of C's own types and its standard integer types are refused everywhere. A type of your own
looks like a variable, so a name alone in parentheses is a *possible cast* when `+` or `-` comes next,
or `&` and then a name or `(`. Spaces don't matter. If every use of a name is a possible cast, as in
`(DWORD)-x + x`, the input is refused. One other use, in either of `compare`'s versions, shows that
it's a variable. `(c) & 0xFF`, `(c) * 2` and `((c)) - d` have no possible cast.

So a macro's `(a) - (b)` may need an edit, to `a - (b)`.

### Constants above 32 bits

C works out `~15u` in 32 bits, so in a wider word it isn't the mask that `~15` is. At word sizes above
32, and only there, this rule applies:

- A number is *narrow* if it has no `l` or `L` in its suffix, and one of these fits it:
  - Signed: it has no `u` or `U`, and is below 2^31.
  - Unsigned: it's below 2^32, and either has a `u` or `U`, or is at least 2^31 and isn't decimal.
- An operator whose operands are all narrow gives a narrow result, which is unsigned if any operand
  is. For `<<`, only the left operand counts. Variables and all other numbers are as wide as the word.
- Each narrow result is worked out exactly, with `~n` as -n - 1. The input is refused if one falls
  outside its type: -2^31 to 2^31 - 1 if signed, 0 to 2^32 - 1 if unsigned.

So `~15u`, `-0x80000000`, `1 << 31` and `1 << 40` are refused, and `~15`, `~15ULL`, `1u << 31` and
`x - 1u` aren't. The suffix ULL mends a refused one.

`long` is taken to be as wide as the word. Where it has 32 bits, as on Windows, C cuts `~15UL` short
and bittricks doesn't warn you.

## How it works

In such a sum, each bit position adds its own share to the result. So an expression is fixed by its
result for zero and by a vector of coefficients, one for each way to set the variables' bits at one
position. `compare` compares those, and a case on which they differ is itself the separating input.
`simplify` tries sets of cheap bitwise expressions, and solves for the multiples of them that give
the same vector, modulo the word size. Its effort is limited, so it may miss a shorter form,
especially of a long sum or one with masks.

An ordinary expression takes under a second. Time grows with the word size, to as much as twenty
seconds at 131,072 bits, and with the length, to about ten for 4,000 terms. The word size isn't
capped, so one in the millions takes minutes or more, and one in the billions can run out of memory.

## How far to trust it

**Proved,** for every text and word size, given the claims of Stet's big-number library:
- Text is grouped by C's precedence, and from the left. The parser accepts all that this grammar
  allows, within four variables and the limit on nesting, and nothing else.
- The forms in the Accepted column get an answer, unless they pass the limits in NOTES.md, a narrow
  result is outside its type, or a name is found that may be a type. All else is refused, with nothing
  on standard output. Finding such a name is only tested. When a refusal blames a part of the parsed
  expression, that part is in it and has the fault that's named.
- From 33 to 64 bits, a constant that's accepted has the value that C gives it, if C defines one,
  wrapped to the word. That's with a 32-bit `int` and a 64-bit `long`.
- `compare` answers "same" just when the two give the same result for every input.
- Otherwise the inputs that it finds fit the word size, its two results are what the expressions
  give for them, and those differ. The inputs are all zeros if those will do. If not, they use one
  bit, and no inputs made of lower bits would do. Writing them out is only tested.
- The count of operators agrees with a second way of counting them, on the parsed expression.

**Checked on every call:** a replacement's text is parsed again, and is only printed if it has fewer
operators, none of the refusals applies to it, and that proved comparison finds no difference. It's
proved that `simplify` prints one expression, which is either yours or one that has passed this check.

**Where the proofs stop.** They rest on four definitions: C's grammar in src/grammar.stet, the table
and the narrow rule above in src/method.stet, C's value for a constant in src/c_constants.stet, and
what an expression gives in `Expression.value`, in src/expression.stet. They start at the functions
`simplify` and `compare` in src/main.stet, and cover the calls that finish. They don't rule out a
crash, such as when the search proposes something wrong, or running out of time or memory.

**Only tested:** that those definitions are right, the value of a number's digits, reading its radix
and suffix, which names are refused as C's types, how short a replacement is, that a replacement
means the same when it's pasted into C (at up to 64 bits), reading the command line, and the
messages and summaries. The tests compare with the processor's own arithmetic, with trying every
input at small sizes, with a C compiler's reading of operators, casts, constants and replacements,
with Python's reading of the same text at up to 257 bits, and with a count of the operators in the
printed text.
