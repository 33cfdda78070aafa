# bittricks

bittricks is a command that shortens C expressions made of bit tricks, and tells you whether two of
them always give the same result. It's for people who maintain old graphics code and meet a line such
as `(x ^ y) + 2 * (x & y)`, which is only `x + y`. They want to rewrite it without changing its result
for any input.

It works on sums of `&`, `|`, `^`, `~` and shifts, with up to four variables. You give it the *word
size*, which is how many bits your variables have. It refuses an expression that it can't be sure
about, and says why.

## Building and running it

Build it with the Stet toolchain, from the top of this project:

    stet build -o tmp/bittricks

`simplify` looks for a *replacement*, which is an expression that gives the same result with fewer
operators.

    $ tmp/bittricks simplify --bits 32 '(x ^ y) + 2 * (x & y)'
    x + y
    4 operators down to 1, same for every 32-bit input
    assumes unsigned variables, and a result wrapped to 32 bits

The expression goes to standard output, and the other lines to standard error. If it finds nothing
shorter, it prints yours. Read [the warning below](#before-you-paste-a-replacement) before you use one.

`compare` says that two versions are the same, or shows inputs for which they differ.

    $ tmp/bittricks compare --bits 32 'p / 256 % 256' '(p >> 8) & 0xFF'
    same for every 32-bit input
    assumes unsigned variables, and a result wrapped to 32 bits

    $ tmp/bittricks compare --bits 9 '128 * (x + y)' '128 * (x ^ y)'
    different in 9-bit words
      x = 1
      y = 1
      the first gives 256 (0x100)
      the second gives 0

A refusal names the part at fault. "The method" means the forms that bittricks can work with.

    $ tmp/bittricks simplify --bits 32 'x * y'
    bittricks: x * y is outside the method: it multiplies one variable by another

The exit code is 0 for an answer from `simplify` or for "same", 1 for "different", and 2 for anything
that's refused.

## Before you paste a replacement

bittricks can't know your types, so each replacement and each "same" ends with a line on standard
error that says what it assumes.

- **A replacement may need its mask back.** It drops a mask that only wraps the result to the word, so
  at 24 bits `~p & 0xFFFFFF` becomes `~p`. Put the mask back around the whole replacement, unless the
  result goes straight into an unsigned type with just the word's bits. So it's needed in a wider
  variable, as with 24 bits in a `uint32_t`, and as an index, in a comparison or inside a larger
  expression, where C's `~x` for a `uint8_t` is negative.
- **Keep your own masks if a variable is signed,** or may hold bits above the word. Every answer is
  only for unsigned variables, and C's `>>`, `/` and `%` work differently on negative ones. At 32 bits,
  `(p >> 24) & 0xFF` becomes `p >> 24`, and in an `int` an alpha of 255 then becomes -1.
- **If your expression can overflow a signed type, so may the replacement,** as with
  `20000 * x + 20000 * y` at 16 bits. If yours can't, then up to 64 bits the replacement can't either.
  It gets a `u` where it might, so `20000u * x + 20000u * y` becomes `20000u * (x + y)`. If no suffix
  makes it safe, `simplify` prints yours.

## What's proved, and what's only tested

**These are proved** for every text and word size:
- `compare` answers "same" just when the two give the same result for every input. Otherwise it finds
  the least inputs that separate them. They fit the word, and its two results are what the expressions
  give for them.
- Text is grouped by C's precedence, and from the left. The parser accepts just what that grammar
  allows, within four variables and the limit on nesting.
- A form in the Accepted column below gets an answer, unless one of the detailed rules or a limit in
  NOTES.md refuses it. All else is refused, with nothing on standard output. So a divisor is only
  accepted if it's exactly a power of two that fits the word.
- When a refusal blames a part of your expression, that part is in it and has the fault that's named.
  An overflow is only blamed if there's an input for which gcc gives something else.
- Up to 64 bits, an expression that's accepted gives what gcc gives, wrapped to the word, even where a
  constant overflows. That's with a 32-bit `int`, a 64-bit `long`, and variables in the smallest
  unsigned type that holds the word. It has [two exceptions](#where-c-may-still-differ).
- Each replacement and each "same" comes with the line on what it assumes.
- The count of operators agrees with a second way of counting them.

**A replacement is checked on every call.** Its text is parsed again, and is only printed if it has
fewer operators, none of the refusals applies to it, and the proved comparison finds no difference. Up
to 64 bits, a proved search also has to show that it can't overflow a signed type, or that yours can.
It's proved that `simplify` prints one expression, which is either yours or one that passed this check.

**These are only tested:**
- The command line is read correctly, and so are a number's digits, radix and suffix.
- C's type names and possible casts are found.
- The search finds short replacements, writes no `/` or `%`, and adds a suffix where it should.
- A C compiler reads a replacement as bittricks does, at up to 64 bits.
- The messages are right, including the inputs that are written out, the mask or value that's
  suggested, and which of several faults is shown.
- The five definitions that the proofs take on trust are right. They are C's grammar (src/grammar.stet),
  the table and rules below (src/method.stet), gcc's values and overflows (src/c_values.stet), what an
  expression gives in wrapping words (`Expression.value` in src/expression.stet), and which inputs are
  less (`is_less` in src/comparison.stet).

The tests compare with the processor's own arithmetic, trying every input at small sizes, a C compiler,
Python at up to 257 bits, and a count of the operators in the printed text.

The proofs start at the functions `simplify` and `compare` in src/main.stet, and rely on the claims of
Stet's big-number library. They don't rule out a crash, such as when the search proposes something
wrong, or running out of time or memory. `stet prove` checks them, and `stet test --scripts` runs the
tests.

## The detailed rules

You only need these to understand a refusal, or an answer that surprises you. NOTES.md has the rest.

### What it reads

Expressions have C's syntax and precedence, so `x & y + 1` means `x & (y + 1)`. Every variable and
number is an unsigned word of the stated size, and every result wraps around. Numbers may be decimal,
hex, binary or octal. The sections after this table refuse inputs for which C could give something else.

| Accepted | Refused |
|-|-|
| `&`, `\|` and `^` of variables, constants and other bitwise expressions | those three on the result of arithmetic, as in `x & (x - 1)`, `(2 * x) \| y` or `((a + b) << 1) \| c` |
| `+`, `-` and `~` of anything accepted | comparisons and logical operators |
| `*` by a constant | a product of two variables |
| `<<` of anything accepted, by a plain number below the word size | a shift by anything else |
| `>>` of a bitwise expression or a constant, by such a number | `>>` of arithmetic on variables, as in `(a + b) >> 1` |
| `/` and `%` of a bitwise expression or a constant, by a power of two | any other divisor, and those two on arithmetic on variables, as in `(a + b) / 2` or `2 * x / 4` |
| parentheses | casts and `sizeof` |

A constant is any accepted form that has no variable, such as `(1 << 4) - 1`. A shifted bitwise
expression is bitwise, so `(x << 8) | y` is accepted.

### Shifts

`>>` fills with zeros. Within one bitwise expression, each use of a variable has a *net shift*: the
left counts around it less the right ones. More than eight different pairs of variable and net shift
are refused. The limit doesn't add up across a sum, or across `compare`'s versions.

### Division and remainder

`p / 8` is `p >> 3`, and `p % 8` is `p & 7`. Each counts as one operator, and its result is bitwise or
constant, as the left operand is. Toward the limit of eight, `/` counts as its shift.

The divisor has to be a plain number, as a shift's count does, and a power of two that fits the word.
At 8 bits, that's 1 to 128, so 0, 3, 256, a variable and `(1 << 4)` are refused.

`simplify` shortens these as it does the same shifts and masks. A replacement never has `/` or `%`,
but a refusal quotes them as you wrote them.

In C they aren't always a shift and a mask, so these are refused too:

- `/` of something with a variable that may have bits above the word, by the rule for `>>` below. An
  example is `~x / 2` at 16 bits.
- `/` of a constant that C makes negative, or too large for the word. At 16 bits, `-8 / 2` and
  `640 * 480 / 8` are refused, and `320 * 200 / 8` isn't.
- `%` of a value that C makes negative, since the remainder keeps the sign. So `-7 % 4` is refused, and
  so is `~x % 8` at 16 bits or fewer, where C promotes `x` to `int`. It's accepted if the divisor makes
  the operation unsigned, as in `~x % 8u`, or is 1, or goes evenly into a constant.

### Bits above the word

C can keep bits above the word, and `>>` brings them back: at 16 bits, C's `~x >> 1` has its top bit
set. So bittricks finds the bits that the left operand of `>>` may have, with nothing wrapped:

- A variable has the word's bits, and a number has its own.
- `&` has those common to both sides, `|` and `^` those of either, and a shift moves them.
- `%` keeps the bits below its divisor, and `/` moves those that are within the word.
- Any other operator's result has every bit, however high.

If any lies above the word, the input is refused.

This check is skipped where C wraps too. That's when the operand has a variable, and the word has
either 64 bits or more, or exactly 32 with every number in the operand narrow (see below). Shift
counts needn't be narrow, but divisors must be.

### Overflow

In gcc, `0xFF << 24` overflows an `int` and turns negative, and `>>` then fills it with ones. Up to 64
bits, a `>>`, `/` or `%` is refused if there's an input for which an overflow makes gcc's result of that
operation differ, wrapped to the word. At 32 bits, `(0xFF << 24) >> 8` is refused, and
`(0xFFu << 24) >> 8` and `(p & (0xFF << 24)) >> 24` aren't. A variable's `<<` can overflow too, so at
16 bits `(x << 15 << 1 | y) % 8` is refused.

### Mending a refused `>>`, `/` or `%`

A refusal by the rules above on dividends, bits and overflow quotes the part at fault, and advises:

- If that part has a variable, a mask, as in `(~x & 0xFFFF) >> 1`. **The mask can change the result in
  C.** At 8 bits, `((c << 6) | c) >> 4` widens 63 to 255, and with the mask it gives 15.
- If it has none, its value in gcc, such as 38400 for `640 * 480 / 8`. If that isn't an `int`, it's
  also shown with the suffix that keeps its type. Above 64 bits, there's no advice for a constant.

### Numbers that are too large

C has no type for a number of 2^64 or more, or for a decimal from 2^63 with no `u`. A `>>`, `/` or `%`
with one anywhere in its left operand is refused, as in `0x10000000000000000 / 256`. So is a negative
value that's divided by one, as in `-7 % 9223372036854775808` at 64 bits. Above 64 bits, a number is
only too large if it doesn't fit the word either.

### Casts

The names of C's own types and its standard integer types are refused everywhere. A type of your own
looks like a variable, so a name alone in parentheses is a *possible cast* when `+` or `-` comes next,
or `&` and then a name or `(`. Spaces don't matter. If every use of a name is a possible cast, as in
`(DWORD)-x + x`, the input is refused. One other use, in either of `compare`'s versions, shows that
it's a variable. `(c) & 0xFF`, `(c) * 2` and `((c)) - d` have no possible cast, but a macro's
`(a) - (b)` may need an edit, to `a - (b)`.

### Constants above 32 bits

C works out `~15u` in 32 bits, so in a wider word it isn't the mask that `~15` is. At word sizes above
32, and only there, this rule applies:

- A number is *narrow* if it has no `l` or `L` in its suffix, and one of these fits it:
  - Signed: it has no `u` or `U`, and is below 2^31.
  - Unsigned: it's below 2^32, and either has a `u` or `U`, or is at least 2^31 and isn't decimal.
- An operator whose operands are all narrow gives a narrow result, which is unsigned if any operand
  is. For a shift, only the left operand counts, but for `/` and `%` the divisor does too. Variables
  and all other numbers are as wide as the word.
- Each narrow result is worked out exactly, with `~n` as -n - 1. The input is refused if one falls
  outside its type: -2^31 to 2^31 - 1 if signed, 0 to 2^32 - 1 if unsigned.

So `~15u`, `-0x80000000`, `1 << 31` and `1 << 40` are refused, and `~15`, `~15ULL`, `1u << 31` and
`x - 1u` aren't. The suffix ULL mends a refused one.

For this rule, `long` is taken to be as wide as the word. Where it has 32 bits, as on Windows, C cuts
`~15UL` short and bittricks doesn't warn you.

### Where C may still differ

Where C defines no value, there may be no warning. "Same" is then true of wrapping words, but maybe
not of your C. Up to 64 bits, there are two such cases:

- Signed arithmetic on variables that overflows, as `40000 * x` can at 16 bits, is taken to wrap. gcc
  only promises that with `-fwrapv`.
- A number of 2^64 or more is wrapped to the word, unless it's under a `>>`, `/` or `%`. gcc warns of
  it, and may cut it to 32 bits.

**Above 64 bits, answers are about wrapping words, and promise nothing about C,** not even about gcc's
`unsigned __int128`. There, `~15ULL` has only 64 bits, and a longer number in a replacement is cut
short. A dividend is still judged with a 64-bit `long`, so at 128 bits `((1LL << 100) - 1) / 2` is
refused as negative.

## How it works

In these sums, each bit position adds its own share to the result. Without shifts, an expression is
fixed by its result for zero and by a vector of coefficients, one for each way to set the variables'
bits at one position. `simplify` tries sets of cheap bitwise expressions, and solves for the multiples
of them that give the same vector, modulo the word size. With shifts, it does that for up to four
shifted variables at a time, and keeps a term as it's written if it mixes more at one position. So it
cancels shifts, merges fields that move by the same distance, and sees that `|` of separate fields is
`+`. At 16 bits, `(c & 0xFF) | ((c & 0xFF) << 8)` becomes `257 * (c & 0xFF)`. Its effort is limited, so
it may miss a shorter form, especially of a long sum or one with masks.

`compare` writes the gap between two versions as a sum of multiples of products of the variables'
bits. They're the same if every multiple wraps to zero, and otherwise the least product that's left
is itself the separating input. That's also the *least* input that separates them. Of two candidates,
take the highest bit position where they differ, and there the last-listed variable that differs: the
one with 0 is less.

An ordinary expression takes under a second. Time grows with the word size, to as much as twenty
seconds at 131,072 bits, and with the length, to about ten for 4,000 terms, or a minute if they're
full of shifts. The word size isn't capped, so one in the millions takes minutes or more, and one in
the billions can run out of memory. An operand that's built so that dozens of different overflowed
bits cancel takes twice as long to judge with each one.
