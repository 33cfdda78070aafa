# bittricks

Proves or shortens sums of bitwise expressions, in up to four variables and at any word size.

Build it with `stet build -o tmp/bittricks`, and put that file on your PATH.

    $ bittricks simplify --bits 32 '(x ^ y) + 2 * (x & y)'
    x + y
    4 operators down to 1, same for every 32-bit input
    assumes unsigned variables, and a result wrapped to 32 bits

    $ bittricks simplify --bits 16 '(pixel | 0x1F) - (pixel & 0x1F)'
    pixel ^ 0x1F
    3 operators down to 1, same for every 16-bit input
    assumes unsigned variables, and a result wrapped to 16 bits

    $ bittricks simplify --bits 16 '(c & 0xFF) | ((c & 0xFF) << 8)'
    257 * (c & 0xFF)
    4 operators down to 2, same for every 16-bit input
    assumes unsigned variables, and a result wrapped to 16 bits

    $ bittricks compare --bits 32 'p / 256 % 256' '(p >> 8) & 0xFF'
    same for every 32-bit input
    assumes unsigned variables, and a result wrapped to 32 bits

    $ bittricks compare --bits 8 '128 * (x + y)' '128 * (x ^ y)'
    same for every 8-bit input
    assumes unsigned variables, and a result wrapped to 8 bits

    $ bittricks compare --bits 9 '128 * (x + y)' '128 * (x ^ y)'
    different in 9-bit words
      x = 1
      y = 1
      the first gives 256 (0x100)
      the second gives 0

    $ bittricks simplify --bits 32 'x * y'
    bittricks: x * y is outside the method: it multiplies one variable by another

`simplify` prints one expression on standard output, and its summary on standard error. If it finds
nothing with fewer operators, it prints yours. The exit code is 0 for an answer from `simplify` or
for "same", 1 for "different", and 2 for anything that's refused.

`compare` gives a verdict on every pair that it accepts, and shows the *least* inputs that separate
two. Of two candidates, take the highest bit position where they differ, and there the last-listed
variable that differs: the one with 0 is less.

`simplify` also cancels shifts, merges fields that move by the same distance, uses its identities on
shifted variables, and sees that `|` of separate fields is `+`.

### Before you paste a replacement

bittricks can't know your types, so each replacement and each "same" ends with a line on standard
error that says what it assumes.

- **A replacement may need its mask back.** It drops a mask that only wraps the result to the word, so
  at 24 bits `~p & 0xFFFFFF` becomes `~p`. Put the mask back around the whole replacement, unless the
  result goes straight into an unsigned type with just the word's bits. So it's needed in a wider
  variable, as with 24 bits in a `uint32_t`, and as an index, in a comparison or inside a larger
  expression, where C's `~x` for a `uint8_t` is negative.
- **Keep your own masks if a variable is signed,** or may hold bits above the word. At 32 bits,
  `(p >> 24) & 0xFF` becomes `p >> 24`, and in an `int` an alpha of 255 then becomes -1.

Up to 64 bits, a replacement never overflows a signed type if your expression can't. Where it might,
it gets a `u`, so at 16 bits `20000u * x + 20000u * y` becomes `20000u * (x + y)`. If no suffix makes it
safe, `simplify` prints yours. If yours can overflow, as `20000 * x + 20000 * y` can, so may the
replacement.

## What it reads

Expressions have C's syntax and precedence, so `x & y + 1` means `x & (y + 1)`. Every variable and
number is an unsigned word of the stated size, and every result wraps around. Where C would give
something else, because it cuts a constant short, keeps bits above the word, divides a negative
value or overflows, the input is refused (see below). Numbers may be decimal, hex, binary or octal.

| Accepted | Refused |
|-|-|
| `&`, `\|` and `^` of variables, constants and other bitwise expressions | those three on the result of arithmetic, as in `x & (x - 1)`, `(2 * x) \| y` or `((a + b) << 1) \| c` |
| `+`, `-` and `~` of anything accepted | comparisons and logical operators |
| `*` by a constant | a product of two variables |
| `<<` of anything accepted, by a plain number below the word size | a shift by anything else |
| `>>` of a bitwise expression or a constant, by such a number | `>>` of arithmetic on variables, as in `(a + b) >> 1` |
| `/` and `%` of a bitwise expression or a constant, by a power of two | any other divisor, and those two on arithmetic on variables, as in `(a + b) / 2` or `2 * x / 4` |
| parentheses | casts and `sizeof` |

A constant is any accepted form that has no variable, such as `(1 << 4) - 1`. A shifted bitwise
expression is bitwise, so `(x << 8) | y` is accepted.

### Shifts

`>>` groups like `<<`, and fills with zeros. **A signed variable shifts differently in C,** where `>>`
of a negative number usually fills with ones. These answers are only for unsigned variables.

Within one bitwise expression, each use of a variable has a *net shift*: the left counts around it
less the right ones. More than eight different pairs of variable and net shift are refused. The limit
doesn't add up across a sum, or across `compare`'s versions.

### Division and remainder

`/` and `%` group like `*`, from the left, and each counts as one operator. Dividing drops the low
bits, and the remainder keeps them: `p / 8` is `p >> 3`, and `p % 8` is `p & 7`. The result is bitwise
or constant, as the left operand is. Toward the limit of eight, `/` counts as its shift.

The divisor is a plain number, written in any way that a shift's count may be. It has to be a power
of two that fits the word, so 1 to 128 at 8 bits. Any other is refused, and never rounded: 0, 3, 256
at 8 bits, a variable, or `(1 << 4)`.

`simplify` shortens these as it does the same shifts and masks. A replacement never has `/` or `%`,
but a refusal that quotes your expression shows them where you wrote them.

In C they aren't always a shift and a mask, so these are refused too:

- `/` of something with a variable that may have bits above the word, by the rule for `>>` below. An
  example is `~x / 2` at 16 bits.
- `/` of a constant that C makes negative, or too large for the word. At 16 bits, `-8 / 2` and
  `640 * 480 / 8` are refused, and `320 * 200 / 8` isn't.
- `%` of a value that C makes negative, since the remainder keeps the sign. So `-7 % 4` is refused, and
  so is `~x % 8` at 16 bits or fewer, where C promotes `x` to `int`. It's accepted if the divisor makes
  the operation unsigned, as in `~x % 8u`, or is 1, or goes evenly into a constant.

**These answers too are only for unsigned variables.**

### Bits above the word

C can keep bits above the word, and `>>` brings them back: at 16 bits, C's `~x >> 1` has its top bit
set. So bittricks finds the bits that the left operand of `>>` may have, with nothing wrapped:

- A variable has the word's bits, and a number has its own.
- `&` has those common to both sides, `|` and `^` those of either, and a shift moves them.
- `%` keeps the bits below its divisor, and `/` moves those that are within the word.
- Any other operator's result has every bit, however high.

If any lies above the word, the input is refused.

This check is skipped where C wraps too. That's when the operand has a variable, and the word has
either 64 bits or more, or exactly 32 with every number in the operand narrow (see below). Shift
counts needn't be narrow, but divisors must be.

### Overflow

In gcc, `0xFF << 24` overflows an `int` and turns negative, and `>>` then fills it with ones. Up to 64
bits, a `>>`, `/` or `%` is refused if there's an input for which an overflow makes gcc's result of that
operation differ, wrapped to the word. At 32 bits, `(0xFF << 24) >> 8` is refused, and
`(0xFFu << 24) >> 8` and `(p & (0xFF << 24)) >> 24` aren't.

### Mending a refused `>>`, `/` or `%`

A refusal by the rules above on dividends, bits and overflow quotes the part at fault, and advises:

- If that part has a variable, a mask, as in `(~x & 0xFFFF) >> 1`. **The mask can change the result in
  C.** At 8 bits, `((c << 6) | c) >> 4` widens 63 to 255, and with the mask it gives 15.
- If it has none, its value in gcc, such as 38400 for `640 * 480 / 8`. If that isn't an `int`, it's
  also shown with the suffix that keeps its type. Above 64 bits, there's no advice for a constant.

### Numbers that are too large

C has no type for a number of 2^64 or more, or for a decimal from 2^63 with no `u`. A `>>`, `/` or `%`
with one anywhere in its left operand is refused, as in `0x10000000000000000 / 256`. So is a negative
value that's divided by one, as in `-7 % 9223372036854775808`. Above 64 bits, a number is only too
large if it doesn't fit the word either.

### Casts

The names of C's own types and its standard integer types are refused everywhere. A type of your own
looks like a variable, so a name alone in parentheses is a *possible cast* when `+` or `-` comes next,
or `&` and then a name or `(`. Spaces don't matter. If every use of a name is a possible cast, as in
`(DWORD)-x + x`, the input is refused. One other use, in either of `compare`'s versions, shows that
it's a variable. `(c) & 0xFF`, `(c) * 2` and `((c)) - d` have no possible cast.

So a macro's `(a) - (b)` may need an edit, to `a - (b)`.

### Constants above 32 bits

C works out `~15u` in 32 bits, so in a wider word it isn't the mask that `~15` is. At word sizes above
32, and only there, this rule applies:

- A number is *narrow* if it has no `l` or `L` in its suffix, and one of these fits it:
  - Signed: it has no `u` or `U`, and is below 2^31.
  - Unsigned: it's below 2^32, and either has a `u` or `U`, or is at least 2^31 and isn't decimal.
- An operator whose operands are all narrow gives a narrow result, which is unsigned if any operand
  is. For a shift, only the left operand counts, but for `/` and `%` the divisor does too. Variables
  and all other numbers are as wide as the word.
- Each narrow result is worked out exactly, with `~n` as -n - 1. The input is refused if one falls
  outside its type: -2^31 to 2^31 - 1 if signed, 0 to 2^32 - 1 if unsigned.

So `~15u`, `-0x80000000`, `1 << 31` and `1 << 40` are refused, and `~15`, `~15ULL`, `1u << 31` and
`x - 1u` aren't. The suffix ULL mends a refused one.

For this rule, `long` is taken to be as wide as the word. Where it has 32 bits, as on Windows, C cuts
`~15UL` short and bittricks doesn't warn you.

## How it works

In such a sum, each bit position adds its own share to the result. Without shifts, an expression is
fixed by its result for zero and by a vector of coefficients, one for each way to set the variables'
bits at one position. `simplify` tries sets of cheap bitwise expressions, and solves for the multiples
of them that give the same vector, modulo the word size. With shifts, it does that for up to four
shifted variables at a time, and keeps a term as it's written if it mixes more at one position. Its
effort is limited, so it may miss a shorter form, especially of a long sum or one with masks.

`compare` writes the gap between two versions as a sum of multiples of products of the variables'
bits. They're the same if every multiple wraps to zero, and otherwise the least product that's left
is itself the separating input.

An ordinary expression takes under a second. Time grows with the word size, to as much as twenty
seconds at 131,072 bits, and with the length, to about ten for 4,000 terms, or a minute if they're
full of shifts. The word size isn't capped, so one in the millions takes minutes or more, and one in
the billions can run out of memory. An operand that's built so that dozens of different overflowed
bits cancel takes twice as long to judge with each one.

## How far to trust it

**Proved,** for every text and word size, given the claims of Stet's big-number library:
- Text is grouped by C's precedence, and from the left. The parser accepts just what that grammar
  allows, within four variables and the limit on nesting.
- A form in the Accepted column gets an answer, unless one of the rules above or a limit in NOTES.md
  refuses it. All else is refused, with nothing on standard output. Finding a possible cast is only
  tested.
- When a refusal blames a part of your expression, that part is in it and has the fault that's named.
- A divisor is only accepted if it's exactly a power of two that fits the word.
- Up to 64 bits, an expression that's accepted gives what gcc gives, wrapped to the word, even where a
  constant overflows. That's with a 32-bit `int`, a 64-bit `long`, variables in the smallest unsigned
  type that holds the word, and the two exceptions below.
- A refusal only blames an overflow if there's an input for which gcc gives something else.
- Each replacement and each "same" comes with the line on what it assumes.
- `compare` answers "same" just when the two give the same result for every input.
- Otherwise it finds the least inputs that separate them. They fit the word, and its two results are
  what the expressions give for them. Writing them out is only tested.
- The count of operators agrees with a second way of counting them.

**Checked on every call:** a replacement's text is parsed again, and is only printed if it has fewer
operators, none of the refusals applies to it, and that proved comparison finds no difference. Up to 64
bits, a proved search also has to show that it can't overflow a signed type, or that yours can. It's
proved that `simplify` prints one expression, which is either yours or one that has passed this check.

**Where C defines no value, there may be no warning.** "Same" is then true of wrapping words, but maybe
not of your C:
- Signed arithmetic on variables that overflows, as `40000 * x` can at 16 bits, is taken to wrap. gcc
  only promises that with `-fwrapv`.
- A number of 2^64 or more is wrapped to the word, unless it's under a `>>`, `/` or `%`. gcc warns of
  it, and may cut it to 32 bits.

**Above 64 bits, answers are about wrapping words, and promise nothing about C,** not even about gcc's
`unsigned __int128`. There, `~15ULL` has only 64 bits, and a longer number in a replacement is cut
short. A dividend is still judged with a 64-bit `long`, so at 128 bits `((1LL << 100) - 1) / 2` is
refused as negative.

**Where the proofs stop.** They don't rule out a crash, such as when the search proposes something
wrong, or running out of time or memory. They start at the functions `simplify` and `compare` in
src/main.stet, and take five definitions on trust:
- C's grammar, in src/grammar.stet
- the table and the rules above, in src/method.stet
- gcc's value for an expression, and when it overflows, in src/c_values.stet
- what an expression gives in wrapping words, in `Expression.value` in src/expression.stet
- which inputs are less, in `is_less` in src/comparison.stet

**Only tested:**
- that those definitions are right
- reading the command line, and a number's digits, radix and suffix
- which names are refused as C's types
- how short a replacement is, and that it has no `/` or `%`
- that a suffix is found where one would do, and is left out where none is needed
- that a C compiler reads a replacement as bittricks does, at up to 64 bits
- the messages and summaries, including the mask or the value that's suggested

The tests compare with the processor's own arithmetic, with trying every input at small sizes, with a
C compiler, with Python at up to 257 bits, and with a count of the operators in the printed text.
