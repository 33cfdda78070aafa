# Notes

## Rules that must always hold
1. A replacement gives the same result as my expression for every input at my word size, and has
   fewer operators, even if that takes more characters.
2. Every pair that's accepted gets a verdict. Two versions are only called the same if no input
   separates them. Otherwise I'm shown the least inputs on which they really differ.
3. A form outside the method is refused, and never guessed at. So a cast is never read as a variable,
   and a divisor is never rounded or wrapped to a power of two.
4. My expression is read as C would group it.
5. Up to 64 bits, an expression that's accepted gives what gcc gives, wrapped to the word, even where
   a constant overflows (32-bit `int`, 64-bit `long`, variables in the smallest unsigned type that
   holds the word). This outranks "`p / 8` is `p >> 3`" and "`p % 8` is `p & 7`". It has two exceptions:
   - Signed arithmetic on variables that overflows is taken to wrap.
   - A number of 2^64 or more is wrapped to the word, unless it's under a `>>`, `/` or `%`.
6. Whatever `simplify` prints is accepted when I give it back at the same word size.
7. Up to 64 bits, a replacement never overflows a signed type if my expression can't.

## Other rules

### Input
- `--bits` has no default. Once it's given, `-h` is an expression, and only `--help` asks for help.
- Two versions have four variables between them.
- A number that's too large for the word wraps around, so at 8 bits `256 * x` is 0.
- Any run of `u` and `l` may follow a number, even one that C wouldn't take. It only decides the
  number's type.
- `const`, `volatile` and the integer types of stddef.h, stdint.h, uchar.h and wchar.h are refused
  wherever they appear, as `sizeof` and C's own types are.
- `--` and `++` are refused, since in C they change a variable. Write `x - -y`.
- To stay within the stack, 1,000 levels of nesting or a chain of 4,096 operators is refused, and a
  shorter form that would pass either limit isn't offered.

### Refusals
- An expression is judged as it's written, even where a fault cancels or is masked away. That goes for
  a form, as in `x * y - x * y`, for the pairs of variable and net shift, and for an overflow, as in
  `((0xFF << 24) >> 24) & 0xFF`.
- Of several faults, I'm shown one. Text that can't be read comes first, and then a possible cast.
  After those, the first version comes before the second, and within each the order is: its form or
  too long a chain, too many shifts, a narrow constant, a number that's too large, bits above the
  word, a dividend, an overflow.
- A refusal quotes the first part that has the fault, innermost first. From a narrow constant on in
  that order, its numbers are as I typed them.
- A refusal for a form, as of `7 / 3` or `(a + b) >> 1`, has no advice.

### Replacements
- The same input always gets the same answer, on any machine.
- A `-` or `~` on a number, as in `-3` or `-(3)`, isn't counted as an operator, and nor is the `+` in
  `+x`.
- The search may join separate fields with `+` where I wrote `|`, and multiply where I wrote `<<`. It
  only puts a mask around a whole term, so it may miss a form such as `(x & 0xFF) ^ y`.
- A replacement is printed whole, even if it's too long for a command line, or has a number of more
  than 64 bits.
- A negative number that C would take to be unsigned in hex, such as `-0x80000000`, is printed in
  decimal.
- An overflow is a signed result that doesn't fit its type, for any input. That includes `1 << 31`, but
  not `-1 << 1`. If my expression can overflow, its replacement gets no suffix. Otherwise a `u` goes on
  the first number of each innermost operation that may overflow, as in `30000u * x + 29000 * y`.
- The search for an overflow is limited. Where it gives up, the replacement is taken to have one and
  my expression to have none, so I may get a `u` that isn't needed, or my own expression back.
