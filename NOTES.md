# Notes

## Open questions about the spec
1. Should a `>>`, `/` or `%` be refused where it's a `<<` of a *variable* that overflows? At 16 bits,
   `(x << 15 << 1 | y) % 8` can be negative in gcc. Only constants were named, but rule 8 covers this
   too, so it's refused, just where gcc's result can differ. For the same reason, so is
   `-7 % 9223372036854775808` at 64 bits, though the number that's too large is on the right.
2. Should a number of 2^64 or more be refused everywhere? It's only refused under `>>`, `/` and `%`, as
   was asked. Elsewhere gcc warns and takes its type from its low 64 bits, so at 64 bits
   `~0x10000000080000000` is accepted, and isn't what gcc gives.
3. Should a replacement get a suffix if my expression can overflow too, but for other inputs? It gets
   none, since those answers were to stay as they are.

## Rules that must always hold
1. A replacement gives the same result as my expression, for every input at my word size.
2. Two versions are only called the same if no input separates them.
3. When two versions are called different, I'm shown inputs on which they really differ, and they're
   the least that do.
4. A form outside the method is refused, and never guessed at.
5. My expression is read as C would group it.
6. A replacement is always shorter than what I typed.
7. A cast is never read as a variable.
8. Up to 64 bits, an expression that's accepted gives what gcc gives, wrapped to the word, even where
   a constant overflows (32-bit `int`, 64-bit `long`, variables in the smallest unsigned type that
   holds the word).
9. Whatever `simplify` prints is accepted when I give it back at the same word size.
10. Every pair that's accepted gets a verdict.
11. A divisor that isn't a power of two is refused, and never rounded to one.
12. Up to 64 bits, a replacement never overflows a signed type if my expression can't.

## Other rules
- An overflow is a signed result that doesn't fit its type, for any input. That includes `1 << 31`, but
  not `-1 << 1`. If my expression has one, the replacement gets no suffix.
- The search for an overflow is limited. Where it gives up, the replacement is taken to have one and
  my expression to have none, so I may get a `u` that isn't needed, or my own expression back.
- A `u` goes on the first number of each innermost operation that may overflow, as in
  `30000u * x + 29000 * y`.
- Shorter means fewer operators, even if that takes more characters.
- Constant masks, as in `x & 0xFF`, are inside the method.
- Two versions have four variables between them.
- A number of more than 64 bits is printed whole, though C has no such numbers.
- The word size has no cap, so `--bits 3200000000` runs until it's stopped or memory runs out.
- The search only puts a mask around a whole term, so it may miss a form such as `(x & 0xFF) ^ y`.
- A replacement may join separate fields with `+` where I wrote `|`, and multiply where I wrote `<<`.
- `--bits` has no default. Once it's given, `-h` is an expression, and only `--help` asks for help.
- Any run of `u` and `l` may follow a number, even one that C wouldn't take. It only decides the
  number's type.
- A refusal of a narrow constant quotes the first part that doesn't fit, innermost first, with its
  numbers as I typed them.
- A number that's too large for the word wraps around, so at 8 bits `256 * x` is 0.
- A `-` or `~` on a number, as in `-3` or `-(3)`, isn't counted as an operator, and nor is the `+` in
  `+x`.
- A form is judged as it's written, so `x * y - x * y` is refused although it cancels.
- A negative number that C would take to be unsigned in hex, such as `-0x80000000`, is printed in
  decimal.
- `sizeof`, `const`, `volatile`, C's own types and the integer types of stddef.h, stdint.h, uchar.h
  and wchar.h are refused wherever they appear.
- `--` and `++` are refused, since in C they change a variable. Write `x - -y`.
- To stay within the stack, 1,000 levels of nesting or a chain of 4,096 operators is refused.
- A shorter form that would itself pass either limit can't be checked, so it isn't offered.
- The same input always gets the same answer, on any machine.
- A replacement is printed even if it's too long for a command line.
- Pairs of variable and net shift are counted as they're written, even if they cancel or are masked
  away. The refusal quotes the first part that has more than eight.
- A refusal of bits above the word quotes the first such shift, innermost first, with its numbers as
  I typed them. Refusals of a number that's too large, a dividend and an overflow do the same. Within
  an expression these come last, in the order: number, bits, dividend, overflow.
- An overflow is judged at the `>>`, `/` or `%` that it changes, so `((0xFF << 24) >> 24) & 0xFF` is
  refused although the mask would hide the difference.
- Rule 8 outranks "`p / 8` is `p >> 3`" and "`p % 8` is `p & 7`". Where C's `/` or `%` could give
  something else, as for `~x / 2` and `~x % 8` at 16 bits, the input is refused.
- A refusal of a `>>`, `/` or `%` for its form, as of `7 / 3` or `(a + b) >> 1`, has no advice.
- A divisor doesn't wrap around, so at 8 bits `x / 260` is refused, and isn't `x / 4`.
