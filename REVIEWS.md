# Reviews

## 2027-01-09, at c4006bd

### What I tried
- 132,000 random `simplify` inputs with shifts, `/` and `%`, at 1 to 128 bits. Each replacement was
  checked in Python and given back, and each suggested mask was tried. There was no crash and
  no wrong replacement.
- 24,000 of the accepted ones and their replacements in gcc, with its overflow checks on.
- 10,000 inputs against the same shifts and masks. Where both are accepted, they're shortened equally.
  The shifts and masks get exactly the answers of the program before `/` and `%`.
- By hand: odd divisors and numbers, comments, casts, expressions that look like options, a full
  disk, 4,000 terms, the deepest nesting and 131,072 bits. The times are about what README says.

### Bugs
Both are small.

1. **A replacement can overflow in C where the original can't.**
   - Input: `simplify --bits 16 '20000u * x + 20000u * y'`.
   - Right answer: my own expression, or one that C also defines for every input, such as
     `20000u * (x + y)`. README said that a replacement means the same when it's pasted into C.
   - What it did: it printed `20000 * (x + y)`, "same for every 16-bit input". With `uint16_t`
     variables at 65535, the original gives 25536 and the replacement overflows an `int`. It aborts
     under `gcc -ftrapv`, and `-fsanitize=undefined` reports it. Plain `gcc -O2` still gave 25536.
     This happened to 20 of the 24,000 inputs, all at 12 to 16 bits.
2. **A dividend of 2^64 or more can be wrapped and divided, with no refusal.**
   - Input: `simplify --bits 64 '0x10000000000000000 / 256'`, or the same at 32 bits.
   - Right answer: a refusal, since README refuses `/` of a constant that's too large for the word.
     `0x10000000000000000 >> 8` is refused, and so is `0x100000000 / 256` at 32 bits.
   - What it did: it printed `0`, with exit code 0. At 64 bits, `compare` calls it the same as `0`,
     and different from the true quotient, `0x100000000000000`. At 128 bits, 2^128 `/ 2` gives 0 too.

### For the owner to decide
These follow README or NOTES.md, but could hurt a user.

1. **Should an expression be refused where C defines no value and gcc gives a different one?** At 32
   bits, `p & ((0xFF << 24) >> 8)` becomes `p & 0xFF0000`, but gcc's mask is 0xFFFF0000. Old graphics
   code often has `0xFF << 24`. With `/ 256` for `>> 8`, it's refused. Likewise, at 64 bits
   `-9223372036854775808 / 2` gives 0x4000000000000000, and gcc gives 0xC000000000000000.
2. **Should a mask be suggested for a constant dividend that's too large?** At 16 bits,
   `640 * 480 / 8` is 38400 in C, which fits the word. The refusal says to write
   `((640 * 480) & 0xFFFF) / 8`, which is 5632. For `x * (65536 / 256)`, its advice gives 0. Someone
   who follows it breaks code that was right.
3. **Above 64 bits, how wide is `long`?** README says as wide as the word, but a dividend is judged
   with 64 bits. At 128 bits, `((1LL << 100) - 1) / 2` is refused as negative, and `-(1LL << 64) / 2`
   is accepted.
4. **Is README's warning on a 32-bit `long` enough?** At 64 bits, `x & ~15UL` is called the same as
   `x & ~15`, which is false on Windows.
