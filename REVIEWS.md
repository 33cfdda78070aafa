# Reviews

## 2027-01-09, at c4006bd

### What I tried
- 132,000 random `simplify` inputs with shifts, `/` and `%`, at 1 to 128 bits. Each replacement was
  checked in Python and given back, and each suggested mask was tried. There was no crash and
  no wrong replacement.
- 24,000 of the accepted ones and their replacements in gcc, with its overflow checks on.
- 10,000 inputs against the same shifts and masks. Where both are accepted, they're shortened equally.
  The shifts and masks get exactly the answers of the program before `/` and `%`.
- By hand: odd divisors and numbers, comments, casts, expressions that look like options, a full
  disk, 4,000 terms, the deepest nesting and 131,072 bits. The times are about what README says.

### Bugs
Both are small.

1. **A replacement can overflow in C where the original can't.**
   - Input: `simplify --bits 16 '20000u * x + 20000u * y'`.
   - Right answer: my own expression, or one that C also defines for every input, such as
     `20000u * (x + y)`. README said that a replacement means the same when it's pasted into C.
   - What it did: it printed `20000 * (x + y)`, "same for every 16-bit input". With `uint16_t`
     variables at 65535, the original gives 25536 and the replacement overflows an `int`. It aborts
     under `gcc -ftrapv`, and `-fsanitize=undefined` reports it. Plain `gcc -O2` still gave 25536.
     This happened to 20 of the 24,000 inputs, all at 12 to 16 bits.
2. **A dividend of 2^64 or more can be wrapped and divided, with no refusal.**
   - Input: `simplify --bits 64 '0x10000000000000000 / 256'`, or the same at 32 bits.
   - Right answer: a refusal, since README refuses `/` of a constant that's too large for the word.
     `0x10000000000000000 >> 8` is refused, and so is `0x100000000 / 256` at 32 bits.
   - What it did: it printed `0`, with exit code 0. At 64 bits, `compare` calls it the same as `0`,
     and different from the true quotient, `0x100000000000000`. At 128 bits, 2^128 `/ 2` gives 0 too.

### For the owner to decide
These follow README or NOTES.md, but could hurt a user.

1. **Should an expression be refused where C defines no value and gcc gives a different one?** At 32
   bits, `p & ((0xFF << 24) >> 8)` becomes `p & 0xFF0000`, but gcc's mask is 0xFFFF0000. Old graphics
   code often has `0xFF << 24`. With `/ 256` for `>> 8`, it's refused. Likewise, at 64 bits
   `-9223372036854775808 / 2` gives 0x4000000000000000, and gcc gives 0xC000000000000000.
2. **Should a mask be suggested for a constant dividend that's too large?** At 16 bits,
   `640 * 480 / 8` is 38400 in C, which fits the word. The refusal says to write
   `((640 * 480) & 0xFFFF) / 8`, which is 5632. For `x * (65536 / 256)`, its advice gives 0. Someone
   who follows it breaks code that was right.
3. **Above 64 bits, how wide is `long`?** README says as wide as the word, but a dividend is judged
   with 64 bits. At 128 bits, `((1LL << 100) - 1) / 2` is refused as negative, and `-(1LL << 64) / 2`
   is accepted.
4. **Is README's warning on a 32-bit `long` enough?** At 64 bits, `x & ~15UL` is called the same as
   `x & ~15`, which is false on Windows.

## 2027-01-09, a second look, at 46e6295

I found no new bug. The two above are still there, since the code hasn't changed.

### What I tried
- 33,000 verdicts of `compare` at 1 to 12 bits, against trying every input. The whole printed answer
  matched each time, including the least inputs.
- 60,000 inputs at 4 to 128 bits, against README's rules on forms, narrow constants and bits above the
  word, written afresh in Python. All agreed. Each part that a refusal quoted as typed got the same
  refusal when I gave it back, and the suffix ULL mended each narrow one.
- 20,000 inputs built from a known short answer: fields that cancel, merge or repeat, and identities
  on shifted variables. All but 24 came back as short. The misses that I read were like
  `y + (y << 1) - ((y & (y << 1)) << 1)`, which README allows.
- 11,000 sums with many masks and shifts at 5 to 4,096 bits, with no crash and none over 6 seconds.
  Short inputs at 131,072 bits took up to 21 seconds, and so did comparing one term of 82 KB.
- By hand: common pixel idioms, white space inside casts, malformed numbers, odd `--bits`, closed
  outputs, and deep nesting that mixes levels of precedence.

### For the owner to decide
These follow README or NOTES.md, but could hurt a user. The C values are from `gcc -O2`.

1. **Should `simplify` warn when it drops the mask that wraps the result?** At 24 bits,
   `~p & 0xFFFFFF` becomes `~p`. C has no 24-bit type to wrap it, so for `p = 0` a `uint32_t` gets
   0xFFFFFFFF and not 0xFFFFFF. At 8 bits, `~x & 0xFF` becomes `~x`, which as a table's index is -1
   and not 255. README never says that a pasted replacement may need the mask back, and its words
   that an input is refused where C "keeps bits above the word" suggest that it doesn't.
2. **Should the program itself say that its answers are for unsigned variables?** Only README does,
   and old code often keeps pixels and coordinates in an `int`. At 32 bits, `(p >> 24) & 0xFF` becomes
   `p >> 24`, so an opaque pixel's alpha goes from 255 to -1. `x / 8 * 8` becomes `x & ~0x7`, so for
   `x = -1` it goes from 0 to -8.
3. **Should the answers above 64 bits hold for gcc's `unsigned __int128`?** At 128 bits, with
   `x` = 2^64:
   - The refusal of `x & ~15u` says to write ULL, and `x & ~15ULL` is then called the same as
     `x & ~15`. In gcc they give 0 and 2^64, with no warning.
   - `(x >> 64) << 64` becomes `x & 0xFFFFFFFFFFFFFFFF0000000000000000`. gcc warns, cuts that number
     short, and gives 0.
4. **Should the mask for `>>` come with a warning that it changes the C?** This is question 2 of the
   first review, but with variables. At 8 bits, `((c << 6) | c) >> 4` rightly widens a 6-bit colour, so
   63 gives 255. The refusal says to write `(((c << 6) | c) & 0xFF) >> 4`, which gives 15.
5. **Should a term with a mask inside it stop the rest from being shortened?** NOTES.md says that such
   a form may be missed, but it can hide an unrelated identity too. At 32 bits, nothing shorter is
   found for `((p & 0xFF) | k) + (a | b) - (a & b)`, though `(a | b) - (a & b)` alone becomes `a ^ b`.
   Nor is anything found for `((x & 0xFF) ^ y) + 0`, or for `((p >> 8) << 8) | c`.
