# Notes

## Open questions about the spec
- **What is "shorter"?** We take it to mean fewer operators, even if that takes more characters.
- **Are constant masks, as in `x & 0xFF`, inside the method?** We accept them, since graphics code is
  full of them. Each bit position then has a vector of its own.
- **Do two versions get four variables each?** We allow four between them.
- **What about a cast?** `(uint8_t)-x` looks like a subtraction, so we refuse `sizeof` and the usual
  names of C's types wherever they appear. A project's own typedef can't be told from a variable, so
  `(DWORD)-x` is still read as `DWORD - x`.

## Rules that must always hold
1. A replacement gives the same result as my expression, for every input at my word size.
2. Two versions are only called the same if no input separates them.
3. When two versions are called different, I'm shown inputs on which they really differ.
4. A form outside the method is refused, and never guessed at.
5. My expression is read as C would group it.
6. A replacement is always shorter than what I typed.

## Other rules
- `--bits` has no default. Once it's given, `-h` is an expression, and only `--help` asks for help.
- Any run of `u` and `l` after a number is ignored, even one that C wouldn't take.
- A number that's too large for the word wraps around, so at 8 bits `256 * x` is 0.
- A `-` or `~` on a number, as in `-3` or `-(3)`, isn't counted as an operator, and nor is the `+` in
  `+x`.
- A form is judged as it's written, so `x * y - x * y` is refused although it cancels.
- `--` and `++` are refused, since in C they change a variable. Write `x - -y`.
- To stay within the stack, 1,000 levels of nesting or a chain of 4,096 operators is refused.
- A shorter form that would itself be such a chain can't be checked, so it isn't offered.
- The same input always gets the same answer, on any machine.
- The separating inputs are all zeros if those will do, and otherwise use the lowest bit that does.
