# Notes

## Open questions about the spec
- **What is "shorter"?** We take it to mean fewer operators.
- **Are constant masks, as in `x & 0xFF`, inside the method?** We accept them, since graphics code is
  full of them. Each bit position then has a vector of its own.
- **Do two versions get four variables each?** We allow four between them.

## Rules that must always hold
1. A replacement gives the same result as my expression, for every input at my word size.
2. Two versions are only called the same if no input separates them.
3. When two versions are called different, I'm shown inputs on which they really differ.
4. A form outside the method is refused, and never guessed at.
5. My expression is read as C would group it.
6. A replacement is always shorter than what I typed.
