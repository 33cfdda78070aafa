import ./refusal_helpers { refusal_by }

fn refusal(text: Str, bits: Int) -> Text { refusal_by(check, text, bits) }

fn is_refused(text: Str, bits: Int) -> Bool { refusal(text, bits) != "none" }

// Which bitwise expressions are negative in C.
test is_refused {
  "x % 8", 16                         => false
  "~x % 8", 16                        => true
  "~~x % 8", 16                       => false
  "(~x & y) % 8", 16                  => false
  "(~x | y) % 8", 16                  => true
  "(~x ^ ~y) % 8", 16                 => false
  "(x & ~7) % 16", 16                 => false
  "(x | -8) % 16", 16                 => true
  "(x | 3 - 4) % 8", 16               => true
  "(x | 4 - 3) % 8", 16               => false
  "(x << 12) % 0x8000", 16            => false
  "(~x << 15 << 15 << 2 | y) % 8", 16 => true
  "~(x % 8) % 8", 16                  => true
  "~x % 1", 16                        => false
}

// An unsigned type is never negative, and it may come from the divisor.
test is_refused {
  "~x % 8", 17                 => false
  "~x % 8", 32                 => false
  "~x % 8", 48                 => false
  "~x % 8", 200                => false
  "~x % 8u", 16                => false
  "~(x | 1u) % 8", 16          => false
  "~(x | 1L) % 8u", 16         => true
  "~(x | 1L) % 8", 32          => true
  "(~x | 1L) % 8", 32          => false
  "~x % 8L", 32                => false
  "~(x / 2L) % 8", 32          => true
  "~(x >> 1L) % 8", 32         => false
  "(x | -1L) % 0x80000000", 32 => true
  "(x | -1) % 2147483648", 32  => false
}

// A constant is worked out.
test is_refused {
  "320 * 200 / 8", 16                        => false
  "320L * 400 / 8", 16                       => true
  "320L * 400 / 8", 17                       => false
  "255 / 2", 8                               => false
  "256 / 2", 8                               => true
  "260 % 8", 8                               => false
  "(-3 + 10) / 2", 8                         => false
  "-8 / 2", 32                               => true
  "~0u / 2", 31                              => true
  "~0u / 2", 32                              => false
  "~0ULL / 2", 64                            => false
  "-8 % 4", 32                               => false
  "-7 % 4", 32                               => true
  "-7 % 4", 200                              => true
  "-7 % 4u", 32                              => false
  "(1u - 2 + 0L) % 4", 32                    => false
  "(0L - (1u - 2)) % 4", 32                  => true
  "(7 / 2 - 7 % 4) / 2", 8                   => false
  "(7 / 4 - 7 % 4) / 2", 8                   => true
  "(1ULL << 100) / 0x10000000000000000", 200 => false
}

test refusal {
  "1 + -(y & ~x % 0x10) << 2", 16 => "negative_dividend: ~x % 0x10"
  "~(-7 / 2) % 4", 16             => "negative_dividend: -7 / 2"
  "-7 % 9223372036854775808", 64  => "huge_divisor: -7 % 9223372036854775808"
  "-7 % 9223372036854775808", 65  => "none"
  "-7 % 9223372036854775808u", 64 => "none"
  "~x % 9223372036854775808", 64  => "none"
  "x + 640 * 480 / 8", 16         => "large_dividend: 640 * 480 / 8"
}
