import ./refusal_helpers { refusal_by }

fn refusal(text: Str, bits: Int) -> Text { refusal_by(check, text, bits) }

fn is_refused(text: Str, bits: Int) -> Bool { refusal(text, bits) != "none" }

// The bits that each operator may give.
test is_refused {
  "x >> 15", 16                        => false
  "0xFFFF >> 1", 16                    => false
  "0x10000 >> 1", 16                   => true
  "(x & 0x1FFFF) >> 1", 16             => false
  "(x | 0x1FFFF) >> 1", 16             => true
  "(x & ~y) >> 1", 16                  => false
  "(x ^ ~y) >> 1", 16                  => true
  "~~x >> 0", 16                       => true
  "(~x & 0xFFFF) >> 1", 16             => false
  "x << 1 >> 1", 16                    => true
  "x >> 1 << 1 >> 1", 16               => false
  "(x & 0xFF) << 8 >> 4", 16           => false
  "(x & 0x1FF) << 8 >> 4", 16          => true
  "(x << 8 & 0xFF00FFFF) >> 4", 16     => false
  "(~x << 15 << 2 & 0x1FFFF) >> 4", 16 => false
  "(~x << 15 << 1 & 0x1FFFF) >> 4", 16 => true
  "1 + 1 >> 1", 16                     => true
  "-0 >> 1", 16                        => true
  "(x & (1 << 4) - 1) >> 1", 16        => false
}

// Where C wraps too.
test is_refused {
  "~x >> 1", 31                   => true
  "~x >> 1", 32                   => false
  "~x >> 1", 33                   => true
  "~x >> 1", 63                   => true
  "~x >> 1", 64                   => false
  "~x >> 1", 200                  => false
  "~0u >> 1", 32                  => true
  "~0ULL >> 1", 64                => true
  "(~x | 0xFFFFFFFF) >> 1ULL", 32 => false
  "x << 8ULL >> 1", 32            => false
  "(~x | 1L) >> 1", 32            => true
  "(~x | 2147483648) >> 1", 32    => true
  "(~x & 0xFFFFFFFEUL) >> 1", 32  => false
  "(~x >> 1 | 1L) >> 1", 32       => true
  "(~x >> 1) + 1L", 32            => false
  "(x & -2 >> 1) >> 1", 64        => true
}

// / is checked as the shift that it stands for, and % as the mask.
test is_refused {
  "~x / 2", 16                => true
  "~x / 2", 32                => false
  "~x / 2L / 2", 32           => false
  "(1 + 1) / 2 >> 1", 16      => false
  "(x << 8) / 256", 16        => true
  "(x << 8) % 512", 16        => false
  "(~x / 2) % 8", 16          => true
  "(x / 4 << 2) >> 1", 16     => false
  "(x / 4 << 3) >> 1", 16     => true
  "(x % 256 << 8) / 2", 16    => false
  "(x % 512 << 8) / 2", 16    => true
  "~(x / 2) >> 1", 32         => false
  "~(x / 2L) >> 1", 32        => true
  "~(x % 0x80000000) / 2", 32 => false
  "~(x % 2147483648) / 2", 32 => true
}

test refusal {
  "1 + -(y & ~x >> 1) << 2", 16 => "high_bits: ~x >> 1"
  "~(x << 1 >> 2) >> 3", 16     => "high_bits: (x << 1) >> 2"
}
