import ./refusal_helpers { refusal_by }

fn refusal(text: Str, bits: Int) -> Text { refusal_by(check, text, bits) }

fn is_refused(text: Str, bits: Int) -> Bool { refusal(text, bits) != "none" }

// A constant that overflows.
test is_refused {
  "0xFF << 24 >> 8", 32                => true
  "0xFF << 24 >> 0", 32                => false
  "0x7F << 24 >> 8", 32                => false
  "0xFFu << 24 >> 8", 32               => false
  "0xFFL << 24 >> 8", 32               => false
  "(0xFF << 24 ^ 0x80 << 24) >> 8", 32 => false
  "0xFFLL << 56 >> 8", 64              => true
  "0xFFULL << 56 >> 8", 64             => false
  "0xFFLL << 56 >> 8", 65              => false
}

// Beside a variable, its sign only spreads above the word if there's a long.
test is_refused {
  "(p & 0xFF << 24) >> 24", 32                => false
  "(p | 0xFF << 24) >> 24", 32                => false
  "(p & 0xFFL | 0xFF << 24) >> 24", 32        => true
  "(p & 0xFFL | 0xFF << 24) / 256", 32        => true
  "((p | 0L) & 0xFF << 24) >> 24", 32         => false
  "((p | 0L) << 8 & 0xFF << 24) >> 24", 32    => true
  "((p & 1L) << 31 << 9 & 1 << 31) / 256", 32 => false
  "((p & 1L) << 31 << 9 & 1 << 31) / 512", 32 => true
  "(p | 0xFFLL << 56) >> 8", 64               => false
}

// A << of a variable can overflow too, and a remainder then keeps the sign.
test is_refused {
  "(x << 15 | y) % 8", 16             => false
  "(x << 15 << 1) % 8", 16            => false
  "(x << 15 << 1 | y) % 8", 16        => true
  "(x << 15 << 1 | y) % 8u", 16       => false
  "(x << 15 << 1) % 0x8000 >> 15", 16 => false
}

// It's only refused if some input really differs.
test is_refused {
  "((p | 0L) << 31 & 1 << 31 ^ (p | 0L) << 31 & 3 << 30) >> 31", 32 => false
  "((p | 0L) << 31 & 1 << 31 ^ (q | 0L) << 31 & 3 << 30) >> 31", 32 => true
  "(x << 15 << 1 | (x >> 15 ^ 1)) % 2", 16                          => false
  "(x << 15 << 1 | (x >> 14 ^ 1)) % 2", 16                          => true
}

test refusal {
  "1 + -(y & 0xFF << 24 >> 8 >> 8) << 2", 32 => "overflow: (0xFF << 24) >> 8"
}
