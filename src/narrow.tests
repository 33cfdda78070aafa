import ./refusal_helpers { refusal_by }

fn refusal(text: Str, bits: Int) -> Text { refusal_by(check, text, bits) }

fn is_refused(text: Str) -> Bool { refusal(text, 64) != "none" }

// Which numbers are narrow, and which of those are unsigned.
test is_refused {
  "~15"                                 => false
  "~15u"                                => true
  "~+(15U)"                             => true
  "~15ULL"                              => false
  "~15lu"                               => false
  "-0x7FFFFFFF"                         => false
  "-0x80000000"                         => true
  "-020000000000"                       => true
  "-0b10000000000000000000000000000000" => true
  "-0x80000000L"                        => false
  "-2147483648"                         => false
  "-2147483648u"                        => true
  "-0xFFFFFFFF"                         => true
  "-0x100000000"                        => false
  "-4294967296u"                        => false
  "-0x10000000000000001u"               => false
}

// The ends of each type, under each operator.
test is_refused {
  "2147483646 + 1"          => false
  "2147483647 + 1"          => true
  "2147483647 + 1u"         => false
  "2147483648 + 2147483648" => false
  "0xFFFFFFFE + 1"          => false
  "0xFFFFFFFF + 1"          => true
  "-2147483647 - 1"         => false
  "-2147483647 - 2"         => true
  "-(-2147483647 - 1)"      => true
  "-0u"                     => false
  "1 - 2u"                  => true
  "-1 + 2u"                 => false
  "65536 * 32768"           => true
  "65536 * -32768"          => false
  "0xFFFFFFFF * 0xFFFFFFFF" => true
  "~15 & 0xFFFFFFFF"        => false
  "~15 | 1u"                => true
  "~15 ^ 1u"                => true
  "~15 ^ -1"                => false
  "1 << 30"                 => false
  "1 << 31"                 => true
  "-1 << 31"                => false
  "1u << 31"                => false
  "2u << 31"                => true
  "1u << 32"                => true
  "1 << 31u"                => true
  "1 << 40ULL"              => true
  "1L << 40"                => false
  "1 << 72057594037927936"  => true
  "0 << 72057594037927936"  => false
  "~(15 >> 1u)"             => false
  "~(15u >> 1)"             => true
  "~(15u >> 40ULL)"         => true
  "~(15UL >> 1)"            => false
  "0x80000000 >> 1 << 1"    => false
  "0x80000000 >> 1 << 2"    => true
  "x - 1u"                  => false
  "x + 0xFFFFFFFF + 1"      => false
  "0xFFFFFFFF + 1 + x"      => true
}

// Unlike a shift's count, a divisor counts toward the type.
test is_refused {
  "~(15 / 2)"           => false
  "~(15 / 2u)"          => true
  "~(15 % 0x80000000)"  => true
  "~(15u % 2147483648)" => false
  "-7 % 4u"             => false
  "4 / 2 << 29"         => false
  "4 / 2 << 30"         => true
  "4 / 2L << 30"        => false
  "7 % 2 << 30"         => false
  "(1 << 31) / 2L"      => true
}

test refusal {
  "x & ~15u", 32                 => "none"
  "x & ~15u", 33                 => "cut_short: ~15u"
  "x & ~15u", 200                => "cut_short: ~15u"
  "x & (1 << 31) - 1", 64        => "cut_short: 1 << 31"
  "-(x + (~0u & 0xFF)) << 2", 64 => "cut_short: ~0u"
  "1ULL + 0x10000*0x10000", 64   => "cut_short: 0x10000 * 0x10000"
}
