import ./parser { parse }

fn overflow_of(text: Str, bits: Int) -> Overflow {
  range_of(parse(text).expression, Choices.nothing(), WordSize { bits }).overflow
}

// The ends of each type.
test overflow_of {
  "32768 * x + 32767", 16             => :impossible
  "32768 * x + 32768", 16             => :possible
  "32768 * ~x", 16                    => :impossible
  "32768 * ~x - 1", 16                => :possible
  "-(32768 * ~x)", 16                 => :possible
  "~(32768 * ~x)", 16                 => :impossible
  "x << 15", 16                       => :impossible
  "x << 15 << 1", 16                  => :possible
  "(x >> 1) << 15 << 1", 16           => :impossible
  "0x800000 * (x & 0xFF)", 16         => :impossible
  "0x800000 * (x | 0x100)", 16        => :certain
  "x & (1 << 31)", 32                 => :certain
  "40000u * x + y", 16                => :impossible
  "40000 * x + 1u", 16                => :possible
  "40000 * x", 17                     => :impossible
  "2147483648 * x", 32                => :impossible
  "2147483649 * (x + y)", 32          => :possible
  "0x7FFFFFFFFFFFFFFF * x", 33        => :impossible
  "(-0x7FFFFFFFFFFFFFFF - 2) * x", 64 => :certain
}
