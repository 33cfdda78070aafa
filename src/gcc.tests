import ./bits { bit_at }
import ./parser { parse }

// The lowest 40 bits, from the highest, with ? for one that isn't known.
fn known(text: Str, bits: Int, choices: Choices = Choices.nothing()) -> Text {
  KnownBits { sure, possible } = estimate(parse(text).expression, choices, WordSize { bits }).bits
  var digits = ""
  for at in reverse 0..40 {
    digits.push(
      if (sure >> at) & 1 == 1 { '1' } else if (possible >> at) & 1 == 1 { '?' } else { '0' }
    )
  }

  digits
}

test known {
  "x", 8                           => "00000000000000000000000000000000????????"
  "~x", 8                          => "11111111111111111111111111111111????????"
  "~(x ^ 0u)", 8                   => "00000000111111111111111111111111????????"
  "(x & 0xF0) ^ 0x11", 8           => "00000000000000000000000000000000????0001"
  "(x | 1) << 15 << 1", 16         => "???????????????????????10000000000000000"
  "x / 4 % 8", 16                  => "0000000000000000000000000000000000000???"
  "0xFF << 24 >> 8", 32            => "1111111111111111111111110000000000000000"
  "x & (0xFF << 24)", 32           => "00000000????????000000000000000000000000"
  "(x | 0L) << 8 & 0xFF << 24", 32 => "????????????????000000000000000000000000"
  "-7 / 2 + -7 % 4", 8             => "1111111111111111111111111111111111111010"
  "x + 1u", 8                      => "00000000????????????????????????????????"
}

test "bits that are chosen are known" {
  choices = Choices.nothing().and_bit(bit_at(0, 0), true).and_bit(bit_at(7, 0), false)
  expect known("x", 8, choices) == "000000000000000000000000000000000??????1"
}
