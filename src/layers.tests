import ./parser { parse }

fn positions_of(text: Str) -> Text {
  size = WordSize { bits: 8 }
  form = without_shifts(Linear.of(parse(text).expression, size), size) else return "shifted"
  layers = split(form, size)
  layers.map(layer => layer.positions.to_radix(16)).join(" ")
}

test positions_of {
  "3 * (x ^ y) - 7"         => "ff"
  "(x & 0x0F) + (x & 0xF0)" => "ff"
  "(x & 0x3C) + y"          => "c3 3c"
  "(x & 0x0F) + (y & 0x3C)" => "3 c 30 c0"
  "(x & 0x0F) << 4"         => "ff"
  "(x & 0x03) << 4"         => "3 fc"
  "x << 4 | y"              => "shifted"
  "x ^ 0x0F"                => "f f0"
  "x ^ 0x80"                => "ff"
}

test "a position joins a layer that only differs in cases that can't happen there" {
  size = WordSize { bits: 8 }
  form = Linear.of(parse("a ^ (b & 0xF0)").expression, size)
  sources = [Source { variable: 0, shift: 0 }, Source { variable: 0, shift: 4 }]

  expect split(form, size).size == 2
  expect split(form, size, sources).map(layer => (layer.lowest, layer.sample)) == [(0, 4)]
}
