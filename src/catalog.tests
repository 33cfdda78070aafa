import ./model
import ./parser { parse }
import ./printer { print }

// Running an expression on these words gives its truth table.
const columns: [u64; 4] = [0xAAAA, 0xCCCC, 0xF0F0, 0xFF00]

fn shortest(text: Str) -> Text {
  parsed = parse(text, ["x", "y", "z"])
  table = Table(model.run(parsed.expression, columns, 16))
  print(Catalog.new([0, 1, 2]).expression(table), parsed.names)
}

test shortest {
  "~x & ~y"            => "~(x | y)"
  "(x | y) & ~(x & y)" => "x ^ y"
  "(x | y) ^ y"        => "x & ~y"
  "z & y & x"          => "x & y & z"
  "(x & y) | (x & z)"  => "x & (y | z)"
  "(x & y) | (~x & z)" => "(x & (y ^ z)) ^ z"
}

test "every table of four variables has an expression that gives it" {
  catalog = Catalog.new([0, 1, 2, 3])
  for table in 0..table_count {
    expect model.run(catalog.expression(Table(table)), columns, 16) == table
  }

  expect Set.of(catalog.base_tables).size == catalog.base_tables.size == table_count / 2 - 1
  expect catalog.base_tables.map(table => catalog.cost(table)).is_sorted()
}

test "a catalog has only its own variables" {
  expect Catalog.new([]).base_tables == []
  expect Catalog.new([2]).base_tables == [0xF0F0]
  expect Catalog.new([1, 3]).base_tables.size == 7
}
