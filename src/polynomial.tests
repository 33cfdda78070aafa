// A multiple of the product of the bits that are set in `members`.
type Product { factor: i8, members: u8 }

fn polynomial_of(products: [Product]) -> Polynomial {
  var sum = Polynomial.of(0)
  for product in products {
    var single = Polynomial.of(1)
    for bit in 0..8 {
      if (product.members >> bit) & 1 == 1 { single = joined(bit, Polynomial.of(0), single) }
    }

    sum.add(:small(product.factor), single)
  }

  sum
}

type Scale = Int where 0 <= it <= 4

test "finds the least inputs that trying them in order does" (
  products: List<Product>,
  scale: Scale,
) {
  expected = List.filled_by(256, ones => ones).first_where(ones => {
    present = products.filter(product => Int(product.members) & ones == product.members)
    present.sum(product => Int(product.factor)) * (1 << scale) % 16 != 0
  })

  found = polynomial_of(products).least_nonzero(scale, WordSize { bits: 4 })
  expect found.map(ones => ones.sum(bit => 1 << bit)) == expected
}

test "a polynomial less itself has no bits left" (products: List<Product>) {
  var polynomial = polynomial_of(products)
  polynomial.add(:small(-1), polynomial_of(products))
  expect polynomial == Polynomial.of(0)
}
