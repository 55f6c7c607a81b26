// Three packages of 500 g were ordered at $4, and two are missing.
const two_missing = Terms { pricing: :by_amount, size: 500, price: 400, missing: 2 }

fn replaced_by(take substitutes: List<Substitute>) -> Line {
  Line { ordered: 3, terms: two_missing, substitutes }
}

expect replaced_by([]).total() == 400
expect replaced_by([Substitute { quantity: 2, size: 500, price: 401 }]).total() == 1_200

test "the saving on a cheaper substitute doesn't go toward a dearer one" {
  line = replaced_by([
    Substitute { quantity: 1, size: 500, price: 100 },
    Substitute { quantity: 1, size: 500, price: 700 },
  ])
  expect bill([line, replaced_by([])]) == Bill { as_ordered: 2_400, to_pay: 1_300 }
}

test "a charge is rounded down, and stops rising at the missing amount" {
  charges = [1, 2, 499, 999, 1_000, 1_001].map(size => two_missing.charge(size, 5_000))
  expect charges == [0, 1, 399, 799, 800, 800]
}

test "what's charged above the missing packages' price is credited" {
  line = replaced_by([Substitute { quantity: 2, size: 750, price: 900 }])
  expect line.credit() == 400 and line.total() == 1_200
}

test "the largest sizes and prices are charged exactly" {
  terms = Terms { pricing: :by_amount, size: 1_000_000_000, price: 100_000_000, missing: 1_000 }
  expect terms.charge(999_999_999, 100_000_000) == 99_999_999
  expect Terms { ..terms, size: 1 }.charge(1_000_000_000, 100_000_000) == 100_000_000
}
