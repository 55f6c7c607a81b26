// Bags of 1,000 g are missing. Each substitution is a quantity and a size.
fn gap(missing: Missing, substitutions: [(Quantity, Amount)]) -> Gap {
  batches = substitutions.map(((quantity, size)) => Batch { quantity, size })
  Gap { size: 1_000, missing, batches }
}

test "packages of any size fit, up to the number that are missing" {
  expect gap(0, []).fits() and gap(2, [(2, 1_000_000_000)]).fits()
  expect not gap(0, [(1, 1)]).fits()
}

test "up to four packages fit for each missing one" {
  expect gap(2, [(5, 1), (3, 2)]).fits()
  expect not gap(2, [(5, 1), (4, 2)]).fits()
}

test "the smallest package is the one that mustn't be spare, wherever it comes" {
  expect gap(1, [(1, 999), (1, 1)]).fits() and gap(1, [(1, 1), (1, 999)]).fits()
  expect not gap(1, [(1, 1_000), (1, 1)]).fits() and not gap(1, [(1, 1), (1, 1_000)]).fits()
  expect gap(1, [(3, 499)]).fits() and not gap(1, [(3, 500)]).fits()
}
