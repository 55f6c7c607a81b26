// Bags of 1,000 g are missing.
fn gap(missing: Missing, batches: [Batch]) -> Gap { Gap { size: 1_000, missing, batches } }

fn batch(quantity: Quantity, size: Amount) -> Batch { Batch { quantity, size } }

test "packages of any size fit, up to the number that are missing" {
  expect gap(0, []).fits() and gap(2, [batch(2, 1_000_000_000)]).fits()
  expect not gap(0, [batch(1, 1)]).fits()
}

test "up to four packages fit for each missing one" {
  expect gap(2, [batch(5, 1), batch(3, 2)]).fits()
  expect not gap(2, [batch(5, 1), batch(4, 2)]).fits()
}

test "the smallest package is the one that mustn't be spare, wherever it comes" {
  expect gap(1, [batch(1, 999), batch(1, 1)]).fits() and gap(1, [batch(1, 1), batch(1, 999)]).fits()
  expect not gap(1, [batch(1, 1_000), batch(1, 1)]).fits()
    and not gap(1, [batch(1, 1), batch(1, 1_000)]).fits()
  expect gap(1, [batch(3, 499)]).fits() and not gap(1, [batch(3, 500)]).fits()
}

test "the quantity to take is the nearest that fits, and the greater on a tie" {
  sizes: List<Amount> = [1, 399, 400, 401, 666, 667, 1_000_000_000]
  expect sizes.map(size => gap(1, []).best_quantity(size)) == [4, 3, 3, 2, 2, 1, 1]
}

test "nothing is to be taken if the item isn't short, even where another package would fit" {
  expect gap(2, [batch(1, 2_000)]).has_room_for(batch(1, 5))
  expect gap(2, [batch(1, 2_000)]).best_quantity(5) == 0
}

test "nothing is to be taken if it would be a fifth package, or make another spare" {
  expect gap(1, [batch(4, 10)]).best_quantity(960) == 0
  expect gap(1, [batch(1, 10)]).best_quantity(1_000) == 0
    and gap(1, [batch(1, 10)]).best_quantity(999) == 1
}

test "the quantity to take is no more than one substitution can record" {
  expect gap(1_000, []).best_quantity(250) == 1_000
}
