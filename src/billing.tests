// Three packages were ordered at $4, and two are missing.
fn replaced_by(take substitutes: List<Substitute>) -> Line {
  Line { ordered: 3, price: 400, missing: 2, substitutes }
}

expect replaced_by([]).total() == 400
expect replaced_by([Substitute { quantity: 2, price: 401 }]).total() == 1_200

test "the saving on a cheaper substitute doesn't go toward a dearer one" {
  line =
    replaced_by([Substitute { quantity: 1, price: 100 }, Substitute { quantity: 1, price: 700 }])
  expect bill([line, replaced_by([])]) == Bill { as_ordered: 2_400, to_pay: 1_300 }
}
