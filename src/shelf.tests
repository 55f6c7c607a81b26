const today: DayNumber = 100

fn period(from: DayNumber, through: DayNumber?, shelf_life: ShelfLife) -> Period {
  Period { made_from: from, made_through: through, shelf_life, ingredients: some(["oats"]) }
}

fn history_of(take periods: List<Period>) -> History {
  History { first_made: none, last_made: none, longest_shelf_life: 30, periods }
}

// Each version's first and last printed dates, and whether its ingredients are known.
fn on_sale(history: History) -> List<(Int, Int, Bool)> {
  history.versions_on_sale(today).map(version => {
    (version.printed.first, version.printed.last, version.ingredients is not none)
  })
}

test "old and new packages share the shelf until the last old one is out of date" {
  expect on_sale(history_of([period(0, 70, 30), period(71, none, 30)]))
    == [(100, 100, true), (101, 130, true)]
  expect on_sale(history_of([period(0, 69, 30), period(70, none, 30)])) == [(100, 130, true)]
}

test "a version isn't on sale before its first day" {
  expect on_sale(history_of([period(0, 100, 30), period(101, none, 30)])) == [(100, 130, true)]
}

test "a day that no period covers is a version with unknown ingredients" {
  expect on_sale(history_of([])) == [(100, 130, false)]
  expect on_sale(history_of([period(0, 79, 10), period(81, none, 10)]))
    == [(100, 110, true), (100, 110, false)]
  expect on_sale(history_of([period(71, none, 30)])) == [(101, 130, true), (100, 100, false)]
  expect on_sale(history_of([period(0, 99, 30)])) == [(100, 129, true), (100, 130, false)]
}

test "nothing was made before a product's first day or after its last" {
  limited = History { ..history_of([period(90, 95, 30)]), first_made: 90, last_made: 95 }
  expect on_sale(limited) == [(120, 125, true)]
}
