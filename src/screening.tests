import ./shelf { ShelfLife }

const today: DayNumber = 100

// A recipe is its ingredients with spaces between them, or "?" if they're unknown.
fn period(from: DayNumber, through: DayNumber?, shelf_life: ShelfLife, recipe: Str) -> Period {
  ingredients: List<Text>? = if recipe == "?" {
    none
  } else {
    recipe.words().map(word => copy word)
  }

  Period { made_from: from, made_through: through, shelf_life, ingredients }
}

fn advice(take periods: List<Period>, avoided: [Text] = ["milk"]) -> Text {
  history = History { first_made: none, last_made: none, longest_shelf_life: 30, periods }
  clearance = screen(history, Set.of(avoided), today) else return "not offered"
  if not clearance.needs_date_check { return "any package" }
  clearance.safe_dates.map(span => "{span.first} to {span.last}").join(", ")
}

test "a date check is needed until the last old package is out of date" {
  expect advice([period(0, 70, 30, "oats milk"), period(71, none, 30, "oats")]) == "101 to 130"
  expect advice([period(0, 69, 30, "oats milk"), period(70, none, 30, "oats")]) == "any package"
}

test "versions that differ only in what the shopper doesn't avoid need no check" {
  expect advice([period(0, 80, 30, "oats salt"), period(81, none, 30, "oats")]) == "any package"
}

test "the old version may be the safe one, or those on both sides of a bad one" {
  expect advice([period(0, 80, 30, "oats"), period(81, none, 30, "milk")]) == "100 to 110"
  expect advice([
    period(91, none, 30, "oats"),
    period(81, 90, 30, "milk"),
    period(0, 80, 30, "rye"),
  ]) == "100 to 110, 121 to 130"
}

test "a date that two versions share is safe only if both are" {
  expect advice([period(0, 80, 30, "milk"), period(81, none, 20, "oats")]) == "111 to 120"
  expect advice([period(0, 90, 30, "milk"), period(91, none, 20, "oats")]) == "not offered"
  expect advice([period(0, none, 30, "milk"), period(81, none, 30, "oats")]) == "not offered"
}

test "unknown ingredients never pass, even for a shopper who avoids nothing" {
  expect advice([period(0, none, 30, "?")], []) == "not offered"
  expect advice([period(0, 80, 30, "?"), period(81, none, 30, "oats")], []) == "111 to 130"
  expect advice([period(81, none, 30, "oats")], []) == "111 to 130"
  expect advice([], []) == "not offered"
}

test "a product with nothing in date isn't offered" {
  history = History {
    first_made: 0,
    last_made: 69,
    longest_shelf_life: 30,
    periods: [period(0, 69, 30, "oats")],
  }

  expect screen(history, Set(), today) is none
}

// ## A slow model, which makes every package and then looks at each

type NearToday = Int where 88 <= it <= 103
type ShortLife = Int where 0 <= it <= 8
type Recipe = plain | with_milk | unknown
data Run { from: NearToday, through: NearToday?, life: ShortLife, recipe: Recipe }
data Package { printed: Int, is_fine: Bool }

fn packages(runs: [Run], first_made: Int, last_made: Int, longest: Int) -> List<Package> {
  var all = List<Package>()
  for made in 80..=today {
    going = runs.filter(run => run.from <= made <= (run.through else made))
    for run in going {
      all.push(Package { printed: made + run.life, is_fine: run.recipe == :plain })
    }

    if going.is_empty() and first_made <= made <= last_made {
      for life in 0..=longest { all.push(Package { printed: made + life, is_fine: false }) }
    }
  }

  all.filter(package => package.printed >= today)
}

test "screening agrees with looking at every package" (
  runs: List<Run>,
  first_made: NearToday?,
  last_made: NearToday?,
  longest: ShortLife,
) {
  periods = runs.map(run => {
    recipe = match run.recipe {
      :plain => "oats"
      :with_milk => "oats milk"
      :unknown => "?"
    }

    period(run.from, run.through, run.life, recipe)
  })

  history = History { first_made, last_made, longest_shelf_life: longest, periods }
  clearance = screen(history, Set.of(["milk"]), today)
  on_shelf = packages(runs, first_made else 0, last_made else today, longest)

  are_fine = (not on_shelf.is_empty()) and on_shelf.all(package => package.is_fine)
  expect (clearance is some(found) and found.accepts(none)) == are_fine
  for printed in 90..=115 {
    dated = on_shelf.filter(package => package.printed == printed)
    is_safe = (not dated.is_empty()) and dated.all(package => package.is_fine)
    expect (clearance is some(found) and found.accepts(printed)) == is_safe
  }
}
