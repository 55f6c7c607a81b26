// Decides whether a product meets a shopper's restrictions, and with which printed dates.
import time { DayNumber }
import ./shelf {
  History, Period, could_sell, is_during, is_unrecorded, period_sells, unrecorded_sells,
}
import ./spans { Span, covers }

// Only `screen` makes one, which `lasting_through` can narrow. `safe_dates` are in order. With no
// date check, `screen`'s are simply the dates of all the packages that could be on sale.
pub type Clearance { pub readonly needs_date_check: Bool, pub readonly safe_dates: List<Span> }
  claim every span in @safe_dates { span.first <= span.last }

pub spec fn meets(ingredients: List<Text>?, avoided: Set<Text>) -> Bool {
  ingredients is some(names) and every name in names { not avoided.has(name) }
}

// Whether a package with this date could be on sale, and meet the restrictions.
pub spec fn might_suit(history: History, avoided: Set<Text>, today: Int, printed: Int) -> Bool {
  any period in history.periods {
    period_sells(period, today, printed) and meets(period.ingredients, avoided)
  }
}

// Whether one could be on sale, and not meet them. Two versions can share a date.
pub spec fn might_harm(history: History, avoided: Set<Text>, today: Int, printed: Int) -> Bool {
  unrecorded_sells(history, today, printed) or any period in history.periods {
    period_sells(period, today, printed) and not meets(period.ingredients, avoided)
  }
}

pub spec fn is_safe_date(history: History, avoided: Set<Text>, today: Int, printed: Int) -> Bool {
  might_suit(history, avoided, today, printed) and not might_harm(history, avoided, today, printed)
}

// Whether a package may go in the bag. If its date wasn't read, it could be any that's on sale.
pub spec fn may_use(history: History, avoided: Set<Text>, today: Int, printed: DayNumber?) -> Bool {
  if printed is some(day) {
    is_safe_date(history, avoided, today, day)
  } else {
    (any day: Int { might_suit(history, avoided, today, day) })
      and every day: Int { not might_harm(history, avoided, today, day) }
  }
}

// Whether a package that was accepted on `picked_on` could still be in date today. If its date
// wasn't read, it could have any that was safe then.
pub spec fn might_be_in_date(
  history: History,
  avoided: Set<Text>,
  picked_on: Int,
  printed: DayNumber?,
  today: Int,
) -> Bool {
  if printed is some(day) {
    today <= day
  } else {
    any day: Int {
      today <= day and is_safe_date(history, avoided, picked_on, day)
    }
  }
}

// Returns none if no printed date is safe, which includes a product with nothing in date.
pub fn screen(history: History, avoided: Set<Text>, today: DayNumber) -> Clearance? {
  claim every printed: Int {
    (result is some(clearance) and covers(clearance.safe_dates, printed))
      == (might_suit(history, avoided, today, printed)
        and not might_harm(history, avoided, today, printed))
  }

  claim if result is some(clearance) {
    clearance.needs_date_check == any printed: Int { might_harm(history, avoided, today, printed) }
  }

  claim if result is some(clearance) {
    any printed: Int { covers(clearance.safe_dates, printed) }
  }

  (passing, failing) = split_dates(history, avoided, today)
  safe_dates = spans.without(spans.joined(passing), failing)
  prove if failing.first() is some(span) { covers(failing, span.first) }
  prove if safe_dates.first() is some(span) { covers(safe_dates, span.first) }
  if safe_dates.is_empty() { return none }
  Clearance { needs_date_check: not failing.is_empty(), safe_dates }
}

// Returns the printed dates of the versions on sale that pass, and of those that fail.
fn split_dates(history: History, avoided: Set<Text>, today: DayNumber) -> (List<Span>, List<Span>) {
  claim every printed: Int {
    covers(result.0, printed) == might_suit(history, avoided, today, printed)
  }

  claim every printed: Int {
    covers(result.1, printed) == might_harm(history, avoided, today, printed)
  }

  claim every span in result.1 { span.first <= span.last }

  versions = history.versions_on_sale(today)
  var passing = List<Span>(), failing = List<Span>()
  for at, version in versions {
    invariant every printed: Int {
      covers(passing, printed) == any each in versions[..at] {
        each.printed.has(printed) and meets(each.ingredients, avoided)
      }
    }

    invariant every printed: Int {
      covers(failing, printed) == any each in versions[..at] {
        each.printed.has(printed) and not meets(each.ingredients, avoided)
      }
    }

    if passes(version.ingredients, avoided) {
      passing.push(version.printed)
    } else {
      failing.push(version.printed)
    }
  }

  prove every printed: Int {
    if unrecorded_sells(history, today, printed) { could_sell(history, today, printed, none) }
  }

  (passing, failing)
}

fn passes(ingredients: List<Text>?, avoided: Set<Text>) -> Bool {
  claim result == meets(ingredients, avoided)

  ingredients is some(names) and not names.any(name => avoided.has(name))
}

// Whether the picker may use a package. `printed` is none if they haven't read its date.
pub fn Clearance.accepts(self, printed: DayNumber?) -> Bool {
  claim result
    == if printed is some(day) { covers(@safe_dates, day) } else { not @needs_date_check }

  day = printed else return not @needs_date_check
  @safe_dates.any(span => span.has(day))
}

// Leaves out the safe dates before `day`, and returns none if that's all of them. An unsuitable
// package with an earlier date is still on the shelf, so it still calls for a date check.
pub fn Clearance.lasting_through(self, day: Int) -> Clearance? {
  claim every printed: Int {
    (result is some(left) and covers(left.safe_dates, printed))
      == (covers(@safe_dates, printed) and printed >= day)
  }

  claim if result is some(left) {
    left.needs_date_check == @needs_date_check
      and any printed: Int { covers(left.safe_dates, printed) }
  }

  safe_dates = spans.without(@safe_dates, [Span { first: Int.min_value(), last: day - 1 }])
  prove if safe_dates.first() is some(span) { covers(safe_dates, span.first) }
  if safe_dates.is_empty() { return none }
  Clearance { needs_date_check: @needs_date_check, safe_dates }
}

// Whether a package that this accepted is known to have a date before `limit`. If its date
// wasn't read, it could have any of the safe ones.
pub fn Clearance.expires_before(self, printed: DayNumber?, limit: Int) -> Bool {
  claim if printed is none {
    result == every day: Int {
      if covers(@safe_dates, day) { day < limit }
    }
  }

  prove every span in @safe_dates { covers(@safe_dates, span.last) }
  if printed is some(day) { day < limit } else { @safe_dates.all(span => span.last < limit) }
}

// ## The harm, from the side of a package that's really on the shelf

// It has known ingredients, and none that the shopper avoids, whether or not its date was read.
pub proof fn an_accepted_package_is_harmless(
  history: History,
  avoided: Set<Text>,
  today: DayNumber,
  period: Period,
  made: Int,
  printed: DayNumber,
) {
  require history.periods.has(period), is_during(period, made)
  require made <= today <= printed, printed == made + period.shelf_life
  claim if screen(history, avoided, today) is some(clearance)
      and (clearance.accepts(none) or clearance.accepts(printed)) {
    period.ingredients is some(names) and every name in names { not avoided.has(name) }
  }

  prove period_sells(period, today, printed)
}

pub proof fn an_unrecorded_package_is_never_accepted(
  history: History,
  avoided: Set<Text>,
  today: DayNumber,
  made: Int,
  printed: DayNumber,
) {
  require is_unrecorded(history, made)
  require made <= today <= printed <= made + history.longest_shelf_life
  claim if screen(history, avoided, today) is some(clearance) {
    not clearance.accepts(none) and not clearance.accepts(printed)
  }

  prove might_harm(history, avoided, today, printed)
}

pub proof fn a_past_date_is_never_accepted(
  history: History,
  avoided: Set<Text>,
  today: DayNumber,
  printed: DayNumber,
) {
  require printed < today
  claim if screen(history, avoided, today) is some(clearance) { not clearance.accepts(printed) }
}

// Good food isn't thrown out, whether or not its date was read.
pub proof fn a_package_in_date_is_never_called_expired(
  history: History,
  avoided: Set<Text>,
  picked_on: DayNumber,
  period: Period,
  made: Int,
  printed: DayNumber,
  today: DayNumber,
) {
  require history.periods.has(period), is_during(period, made)
  require made <= picked_on <= today <= printed, printed == made + period.shelf_life
  claim if screen(history, avoided, picked_on) is some(clearance) {
    not clearance.expires_before(printed, today)
      and if clearance.accepts(none) { not clearance.expires_before(none, today) }
  }

  prove period_sells(period, picked_on, printed)
}

// An order that asks for no days left loses no date, and is refused nothing as too soon.
pub proof fn asking_for_no_days_changes_nothing(
  history: History,
  avoided: Set<Text>,
  today: DayNumber,
  printed: DayNumber?,
) {
  claim if screen(history, avoided, today) is some(clearance) {
    clearance.lasting_through(today) is some(left)
      and left.needs_date_check == clearance.needs_date_check
      and every day: Int {
        covers(left.safe_dates, day) == covers(clearance.safe_dates, day)
      }
  }

  claim if screen(history, avoided, today) is some(clearance) and clearance.accepts(printed) {
    not clearance.expires_before(printed, today)
  }
}
