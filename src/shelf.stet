// Works out which versions of a product could be on sale, and which dates they have printed on
// them. A package's printed date is the day that it was made plus its shelf life, and it may be
// sold through that date.
import time { DayNumber }
import ./spans { Span, covers }

pub type ShelfLife = Int where 0 <= it <= 36_500  // In days.

// A period with no `made_through` is still going on. Periods may overlap, as when two plants change
// recipe on different days. `ingredients` is none if they're unknown.
pub data Period {
  made_from: DayNumber,
  made_through: DayNumber?,
  shelf_life: ShelfLife,
  ingredients: List<Text>?,
}

// Unless its first and last days are given, a product may have been made on any day.
pub data History {
  first_made: DayNumber?,
  last_made: DayNumber?,
  longest_shelf_life: ShelfLife,
  periods: List<Period>,
}

// The packages of one recipe that are still in date.
pub data Version { printed: Span, ingredients: List<Text>? }

// ## What could be on the shelf, a package at a time

pub spec fn is_during(period: Period, made: Int) -> Bool {
  period.made_from <= made and (if period.made_through is some(last) { made <= last } else { true })
}

// Whether a package of this period, with this printed date, could be on sale today.
pub spec fn period_sells(period: Period, today: Int, printed: Int) -> Bool {
  made = printed - period.shelf_life
  is_during(period, made) and made <= today <= printed
}

// Whether the product may have been made on this day, with no period to say from what.
pub spec fn is_unrecorded(history: History, made: Int) -> Bool {
  (if history.first_made is some(first) { first <= made } else { true })
    and (if history.last_made is some(last) { made <= last } else { true })
    and every period in history.periods { not is_during(period, made) }
}

// The same as `period_sells`, for such a day. Its shelf life is unknown too.
pub spec fn unrecorded_sells(history: History, today: Int, printed: Int) -> Bool {
  today <= printed
    and any made in printed - history.longest_shelf_life..today + 1 { is_unrecorded(history, made) }
}

// Whether a package with this date and these ingredients could be on sale today.
pub spec fn could_sell(
  history: History,
  today: Int,
  printed: Int,
  ingredients: List<Text>?,
) -> Bool {
  (ingredients is none and unrecorded_sells(history, today, printed))
    or any period in history.periods {
      period.ingredients == ingredients and period_sells(period, today, printed)
    }
}

// ## The same, a version at a time

// Returns the dates on the period's packages that could be on sale, which may be none.
pub fn Period.printed_dates(self, today: DayNumber) -> Span {
  claim every printed: Int { result.has(printed) == period_sells(self, today, printed) }

  made = @days_made(today)
  Span { first: max(made.first + @shelf_life, today), last: made.last + @shelf_life }
}

fn Period.days_made(self, today: DayNumber) -> Span {
  Span { first: @made_from, last: min(@made_through else today, today) }
}

// Returns the dates that could be on packages from days that no period covers, which may be none.
pub fn History.unrecorded_dates(self, today: DayNumber) -> Span {
  claim every printed: Int {
    result.has(printed) == unrecorded_sells(self, today, printed)
  }

  oldest_in_date = today - @longest_shelf_life
  recent = Span {
    first: max(@first_made else oldest_in_date, oldest_in_date),
    last: min(@last_made else today, today),
  }

  gaps = spans.without([recent], @periods.map(period => period.days_made(today)))
  latest = gaps.max_by(gap => gap.last) else return Span { first: today, last: today - 1 }
  prove covers(gaps, latest.last)
  prove is_unrecorded(self, latest.last)
  Span { first: today, last: latest.last + @longest_shelf_life }
}

pub fn History.versions_on_sale(self, today: DayNumber) -> List<Version> {
  claim every printed: Int, ingredients: List<Text>? {
    could_sell(self, today, printed, ingredients) == any version in result {
      version.printed.has(printed) and version.ingredients == ingredients
    }
  }

  claim every version in result { version.printed.first <= version.printed.last }

  var versions = @periods.map(period => {
    Version { printed: period.printed_dates(today), ingredients: period.ingredients }
  })

  versions.push(Version { printed: @unrecorded_dates(today), ingredients: none })
  versions.filter(version => version.printed.first <= version.printed.last)
}
