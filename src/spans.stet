// Runs of calendar days. A day is a number here, as `Date.day_number` gives it.

// The days from `first` to `last`, including both. It's empty if `last` is the earlier.
pub data Span { first: Int, last: Int }

pub fn Span.has(self, day: Int) -> Bool { @first <= day <= @last }

pub spec fn covers(spans: [Span], day: Int) -> Bool {
  any span in spans { span.first <= day <= span.last }
}

// Returns the days of `spans` that are in none of `holes`. No span of the result is empty, and if
// `spans` are in order and don't touch, the same goes for the result.
pub fn without(spans: [Span], holes: [Span]) -> List<Span> {
  claim every day: Int {
    covers(result, day) == (covers(spans, day) and not covers(holes, day))
  }

  claim every span in result { span.first <= span.last }

  var left = spans.filter(span => span.first <= span.last)
  for hole in holes {
    if hole.first <= hole.last { left = cut(left, hole) }
  }

  left
}

fn cut(spans: [Span], hole: Span) -> List<Span> {
  require every span in spans { span.first <= span.last }
  claim every day: Int {
    covers(result, day) == (covers(spans, day) and not hole.has(day))
  }

  claim every span in result { span.first <= span.last }

  var left = List<Span>()
  for span in spans {
    if span.first < hole.first {
      left.push(Span { first: span.first, last: min(span.last, hole.first - 1) })
    }

    if span.last > hole.last {
      left.push(Span { first: max(span.first, hole.last + 1), last: span.last })
    }
  }

  left
}

// Returns the same days, as the fewest spans and in order.
pub fn joined(spans: [Span]) -> List<Span> {
  claim every day: Int { covers(result, day) == covers(spans, day) }

  earliest = spans.min_by(span => span.first) else return []
  latest = spans.max_by(span => span.last) else return []
  whole = [Span { first: earliest.first, last: latest.last }]
  without(whole, without(whole, spans))
}
