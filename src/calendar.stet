// The store's own date. By UTC's, a store in America would overlook the packages that are on their
// last day, all through its evening.
import json { Json }
import settings
import time { Date }
import tzdata
import zone { Zone }
import ./spans { Span, covers }

// There's no default, since a wrong zone would go unnoticed.
pub fn zone_from_settings() -> Zone {
  settings.parsed("STORE_TIME_ZONE", name => tzdata.load(name), "a zone such as America/Chicago")
    else fail settings.invalid("STORE_TIME_ZONE", "it isn't set")
}

pub fn today() -> Date { settings.Given<Zone>.get().to_local(Clock.now()).date }

// A span as a reply shows it. Both dates are included.
pub data DateRange { from: Date, through: Date }
pub DateRange is Json

pub fn date_range(span: Span) -> DateRange {
  claim result.from.day_number() == span.first and result.through.day_number() == span.last

  DateRange { from: Date.from_day_number(span.first), through: Date.from_day_number(span.last) }
}

pub spec fn includes(ranges: [DateRange], day: Int) -> Bool {
  any range in ranges { range.from.day_number() <= day <= range.through.day_number() }
}

pub fn date_ranges(spans: [Span]) -> List<DateRange> {
  claim every day: Int { includes(result, day) == covers(spans, day) }

  spans.map(span => date_range(span))
}
