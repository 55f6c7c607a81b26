// The store's own date. By UTC's, a store in America would overlook the packages that are on their
// last day, all through its evening.
import json { Json }
import settings
import time { Date }
import tzdata
import zone { Zone }
import ./spans { Span }

// There's no default, since a wrong zone would go unnoticed.
pub fn zone_from_settings() -> Zone {
  settings.parsed("STORE_TIME_ZONE", name => tzdata.load(name), "a zone such as America/Chicago")
    else fail settings.invalid("STORE_TIME_ZONE", "it isn't set")
}

pub fn today() -> Date { settings.Given<Zone>.get().to_local(Clock.now()).date }

// A span as a reply shows it. Both dates are included.
pub data DateRange { from: Date, through: Date }
pub DateRange is Json

pub fn date_range(span: Span) -> DateRange {
  DateRange { from: Date.from_day_number(span.first), through: Date.from_day_number(span.last) }
}
