// The days of a scene, which starts on day 0, 2027-03-01, just after 09:00 UTC.
import time

pub fn at(text: Str) -> Moment { time.parse(text) else panic("it's a time") }
pub fn midnight(days: Int) -> Moment { at("2027-03-01T00:00:00Z") + 24h * days }
pub fn noon() -> Moment { midnight(0) + 12h }
pub fn date_of(days: Int) -> Text { "{time.date(midnight(days))}" }

// These begin at 10:00 on day 0, as a scene's first schedule does.
pub const hours_through_day_20 = 14 + 20 * 24
