// Stretches of recorded time, in microseconds since the start of 1970.

const minute_size = 60_000_000
const day_size = 24 * 60 * minute_size

// The time from `from` up to, but not including, `until`.
pub data Span { from: Int, until: Int }

pub fn Span.overlap(self, other: Span) -> Int {
  max(min(@until, other.until) - max(@from, other.from), 0)
}

pub spec fn has_instant(spans: [Span], instant: Int) -> Bool {
  any span in spans { span.from <= instant < span.until }
}

// In order, with a gap between any two.
pub spec fn are_apart(spans: [Span]) -> Bool {
  every j in 0..spans.size {
    every i in 0..j { spans[i].until < spans[j].from }
  }
}

// Joins the spans that overlap or touch.
pub fn merged(spans: [Span]) -> List<Span> {
  claim every instant: Int { has_instant(result, instant) == has_instant(spans, instant) }
  claim are_apart(result)

  sorted = spans.sorted_by(span => span.from)
  var joined = List<Span>()
  for done, span in sorted {
    invariant every i in done..sorted.size {
      joined.is_empty() or joined[joined.size - 1].from <= sorted[i].from
    }

    invariant every instant: Int {
      has_instant(joined, instant) == has_instant(sorted[..done], instant)
    }

    if edit joined.last() is some(last) and span.from <= last.until {
      last.until = max(last.until, span.until)
    } else {
      joined.push(span)
    }
  }

  joined
}

// One of the spans has the whole of this minute.
pub spec fn has_minute(spans: [Span], minute: Int) -> Bool {
  any span in spans {
    span.from <= minute * minute_size and (minute + 1) * minute_size <= span.until
  }
}

// A recorder's spans are kept apart, so its minute counts just if it recorded every instant of it.
pub proof fn minute_is_its_instants(spans: [Span], minute: Int) {
  require are_apart(spans)
  claim has_minute(spans, minute)
    == every instant in minute * minute_size..(minute + 1) * minute_size {
      has_instant(spans, instant)
    }

  first = minute * minute_size
  if spans.first_where(span => span.from <= first < span.until) is some(span) {
    prove not has_instant(spans, span.until)
  }
}

// Says for each minute from `first` whether one of the spans has all of it.
pub fn whole_minutes(spans: [Span], first: Int, size: Size) -> List<Bool> {
  claim result.size == size
  claim every i in 0..size { result[i] == has_minute(spans, first + i) }

  var marks = List.filled(size, false)
  for span in spans {
    (from, until) = (span.from.ceil_div(minute_size), span.until.floor_div(minute_size))
    for minute in max(from, first)..min(until, first + size) { marks[minute - first] = true }
  }

  marks
}

pub spec fn is_in_day(instant: Int, day: Int) -> Bool {
  day * day_size <= instant < (day + 1) * day_size
}

// Cuts the spans at each midnight, and groups the parts by their day's number.
pub fn by_day(spans: [Span]) -> Map<Int, List<Span>> {
  // Each instant ends up under its own day, and no other.
  claim every day: Int {
    every instant: Int {
      (result.get(day) is some(parts) and has_instant(parts, instant))
        == (has_instant(spans, instant) and is_in_day(instant, day))
    }
  }

  var days = Map<Int, List<Span>>()
  for done, span in spans {
    invariant every other: Int {
      every instant: Int {
        (days.get(other) is some(parts) and has_instant(parts, instant))
          == (has_instant(spans[..done], instant) and is_in_day(instant, other))
      }
    }

    for day in span.from.floor_div(day_size)..span.until.ceil_div(day_size) {
      invariant every other: Int {
        every instant: Int {
          (days.get(other) is some(parts) and has_instant(parts, instant))
            == (is_in_day(instant, other)
              and (has_instant(spans[..done], instant)
                or (other < day and span.from <= instant < span.until)))
        }
      }

      from = max(span.from, day * day_size)
      until = min(span.until, (day + 1) * day_size)
      days.get_or_insert(day, []).push(Span { from, until })
    }
  }

  days
}
