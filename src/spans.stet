// Stretches of recorded time, in microseconds since the start of 1970.

const minute_size = 60_000_000
const day_size = 24 * 60 * minute_size

// The time from `from` up to, but not including, `until`.
pub data Span { from: Int, until: Int }

pub fn Span.overlap(self, other: Span) -> Int {
  max(min(@until, other.until) - max(@from, other.from), 0)
}

pub spec fn has_instant(spans: [Span], instant: Int) -> Bool {
  any span in spans { span.from <= instant < span.until }
}

// In order, with a gap between each and the next.
pub spec fn are_apart(spans: [Span]) -> Bool {
  every i in 1..spans.size { spans[i - 1].until < spans[i].from }
}

// Joins the spans that overlap or touch.
pub fn merged(spans: [Span]) -> List<Span> {
  claim every instant: Int { has_instant(result, instant) == has_instant(spans, instant) }
  claim are_apart(result)

  sorted = spans.sorted_by(span => span.from)
  var joined = List<Span>()
  for done, span in sorted {
    invariant every i in done..sorted.size {
      joined.is_empty() or joined[joined.size - 1].from <= sorted[i].from
    }

    invariant every instant: Int {
      has_instant(joined, instant) == has_instant(sorted[..done], instant)
    }

    if edit joined.last() is some(last) and span.from <= last.until {
      last.until = max(last.until, span.until)
    } else {
      joined.push(span)
    }
  }

  joined
}

// One of the spans has the whole of this minute.
pub spec fn has_minute(spans: [Span], minute: Int) -> Bool {
  any span in spans {
    span.from <= minute * minute_size and (minute + 1) * minute_size <= span.until
  }
}

// Says for each minute from `first` whether one of the spans has all of it.
pub fn whole_minutes(spans: [Span], first: Int, size: Size) -> List<Bool> {
  claim result.size == size
  claim every i in 0..size { result[i] == has_minute(spans, first + i) }

  var marks = List.filled(size, false)
  for span in spans {
    (from, until) = (span.from.ceil_div(minute_size), span.until.floor_div(minute_size))
    for minute in max(from, first)..min(until, first + size) { marks[minute - first] = true }
  }

  marks
}

// Cuts the spans at each midnight, and groups the parts by their day's number.
pub fn by_day(spans: [Span]) -> Map<Int, List<Span>> {
  var days = Map<Int, List<Span>>()
  for span in spans {
    for day in span.from.floor_div(day_size)..span.until.ceil_div(day_size) {
      from = max(span.from, day * day_size)
      until = min(span.until, (day + 1) * day_size)
      days.get_or_insert(day, []).push(Span { from, until })
    }
  }

  days
}
