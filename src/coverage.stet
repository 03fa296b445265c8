// Reports of what has been recorded in an area.
import error
import format
import json { Json }
import time { Date }
import server/http { Request }
import server/verbs { Verbs }
import ./access { Scientist }
import ./hours { Hour, Window }
import ./spans { Span }
import ./state { State, database }

pub fn add_routes(edit router: http.Router<Text>) {
  router.read("GET /areas/:area/coverage", report)
}

data Tally is Json {
  minutes: Int = 0,
  recorded_minutes: Int = 0,
  priority_minutes: Int = 0,
  recorded_priority_minutes: Int = 0,
}

// `is_priority` has one item for each hour from `start`. The spans may be from several recorders.
fn tally(recorded: [Span], start: Hour, is_priority: [Bool]) -> Tally {
  // These count minutes, and not recordings, so that no minute can count twice.
  claim result.recorded_minutes
    == range_list(0, is_priority.size * 60).count(i => spans.has_minute(recorded, start * 60 + i))
  claim result.recorded_priority_minutes == range_list(0, is_priority.size * 60).count(i => {
    is_priority[i / 60] and spans.has_minute(recorded, start * 60 + i)
  })

  minutes = is_priority.size * 60
  is_recorded = spans.whole_minutes(recorded, start * 60, minutes)
  is_both = List.filled_by(minutes, i => is_priority[i / 60] and is_recorded[i])
  Tally {
    minutes,
    recorded_minutes: is_recorded.count(on => on),
    priority_minutes: is_priority.count(on => on) * 60,
    recorded_priority_minutes: is_both.count(on => on),
  }
}

data DayReport is Json { date: Date, tally: format.Flat<Tally> }
data Report is Json { total: Tally, days: List<DayReport> }

// One of the area's recorders, moored or retired, has confirmed the whole of this minute.
pub spec fn is_confirmed(state: State, area: Str, minute: Int) -> Bool {
  opaque
  any id: Text {
    state.recorders.row(id) is some(recorder)
      and recorder.areas.has(area)
      and spans.has_minute(state.spans_on(id, minute.floor_div(24 * 60)), minute)
  }
}

// What a tally of the hours from `start` up to `end` has to say. This counts minutes, and not
// recordings, so that no minute can count twice.
spec fn is_true_of(counted: Tally, state: State, area: Str, start: Int, end: Int) -> Bool {
  minutes = range_list(start * 60, end * 60)
  counted.minutes == minutes.size
    and counted.recorded_minutes == minutes.count(minute => is_confirmed(state, area, minute))
    and counted.recorded_priority_minutes == minutes.count(minute => {
      state.is_priority(area, minute.floor_div(60)) and is_confirmed(state, area, minute)
    })
}

// All that the area's recorders have confirmed on this day.
fn recorded_in(state: State, area: Str, day: Int) -> List<Span> {
  claim every minute in day * 1440..(day + 1) * 1440 {
    spans.has_minute(result, minute) == is_confirmed(state, area, minute)
  }

  recorders = state.recorders.all_with_key(it => it.area, area).keys()
  prove every id: Text {
    recorders.has(id) == (state.recorders.row(id) is some(recorder) and recorder.areas.has(area))
  }

  var recorded = List<Span>()
  for done, id in recorders {
    invariant every minute in day * 1440..(day + 1) * 1440 {
      spans.has_minute(recorded, minute)
        == any k in 0..done { spans.has_minute(state.spans_on(recorders[k], day), minute) }
    }

    recorded.append(state.recorded_on(id, day))
  }

  recorded
}

// Says for each minute of the window whether a report would count it as recorded.
pub fn confirmed_minutes(state: State, area: Str, window: Window) -> List<Bool> {
  claim result.size == window.size * 60
  claim every i, is_marked in result {
    is_marked == is_confirmed(state, area, window.start * 60 + i)
  }

  var marks = List<Bool>()
  for done, (day, part) in window.days() {
    invariant window.start * 60 + marks.size
      == min(max((window.start.floor_div(24) + done) * 24, window.start), window.end()) * 60

    marks.append(
      spans.whole_minutes(recorded_in(state, area, day), part.start * 60, part.size * 60)
    )
  }

  marks
}

proof fn count_from(first: Int, size: Int, by_place: fn(Int) -> Bool, by_number: fn(Int) -> Bool) {
  require size >= 0, every i in 0..size { by_place(i) == by_number(first + i) }
  claim range_list(0, size).count(by_place) == range_list(first, first + size).count(by_number)
}

fn tally_day(state: State, area: Str, day: Int, start: Hour, is_priority: [Bool]) -> Tally {
  proved require day * 24 <= start and start + is_priority.size <= day * 24 + 24
  proved require every i, is_marked in is_priority {
    is_marked == state.is_priority(area, start + i)
  }

  claim is_true_of(result, state, area, start, start + is_priority.size)

  recorded = recorded_in(state, area, day)
  proof count_from(
    start * 60,
    is_priority.size * 60,
    i => spans.has_minute(recorded, start * 60 + i),
    minute => is_confirmed(state, area, minute),
  )

  proof count_from(
    start * 60,
    is_priority.size * 60,
    i => is_priority.get(i / 60) == true and spans.has_minute(recorded, start * 60 + i),
    minute => state.is_priority(area, minute.floor_div(60)) and is_confirmed(state, area, minute),
  )

  tally(recorded, start, is_priority)
}

fn Tally.add(edit self, other: Tally) {
  @minutes += other.minutes
  @recorded_minutes += other.recorded_minutes
  @priority_minutes += other.priority_minutes
  @recorded_priority_minutes += other.recorded_priority_minutes
}

fn report_on(state: State, area: Str, window: Window) -> Report {
  spec end = window.start + window.size
  claim is_true_of(result.total, state, area, window.start, end)
  claim result.days.size == end.ceil_div(24) - window.start.floor_div(24)
  claim every i, line in result.days { line.date.day_number() == window.start.floor_div(24) + i }
  claim every line in result.days {
    midnight = line.date.day_number() * 24
    is_true_of(line.tally.value, state, area, max(midnight, window.start), min(midnight + 24, end))
  }

  is_priority = state.priority_marks(area, window)
  prove every i, is_marked in is_priority { is_marked == state.is_priority(area, window.start + i) }
  var total = Tally {}, days = List<DayReport>()
  for done, (day, part) in window.days() {
    invariant is_true_of(
      total,
      state,
      area,
      window.start,
      min(max((window.start.floor_div(24) + done) * 24, window.start), end),
    )

    marks = is_priority[part.start - window.start..part.end() - window.start]
    counted = tally_day(state, area, day, part.start, marks)
    total.add(counted)
    date = Date.from_day_number(day)
    prove date.day_number() == day
    days.push(DayReport { date, tally: format.Flat(counted) })
  }

  Report { total, days }
}

data Wanted is http.Query { from: Moment, until: Moment }

const max_report_hours = 400 * 24

fn report(_: Scientist, request: Request, area: Str, wanted: Wanted) -> Report {
  window = hours.requested(wanted.from, wanted.until)
  error.check(window.size <= max_report_hours, "a report covers at most 400 days")
  database.read(request, state => {
    _ = error.found(state.areas.get(area))
    report_on(state, area, window)
  })
}
