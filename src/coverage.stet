// Reports of what has been recorded in an area.
import error
import format
import json { Json }
import time { Date }
import server/http { Request }
import server/verbs { Verbs }
import ./access { Scientist }
import ./hours { Hour, Window }
import ./priority
import ./spans { Span }
import ./state { State, database }

pub fn add_routes(edit router: http.Router<Text>) {
  router.read("GET /areas/:area/coverage", report)
}

data Tally is Json {
  minutes: Int,
  recorded_minutes: Int,
  priority_minutes: Int,
  recorded_priority_minutes: Int,
}

// `is_priority` has one item for each hour from `start`. The spans may be from several recorders.
fn tally(recorded: [Span], start: Hour, is_priority: [Bool]) -> Tally {
  // These count minutes, and not recordings, so that no minute can count twice.
  claim result.recorded_minutes
    == range_list(0, is_priority.size * 60).count(i => spans.has_minute(recorded, start * 60 + i))
  claim result.recorded_priority_minutes == range_list(0, is_priority.size * 60).count(i => {
    is_priority[i / 60] and spans.has_minute(recorded, start * 60 + i)
  })

  minutes = is_priority.size * 60
  is_recorded = spans.whole_minutes(recorded, start * 60, minutes)
  is_both = List.filled_by(minutes, i => is_priority[i / 60] and is_recorded[i])
  Tally {
    minutes,
    recorded_minutes: is_recorded.count(on => on),
    priority_minutes: is_priority.count(on => on) * 60,
    recorded_priority_minutes: is_both.count(on => on),
  }
}

data DayReport is Json { date: Date, tally: format.Flat<Tally> }
data Report is Json { total: Tally, days: List<DayReport> }

fn report_on(state: State, area: Str, window: Window) -> Report {
  is_priority = priority.mark(state.periods(area, window), window)
  recorders = state.recorders.all_with_key(it => it.area, area).keys()

  var days = List<DayReport>()
  for (day, part) in window.days() {
    recorded = recorders.flat_map(id => state.recorded_on(id, day))
    marks = is_priority[part.start - window.start..part.end() - window.start]
    days.push(DayReport {
      date: Date.from_day_number(day),
      tally: format.Flat(tally(recorded, part.start, marks)),
    })
  }

  total = Tally {
    minutes: days.sum(day => day.tally.value.minutes),
    recorded_minutes: days.sum(day => day.tally.value.recorded_minutes),
    priority_minutes: days.sum(day => day.tally.value.priority_minutes),
    recorded_priority_minutes: days.sum(day => day.tally.value.recorded_priority_minutes),
  }

  Report { total, days }
}

data Wanted is http.Query { from: Moment, until: Moment }

const max_report_hours = 400 * 24

fn report(_: Scientist, request: Request, area: Str, wanted: Wanted) -> Report {
  window = hours.requested(wanted.from, wanted.until)
  error.check(window.size <= max_report_hours, "a report covers at most 400 days")
  database.read(request, state => {
    _ = error.found(state.areas.get(area))
    report_on(state, area, window)
  })
}
