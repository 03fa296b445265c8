// How much of each of a priority's events has been recorded, and how much isn't expected to be.
import error
import json { Json }
import time { Timestamp }
import server/http { Request }
import server/verbs { Verbs }
import ./access { Scientist }
import ./coverage { is_confirmed }
import ./fleet { Fleet }
import ./hours { Hour, Window }
import ./priority { Period }
import ./settling
import ./state { State, database }

pub fn add_routes(edit router: http.Router<Text>) {
  router.read("GET /areas/:area/priorities/:id/events", list)
}

data Event is Json {
  from: Timestamp,
  until: Timestamp,
  recorded_minutes: Int,
  is_recorded: Bool,
  uncovered_hours: Int,
}

// `is_covered` has one item for each hour from `start`, and no hour after those is covered.
fn uncovered_hours(run: Window, start: Hour, is_covered: [Bool]) -> Int {
  to_come = hours.between(max(run.start, start), run.end())
  List
    .filled_by(to_come.size, i => to_come.start + i)
    .count(hour => is_covered.get(hour - start) != true)
}

// The event is for these hours, and is shown as recorded just if every minute of them is confirmed.
spec fn Event.is_true_of(self, state: State, area: Str, run: Window) -> Bool {
  @from == Timestamp.of(hours.start_of(run.start))
    and @until == Timestamp.of(hours.start_of(run.end()))
    and @is_recorded == every minute in run.start * 60..(run.start + run.size) * 60 {
      is_confirmed(state, area, minute)
    }
}

fn events_of(state: State, area: Str, period: Period, now: Moment) -> List<Event> {
  claim result.size == period.runs(period.window()).size
  claim every k, run in period.runs(period.window()) { result[k].is_true_of(state, area, run) }

  window = period.window()
  confirmed = coverage.confirmed_minutes(state, area, window)
  settled = settling.settle(Fleet.of(state, now).rota)
  is_covered = settled.covered(area, settled.rota.size())
  var events = List<Event>()
  runs = period.runs(window)
  for done, run in runs {
    invariant events.size == done
    invariant every k in 0..done { events[k].is_true_of(state, area, runs[k]) }

    minutes = confirmed[(run.start - window.start) * 60..(run.end() - window.start) * 60]
    events.push(Event {
      from: Timestamp.of(hours.start_of(run.start)),
      until: Timestamp.of(hours.start_of(run.end())),
      recorded_minutes: minutes.count(on => on),
      is_recorded: not minutes.has(false),
      uncovered_hours: uncovered_hours(run, settled.rota.start, is_covered),
    })
  }

  events
}

data EventList is Json { events: List<Event> }

fn list(_: Scientist, request: Request, area: Str, id: Str) -> EventList {
  now = Clock.now()
  database.read(request, state => {
    row = error.found(state.priorities.get((area, id)))
    EventList { events: if row.keep_whole { events_of(state, area, row.period, now) } else { [] } }
  })
}
