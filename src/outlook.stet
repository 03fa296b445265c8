// What an area's coverage is expected to be, once the buoys that aren't silent have new schedules.
import error
import json { Json }
import time { Timestamp }
import server/http { Request }
import server/verbs { Verbs }
import ./access { Scientist }
import ./fleet { Fleet }
import ./hours { DayHours, Window }
import ./priority_losses { PriorityLoss }
import ./settling
import ./state { State, database }
import ./visits

pub fn add_routes(edit router: http.Router<Text>) { router.read("GET /areas/:area/outlook", show) }

data Outlook is Json {
  from: Timestamp,
  planned_until: Timestamp,  // the end of the last service date of the area's recorders
  priority_hours_covered: Int,
  routine_hours_covered: Int,
  priority_hours_uncovered: Int,
  uncovered_priority: List<DayHours>,
  priorities: List<PriorityLoss>,
  is_settled: Bool,
}

fn outlook_for(state: State, area: Str, now: Moment) -> Outlook {
  settled = settling.settle(Fleet.of(state, now).rota)
  rota = settled.rota
  window = Window { start: rota.start, size: (visits.max_days_ahead + 1) * 24 }
  is_priority = state.priority_marks(area, window)
  is_covered = settled.covered(area, window.size)
  is_gap = List.filled_by(window.size, i => is_priority[i] and not is_covered[i])

  gap_hours = is_gap.count(on => on)
  priority_hours_covered = is_priority.count(on => on) - gap_hours
  listeners = rota.members.filter(member => member.areas.has(area))
  planned_hours = listeners.map(member => member.listens.size).max() else 0
  Outlook {
    from: Timestamp.of(hours.start_of(rota.start)),
    planned_until: Timestamp.of(hours.start_of(rota.start + planned_hours)),
    priority_hours_covered,
    routine_hours_covered: is_covered.count(on => on) - priority_hours_covered,
    priority_hours_uncovered: gap_hours,
    uncovered_priority: hours.by_day(rota.start, is_gap),
    priorities: priority_losses.in_area(state, area, rota.start, is_gap),
    is_settled: settled.is_final,
  }
}

fn show(_: Scientist, request: Request, area: Str) -> Outlook {
  now = Clock.now()
  database.read(request, state => {
    _ = error.found(state.areas.get(area))
    outlook_for(state, area, now)
  })
}
