// What a delay of the boat costs.
import json { Json }
import time { Date }
import ./fleet { Fleet }
import ./hours { DayHours, Window }
import ./priority
import ./settling
import ./state { State }
import ./supply { Forecast }

pub data AreaLoss is Json {
  area: Text,
  priority_hours: Int,
  routine_hours: Int,
  priority: List<DayHours>,
  routine: List<DayHours>,
}

// A recorder whose schedule changes, with how much it's expected to listen from now on.
pub data Rescheduled is Json {
  recorder: Text,
  hours_before: Int,
  hours_after: Int,
  is_silent: Bool,
  forecast: Forecast,
}

// Unless it `is_settled`, the forecast of the new schedules was cut short, and more may be lost.
pub data Losses { areas: List<AreaLoss>, recorders: List<Rescheduled>, is_settled: Bool = false }

// The facts about one hour in one area. `is_in_wait` means that one of the area's recorders would
// have been serviced by then, and now won't be.
data Prospect { is_priority: Bool, was_covered: Bool, is_covered: Bool, is_in_wait: Bool }

// Priority hours in the wait had no schedule yet, but the team was counting on fresh batteries.
fn Prospect.is_lost(self) -> Bool {
  not @is_covered and (@was_covered or (@is_priority and @is_in_wait))
}

// Returns which hours are lost, of the priority ones and of the routine ones.
fn lost_hours(prospects: [Prospect]) -> (List<Bool>, List<Bool>) {
  claim result.0.size == prospects.size and result.1.size == prospects.size

  // Nothing that stops being covered is left out, and nothing that's listed is covered.
  claim every i, hour in prospects {
    (if hour.was_covered and not hour.is_covered { result.0[i] or result.1[i] })
      and (if hour.is_covered { not result.0[i] and not result.1[i] })
  }

  // A priority hour in the wait is either covered or listed, and never listed as routine.
  claim every i, hour in prospects {
    if hour.is_priority {
      not result.1[i] and (hour.is_covered or result.0[i] or not hour.is_in_wait)
    }
  }

  (
    prospects.map(hour => hour.is_lost() and hour.is_priority),
    prospects.map(hour => hour.is_lost() and not hour.is_priority),
  )
}

// Compares the rota that's expected now with the one that's expected if the visit has this date.
pub fn of_delay(state: State, visit_id: Str, date: Date, now: Moment) -> Losses {
  var visit = state.visits.get(visit_id) else panic("the caller has found the visit")
  wait = hours.between(hours.end_of(visit.date), hours.end_of(date))
  visit.date = date
  var delayed = copy state

  // allow(lost-edit): This copy is only planned from. The caller saves the delay.
  delayed.visits.put(visit_id, visit)

  Fleet { ids, rota } = Fleet.of(state, now)
  before = settling.settle(rota)
  after = settling.settle(Fleet.of(delayed, now).rota)
  window = hours.between(rota.start, max(rota.start + after.rota.size(), wait.end()))
  waiting = state.moored_recorders().filter(((_, recorder)) => recorder.visit == visit_id)

  var areas = List<AreaLoss>()
  for area in state.areas.all().keys() {
    is_priority = priority.mark(state.periods(area, window), window)
    was_covered = before.covered(area, window.size)
    is_covered = after.covered(area, window.size)
    is_waiting = waiting.any(((_, recorder)) => recorder.areas.has(area))
    (lost_priority, lost_routine) = lost_hours(List.filled_by(window.size, i => Prospect {
      is_priority: is_priority[i],
      was_covered: was_covered[i],
      is_covered: is_covered[i],
      is_in_wait: is_waiting and wait.start <= window.start + i < wait.end(),
    }))

    if not (lost_priority.has(true) or lost_routine.has(true)) { continue }
    areas.push(AreaLoss {
      area,
      priority_hours: lost_priority.count(on => on),
      routine_hours: lost_routine.count(on => on),
      priority: hours.by_day(window.start, lost_priority),
      routine: hours.by_day(window.start, lost_routine),
    })
  }

  var recorders = List<Rescheduled>()
  for index, member in after.rota.members {
    if member.listens == before.rota.members[index].listens { continue }
    recorders.push(Rescheduled {
      recorder: ids[index],
      hours_before: before.rota.members[index].listens.count(on => on),
      hours_after: member.listens.count(on => on),
      is_silent: member.is_silent,
      forecast: member.forecast(),
    })
  }

  Losses { areas, recorders, is_settled: after.is_final }
}
