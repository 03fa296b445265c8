// What a delay of the boat costs.
import json { Json }
import time { Date }
import ./fleet { Fleet }
import ./hours { DayHours, Window }
import ./priority_losses { PriorityLoss }
import ./rota { Rota }
import ./settling { Settled }
import ./state { Priority, Recorder, State, Status, Visit }
import ./supply { Forecast }

pub data AreaLoss is Json {
  area: Text,
  priority_hours: Int,
  routine_hours: Int,
  priority: List<DayHours>,
  routine: List<DayHours>,
  priorities: List<PriorityLoss> = [],
}

// A recorder whose schedule changes, or that's waiting for the visit and is silent or written off.
// The hours are how much it's expected to listen from now on.
pub data Rescheduled is Json {
  recorder: Text,
  hours_before: Int,
  hours_after: Int,
  is_silent: Bool,
  is_written_off: Bool = false,
  forecast: Forecast,
}

// Unless it `is_settled`, the forecast was cut short or was out of date, and more may be lost.
pub data Losses { areas: List<AreaLoss>, recorders: List<Rescheduled>, is_settled: Bool = false }

// The facts about one hour in one area. `is_in_wait` means that one of the area's recorders would
// have been serviced by then, and now won't be.
data Prospect { is_priority: Bool, was_covered: Bool, is_covered: Bool, is_in_wait: Bool }

// Priority hours in the wait had no schedule yet, but the team was counting on fresh batteries.
fn Prospect.is_lost(self) -> Bool {
  not @is_covered and (@was_covered or (@is_priority and @is_in_wait))
}

// Returns which hours are lost, of the priority ones and of the routine ones.
fn lost_hours(prospects: [Prospect]) -> (List<Bool>, List<Bool>) {
  claim result.0.size == prospects.size and result.1.size == prospects.size

  // Nothing that stops being covered is left out, and nothing that's listed is covered.
  claim every i, hour in prospects {
    (if hour.was_covered and not hour.is_covered { result.0[i] or result.1[i] })
      and (if hour.is_covered { not result.0[i] and not result.1[i] })
  }

  // A priority hour in the wait is either covered or listed, and never listed as routine.
  claim every i, hour in prospects {
    if hour.is_priority {
      not result.1[i] and (hour.is_covered or result.0[i] or not hour.is_in_wait)
    }
  }

  (
    prospects.map(hour => hour.is_lost() and hour.is_priority),
    prospects.map(hour => hour.is_lost() and not hour.is_priority),
  )
}

// The schedules that are running, and where they'd end up without the delay and with it.
data Futures { running: Rota, before: Settled, after: Settled }

// The team was counting on this hour: a running schedule has it, or the outlook does.
spec fn Futures.was_expected(self, area: Str, hour: Int) -> Bool {
  @running.is_scheduled(area, hour) or @before.keeps_covered(area, hour)
}

spec fn AreaLoss.lists(self, hour: Int) -> Bool {
  hours.is_listed(@priority, hour) or hours.is_listed(@routine, hour)
}

spec fn Futures.are_uncovered(self, loss: AreaLoss) -> Bool {
  every hour: Int {
    if loss.lists(hour) { not @after.keeps_covered(loss.area, hour - @running.start) }
  }
}

// `is_priority` has one item for each hour from the rota's start. `wait` is from the old date to
// the new, or empty if none of the area's recorders is waiting for this visit.
fn Futures.loss_in(self, state: State, area: Str, is_priority: [Bool], wait: Window) -> AreaLoss? {
  claim if result is some(loss) { loss.area == area }
  claim every i in 0..is_priority.size {
    if @was_expected(area, i) and not @after.keeps_covered(area, i) {
      result is some(loss) and loss.lists(@running.start + i)
    }
  }

  claim if result is some(loss) { @are_uncovered(loss) }

  // A priority hour in the wait is either covered or listed as a priority.
  claim every i in 0..is_priority.size {
    if is_priority[i] and wait.start <= @running.start + i < wait.start + wait.size {
      @after.keeps_covered(area, i)
        or (result is some(loss) and hours.is_listed(loss.priority, @running.start + i))
    }
  }

  // Each hour is under its own kind, and a routine one is only listed if it was counted on.
  claim every i in 0..is_priority.size {
    if result is some(loss) {
      (if hours.is_listed(loss.priority, @running.start + i) { is_priority[i] })
        and (if hours.is_listed(loss.routine, @running.start + i) {
          not is_priority[i] and @was_expected(area, i)
        })
    }
  }

  (start, size) = (@running.start, is_priority.size)
  is_running = @running.scheduled(area, size)
  was_covered = @before.covered(area, size)
  is_covered = @after.covered(area, size)
  (lost_priority, lost_routine) = lost_hours(List.filled_by(size, i => Prospect {
    is_priority: is_priority[i],
    was_covered: is_running[i] or was_covered[i],
    is_covered: is_covered[i],
    is_in_wait: wait.start <= start + i < wait.end(),
  }))

  if not (lost_priority.has(true) or lost_routine.has(true)) { return none }
  AreaLoss {
    area,
    priority_hours: lost_priority.count(on => on),
    routine_hours: lost_routine.count(on => on),
    priority: hours.by_day(start, lost_priority),
    routine: hours.by_day(start, lost_routine),
    priorities: priority_losses.in_area(state, area, start, lost_priority),
  }
}

fn Futures.losses(self, state: State, visit_id: Str, wait: Window) -> List<AreaLoss> {
  // In every area, and however far ahead, an hour that was counted on is kept or listed.
  claim every area: Text {
    every i in 0..max(@running.size(), @before.rota.size()) {
      if state.areas.row(area) is not none and @was_expected(area, i) {
        @after.keeps_covered(area, i)
          or any loss in result { loss.area == area and loss.lists(@running.start + i) }
      }
    }
  }

  // Nothing that stays covered is listed.
  claim every loss in result { @are_uncovered(loss) }

  end = @running.start + max(@running.size(), @before.rota.size())
  window = hours.between(@running.start, max(end, wait.end()))
  waiting = state.moored_recorders().filter(((_, recorder)) => recorder.visit == visit_id)

  var losses = List<AreaLoss>()
  areas = state.areas.all().keys()
  for done, area in areas {
    invariant every k in 0..done {
      every i in 0..end - @running.start {
        if @was_expected(areas[k], i) and not @after.keeps_covered(areas[k], i) {
          any loss in losses { loss.area == areas[k] and loss.lists(@running.start + i) }
        }
      }
    }

    is_priority = state.priority_marks(area, window)
    is_waiting = waiting.any(((_, recorder)) => recorder.areas.has(area))
    own_wait = if is_waiting { wait } else { Window { ..wait, size: 0 } }
    if @loss_in(state, area, is_priority, own_wait) is some(loss) { losses.push(loss) }
  }

  losses
}

// The rows that a list is worked out from. It's out of date if any of them has changed.
pub data Basis {
  areas: List<Text>,
  priorities: List<((Text, Text), Priority)>,
  visits: List<(Text, Visit)>,
  recorders: List<(Text, Recorder, Status?)>,
}

pub fn Basis.of(state: State) -> Basis {
  Basis {
    areas: state.areas.all().keys(),
    priorities: state.priorities.all().to_list(),
    visits: state.visits.all().to_list(),
    recorders: state.moored_recorders()
      .map(((id, recorder)) => (id, recorder, state.statuses.get(id))),
  }
}

// Compares the coverage that's expected now with what's expected if the visit has this date.
pub fn of_delay(state: State, visit_id: Str, date: Date, now: Moment) -> Losses {
  var visit = state.visits.get(visit_id) else panic("the caller has found the visit")
  wait = hours.between(hours.end_of(visit.date), hours.end_of(date))
  visit.date = date
  var delayed = copy state

  // allow(lost-edit): This copy is only planned from. The caller saves the delay.
  delayed.visits.put(visit_id, visit)

  Fleet { ids, rota } = Fleet.of(state, now)
  futures = Futures {
    before: settling.settle(rota),
    after: settling.settle(Fleet.of(delayed, now).rota),
    running: rota,
  }

  Futures { before, after, .. } = futures
  var recorders = List<Rescheduled>()
  for index, member in after.rota.members {
    // A silent one's two forecasts have the same schedule, which the old date may have cut short.
    earlier = if member.is_silent { member } else { before.rota.members[index] }
    is_waiting = state.recorders.get(ids[index])?.visit == visit_id
    is_always_named = is_waiting and (member.is_silent or member.is_written_off)
    if member.listens == earlier.listens and not is_always_named { continue }
    recorders.push(Rescheduled {
      recorder: ids[index],
      hours_before: earlier.listens.count(on => on),
      hours_after: member.listens.count(on => on),
      is_silent: member.is_silent,
      is_written_off: member.is_written_off,
      forecast: member.forecast(),
    })
  }

  Losses { areas: futures.losses(state, visit_id, wait), recorders, is_settled: after.is_final }
}
