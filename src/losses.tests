// These tests enter a delay for drawn fleets, let the buoys go on checking in, and compare what's
// really dropped with what was listed.
import random
import ./learning { History }
import ./priority { Period }
import ./schedule
import ./state { Area, Priority, Recorder, Status, Visit }
import ./supply { Levels, Rates, Reading }

const now = Moment.epoch() + 30m
const reserve = Levels { battery_mwh: 1_000, storage_mb: 0 }

// Five hours on the mooring take as much as one of listening.
const rated = Rates { idle_microwatts: 20_000, listening_microwatts: 100_000, kb_per_hour: 1 }

// Two to seven recorders on a chain of areas. The first waits for the visit "0", and the others for
// that or for "1".
fn drawn_fleet(edit rng: random.Rng) -> State {
  var state = State {}
  recorder_count = 2 + rng.below(6)
  area_count = 1 + rng.below(recorder_count)
  for area in 0..area_count {
    from = rng.below(120)
    period = Period { from, until: from + rng.below(80) }
    state.areas.put("{area}", Area { name: "Area" })
    state.priorities.put(("{area}", "p"), Priority { name: "Piling", period })
  }

  days = List.filled_by(2, _ => 2 + rng.below(4))
  for visit, day in days {
    state.visits.put("{visit}", Visit { name: "Boat", date: Date.from_day_number(day) })
  }

  for id in 0..recorder_count {
    area = rng.below(area_count)
    hears_next = area + 1 < area_count and rng.below(3) > 0
    visit = if id == 0 { 0 } else { rng.below(2) }
    state.recorders.put("{id}", Recorder {
      name: "Recorder",
      areas: if hears_next { ["{area}", "{area + 1}"] } else { ["{area}"] },
      visit: "{visit}",
      reserve,
      rated,
      deployed_at: Moment.epoch(),
      key_hash: "{id}",
    })

    battery_mwh = 1_000 + 20 * 24 * (days[visit] + 1) + 100 * rng.below(80)
    reading = Reading { at: now, levels: Levels { battery_mwh, storage_mb: 1_000 } }
    state.statuses.put("{id}", Status {
      reading,
      history: History { baseline: reading },
      schedule: schedule.unknown_before(1),
    })
  }

  state
}

// Each area and hour that a stored schedule covers.
fn covered_by(state: State) -> Set<(Text, Int)> {
  var covered = Set<(Text, Int)>()
  for (id, recorder) in state.moored_recorders() {
    running = (state.statuses.get(id) else panic("it has checked in")).schedule
    for i, listens in running.listens {
      if not listens or running.start + i < running.takes_effect { continue }
      for area in recorder.areas { covered.add((area, running.start + i)) }
    }
  }

  covered
}

fn listed_in(losses: Losses) -> Set<(Text, Int)> {
  var listed = Set<(Text, Int)>()
  for loss in losses.areas {
    for day in loss.priority + loss.routine {
      for hour in day.hours { listed.add((loss.area, day.date.day_number() * 24 + hour)) }
    }
  }

  listed
}

fn check_in_turn(edit state: State, rounds: Int) {
  for _ in 0..rounds {
    for id in state.recorders.all().keys() { _ = fleet.issue_schedule(edit state, id, now) }
  }
}

fn expect_complete_list(seed: u64) {
  var rng = random.new(seed)
  var state = drawn_fleet(edit rng)
  check_in_turn(edit state, rounds: 1 + rng.below(6))
  running = covered_by(state)

  visit = state.visits.get("0") else panic("it was drawn")
  date = Date.from_day_number(visit.date.day_number() + 1 + rng.below(4))
  losses = of_delay(state, "0", date, now)
  expect losses.is_settled
  state.visits.put("0", Visit { ..visit, date })

  // By now the schedules have come to rest, or are going round a cycle of a few rounds.
  check_in_turn(edit state, rounds: 60)
  var kept = covered_by(state)
  for _ in 0..12 {
    for id in state.recorders.all().keys() {
      _ = fleet.issue_schedule(edit state, id, now)
      kept = kept.intersection(covered_by(state))
    }
  }

  listed = listed_in(losses)
  expect running.difference(kept).difference(listed).keys() == []
  expect listed.intersection(kept).keys() == []
}

test "a delay lists every hour that later check-ins drop, and none that they keep" (seed: u64) {
  expect_complete_list(seed)
}

// These once had hours that were dropped and not listed.
test "the list is complete if schedules hadn't settled, are slow to, or never do" {
  expect_complete_list(each(4, 31, 507, 1416, 5, 161, 452))
}
