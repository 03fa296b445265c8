// These tests enter a delay for drawn fleets, let the buoys go on checking in, and compare what's
// really dropped with what was listed.
import random
import ./learning { History }
import ./priority { Period }
import ./schedule
import ./state { Area, Priority, Recorder, Status, Visit }
import ./supply { Levels, Rates, Reading }

const now = Moment.epoch() + 30m
const reserve = Levels { battery_mwh: 1_000, storage_mb: 0 }

// Five hours on the mooring take as much as one of listening.
const rated = Rates { idle_microwatts: 20_000, listening_microwatts: 100_000, kb_per_hour: 1 }

// Two to seven recorders on a chain of areas. The first waits for the visit "0", and the others for
// that or for "1".
fn drawn_fleet(edit rng: random.Rng) -> State {
  var state = State {}
  recorder_count = 2 + rng.below(6)
  area_count = 1 + rng.below(recorder_count)
  for area in 0..area_count {
    from = rng.below(120)
    period = Period { from, until: from + rng.below(80) }
    state.areas.put("{area}", Area { name: "Area" })
    state.priorities.put(("{area}", "p"), Priority { name: "Piling", period })
  }

  days = List.filled_by(2, _ => 2 + rng.below(4))
  for visit, day in days {
    state.visits.put("{visit}", Visit { name: "Boat", date: Date.from_day_number(day) })
  }

  for id in 0..recorder_count {
    area = rng.below(area_count)
    hears_next = area + 1 < area_count and rng.below(3) > 0
    visit = if id == 0 { 0 } else { rng.below(2) }
    state.recorders.put("{id}", Recorder {
      name: "Recorder",
      areas: if hears_next { ["{area}", "{area + 1}"] } else { ["{area}"] },
      visit: "{visit}",
      reserve,
      rated,
      deployed_at: Moment.epoch(),
      key_hash: "{id}",
    })

    battery_mwh = 1_000 + 20 * 24 * (days[visit] + 1) + 100 * rng.below(80)
    reading = Reading { at: now, levels: Levels { battery_mwh, storage_mb: 1_000 } }
    state.statuses.put("{id}", Status {
      reading,
      history: History { baseline: reading },
      schedule: schedule.unknown_before(1),
    })
  }

  state
}

// Each area and hour that a stored schedule covers, unless its recorder is `broken`.
fn covered_by(state: State, broken: [Text]) -> Set<(Text, Int)> {
  var covered = Set<(Text, Int)>()
  for (id, recorder) in state.moored_recorders() {
    if broken.has(id) { continue }
    running = (state.statuses.get(id) else panic("it has checked in")).schedule
    for i, listens in running.listens {
      if not listens or running.start + i < running.takes_effect { continue }
      for area in recorder.areas { covered.add((area, running.start + i)) }
    }
  }

  covered
}

fn listed_in(losses: Losses) -> Set<(Text, Int)> {
  var listed = Set<(Text, Int)>()
  for loss in losses.areas {
    for day in loss.priority + loss.routine {
      for hour in day.hours { listed.add((loss.area, day.date.day_number() * 24 + hour)) }
    }
  }

  listed
}

// The priority hours between two dates, in the areas of the recorders that wait for the visit "0".
fn awaited(state: State, previous_date: Date, date: Date) -> Set<(Text, Int)> {
  var found = Set<(Text, Int)>()
  for (_, recorder) in state.moored_recorders() {
    if recorder.visit != "0" { continue }
    for area in recorder.areas {
      rows = state.priorities.all().under(area).to_list()
      for hour in hours.end_of(previous_date)..hours.end_of(date) {
        if rows.any(((_, row)) => row.period.includes(hour)) { found.add((area, hour)) }
      }
    }
  }

  found
}

fn check_in_turn(edit state: State, ids: [Text], rounds: Int) {
  for _ in 0..rounds {
    for id in ids { _ = fleet.issue_schedule(edit state, id, now) }
  }
}

// What becomes of a recorder once it has a schedule.
table Fate | reading_age: Duration | checks_in: Bool | records: Bool {
  sound    | 0s                    | true            | true
  silent   | 73h                   | false           | true
  sunk     | 337h                  | false           | false
  deaf     | 0s                    | true            | false
}

fn Fate.befall(self, edit status: Status) {
  status.reading.at = now - @reading_age
  if self is :deaf { status.unconfirmed.push(hours.containing(now - 80h)) }
}

// Gives each area two more priorities.
fn add_ranks(edit state: State, edit rng: random.Rng) {
  for area in state.areas.all().keys() {
    for id in ["q", "r"] {
      from = rng.below(120)
      state.priorities.put((area, id), Priority {
        name: "Survey",
        period: Period { from, until: from + rng.below(50) },
        rank: u8(1 + rng.below(3)),
        keep_whole: rng.below(2) == 0,
      })
    }
  }
}

// Most recorders get one of a few hours, so neighbors often have the same one.
fn add_compare_hours(edit state: State, edit rng: random.Rng) {
  for id in state.recorders.all().keys() {
    hour = rng.below(4)
    if hour < 3 {
      expect state.recorders.update(id, recorder => { recorder.compare_hour = hour })
    }
  }
}

fn expect_complete_list(
  seed: u64,
  possible_fates: [Fate],
  has_ranks: Bool = false,
  has_compare_hours: Bool = false,
) {
  var rng = random.new(seed)
  var state = drawn_fleet(edit rng)
  if has_ranks { add_ranks(edit state, edit rng) }
  if has_compare_hours { add_compare_hours(edit state, edit rng) }
  ids = state.recorders.all().keys()
  check_in_turn(edit state, ids, rounds: 1 + rng.below(6))

  visit = state.visits.get("0") else panic("it was drawn")
  date = Date.from_day_number(visit.date.day_number() + 1 + rng.below(4))
  counted_on = covered_by(state, broken: []).union(awaited(state, visit.date, date))

  var in_touch = List<Text>(), broken = List<Text>()
  for id in ids {
    fate = possible_fates[rng.below(possible_fates.size)]
    expect state.statuses.update(id, status => fate.befall(edit status))
    if fate.checks_in { in_touch.push(id) }
    if not fate.records { broken.push(id) }
  }

  losses = of_delay(state, "0", date, now)
  expect losses.is_settled
  state.visits.put("0", Visit { ..visit, date })

  // By now the schedules have come to rest, or are going round a cycle of a few rounds.
  check_in_turn(edit state, in_touch, rounds: 60)
  var kept = covered_by(state, broken)
  for _ in 0..12 {
    for id in in_touch {
      _ = fleet.issue_schedule(edit state, id, now)
      kept = kept.intersection(covered_by(state, broken))
    }
  }

  listed = listed_in(losses)
  expect counted_on.difference(kept).difference(listed).keys() == []
  expect listed.intersection(kept).keys() == []
}

test "a delay lists every hour that later check-ins drop, and none that they keep" (seed: u64) {
  expect_complete_list(seed, [:sound])
}

// These once had hours that were dropped and not listed.
test "the list is complete if schedules hadn't settled, are slow to, or never do" {
  expect_complete_list(each(4, 31, 507, 1416, 5, 161, 452), [:sound])
}

test "the list is as exact whatever becomes of the recorders" (seed: u64) {
  expect_complete_list(seed, Fate.all)
}

test "the list is as exact when priorities have ranks and events" (seed: u64) {
  expect_complete_list(seed, [:sound], has_ranks: true)
  expect_complete_list(seed, Fate.all, has_ranks: true)
}

test "the list is as exact when recorders have compare hours" (seed: u64) {
  expect_complete_list(seed, [:sound], has_compare_hours: true)
  expect_complete_list(seed, Fate.all, has_ranks: true, has_compare_hours: true)
}

test "neighbors of a recorder that's no use get the schedules that they would if it were retired" (
  seed: u64,
) {
  var rng = random.new(seed)
  var state = drawn_fleet(edit rng)
  var ids = state.recorders.all().keys()
  check_in_turn(edit state, ids, rounds: 1 + rng.below(6))

  broken = ids.remove(rng.below(ids.size))
  fate = each(Fate.all.filter(it => not it.records))
  expect state.statuses.update(broken, status => fate.befall(edit status))
  var without = copy state
  expect without.recorders.update(broken, recorder => { recorder.key_hash = none })

  for id in ids + ids {
    expect fleet.issue_schedule(edit state, id, now) == fleet.issue_schedule(edit without, id, now)
  }
}
