// These tests break each rule in `State.rules` on purpose. The routes never do, so nothing else
// would notice if a rule were weakened or removed.

const piling = Priority { name: "Piling", period: Period { from: 0, until: 24 } }
const spring = Visit { name: "Spring", date: Date { year: 1970, month: 1, day: 2 } }

// The dates are days since the start of 1970.
fn delay_between(previous_day: Int, day: Int) -> Delay {
  Delay {
    entered_at: Moment.epoch(),
    previous_date: Date.from_day_number(previous_day),
    date: Date.from_day_number(day),
    reason: none,
    losses: Losses { areas: [], recorders: [] },
  }
}

fn recorder_with(key_hash: Text?) -> Recorder {
  Recorder {
    name: "North",
    areas: ["a"],
    visit: "v",
    reserve: Levels { battery_mwh: 1_000, storage_mb: 1_000 },
    rated: Rates { idle_microwatts: 1_000, listening_microwatts: 100_000, kb_per_hour: 1_000 },
    deployed_at: Moment.epoch(),
    key_hash,
  }
}

// Returns whether the rules let this caller make the edit, at the start of 1970. The State
// begins with the recorder "north", whose service date ends 48 hours later.
fn is_allowed(user_id: Str, role: Int, make_edit: fn(edit State)) -> Bool {
  var before = State {}
  before.delays.put(("v", "earlier"), delay_between(0, 1))
  before.visits.put("v", spring)
  before.recorders.put("north", recorder_with(none))
  var after = copy before, tx = saved_state.fake_tx(user_id, Moment.epoch(), role)
  make_edit(edit after)
  saved_state.run_rules(before, after, edit tx)
  tx.broken_rule is none
}

fn scientist_may(make_edit: fn(edit State)) -> Bool {
  is_allowed("ann", access.scientist_role, make_edit)
}

test "only a scientist changes the plan" {
  role = each(access.buoy_role, access.scientist_role)
  is_scientist = role == access.scientist_role
  expect is_allowed("ann", role, state => state.areas.put("a", Area { name: "A" })) == is_scientist
  expect is_allowed("ann", role, state => state.priorities.put(("a", "p"), piling)) == is_scientist
  expect is_allowed("ann", role, state => state.visits.put("new", spring)) == is_scientist
  expect is_allowed("ann", role, state => state.recorders.put("r", recorder_with("k")))
    == is_scientist
}

test "areas, moored recorders and unfinished priorities have quotas" {
  extra = each(0, 1)
  expect (extra == 0) == scientist_may(state => {
    state.recorders.put("retired", recorder_with(none))
    for i in 0..max_moored_recorders + extra { state.recorders.put("{i}", recorder_with("{i}")) }
  })

  expect (extra == 0) == scientist_may(state => {
    for i in 0..max_areas + extra { state.areas.put("{i}", Area { name: "A" }) }
  })

  expect (extra == 0) == scientist_may(state => {
    state.priorities.put(("a", "over"), Priority {
      ..piling,
      period: Period { from: -9, until: 0 },
    })

    for i in 0..max_unfinished_priorities + extra { state.priorities.put(("a", "{i}"), piling) }
  })
}

// The battery is enough for 48 hours on the mooring and 10 of listening.
fn status_with(listening_hours: Int, battery_mwh: Int = 2_048) -> Status {
  reading = Reading { at: Moment.epoch(), levels: Levels { battery_mwh, storage_mb: 2_000 } }
  Status {
    reading,
    history: History { baseline: reading },
    schedule: Schedule {
      start: 0,
      listens: List.filled_by(48, hour => 1 <= hour <= listening_hours),
      takes_effect: 1,
      strain: :easy,
    },
  }
}

fn buoy_may(recorder_id: Str, make_edit: fn(edit State)) -> Bool {
  is_allowed(access.buoy_name(recorder_id), access.buoy_role, make_edit)
}

fn record(edit state: State, span_count: Size) {
  spans = List.filled_by(span_count, i => Span { from: 2 * i, until: 2 * i + 1 })
  state.recordings.put(("north", 0), RecordedDay { spans })
}

test "a day's recordings have a quota" {
  expect buoy_may("north", state => record(edit state, max_spans_per_day))
  expect not buoy_may("north", state => record(edit state, max_spans_per_day + 1))
}

test "a buoy reports only for its own recorder" {
  expect not buoy_may("south", state => record(edit state, 1))
  expect not scientist_may(state => record(edit state, 1))
  expect buoy_may("north", state => state.statuses.put("north", status_with(1)))
  expect not buoy_may("south", state => state.statuses.put("north", status_with(1)))
  expect not scientist_may(state => state.statuses.put("north", status_with(1)))
}

test "no new schedule is forecast to use the reserve" {
  expect buoy_may("north", state => state.statuses.put("north", status_with(10)))
  expect not buoy_may("north", state => state.statuses.put("north", status_with(11)))
  expect buoy_may("north", state => state.statuses.put("north", status_with(0, battery_mwh: 5)))
  expect not buoy_may("north", state => state.statuses.put("north", status_with(1, battery_mwh: 5)))
}

test "a delay comes with a list of its losses" {
  later = Visit { ..spring, date: Date { year: 1970, month: 1, day: 3 } }
  delay = delay_between(1, 2)
  expect not scientist_may(state => state.visits.put("v", later))
  expect not buoy_may("north", state => state.delays.put(("v", "d"), delay))
  expect scientist_may(state => {
    state.visits.put("v", later)
    state.delays.put(("v", "d"), delay)
  })
}

test "a list is for its delay's dates, and never changes" {
  (previous_day, day) = (each(0, 1), each(2, 3))
  expect (previous_day == 1 and day == 2) == scientist_may(state => {
    state.visits.put("v", Visit { ..spring, date: Date.from_day_number(2) })
    state.delays.put(("v", "d"), delay_between(previous_day, day))
  })

  expect not scientist_may(state => state.delays.remove(("v", "earlier")))
  expect not scientist_may(state => state.delays.put(("v", "earlier"), delay_between(1, 1)))
}
