// These tests break each rule in `State.rules` on purpose. The routes never do, so nothing else
// would notice if a rule were weakened or removed.

const piling = Priority { name: "Piling", period: Period { from: 0, until: 24 } }
const spring = Visit { name: "Spring", date: Date { year: 1970, month: 1, day: 2 } }

fn recorder_with(key_hash: Text?) -> Recorder {
  Recorder {
    name: "North",
    areas: ["a"],
    visit: "v",
    reserve: Levels { battery_mwh: 1_000, storage_mb: 1_000 },
    rated: Rates { idle_microwatts: 1_000, listening_microwatts: 100_000, kb_per_hour: 1_000 },
    deployed_at: Moment.epoch(),
    key_hash,
  }
}

// Returns whether the rules let this caller make the edit, at the start of 1970.
fn is_allowed(user_id: Str, role: Int, make_edit: fn(edit State)) -> Bool {
  before = State {}
  var after = copy before, tx = saved_state.fake_tx(user_id, Moment.epoch(), role)
  make_edit(edit after)
  saved_state.run_rules(before, after, edit tx)
  tx.broken_rule is none
}

fn scientist_may(make_edit: fn(edit State)) -> Bool {
  is_allowed("ann", access.scientist_role, make_edit)
}

test "only a scientist changes the plan" {
  role = each(access.buoy_role, access.scientist_role)
  is_scientist = role == access.scientist_role
  expect is_allowed("ann", role, state => state.areas.put("a", Area { name: "A" })) == is_scientist
  expect is_allowed("ann", role, state => state.priorities.put(("a", "p"), piling)) == is_scientist
  expect is_allowed("ann", role, state => state.visits.put("v", spring)) == is_scientist
  expect is_allowed("ann", role, state => state.recorders.put("r", recorder_with("k")))
    == is_scientist
}

test "areas, moored recorders and unfinished priorities have quotas" {
  extra = each(0, 1)
  expect (extra == 0) == scientist_may(state => {
    state.recorders.put("retired", recorder_with(none))
    for i in 0..max_moored_recorders + extra { state.recorders.put("{i}", recorder_with("{i}")) }
  })

  expect (extra == 0) == scientist_may(state => {
    for i in 0..max_areas + extra { state.areas.put("{i}", Area { name: "A" }) }
  })

  expect (extra == 0) == scientist_may(state => {
    state.priorities.put(("a", "over"), Priority {
      ..piling,
      period: Period { from: -9, until: 0 },
    })

    for i in 0..max_unfinished_priorities + extra { state.priorities.put(("a", "{i}"), piling) }
  })
}
