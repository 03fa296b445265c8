// 9,000 mWh and 90,000 MB are above the reserve. An hour takes 1 mWh, or 101 mWh and 300 MB.
const fresh = Supply {
  levels: Levels { battery_mwh: 10_000, storage_mb: 100_000 },
  rates: Rates { idle_microwatts: 1_000, listening_microwatts: 100_000, kb_per_hour: 300_000 },
  reserve: Levels { battery_mwh: 1_000, storage_mb: 10_000 },
}

test "a longer wait for the boat leaves less for listening" {
  expect fresh.affordable_hours(1_000) == 80
  expect fresh.affordable_hours(1_001) == 79
  expect fresh.affordable_hours(20_000) == 0
}

test "storage can run out before the battery" {
  nearly_full = Supply { ..fresh, levels: Levels { battery_mwh: 10_000, storage_mb: 11_000 } }
  expect nearly_full.affordable_hours(1_000) == 3
}

test "a forecast may end exactly on the reserve" {
  expect fresh.forecast(1_000, 80)
    == Forecast { battery_mwh: 1_000, storage_mb: 76_000, keeps_reserve: true }
  expect not fresh.forecast(1_001, 80).keeps_reserve
}
