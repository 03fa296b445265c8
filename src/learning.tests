import ./supply { Levels }

const rated = Rates { idle_microwatts: 5_000, listening_microwatts: 100_000, kb_per_hour: 300_000 }

const hungry = Rates {
  idle_microwatts: 15_000,
  listening_microwatts: 150_000,
  kb_per_hour: 400_000,
}

fn new_history() -> History {
  levels = Levels { battery_mwh: 1_000_000, storage_mb: 1_000_000 }
  History { baseline: Reading { at: Moment.epoch(), levels } }
}

// Adds a day in which the recorder really used these rates.
fn History.add_day(edit self, real: Rates, listening_hours: Int) {
  used_mwh = (real.idle_microwatts * 24 + real.listening_microwatts * listening_hours) / 1000
  @add_day_using(used_mwh, real.kb_per_hour * listening_hours / 1000, listening_hours)
}

fn History.add_day_using(edit self, mwh: Int, mb: Int, listening_hours: Int) {
  Reading { at, levels } = @baseline
  left = Levels { battery_mwh: levels.battery_mwh - mwh, storage_mb: levels.storage_mb - mb }
  @add(Reading { at: at + 24h, levels: left })
  @samples[@samples.size - 1].recorded_micros = listening_hours * 3_600_000_000
  @forget_oldest()
}

fn is_near(found: Int, real: Int, percent: Int) -> Bool {
  (found - real).abs() * 100 <= real * percent
}

test "days with different amounts of listening tell idle use from listening" {
  var history = new_history()
  for hours in [12, 2, 8, 0] { history.add_day(hungry, hours) }
  learned = learned_rates(rated, history.samples)
  expect is_near(learned.idle_microwatts, 15_000, 2)
  expect is_near(learned.listening_microwatts, 150_000, 1)
  expect learned.kb_per_hour == 400_000
}

test "days that are all alike are still forecast rightly" {
  hours = each(0, 1, 6, 24)
  var history = new_history()
  for _ in 0..3 { history.add_day(hungry, hours) }
  learned = learned_rates(rated, history.samples)
  a_day = learned.idle_microwatts * 24 + learned.listening_microwatts * hours
  expect is_near(a_day, 15_000 * 24 + 150_000 * hours, 1)
}

test "a long quiet spell doesn't lose what listening costs" {
  var history = new_history()
  for day in 0..100 {
    history.add_day(hungry, if day < 40 { 6 } else { 0 })
  }

  expect history.samples.size == 56
  expect is_near(learned_rates(rated, history.samples).listening_microwatts, 150_000, 1)
}

test "a service, or a reading that's far too low or too high, teaches nothing" {
  (first, second) = each((-500_000, 720), (500_000, -500_000), (-500_000, 500_000))
  var history = new_history()
  for _ in 0..3 { history.add_day(rated, 6) }
  history.add_day_using(first, 1_800, 6)
  history.add_day_using(second, 1_800, 6)
  expect learned_rates(rated, history.samples) == rated
}

test "a wrong reading stays discredited, however long the recorder is then quiet" {
  var history = new_history()
  history.add_day_using(500_000, 1_800, 6)
  history.add_day_using(-499_000, 0, 0)
  for _ in 0..40 { history.add_day(rated, 0) }
  expect learned_rates(rated, history.samples) == rated
}

test "a stuck gauge only halves the rates" {
  var history = new_history()
  history.add_day_using(0, 0, 6)
  learned = learned_rates(rated, history.samples)
  expect learned.listening_microwatts == 50_000 and learned.kb_per_hour == 150_000
}

test "readings close together make one sample" {
  var history = new_history()
  for hour in 1..=13 {
    history.add(Reading { ..history.baseline, at: Moment.epoch() + 1h * hour })
  }

  expect history.samples.map(sample => sample.moored_hours()) == [6.0, 6.0]
}

test "any readings give finite factors" (any_rated: Rates, days: List<(Levels, u16, u32)>) {
  var history = new_history()
  for (levels, gap, recorded_micros) in days {
    history.add(Reading { at: history.baseline.at + 6h + 1h * gap, levels })
    history.samples[history.samples.size - 1].recorded_micros = recorded_micros
    (idle, listening) = battery_factors(any_rated, history.samples)
    expect idle.is_finite() and listening.is_finite()
  }
}
