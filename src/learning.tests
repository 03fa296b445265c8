import random
import ./supply { Levels }
import ./testing/rates { is_near }

const rated = Rates { idle_microwatts: 5_000, listening_microwatts: 100_000, kb_per_hour: 300_000 }

const hungry = Rates {
  idle_microwatts: 15_000,
  listening_microwatts: 150_000,
  kb_per_hour: 400_000,
}

fn new_history() -> History {
  levels = Levels { battery_mwh: 1_000_000, storage_mb: 1_000_000 }
  History { baseline: Reading { at: Moment.epoch(), levels } }
}

// Adds a day in which the recorder really used these rates.
fn History.add_day(edit self, real: Rates, listening_hours: Int) {
  used_mwh = (real.idle_microwatts * 24 + real.listening_microwatts * listening_hours) / 1000
  @add_day_using(used_mwh, real.kb_per_hour * listening_hours / 1000, listening_hours)
}

fn History.add_day_using(edit self, mwh: Int, mb: Int, listening_hours: Int) {
  Reading { at, levels } = @baseline
  left = Levels { battery_mwh: levels.battery_mwh - mwh, storage_mb: levels.storage_mb - mb }
  @add(Reading { at: at + 24h, levels: left }, rated)
  @samples[@samples.size - 1].recorded_micros = listening_hours * 3_600_000_000
  @forget_oldest(rated)
}

test "days with different amounts of listening tell idle use from listening" {
  var history = new_history()
  for hours in [12, 2, 8, 0] { history.add_day(hungry, hours) }
  learned = learned_rates(rated, history.samples)
  expect is_near(learned.idle_microwatts, 15_000, 2)
  expect is_near(learned.listening_microwatts, 150_000, 1)
  expect learned.kb_per_hour == 400_000
}

test "days that are all alike are still forecast rightly" {
  hours = each(0, 1, 6, 24)
  var history = new_history()
  days = if hours == 0 { 7 } else { 3 }
  for _ in 0..days { history.add_day(hungry, hours) }
  learned = learned_rates(rated, history.samples)
  a_day = learned.idle_microwatts * 24 + learned.listening_microwatts * hours
  expect is_near(a_day, 15_000 * 24 + 150_000 * hours, 1)
}

test "a long quiet spell doesn't lose what listening costs" {
  var history = new_history()
  for day in 0..100 {
    history.add_day(hungry, if day < 40 { 6 } else { 0 })
  }

  expect history.samples.size == 56
  expect is_near(learned_rates(rated, history.samples).listening_microwatts, 150_000, 1)
}

test "a service, or a reading that's far too low or too high, teaches nothing" {
  (first, second) = each((-500_000, 720), (500_000, -500_000), (-500_000, 500_000))
  var history = new_history()
  for _ in 0..3 { history.add_day(rated, 6) }
  history.add_day_using(first, 1_800, 6)
  history.add_day_using(second, 1_800, 6)
  expect learned_rates(rated, history.samples) == rated
}

test "a wrong reading stays discredited, however long the recorder is then quiet" {
  var history = new_history()
  history.add_day_using(500_000, 1_800, 6)
  history.add_day_using(-499_000, 0, 0)
  for _ in 0..40 { history.add_day(rated, 0) }
  expect learned_rates(rated, history.samples) == rated
}

test "a battery that's back from 0 doesn't discredit a real fall before that" {
  var history = new_history()
  history.add_day_using(600_000, 1_800, 6)
  real_samples = copy history.samples
  history.add_day_using(400_000, 0, 0)
  history.add_day_using(-399_000, 0, 0)
  expect trusted(rated, history.samples) == real_samples
}

test "a little storage that's freed doesn't discredit the days since it last listened" {
  var history = new_history()
  for hours in [6, 0, 0, 0] { history.add_day(rated, hours) }
  history.add_day_using(120, -1, 0)
  expect trusted(rated, history.samples).size == 3
}

test "a stuck gauge only halves the rates" {
  var history = new_history()
  history.add_day_using(0, 0, 6)
  learned = learned_rates(rated, history.samples)
  expect learned.listening_microwatts == 50_000 and learned.kb_per_hour == 150_000
}

test "a recorder that's scheduled and records nothing doesn't make listening seem cheap" {
  var history = History { ..new_history(), scheduled_micros: 6h.micros() }
  history.add_day(rated, 0)
  expect learned_rates(rated, history.samples) == rated
}

const light_rating = Rates { ..rated, idle_microwatts: 1_000 }

// What's learned in 30 days of listening for 2 to 8 hours, which really draw 2,000 microwatts idle
// and 130,000 more to listen.
fn learned_in_month(seed: Int, gauge_error_mwh: Int, unreported_days: Int) -> Rates {
  var rng = random.new(u64(seed)), battery_mwh = 100_000, storage_mb = 1_000_000
  var history = History {
    baseline: Reading { at: Moment.epoch(), levels: Levels { battery_mwh, storage_mb } },
  }

  for day in 1..=30 {
    hours = 2 + rng.below(7)
    battery_mwh -= 48 + 130 * hours
    storage_mb -= 400 * hours
    error_mwh = rng.below(2 * gauge_error_mwh + 1) - gauge_error_mwh
    levels = Levels { battery_mwh: battery_mwh + error_mwh, storage_mb }
    history.add(Reading { at: Moment.epoch() + 24h * day, levels }, light_rating)
    if day <= 30 - unreported_days {
      history.samples[history.samples.size - 1].recorded_micros = hours * 3_600_000_000
    }

    history.forget_oldest(light_rating)
  }

  learned_rates(light_rating, history.samples)
}

test "a noisy gauge doesn't move the cost of listening to idling" {
  learned = learned_in_month(each(0..50), gauge_error_mwh: 600, unreported_days: each(0, 3))
  expect is_near(learned.listening_microwatts, 130_000, 10)
  expect is_near(learned.idle_microwatts * 24 + learned.listening_microwatts * 5, 698_000, 5)
}

test "recordings that haven't been reported yet don't make listening seem cheap" {
  learned = learned_in_month(each(0..10), gauge_error_mwh: 0, unreported_days: 3)
  expect 130_000 <= learned.listening_microwatts <= 135_000
  expect learned.kb_per_hour == 400_000
}

test "a small rise is the gauge's error, unless the battery is nearly empty" {
  for (from, until, is_rise) in [
    (50_000, 52_400, false),
    (50_000, 52_401, true),
    (1_500, 2_000, false),
    (1_499, 2_000, true),
  ] {
    sample = Sample { from: reading_of(from), until: reading_of(until) }
    expect sample.is_rise(rated) == is_rise
  }
}

fn reading_of(battery_mwh: Int) -> Reading {
  Reading { at: Moment.epoch(), levels: Levels { battery_mwh, storage_mb: 0 } }
}

test "readings close together make one sample" {
  var history = new_history()
  for hour in 1..=13 {
    history.add(Reading { ..history.baseline, at: Moment.epoch() + 1h * hour }, rated)
  }

  expect history.samples.map(sample => sample.moored_hours()) == [6.0, 6.0]
}

test "any readings give finite factors" (any_rated: Rates, days: List<(Levels, u16, u32)>) {
  var history = new_history()
  for (levels, gap, recorded_micros) in days {
    history.add(Reading { at: history.baseline.at + 6h + 1h * gap, levels }, any_rated)
    history.samples[history.samples.size - 1].recorded_micros = recorded_micros
    (idle, listening) = battery_factors(any_rated, history.samples.map(it => it.as_confirmed()))
    expect idle.is_finite() and listening.is_finite()
    expect learned_rates(any_rated, history.samples).idle_microwatts * 2
      >= any_rated.idle_microwatts
  }
}
