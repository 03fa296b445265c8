// Whole seasons at sea, and other tests that check in with no server.
import random
import ./hours { Hour }
import ./learning
import ./priority { Period }
import ./testing/bench { Bench, Few, Gap, hungry }
import ./testing/hardware { Hardware }
import ./testing/rates { is_near }
import ./testing/report { Report, report_of }
import ./testing/season { Season, rated }

// The hours of a check-in's schedule, and the indexes of the recordings that it refused.
pub data Answered { given: List<Hour>, refused: List<Int> }

// Lets a test check in with no server, at any time that it likes.
pub fn answer_report(edit state: State, id: Str, report: Report, now: Moment) -> Answered {
  Report { at, battery_mwh, storage_mb, .. } = report
  recordings = report.recordings.map(it => Recording { from: it.from, until: it.until })
  reply = answer(edit state, id, CheckIn { at, battery_mwh, storage_mb, recordings }, now)
  Answered {
    given: reply.schedule.days.flat_map(
      day => day.hours.map(hour => day.date.day_number() * 24 + hour)
    ),
    refused: reply.refused_recordings.map(refusal => refusal.index),
  }
}

test "a gauge that reads 0 for two days doesn't silence the recorder for the season" {
  outcome = Season { fleet: [Hardware { dropout: Period { from: 24, until: 72 } }] }.run(0)
  expect outcome.missed_priority_hours == 0
}

test "a reading of 0 that's put right an hour later costs just that hour" {
  outcome = Season {
    fleet: [Hardware { dropout: Period { from: 6, until: 7 }, lost_at: 24 }],
    priorities: [Period { from: 1, until: 24 }],
    check_in_hours: 1,
  }.run(0)

  expect outcome.missed_priority_hours == 1
}

type LowLevel = Int where 0 <= it <= 20_000

test "once a gauge is back from a dropout, it has taught nothing" (
  good_readings: Few,
  wrong_readings: Few,
  gap_hours: Gap,
  wrong_mwh: LowLevel,
) {
  var state = Season {}.first_state()
  for count in 0..=good_readings + wrong_readings {
    // It listens all the time, and uses just what it's rated for.
    hour = count * gap_hours
    is_wrong = good_readings <= count < good_readings + wrong_readings
    report = Report {
      ..report_of([(Moment.epoch(), hours.start_of(hour))]),
      battery_mwh: if is_wrong { wrong_mwh } else { 100_000 - 101 * hour },
      storage_mb: 900_000 - 300 * hour,
    }

    _ = answer_report(edit state, "0", report, hours.start_of(hour))
  }

  status = state.statuses.get("0") else panic("it has checked in")
  expect learning.learned_rates(rated, status.history.samples) == rated
}

// This can be more than the 28 samples that are kept.
type Many = Int where 1 <= it <= 40

test "right rates stay right while a battery reads 0, and after it's replaced or comes back" (
  is_hungry: Bool,
  is_replaced: Bool,
  zero_readings: Many,
  gap_hours: Gap,
  listens: Bool,
) {
  var bench = Bench.with_right_rates(is_hungry)
  for count in 0..zero_readings + 3 {
    if is_replaced and count == zero_readings { bench.service() }
    bench.run(gap_hours, if listens { gap_hours } else { 0 })
    bench.check_in(battery_mwh: if count < zero_readings { 0 } else { none })
    expect bench.has_right_rates()
  }
}

// The lowest is a sixtieth of what `hungry` draws.
type IdleRating = Int where 50 <= it <= 6_000
type Quarters = Int where 1 <= it <= 4

test "however long it then listens, it keeps the rates that quiet days and listening have shown" (
  idle_microwatts: IdleRating,
  quiet_weeks: Quarters,
  gap_days: Few,
  listening_quarters: Quarters,
) {
  var bench = Bench(hungry, Rates { ..rated, idle_microwatts })
  for _ in 0..quiet_weeks {
    bench.run(7 * 24, 0)
    bench.check_in()
  }

  for _ in 0..32 {
    bench.run(gap_days * 24, gap_days * 6 * listening_quarters)
    bench.check_in()
    expect bench.has_right_rates()
  }
}

test "steady quiet days show the idle draw, whatever listening then costs and reports" (
  idle_microwatts: IdleRating,
  seed: u64,
  is_reported: Bool,
) {
  var bench = Bench(hungry, Rates { ..rated, idle_microwatts }), rng = random.new(seed)
  for _ in 0..7 {
    bench.run(24, 0)
    bench.check_in()
  }

  for _ in 0..40 {
    bench.hardware.real.listening_microwatts = 80_000 + 1_000 * rng.below(120)
    bench.run(24, 1 + rng.below(24))
    if not is_reported { bench.hardware.unreported.clear() }
    bench.check_in()
    expect is_near(bench.learned().idle_microwatts, hungry.idle_microwatts)
  }
}

test "two spells of unequal listening show the idle draw, with no quiet day" (
  more_hours: Few,
  fewer_hours: Few,
) {
  var bench = Bench(hungry)
  for day in 0..28 {
    bench.run(24, if day < 14 { 16 + more_hours } else { 13 - fewer_hours })
    bench.check_in()
  }

  expect bench.has_right_rates()
}

type Gauges = battery | storage | both
data Dropout { gauges: Gauges, level: LowLevel, first: Few, readings: Many }

fn Dropout.shows(self, gauge: Gauges, count: Int) -> Int? {
  is_out = (@gauges == gauge or @gauges is :both) and @first <= count < @first + @readings
  if is_out { @level } else { none }
}

test "whichever levels drop out, and for however long, they've taught nothing once they're back" (
  dropout: Dropout,
  gap_hours: Gap,
  listens: Bool,
) {
  var bench = Bench(rated)
  back = dropout.first + dropout.readings
  for count in 1..back + 8 {
    bench.run(gap_hours, if listens { gap_hours } else { 0 })
    bench.check_in(dropout.shows(:battery, count), dropout.shows(:storage, count))
    if count >= back { expect bench.learned() == rated }
  }
}

test "gauges that drop out at different times and come back together teach nothing" {
  var bench = Bench(rated)
  (battery_from, storage_from) = each((2, 4), (4, 2))
  (low_mwh, low_mb) = (each(0, 500), each(0, 500))
  for day in 1..=9 {
    bench.run(24, 0)
    bench.check_in(
      if battery_from <= day < 7 { low_mwh } else { none },
      if storage_from <= day < 7 { low_mb } else { none },
    )
  }

  expect bench.learned() == rated
}

test "right rates stay right while storage reads 0, and after it's replaced or comes back" (
  is_hungry: Bool,
  is_replaced: Bool,
  zero_readings: Many,
  gap_hours: Gap,
  listens: Bool,
) {
  var bench = Bench.with_right_rates(is_hungry)
  for count in 0..zero_readings + 3 {
    if is_replaced and count == zero_readings { bench.service() }
    bench.run(gap_hours, if listens { gap_hours } else { 0 })
    bench.check_in(storage_mb: if count < zero_readings { 0 } else { none })
    expect bench.has_right_rates()
  }
}

// Here the fall is real, though it's most of the rise that follows.
test "a service isn't taken for the end of a dropout, even if storage had run out" {
  var bench = Bench(hungry, storage_mb: each(40_000, 900_000))
  as_new = copy bench.hardware
  for listening_hours in [100, 0, 0] {
    bench.run(100, listening_hours)
    bench.check_in()
  }

  bench.hardware = as_new
  listening_hours = each(0, 1)
  for _ in 0..3 {
    bench.run(24, listening_hours)
    bench.check_in()
    expect bench.has_right_rates()
  }
}

test "whatever its battery reads, a recorder keeps its ratings for a quiet week, less an hour" (
  readings: List<(Gap, i16)>,
) {
  var bench = Bench(hungry)
  for (gap_hours, error_mwh) in readings {
    if bench.hour + gap_hours >= 7 * 24 { break }
    bench.run(gap_hours, 0)
    bench.check_in(battery_mwh: bench.hardware.battery_mwh + error_mwh)
    expect bench.learned() == rated
  }
}

test "a quiet week is enough to learn the idle draw, however it's divided" {
  gap_hours = each(1, 6, 8, 24, 84, 168)
  var bench = Bench(hungry)
  while bench.hour < 7 * 24 {
    expect bench.learned() == rated
    bench.run(gap_hours, 0)
    bench.check_in()
  }

  expect bench.learned() == Rates { ..rated, idle_microwatts: hungry.idle_microwatts }
}

// An older build saved such readings, which moving `deployed_at` here stands for.
test "stored readings from before deployment teach nothing, and aren't added to" (
  wrong_levels: List<Levels>,
  gap_hours: Gap,
) {
  var bench = Bench(rated)
  for levels in wrong_levels {
    bench.run(gap_hours, gap_hours)
    bench.check_in(levels.battery_mwh, levels.storage_mb)
  }

  bench.run(gap_hours + 1, 0)
  deployed_at = hours.start_of(bench.hour)
  recorder = bench.state.recorders.get("0") else panic("the bench has one")
  bench.state.recorders.put("0", state.Recorder { ..recorder, deployed_at })

  stored = bench.state.statuses.get("0")?.reading
  _ = answer_report(edit bench.state, "0", Report { at: deployed_at - 1us }, deployed_at)
  expect bench.state.statuses.get("0")?.reading == stored

  bench.hardware.battery_mwh /= 2
  for _ in 0..4 {
    bench.check_in()
    expect bench.learned() == rated
    bench.run(gap_hours, gap_hours)
  }
}
