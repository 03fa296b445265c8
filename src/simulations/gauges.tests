// Readings that are wrong, as when a gauge drops out, mustn't be learned from.
import ../check_ins { answer_report }
import ../hours
import ../learning
import ../priority { Period }
import ../state { Recorder }
import ../supply { Levels }
import ../testing/bench { Bench, Few, Gap, hungry }
import ../testing/hardware { Hardware }
import ../testing/report { Report, report_of }
import ../testing/season { Season, rated }

type LowLevel = Int where 0 <= it <= 20_000

// This can be more than the 28 samples that are kept.
type Many = Int where 1 <= it <= 40

type Gauges = battery | storage | both
data Dropout { gauges: Gauges, level: LowLevel, first: Few, readings: Many }

fn Dropout.shows(self, gauge: Gauges, count: Int) -> Int? {
  is_out = (@gauges == gauge or @gauges is :both) and @first <= count < @first + @readings
  if is_out { @level } else { none }
}

test "a gauge that reads 0 for two days doesn't silence the recorder for the season" {
  outcome = Season { fleet: [Hardware { dropout: Period { from: 24, until: 72 } }] }.run(0)
  expect outcome.missed_priority_hours == 0
}

test "a reading of 0 that's put right an hour later costs just that hour" {
  outcome = Season {
    fleet: [Hardware { dropout: Period { from: 6, until: 7 }, lost_at: 24 }],
    priorities: [Period { from: 1, until: 24 }],
    check_in_hours: 1,
  }.run(0)

  expect outcome.missed_priority_hours == 1
}

test "once a gauge is back from a dropout, it has taught nothing" (
  good_readings: Few,
  wrong_readings: Few,
  gap_hours: Gap,
  wrong_mwh: LowLevel,
) {
  var state = Season {}.first_state()
  for count in 0..=good_readings + wrong_readings {
    // It listens all the time, and uses just what it's rated for.
    hour = count * gap_hours
    is_wrong = good_readings <= count < good_readings + wrong_readings
    report = Report {
      ..report_of([(Moment.epoch(), hours.start_of(hour))]),
      battery_mwh: if is_wrong { wrong_mwh } else { 100_000 - 101 * hour },
      storage_mb: 900_000 - 300 * hour,
    }

    _ = answer_report(edit state, "0", report, hours.start_of(hour))
  }

  status = state.statuses.get("0") else panic("it has checked in")
  expect learning.learned_rates(rated, status.history.samples) == rated
}

test "right rates stay right while either gauge reads 0, and after a service or its return" (
  is_hungry: Bool,
  is_replaced: Bool,
  zero_readings: Many,
  gap_hours: Gap,
  listens: Bool,
) {
  gauges = each(Gauges.battery, Gauges.storage)
  dropout = Dropout { gauges, level: 0, first: 1, readings: zero_readings }
  var bench = Bench.with_right_rates(is_hungry)
  for count in 1..=zero_readings + 3 {
    if is_replaced and count == zero_readings + 1 { bench.service() }
    bench.run(gap_hours, if listens { gap_hours } else { 0 })
    bench.check_in(dropout.shows(:battery, count), dropout.shows(:storage, count))
    expect bench.has_right_rates()
  }
}

test "whichever levels drop out, and for however long, they've taught nothing once they're back" (
  dropout: Dropout,
  gap_hours: Gap,
  listens: Bool,
) {
  var bench = Bench(rated)
  back = dropout.first + dropout.readings
  for count in 1..back + 8 {
    bench.run(gap_hours, if listens { gap_hours } else { 0 })
    bench.check_in(dropout.shows(:battery, count), dropout.shows(:storage, count))
    if count >= back { expect bench.learned() == rated }
  }
}

test "gauges that drop out at different times and come back together teach nothing" {
  var bench = Bench(rated)
  (battery_from, storage_from) = each((2, 4), (4, 2))
  (low_mwh, low_mb) = (each(0, 500), each(0, 500))
  for day in 1..=9 {
    bench.run(24, 0)
    bench.check_in(
      if battery_from <= day < 7 { low_mwh } else { none },
      if storage_from <= day < 7 { low_mb } else { none },
    )
  }

  expect bench.learned() == rated
}

// Here the fall is real, though it's most of the rise that follows.
test "a service isn't taken for the end of a dropout, even if storage had run out" {
  var bench = Bench(hungry, storage_mb: each(40_000, 900_000))
  as_new = copy bench.hardware
  for listening_hours in [100, 0, 0] {
    bench.run(100, listening_hours)
    bench.check_in()
  }

  bench.hardware = as_new
  listening_hours = each(0, 1)
  for _ in 0..3 {
    bench.run(24, listening_hours)
    bench.check_in()
    expect bench.has_right_rates()
  }
}

// An older build saved such readings, which moving `deployed_at` here stands for.
test "stored readings from before deployment teach nothing, and aren't added to" (
  wrong_levels: List<Levels>,
  gap_hours: Gap,
) {
  var bench = Bench(rated)
  for levels in wrong_levels {
    bench.run(gap_hours, gap_hours)
    bench.check_in(levels.battery_mwh, levels.storage_mb)
  }

  bench.run(gap_hours + 1, 0)
  deployed_at = hours.start_of(bench.hour)
  recorder = bench.state.recorders.get("0") else panic("the bench has one")
  bench.state.recorders.put("0", Recorder { ..recorder, deployed_at })

  stored = bench.state.statuses.get("0")?.reading
  _ = answer_report(edit bench.state, "0", Report { at: deployed_at - 1us }, deployed_at)
  expect bench.state.statuses.get("0")?.reading == stored

  bench.hardware.battery_mwh /= 2
  for _ in 0..4 {
    bench.check_in()
    expect bench.learned() == rated
    bench.run(gap_hours, gap_hours)
  }
}
