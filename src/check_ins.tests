// Whole seasons at sea, and other tests that check in with no server.
import random
import ./hours { Hour }
import ./learning
import ./priority { Period }
import ./testing/bench { Bench, Few, Gap, hungry }
import ./testing/hardware { Hardware }
import ./testing/rates { is_near }
import ./testing/report { Report, report_of }
import ./testing/season { Season, days, first_member, last_ten_days, rated, reserve }

// The hours of a check-in's schedule, and the indexes of the recordings that it refused.
pub data Answered { given: List<Hour>, refused: List<Int> }

// Lets a test check in with no server, at any time that it likes.
pub fn answer_report(edit state: State, id: Str, report: Report, now: Moment) -> Answered {
  Report { at, battery_mwh, storage_mb, .. } = report
  recordings = report.recordings.map(it => Recording { from: it.from, until: it.until })
  reply = answer(edit state, id, CheckIn { at, battery_mwh, storage_mb, recordings }, now)
  Answered {
    given: reply.schedule.days.flat_map(
      day => day.hours.map(hour => day.date.day_number() * 24 + hour)
    ),
    refused: reply.refused_recordings.map(refusal => refusal.index),
  }
}

test "with an exact gauge, reserve and priority hours are kept even if recordings come late" {
  hardware = Hardware { report_delay: each(0, 72) }
  outcome = Season { fleet: [hardware], check_in_hours: each(24, 96) }.run(0)
  expect outcome.missed_priority_hours == 0
  expect reserve.battery_mwh <= outcome.fleet[0].battery_mwh <= reserve.battery_mwh + 1_500
}

// No forecast can tell that its reading is 600 mWh too high, or that the next will be as much too
// low. Between those two there are 10 hours of listening.
test "a noisy gauge costs no more of the reserve or of the priority hours than its error" {
  hardware = Hardware { report_delay: each(0, 72, days * 24) }
  season = Season {
    fleet: [hardware],
    gauge_error_mwh: 600,
    priorities: if each(true, false) { [last_ten_days] } else { [] },
  }

  outcome = season.run(u64(each(0..8)))
  expect outcome.missed_priority_hours <= 10
  expect reserve.battery_mwh - 600 <= outcome.fleet[0].battery_mwh <= reserve.battery_mwh + 3_000
}

test "a recorder that never reports its recordings still keeps its battery's reserve" {
  outcome = Season { fleet: [Hardware { report_delay: days * 24 }] }.run(0)
  expect outcome.fleet[0].battery_mwh >= reserve.battery_mwh
}

test "storage that would run out ends on its reserve, and keeps the priority hours" {
  hardware = Hardware { report_delay: 72, storage_mb: 200_000 }
  outcome = Season { fleet: [hardware], gauge_error_mwh: 600 }.run(u64(each(0..3)))
  expect outcome.missed_priority_hours == 0
  expect outcome.fleet[0].storage_mb == reserve.storage_mb
}

test "a neighbor takes over the priority hours of a recorder that's lost" {
  var fleet: List<Hardware> = [Hardware {}, Hardware {}]
  fleet[each(0, 1)].lost_at = 30 * 24
  outcome = Season { fleet }.run(0)
  expect outcome.missed_priority_hours == 0
  expect outcome.fleet.all(hardware => hardware.battery_mwh >= reserve.battery_mwh)
}

// With noise, each recorder may lose 10 hours to its gauge, as a lone one does above.
test "a buoy that's silent through a delay is thinned in time once it's back" {
  (gauge_error_mwh, allowed_hours, seed) = each((0, 0, 0), (600, 20, 2), (600, 20, 3))
  hardware = Hardware { report_delay: 72 }
  silent = Hardware { ..hardware, silence: Period { from: 30 * 24, until: 60 * 24 } }
  outcome = Season { fleet: [silent, hardware], gauge_error_mwh, delay_days: 20 }.run(u64(seed))
  expect outcome.missed_priority_hours <= allowed_hours
  expect outcome.fleet.all(it => it.battery_mwh >= reserve.battery_mwh - gauge_error_mwh)
}

test "a gauge that reads 0 for two days doesn't silence the recorder for the season" {
  outcome = Season { fleet: [Hardware { dropout: Period { from: 24, until: 72 } }] }.run(0)
  expect outcome.missed_priority_hours == 0
}

test "a reading of 0 that's put right an hour later costs just that hour" {
  outcome = Season {
    fleet: [Hardware { dropout: Period { from: 6, until: 7 }, lost_at: 24 }],
    priorities: [Period { from: 1, until: 24 }],
    check_in_hours: 1,
  }.run(0)

  expect outcome.missed_priority_hours == 1
}

type LowLevel = Int where 0 <= it <= 20_000

test "once a gauge is back from a dropout, it has taught nothing" (
  good_readings: Few,
  wrong_readings: Few,
  gap_hours: Gap,
  wrong_mwh: LowLevel,
) {
  var state = Season {}.first_state()
  for count in 0..=good_readings + wrong_readings {
    // It listens all the time, and uses just what it's rated for.
    hour = count * gap_hours
    is_wrong = good_readings <= count < good_readings + wrong_readings
    report = Report {
      ..report_of([(Moment.epoch(), hours.start_of(hour))]),
      battery_mwh: if is_wrong { wrong_mwh } else { 100_000 - 101 * hour },
      storage_mb: 900_000 - 300 * hour,
    }

    _ = answer_report(edit state, "0", report, hours.start_of(hour))
  }

  status = state.statuses.get("0") else panic("it has checked in")
  expect learning.learned_rates(rated, status.history.samples) == rated
}

test "recordings that come 30 days late don't cost the storage reserve or priority hours" {
  outcome = Season { fleet: [Hardware { report_delay: 30 * 24, storage_mb: 200_000 }] }.run(0)
  expect outcome.fleet[0].storage_mb >= reserve.storage_mb
  expect outcome.missed_priority_hours == 0
}

test "however late recordings come, an exact gauge keeps both reserves and the priority hours" {
  check_in_hours = each(6, 24, 72)
  hardware = Hardware {
    report_delay: check_in_hours * each(1, 14, 26, 27, 28, 29, 60, 500),
    storage_mb: each(200_000, 900_000),
  }

  outcome = Season { fleet: [hardware], check_in_hours }.run(0)
  expect outcome.missed_priority_hours == 0
  expect outcome.fleet[0].battery_mwh >= reserve.battery_mwh
  expect outcome.fleet[0].storage_mb >= reserve.storage_mb
}

test "a reading that's exactly 14 days old doesn't write a recorder off" {
  var state = Season {}.first_state()
  _ = answer_report(edit state, "0", Report {}, Moment.epoch())

  extra = each(0s, 1us, 1s)
  member = first_member(state, hours.start_of(14 * 24) + extra)
  expect member.is_silent and member.is_written_off == (extra > 0s)
}

// All that a buoy has been told and has had accepted, from which the rule is worked out plainly.
data Logbook { read_at: Moment, given: List<Hour> = [], confirmed_until: List<Moment> = [] }

fn Logbook.add(edit self, report: Report, reply: Answered, now: Moment) {
  @read_at = max(@read_at, report.at else now)
  @given.retain(hour => hours.start_of(hour) <= now)
  @given.append(reply.given)
  for index, recording in report.recordings {
    if not reply.refused.has(index) and recording.from < recording.until {
      @confirmed_until.push(recording.until)
    }
  }
}

fn Logbook.is_written_off(self, now: Moment) -> Bool {
  now - @read_at > 14 * 24h or @given.any(hour => {
    @read_at - hours.start_of(hour + 1) > 72h
      and not @confirmed_until.any(until => until > hours.start_of(hour))
  })
}

// Times are in half hours, so they often tie. Some readings are old, some schedules are thin or
// empty, and some recordings are late, unscheduled, empty or refused.
test "whatever a buoy sends, its recorder is written off just when the rule says" (seed: u64) {
  var rng = random.new(seed), state = Season { priorities: [] }.first_state()
  var now = hours.start_of(200), logbook = Logbook { read_at: Moment.epoch() }
  for _ in 0..40 {
    now += 30m * rng.below([3, 50, 150][rng.below(3)])
    at = if rng.below(4) == 0 { now - 30m * rng.below(300) } else { now }
    recordings = List.filled_by(max(rng.below(7) - 4, 0), _ => {
      from = now - 30m * rng.below(300)
      (from, from + 30m * (rng.below(6) - 1))
    })

    storage_mb = [0, 30_000, 900_000][rng.below(3)]
    report = Report { ..report_of(recordings), at, storage_mb }
    logbook.add(report, answer_report(edit state, "0", report, now), now)
    for later in [now, now + 100h, now + 330h] {
      expect first_member(state, later).is_written_off == logbook.is_written_off(later)
    }
  }
}

test "an unconfirmed hour that ended exactly 72 hours before the reading writes nothing off" {
  var state = Season { priorities: [] }.first_state()
  _ = answer_report(edit state, "0", Report {}, Moment.epoch())

  // The first schedule begins with hour 1, just as this recording ends.
  extra = each(0s, 1us)
  now = hours.start_of(2 + 72) + extra
  recording = (Moment.epoch(), hours.start_of(1))
  _ = answer_report(edit state, "0", report_of([recording]), now)
  expect first_member(state, now).is_written_off == (extra > 0s)
}

// This can be more than the 28 samples that are kept.
type Many = Int where 1 <= it <= 40

test "right rates stay right while a battery reads 0, and after it's replaced or comes back" (
  is_hungry: Bool,
  is_replaced: Bool,
  zero_readings: Many,
  gap_hours: Gap,
  listens: Bool,
) {
  var bench = Bench.with_right_rates(is_hungry)
  for count in 0..zero_readings + 3 {
    if is_replaced and count == zero_readings { bench.service() }
    bench.run(gap_hours, if listens { gap_hours } else { 0 })
    bench.check_in(battery_mwh: if count < zero_readings { 0 } else { none })
    expect bench.has_right_rates()
  }
}

// The lowest is a sixtieth of what `hungry` draws.
type IdleRating = Int where 50 <= it <= 6_000
type Quarters = Int where 1 <= it <= 4

test "however long it then listens, it keeps the rates that quiet days and listening have shown" (
  idle_microwatts: IdleRating,
  quiet_weeks: Quarters,
  gap_days: Few,
  listening_quarters: Quarters,
) {
  var bench = Bench(hungry, Rates { ..rated, idle_microwatts })
  for _ in 0..quiet_weeks {
    bench.run(7 * 24, 0)
    bench.check_in()
  }

  for _ in 0..32 {
    bench.run(gap_days * 24, gap_days * 6 * listening_quarters)
    bench.check_in()
    expect bench.has_right_rates()
  }
}

test "steady quiet days show the idle draw, whatever listening then costs and reports" (
  idle_microwatts: IdleRating,
  seed: u64,
  is_reported: Bool,
) {
  var bench = Bench(hungry, Rates { ..rated, idle_microwatts }), rng = random.new(seed)
  for _ in 0..7 {
    bench.run(24, 0)
    bench.check_in()
  }

  for _ in 0..40 {
    bench.hardware.real.listening_microwatts = 80_000 + 1_000 * rng.below(120)
    bench.run(24, 1 + rng.below(24))
    if not is_reported { bench.hardware.unreported.clear() }
    bench.check_in()
    expect is_near(bench.learned().idle_microwatts, hungry.idle_microwatts)
  }
}

test "two spells of unequal listening show the idle draw, with no quiet day" (
  more_hours: Few,
  fewer_hours: Few,
) {
  var bench = Bench(hungry)
  for day in 0..28 {
    bench.run(24, if day < 14 { 16 + more_hours } else { 13 - fewer_hours })
    bench.check_in()
  }

  expect bench.has_right_rates()
}

type Gauges = battery | storage | both
data Dropout { gauges: Gauges, level: LowLevel, first: Few, readings: Many }

fn Dropout.shows(self, gauge: Gauges, count: Int) -> Int? {
  is_out = (@gauges == gauge or @gauges is :both) and @first <= count < @first + @readings
  if is_out { @level } else { none }
}

test "whichever levels drop out, and for however long, they've taught nothing once they're back" (
  dropout: Dropout,
  gap_hours: Gap,
  listens: Bool,
) {
  var bench = Bench(rated)
  back = dropout.first + dropout.readings
  for count in 1..back + 8 {
    bench.run(gap_hours, if listens { gap_hours } else { 0 })
    bench.check_in(dropout.shows(:battery, count), dropout.shows(:storage, count))
    if count >= back { expect bench.learned() == rated }
  }
}

test "gauges that drop out at different times and come back together teach nothing" {
  var bench = Bench(rated)
  (battery_from, storage_from) = each((2, 4), (4, 2))
  (low_mwh, low_mb) = (each(0, 500), each(0, 500))
  for day in 1..=9 {
    bench.run(24, 0)
    bench.check_in(
      if battery_from <= day < 7 { low_mwh } else { none },
      if storage_from <= day < 7 { low_mb } else { none },
    )
  }

  expect bench.learned() == rated
}

test "right rates stay right while storage reads 0, and after it's replaced or comes back" (
  is_hungry: Bool,
  is_replaced: Bool,
  zero_readings: Many,
  gap_hours: Gap,
  listens: Bool,
) {
  var bench = Bench.with_right_rates(is_hungry)
  for count in 0..zero_readings + 3 {
    if is_replaced and count == zero_readings { bench.service() }
    bench.run(gap_hours, if listens { gap_hours } else { 0 })
    bench.check_in(storage_mb: if count < zero_readings { 0 } else { none })
    expect bench.has_right_rates()
  }
}

// Here the fall is real, though it's most of the rise that follows.
test "a service isn't taken for the end of a dropout, even if storage had run out" {
  var bench = Bench(hungry, storage_mb: each(40_000, 900_000))
  as_new = copy bench.hardware
  for listening_hours in [100, 0, 0] {
    bench.run(100, listening_hours)
    bench.check_in()
  }

  bench.hardware = as_new
  listening_hours = each(0, 1)
  for _ in 0..3 {
    bench.run(24, listening_hours)
    bench.check_in()
    expect bench.has_right_rates()
  }
}

// Up to 35 days that begin and end at any hour.
data Spell { first: Int where 0 <= it <= 240, size: Int where 0 <= it <= 840 }

// The second spell is over a week after the first. A stretch with no recording that's powered in
// just a few of its hours reads exactly like a high idle draw, so the two never share one.
fn Spell.period(self, is_first: Bool) -> Period {
  from = @first + if is_first { 0 } else { 53 * 24 }
  Period { from, until: from + @size }
}

type Pace = Int where 0 <= it <= 3

test "hours that saved nothing, powered or not, leave the rates, reserve and later priority right" (
  failure: Spell,
  stoppage: Spell,
  fails_first: Bool,
  pace: Pace,
  is_late: Bool,
) {
  set_time_limit(120s)
  hardware = Hardware {
    failure: failure.period(fails_first),
    stoppage: stoppage.period(not fails_first),
    report_delay: if is_late { 72 } else { 0 },
  }

  outcome = Season { fleet: [hardware], check_in_hours: [24, 12, 72, 168][pace] }.run(0)
  expect is_near(outcome.learned.idle_microwatts, 2_000)
  expect is_near(outcome.learned.listening_microwatts, 130_000)
  expect outcome.learned.kb_per_hour == 400_000
  expect outcome.missed_priority_hours == 0
  expect outcome.fleet[0].battery_mwh >= reserve.battery_mwh
}

test "a short failure costs no later priority hour, even if it's all that's known at first" {
  (from, until, check_in_hours) = each((0, 16, 24), (0, 21, 24), (1489, 1511, 12))
  hardware = Hardware { failure: Period { from, until } }
  outcome = Season { fleet: [hardware], check_in_hours }.run(0)
  expect outcome.missed_priority_hours == 0
}

test "with a noisy gauge, ten days that saved nothing cost no more than the gauge's error" {
  spell = Period { from: 10 * 24, until: 20 * 24 }
  hardware = each(Hardware { failure: spell }, Hardware { stoppage: spell })
  outcome = Season { fleet: [hardware], gauge_error_mwh: 600 }.run(u64(each(0..6)))
  expect outcome.missed_priority_hours <= 10
  expect reserve.battery_mwh - 600 <= outcome.fleet[0].battery_mwh <= reserve.battery_mwh + 3_000
}

test "a recorder that soon stops saving anything is learned to, and keeps its reserve" {
  hardware = Hardware { failure: Period { from: each(0, 48), until: days * 24 } }
  outcome = Season { fleet: [hardware], check_in_hours: each(24, 168) }.run(0)
  expect is_near(outcome.learned.listening_microwatts, 130_000)
  expect outcome.fleet[0].battery_mwh >= reserve.battery_mwh
}

test "whatever its battery reads, a recorder keeps its ratings for a quiet week, less an hour" (
  readings: List<(Gap, i16)>,
) {
  var bench = Bench(hungry)
  for (gap_hours, error_mwh) in readings {
    if bench.hour + gap_hours >= 7 * 24 { break }
    bench.run(gap_hours, 0)
    bench.check_in(battery_mwh: bench.hardware.battery_mwh + error_mwh)
    expect bench.learned() == rated
  }
}

test "a quiet week is enough to learn the idle draw, however it's divided" {
  gap_hours = each(1, 6, 8, 24, 84, 168)
  var bench = Bench(hungry)
  while bench.hour < 7 * 24 {
    expect bench.learned() == rated
    bench.run(gap_hours, 0)
    bench.check_in()
  }

  expect bench.learned() == Rates { ..rated, idle_microwatts: hungry.idle_microwatts }
}

// An older build saved such readings, which moving `deployed_at` here stands for.
test "stored readings from before deployment teach nothing, and aren't added to" (
  wrong_levels: List<Levels>,
  gap_hours: Gap,
) {
  var bench = Bench(rated)
  for levels in wrong_levels {
    bench.run(gap_hours, gap_hours)
    bench.check_in(levels.battery_mwh, levels.storage_mb)
  }

  bench.run(gap_hours + 1, 0)
  deployed_at = hours.start_of(bench.hour)
  recorder = bench.state.recorders.get("0") else panic("the bench has one")
  bench.state.recorders.put("0", state.Recorder { ..recorder, deployed_at })

  stored = bench.state.statuses.get("0")?.reading
  _ = answer_report(edit bench.state, "0", Report { at: deployed_at - 1us }, deployed_at)
  expect bench.state.statuses.get("0")?.reading == stored

  bench.hardware.battery_mwh /= 2
  for _ in 0..4 {
    bench.check_in()
    expect bench.learned() == rated
    bench.run(gap_hours, gap_hours)
  }
}

test "one failed hour a week isn't put down to idling" {
  var bench = Bench(rated)
  for week in 0..8 {
    var status = bench.state.statuses.get("0") else panic("it has checked in")
    status.history.scheduled_micros = 1h.micros()
    bench.state.statuses.put("0", status)

    bench.run(7 * 24, 1, saves: week < 4)
    bench.check_in()
    expect bench.has_right_rates()
  }
}
