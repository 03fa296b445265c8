// When the idle draw is learned, and that listening doesn't undo it.
import random
import ../supply { Rates }
import ../testing/bench { Bench, Few, Gap, hungry }
import ../testing/rates { is_near }
import ../testing/season { rated }

// The lowest is a sixtieth of what `hungry` draws.
type IdleRating = Int where 50 <= it <= 6_000
type Quarters = Int where 1 <= it <= 4

test "whatever its battery reads, a recorder keeps its ratings for a quiet week, less an hour" (
  readings: List<(Gap, i16)>,
) {
  var bench = Bench(hungry)
  for (gap_hours, error_mwh) in readings {
    if bench.hour + gap_hours >= 7 * 24 { break }
    bench.run(gap_hours, 0)
    bench.check_in(battery_mwh: bench.hardware.battery_mwh + error_mwh)
    expect bench.learned() == rated
  }
}

test "a quiet week is enough to learn the idle draw, however it's divided" {
  gap_hours = each(1, 6, 8, 24, 84, 168)
  var bench = Bench(hungry)
  while bench.hour < 7 * 24 {
    expect bench.learned() == rated
    bench.run(gap_hours, 0)
    bench.check_in()
  }

  expect bench.learned() == Rates { ..rated, idle_microwatts: hungry.idle_microwatts }
}

test "however long it then listens, it keeps the rates that quiet days and listening have shown" (
  idle_microwatts: IdleRating,
  quiet_weeks: Quarters,
  gap_days: Few,
  listening_quarters: Quarters,
) {
  var bench = Bench(hungry, Rates { ..rated, idle_microwatts })
  for _ in 0..quiet_weeks {
    bench.run(7 * 24, 0)
    bench.check_in()
  }

  for _ in 0..32 {
    bench.run(gap_days * 24, gap_days * 6 * listening_quarters)
    bench.check_in()
    expect bench.has_right_rates()
  }
}

test "steady quiet days show the idle draw, whatever listening then costs and reports" (
  idle_microwatts: IdleRating,
  seed: u64,
  is_reported: Bool,
) {
  var bench = Bench(hungry, Rates { ..rated, idle_microwatts }), rng = random.new(seed)
  for _ in 0..7 {
    bench.run(24, 0)
    bench.check_in()
  }

  for _ in 0..40 {
    bench.hardware.real.listening_microwatts = 80_000 + 1_000 * rng.below(120)
    bench.run(24, 1 + rng.below(24))
    if not is_reported { bench.hardware.unreported.clear() }
    bench.check_in()
    expect is_near(bench.learned().idle_microwatts, hungry.idle_microwatts)
  }
}

test "two spells of unequal listening show the idle draw, with no quiet day" (
  more_hours: Few,
  fewer_hours: Few,
) {
  var bench = Bench(hungry)
  for day in 0..28 {
    bench.run(24, if day < 14 { 16 + more_hours } else { 13 - fewer_hours })
    bench.check_in()
  }

  expect bench.has_right_rates()
}
