// Hours in which a recorder was scheduled to listen, and saved nothing.
import ../priority { Period }
import ../testing/bench { Bench }
import ../testing/hardware { Hardware }
import ../testing/rates { is_near }
import ../testing/season { Season, days, rated, reserve }

// Up to 35 days that begin and end at any hour.
data Spell { first: Int where 0 <= it <= 240, size: Int where 0 <= it <= 840 }

// The second spell is over a week after the first. A stretch with no recording that's powered in
// just a few of its hours reads exactly like a high idle draw, so the two never share one.
fn Spell.period(self, is_first: Bool) -> Period {
  from = @first + if is_first { 0 } else { 53 * 24 }
  Period { from, until: from + @size }
}

type Pace = Int where 0 <= it <= 3

test "hours that saved nothing, powered or not, leave the rates, reserve and later priority right" (
  failure: Spell,
  stoppage: Spell,
  fails_first: Bool,
  pace: Pace,
  is_late: Bool,
) {
  set_time_limit(120s)
  hardware = Hardware {
    failure: failure.period(fails_first),
    stoppage: stoppage.period(not fails_first),
    report_delay: if is_late { 72 } else { 0 },
  }

  outcome = Season { fleet: [hardware], check_in_hours: [24, 12, 72, 168][pace] }.run(0)
  expect is_near(outcome.learned.idle_microwatts, 2_000)
  expect is_near(outcome.learned.listening_microwatts, 130_000)
  expect outcome.learned.kb_per_hour == 400_000
  expect outcome.missed_priority_hours == 0
  expect outcome.fleet[0].battery_mwh >= reserve.battery_mwh
}

test "a short failure costs no later priority hour, even if it's all that's known at first" {
  (from, until, check_in_hours) = each((0, 16, 24), (0, 21, 24), (1489, 1511, 12))
  hardware = Hardware { failure: Period { from, until } }
  outcome = Season { fleet: [hardware], check_in_hours }.run(0)
  expect outcome.missed_priority_hours == 0
}

test "with a noisy gauge, ten days that saved nothing cost no more than the gauge's error" {
  spell = Period { from: 10 * 24, until: 20 * 24 }
  hardware = each(Hardware { failure: spell }, Hardware { stoppage: spell })
  outcome = Season { fleet: [hardware], gauge_error_mwh: 600 }.run(u64(each(0..6)))
  expect outcome.missed_priority_hours <= 10
  expect reserve.battery_mwh - 600 <= outcome.fleet[0].battery_mwh <= reserve.battery_mwh + 3_000
}

test "a recorder that soon stops saving anything is learned to, and keeps its reserve" {
  hardware = Hardware { failure: Period { from: each(0, 48), until: days * 24 } }
  outcome = Season { fleet: [hardware], check_in_hours: each(24, 168) }.run(0)
  expect is_near(outcome.learned.listening_microwatts, 130_000)
  expect outcome.fleet[0].battery_mwh >= reserve.battery_mwh
}

test "one failed hour a week isn't put down to idling" {
  var bench = Bench(rated)
  for week in 0..8 {
    var status = bench.state.statuses.get("0") else panic("it has checked in")
    status.history.scheduled_micros = 1h.micros()
    bench.state.statuses.put("0", status)

    bench.run(7 * 24, 1, saves: week < 4)
    bench.check_in()
    expect bench.has_right_rates()
  }
}
