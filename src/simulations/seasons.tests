// Whole seasons at sea. Each recorder follows the schedules that its check-ins get, and really uses
// more than it's rated for.
import ../priority { Period }
import ../testing/hardware { Hardware }
import ../testing/season { Season, days, last_ten_days, reserve }

test "with an exact gauge, reserve and priority hours are kept even if recordings come late" {
  hardware = Hardware { report_delay: each(0, 72) }
  outcome = Season { fleet: [hardware], check_in_hours: each(24, 96) }.run(0)
  expect outcome.missed_priority_hours == 0
  expect reserve.battery_mwh <= outcome.fleet[0].battery_mwh <= reserve.battery_mwh + 1_500
}

test "recordings that come 30 days late don't cost the storage reserve or priority hours" {
  outcome = Season { fleet: [Hardware { report_delay: 30 * 24, storage_mb: 200_000 }] }.run(0)
  expect outcome.fleet[0].storage_mb >= reserve.storage_mb
  expect outcome.missed_priority_hours == 0
}

test "however late recordings come, an exact gauge keeps both reserves and the priority hours" {
  check_in_hours = each(6, 24, 72)
  hardware = Hardware {
    report_delay: check_in_hours * each(1, 14, 26, 27, 28, 29, 60, 500),
    storage_mb: each(200_000, 900_000),
  }

  outcome = Season { fleet: [hardware], check_in_hours }.run(0)
  expect outcome.missed_priority_hours == 0
  expect outcome.fleet[0].battery_mwh >= reserve.battery_mwh
  expect outcome.fleet[0].storage_mb >= reserve.storage_mb
}

test "a recorder that never reports its recordings still keeps its battery's reserve" {
  outcome = Season { fleet: [Hardware { report_delay: days * 24 }] }.run(0)
  expect outcome.fleet[0].battery_mwh >= reserve.battery_mwh
}

// No forecast can tell that its reading is 600 mWh too high, or that the next will be as much too
// low. Between those two there are 10 hours of listening.
test "a noisy gauge costs no more of the reserve or of the priority hours than its error" {
  hardware = Hardware { report_delay: each(0, 72, days * 24) }
  season = Season {
    fleet: [hardware],
    gauge_error_mwh: 600,
    priorities: if each(true, false) { [last_ten_days] } else { [] },
  }

  outcome = season.run(u64(each(0..8)))
  expect outcome.missed_priority_hours <= 10
  expect reserve.battery_mwh - 600 <= outcome.fleet[0].battery_mwh <= reserve.battery_mwh + 3_000
}

test "storage that would run out ends on its reserve, and keeps the priority hours" {
  hardware = Hardware { report_delay: 72, storage_mb: 200_000 }
  outcome = Season { fleet: [hardware], gauge_error_mwh: 600 }.run(u64(each(0..3)))
  expect outcome.missed_priority_hours == 0
  expect outcome.fleet[0].storage_mb == reserve.storage_mb
}

test "a neighbor takes over the priority hours of a recorder that's lost" {
  var fleet: List<Hardware> = [Hardware {}, Hardware {}]
  fleet[each(0, 1)].lost_at = 30 * 24
  outcome = Season { fleet }.run(0)
  expect outcome.missed_priority_hours == 0
  expect outcome.fleet.all(hardware => hardware.battery_mwh >= reserve.battery_mwh)
}

// With noise, each recorder may lose 10 hours to its gauge, as a lone one does above.
test "a buoy that's silent through a delay is thinned in time once it's back" {
  (gauge_error_mwh, allowed_hours, seed) = each((0, 0, 0), (600, 20, 2), (600, 20, 3))
  hardware = Hardware { report_delay: 72 }
  silent = Hardware { ..hardware, silence: Period { from: 30 * 24, until: 60 * 24 } }
  outcome = Season { fleet: [silent, hardware], gauge_error_mwh, delay_days: 20 }.run(u64(seed))
  expect outcome.missed_priority_hours <= allowed_hours
  expect outcome.fleet.all(it => it.battery_mwh >= reserve.battery_mwh - gauge_error_mwh)
}
