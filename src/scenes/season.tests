// A whole season through the server. src/simulations/ runs many more with no server.
import server/scenarios { wait }
import ../hours
import ../main { with_server }
import ../supply { Rates }
import ../testing/api
import ../testing/calendar { at, midnight }
import ../testing/device { Device }
import ../testing/hardware { Hardware }
import ../testing/site { NewPriority, Site, rated }

with scenarios

test "through a season with a delay, batteries last and every priority hour is recorded" {
  set_time_limit(2m)
  with_server(() => {
    place = Site(visit_day: 29)
    _ = place.add_priority(NewPriority { from: midnight(3), until: midnight(7) })
    _ = place.add_priority(NewPriority { from: midnight(27), until: midnight(35) })
    hardware = Hardware {
      real: Rates { ..rated, idle_microwatts: 3_000, listening_microwatts: 140_000 },
      battery_mwh: 30_000,
      gauge_step_mwh: 50,
      stuck_storage_mb: 900_000,
    }

    var fleet = List.filled_by(3, _ => Device { recorder: place.add_recorder(), hardware })

    // The buoys check in every 20, 33 and 46 hours, just before the hour.
    (first, last) = (at("2027-03-01T10:00:00Z"), at("2027-04-10T00:00:00Z"))
    var hours_heard = 0
    for hour in 0..(last - first).seconds() / 3600 {
      from = first + 1h * hour
      for i in 0..3 {
        if hour % (20 + 13 * i) != 0 { continue }
        wait(max(from - 1s - Clock.now(), 0s))
        _ = fleet[i].check_in()
      }

      if hour == 300 {
        expect api.delay(place.visit, "2027-04-09").int_at("lost.0.priority_hours") == 0
      }

      var is_heard = false
      for edit device in fleet {
        if device.hardware.follow_schedule(hours.containing(from)) { is_heard = true }
      }

      hours_heard += Int(is_heard)
    }

    // Each ends on its reserve, to within a step of the gauge below and a few hours above.
    wait(last + 1m - Clock.now())
    for edit device in fleet {
      expect 950 <= device.hardware.battery_mwh <= 1_500
      _ = device.check_in()
    }

    report = api.coverage(place.area, first, last)
    expect report.int_at("total.recorded_minutes") == hours_heard * 60
    expect report.int_at("total.recorded_priority_minutes") == 12 * 24 * 60
  })
}
