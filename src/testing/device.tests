// A simulated recorder whose buoy checks in with the server of a scene.
import json
import server/scenarios { Reply }
import ../hours
import ./api { add_visit, hours_at }
import ./calendar { date_of }
import ./hardware { Hardware }
import ./moored { Moored }

pub data Device { recorder: Moored, hardware: Hardware }

pub fn Device.check_in(edit self) -> Reply {
  now = Clock.now()
  reply = @recorder.check_in(@hardware.report(now))
  @hardware.collect(hours_at(reply, "schedule.days").map(start => hours.containing(start)), now)
  reply
}

// Checks in, and follows its schedule for 24 hours from this one. The scene then has to wait a day.
pub fn Device.run_day(edit self) -> Reply {
  reply = @check_in()
  first = hours.containing(Clock.now())
  for hour in first..first + 24 { _ = @hardware.follow_schedule(hour) }
  reply
}

// Gives it a new battery and empty storage, and moves it to a visit on that day.
pub fn Device.service(edit self, next_visit_day: Int) {
  changes = json.object().put("visit", add_visit(date_of(next_visit_day))).finish()
  expect @recorder.patch(changes).status() == 200
  @hardware.battery_mwh = 50_000
  @hardware.storage_mb = 9_000_000
}
