// Helpers for scenes in which a lone recorder's rates are learned. They start at 09:00 on day 0.
import json
import time
import server/scenarios { Reply, day, wait }
import ./site { Daily, Site }
import ./testing/api { add_area, add_visit, create, entries_at, hours_at, scientist }
import ./testing/calendar { at, midnight }
import ./testing/moored { Moored }
import ./testing/report { Recording, Report }

fn visit_on(days: Int) -> Text { add_visit("{time.date(midnight(days))}") }

// A site whose boat is due on that day.
pub fn site_until(days: Int) -> Site { Site { area: add_area("Site"), visit: visit_on(days) } }

// A priority of rank 1.
pub fn piling(first_day: Int, last_day: Int, hours: [Int] = [6, 7, 8, 9]) -> Daily {
  Daily { name: "Piling", first_day, last_day, hours, rank: 1 }
}

// The boat is due on day 60, and there are 40 priority hours.
pub fn piling_site() -> Site {
  place = site_until(60)
  _ = place.add(piling(1, 10))
  place
}

pub fn has_all_piling(reply: Reply) -> Bool {
  given = hours_at(reply, "schedule.days")
  piling(1, 10).all_hours().all(hour => given.has(hour))
}

// Exact readings that are `gap_hours` apart and end now. Between each and the next, the recorder
// listens for that many hours.
pub fn readings(
  battery_mwh: Int,
  storage_mb: Int,
  gap_hours: Int,
  listening_hours: [Int],
) -> List<Report> {
  var at = Clock.now() - 1h * (gap_hours * listening_hours.size)
  var reports: List<Report> = [Report { at, battery_mwh, storage_mb }]
  for hours in listening_hours {
    last = reports[reports.size - 1]
    reports.push(Report {
      at: at + 1h * gap_hours,
      battery_mwh: last.battery_mwh - gap_hours - 100 * hours,
      storage_mb: last.storage_mb - 345 * hours,
      recordings: if hours == 0 { [] } else { [Recording { from: at, until: at + 1h * hours }] },
    })

    at += 1h * gap_hours
  }

  reports
}

pub const rating = `{"idle_microwatts":1000,"listening_microwatts":100000,"kb_per_hour":345000}`

// Whether each learned rate is within 1% of the real one.
pub fn has_right_rates(recorder: Moored, idle_microwatts: Int = 1_000) -> Bool {
  shown = recorder.status()
  [
    ("idle_microwatts", idle_microwatts),
    ("listening_microwatts", 100_000),
    ("kb_per_hour", 345_000),
  ].all(((name, real)) => (shown.int_at("learned.{name}") - real).abs() * 100 <= real)
}

// A recorder with exact gauges, which follows its schedules and checks in daily at 09:00.
pub data Device {
  recorder: Moored,
  battery_mwh: Int,
  storage_mb: Int = 9_000_000,
  failed_days: List<Int> = [],  // It's powered in its hours, but saves nothing.
  given: List<Moment> = [],
  recorded: List<Moment> = [],  // the start of each hour
}

pub fn Device.moored_at(place: Site, battery_mwh: Int) -> Device {
  Device { recorder: place.add_recorder(deployed_at: Clock.now().round_down(1h)), battery_mwh }
}

// Checks in, and then runs until the next check-in is due.
pub fn Device.run_day(edit self) {
  now = Clock.now().round_down(1h)
  recordings = @recorded
    .filter(from => from >= now - day)
    .map(from => { Recording { from, until: from + 1h } })

  reply =
    @recorder.check_in(Report { battery_mwh: @battery_mwh, storage_mb: @storage_mb, recordings })
  @given.retain(from => from == now)
  @given.append(hours_at(reply, "schedule.days").map(hour => at("{hour}:00:00Z")))

  listened = @given.filter(from => from < now + day)
  @battery_mwh = max(@battery_mwh - 24 - 100 * listened.size, 0)
  saved =
    listened.filter(from => not @failed_days.any(days => from.round_down(day) == midnight(days)))
  @storage_mb -= 345 * saved.size
  @recorded.append(saved)
  wait(day)
}

// Gives it a new battery and empty storage, and moves it to a visit on that day.
pub fn Device.service(edit self, next_visit_day: Int) {
  body = json.object().put("visit", visit_on(next_visit_day)).finish()
  expect scientist().patch("/recorders/{@recorder.id}", body).status() == 200
  @battery_mwh = 50_000
  @storage_mb = 9_000_000
}

// What was left at midnight, nine hours ago. It doesn't listen after its service date.
pub fn Device.battery_at_midnight(self) -> Int { @battery_mwh + 9 }
