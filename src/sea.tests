// Helpers for scenes in which a lone recorder's rates are learned. They start at 09:00 on day 0.
import json
import server/scenarios { Reply, day, wait }
import ./testing/api { add_area, add_visit, create, entries_at, hours_at, scientist }
import ./testing/calendar { date_of, midnight }
import ./testing/moored { Moored }
import ./testing/report { Recording, Report }
import ./testing/site { NewRecorder, Site, piling }

// The boat is due on day 60, and there are 40 priority hours.
pub fn piling_site() -> Site {
  place = Site(visit_day: 60)
  _ = place.add_priority(piling)
  place
}

pub fn has_all_piling(reply: Reply) -> Bool {
  given = hours_at(reply, "schedule.days")
  piling.hours().all(hour => given.has(hour))
}

// Exact readings that are `gap_hours` apart and end now. Between each and the next, the recorder
// listens for that many hours.
pub fn readings(
  battery_mwh: Int,
  storage_mb: Int,
  gap_hours: Int,
  listening_hours: [Int],
) -> List<Report> {
  var at = Clock.now() - 1h * (gap_hours * listening_hours.size)
  var reports: List<Report> = [Report { at, battery_mwh, storage_mb }]
  for hours in listening_hours {
    last = reports[reports.size - 1]
    reports.push(Report {
      at: at + 1h * gap_hours,
      battery_mwh: last.battery_mwh - gap_hours - 100 * hours,
      storage_mb: last.storage_mb - 345 * hours,
      recordings: if hours == 0 { [] } else { [Recording { from: at, until: at + 1h * hours }] },
    })

    at += 1h * gap_hours
  }

  reports
}

// Whether each learned rate is within 1% of the real one.
pub fn has_right_rates(recorder: Moored, idle_microwatts: Int = 1_000) -> Bool {
  shown = recorder.status()
  [
    ("idle_microwatts", idle_microwatts),
    ("listening_microwatts", 100_000),
    ("kb_per_hour", 345_000),
  ].all(((name, real)) => (shown.int_at("learned.{name}") - real).abs() * 100 <= real)
}

// A recorder with exact gauges, which follows its schedules and checks in daily at 09:00.
pub data Device {
  recorder: Moored,
  battery_mwh: Int,
  storage_mb: Int = 9_000_000,
  failed_days: List<Int> = [],  // It's powered in its hours, but saves nothing.
  given: List<Moment> = [],
  recorded: List<Moment> = [],  // the start of each hour
}

pub fn Device.moored_at(place: Site, battery_mwh: Int) -> Device {
  new = NewRecorder { ..place.new_recorder(), deployed_at: Clock.now().round_down(1h) }
  Device { recorder: new.register(), battery_mwh }
}

// Checks in, and then runs until the next check-in is due.
pub fn Device.run_day(edit self) {
  now = Clock.now().round_down(1h)
  recordings = @recorded
    .filter(from => from >= now - day)
    .map(from => { Recording { from, until: from + 1h } })

  reply =
    @recorder.check_in(Report { battery_mwh: @battery_mwh, storage_mb: @storage_mb, recordings })
  @given.retain(from => from == now)
  @given.append(hours_at(reply, "schedule.days"))

  listened = @given.filter(from => from < now + day)
  @battery_mwh = max(@battery_mwh - 24 - 100 * listened.size, 0)
  saved =
    listened.filter(from => not @failed_days.any(days => from.round_down(day) == midnight(days)))
  @storage_mb -= 345 * saved.size
  @recorded.append(saved)
  wait(day)
}

// Gives it a new battery and empty storage, and moves it to a visit on that day.
pub fn Device.service(edit self, next_visit_day: Int) {
  body = json.object().put("visit", add_visit(date_of(next_visit_day))).finish()
  expect scientist().patch("/recorders/{@recorder.id}", body).status() == 200
  @battery_mwh = 50_000
  @storage_mb = 9_000_000
}

// What was left at midnight, nine hours ago. It doesn't listen after its service date.
pub fn Device.battery_at_midnight(self) -> Int { @battery_mwh + 9 }

// A buoy that remembers the start of each hour that its schedules have given it.
pub data Buoy { recorder: Moored, given: List<Moment> = [] }

// If it `confirms`, it reports all of those hours that have ended.
pub fn Buoy.check_in(edit self, confirms: Bool) -> Reply {
  now = Clock.now()
  reported = @given.filter(from => confirms and from + 1h <= now)
  recordings = reported.map(from => Recording { from, until: from + 1h })
  reply = @recorder.check_in(Report { recordings })

  @given.retain(from => from <= now)
  @given.append(hours_at(reply, "schedule.days"))
  reply
}
