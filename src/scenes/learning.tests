// The rates that a lone recorder is shown to have learned, and the schedules that follow.
import json
import server/scenarios { day, wait }
import ../hours
import ../main { with_server }
import ../priority { Period }
import ../supply { Rates }
import ../testing/api { hours_at, scientist }
import ../testing/calendar { midnight, noon }
import ../testing/device { Device }
import ../testing/hardware { Hardware }
import ../testing/rates { are_near }
import ../testing/report { Recording, Report }
import ../testing/site { NewPriority, NewRecorder, Site, piling, rated }

with scenarios

// The boat is due on day 60, and there are 40 priority hours.
fn piling_site() -> Site {
  place = Site(visit_day: 60)
  _ = place.add_priority(piling)
  place
}

fn has_all_piling(reply: scenarios.Reply) -> Bool {
  given = hours_at(reply, "schedule.days")
  piling.hours().all(hour => given.has(hour))
}

// Exact readings that are `gap_hours` apart and end now. Between each and the next, the recorder
// listens for that many hours.
fn readings(
  battery_mwh: Int,
  storage_mb: Int,
  gap_hours: Int,
  listening_hours: [Int],
  real: Rates = rated,
) -> List<Report> {
  var hardware = Hardware { real, battery_mwh, storage_mb }
  var read_at = Clock.now() - 1h * (gap_hours * listening_hours.size)
  var reports: List<Report> = [Report { ..hardware.report(read_at), at: read_at }]
  for count in listening_hours {
    hardware.run(read_at, gap_hours, count)
    read_at += 1h * gap_hours
    reports.push(Report { ..hardware.report(read_at), at: read_at })
  }

  reports
}

// A recorder that uses just its ratings, and is deployed in this hour.
fn deploy(place: Site, battery_mwh: Int) -> Device {
  new = NewRecorder { ..place.new_recorder(), deployed_at: Clock.now().round_down(1h) }
  Device {
    recorder: new.register(),
    hardware: Hardware { real: rated, battery_mwh, storage_mb: 9_000_000 },
  }
}

// It checks in daily at 09:00.
fn run_days(edit device: Device, count: Int) {
  for _ in 0..count {
    _ = device.run_day()
    wait(day)
  }
}

// What was left at midnight, nine hours ago. It doesn't listen after its service date.
fn battery_at_midnight(device: Device) -> Int { device.hardware.battery_mwh + 9 }

fn minutes_yesterday(place: Site) -> Int {
  api.coverage(place.area, midnight(-1), midnight(0)).int_at("total.recorded_minutes")
}

test "consumption is learned, even from late recordings, until the rating changes" {
  with_server(() => {
    recorder = Site(visit_day: 9).add_recorder()
    path = "/recorders/{recorder.id}"
    _ = recorder.check_in(Report { battery_mwh: 20_000, storage_mb: 900_000 })

    // Ten hours take twice the rated battery and storage, and are reported a check-in late.
    wait(day)
    var report = Report { battery_mwh: 17_976, storage_mb: 893_100 }
    _ = recorder.check_in(report)
    report.recordings.push(Recording { from: noon() + 6h, until: noon() + 16h })
    late = recorder.check_in(report)
    learned = scientist().get("{path}/schedule")
    expect 198_000 < learned.int_at("learned.listening_microwatts") < 202_000
    expect learned.int_at("learned.kb_per_hour") == 690_000

    // That leaves 16,976 mWh above the reserve, of which 207 are for staying moored.
    expect learned.int_at("running.forecast.battery_mwh") < 1_200
    expect 82 <= late.int_at("schedule.listening_hours") <= 83

    rating = `{"idle_microwatts":1000,"listening_microwatts":40000,"kb_per_hour":9000}`
    expect scientist().patch(path, `{"rated":` + rating + `}`).status() == 200
    expect scientist().get("{path}/schedule").json_at("learned") == rating
  })
}

test "learning starts again if any rating changes, but not if the same ones are sent again" {
  with_server(() => {
    recorder = Site().add_recorder()
    now = Clock.now()
    for i in 0..8 {
      _ = recorder.check_in(Report { at: now - (7 - i) * day, battery_mwh: 50_000 - 72 * i })
    }

    expect recorder.status().int_at("learned.idle_microwatts") == 3_000
    for (kb_per_hour, idle_microwatts) in [(345_000, 3_000), (345_001, 1_000)] {
      changes = json.object().put("rated", Rates { ..rated, kb_per_hour }).finish()
      expect recorder.patch(changes).status() == 200
      expect recorder.status().int_at("learned.idle_microwatts") == idle_microwatts
    }
  })
}

test "a higher idle draw is learned once quiet readings cover 7 days" {
  with_server(() => {
    recorder = piling_site().add_recorder()
    real = Rates { ..rated, idle_microwatts: 3_000 }
    for i, report in readings(50_000, 250_000, 24, List.filled(7, 0), real) {
      _ = recorder.check_in(report)
      if i < 7 { expect recorder.learned() == rated }
    }

    expect are_near(recorder.learned(), real)
  })
}

test "a gauge's small errors before any listening leave the ratings and the priority hours" {
  levels: List<Int> = each([20_000, 19_894], [50_300, 49_794, 50_088, 49_682, 50_176, 49_670])
  with_server(() => {
    recorder = piling_site().add_recorder()
    reports = readings(50_000, 250_000, 6, List.filled(levels.size - 1, 0))
    for i, report in reports {
      expect has_all_piling(recorder.check_in(Report { ..report, battery_mwh: levels[i] }))
      expect recorder.learned() == rated
    }
  })
}

test "long listening doesn't undo an idle draw that was learned from quiet days" {
  idle_microwatts = each(100, 500)
  with_server(() => {
    usual = piling_site().new_recorder()
    recorder = NewRecorder { ..usual, rated: Rates { ..rated, idle_microwatts } }.register()
    listening_hours = List.filled(28, 0) + List.filled(28, 15)
    for report in readings(60_000, 1_000_000, 24, listening_hours) { _ = recorder.check_in(report) }

    expect are_near(recorder.learned(), rated)
  })
}

test "a battery that was flat while it waited for the boat doesn't flatten the next one" {
  set_time_limit(120s)
  battery_mwh = each(0, 100)
  with_server(() => {
    place = Site(visit_day: 10)
    _ = place.add_priority(NewPriority { from: midnight(12), until: midnight(51), rank: 1 })
    var device = deploy(place, battery_mwh)
    run_days(edit device, 10)

    device.service(next_visit_day: 190)
    for _ in 10..=190 {
      run_days(edit device, 1)
      expect are_near(device.recorder.learned(), rated)
    }

    expect device.hardware.recorded.size == 446
    expect battery_at_midnight(device) >= 1_000
  })
}

test "storage that read 0 for two days teaches nothing, even if the battery did too" {
  has_both = each(false, true)
  with_server(() => {
    recorder = piling_site().add_recorder()
    var reports = readings(50_000, 250_000, 24, List.filled(10, 4))
    for edit report in reports[3..5] {
      report.storage_mb = 0
      if has_both { report.battery_mwh = 0 }
    }

    for report in reports[..10] { _ = recorder.check_in(report) }
    expect has_all_piling(recorder.check_in(reports[10])) and are_near(recorder.learned(), rated)
  })
}

test "storage that read 0 an hour ago teaches nothing" {
  with_server(() => {
    recorder = piling_site().add_recorder()
    var reports = readings(50_000, 250_000, 1, List.filled(8, 1))
    reports[6].storage_mb = 0
    for report in reports[..7] { _ = recorder.check_in(report) }
    for report in reports[7..] {
      expect has_all_piling(recorder.check_in(report)) and are_near(recorder.learned(), rated)
    }
  })
}

test "ten days of failed recording cost no priority hour after a service" {
  set_time_limit(120s)
  with_server(() => {
    place = Site(visit_day: 60)
    later = NewPriority { ..piling, from: midnight(62), until: midnight(122) }
    _ = place.add_priority(NewPriority { ..piling, until: midnight(61) })
    _ = place.add_priority(later)
    var device = deploy(place, 50_000)
    day_10 = hours.containing(midnight(10))
    device.hardware.failure = Period { from: day_10, until: day_10 + 10 * 24 }
    run_days(edit device, 60)

    device.service(next_visit_day: 240)
    run_days(edit device, 181)
    expect later.hours().count(hour => device.hardware.recorded.has(hours.containing(hour))) == 240
    expect battery_at_midnight(device) >= 1_000
  })
}

test "a reading from before deployment is refused at first, and later ignored" {
  with_server(() => {
    place = piling_site()
    new = NewRecorder { ..place.new_recorder(), deployed_at: midnight(-1) }
    recorder = new.register()
    early = Report {
      at: Clock.now() - 300 * day,
      battery_mwh: 50_000,
      storage_mb: 250_000,
      recordings: [Recording { from: midnight(-1) + 1h, until: midnight(-1) + 2h }],
    }

    expect recorder.try_check_in(early).status() == 400
    expect recorder.status().status() == 409 and minutes_yesterday(place) == 0

    expect has_all_piling(recorder.check_in(Report { battery_mwh: 49_000, storage_mb: 250_000 }))
    expect are_near(recorder.learned(), rated)

    _ = recorder.check_in(early)
    expect recorder.status().int_at("levels.battery_mwh") == 49_000
    expect minutes_yesterday(place) == 60

    _ = new.register().check_in(Report { at: midnight(-1) })
  })
}
