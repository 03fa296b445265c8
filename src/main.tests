// These tests run the real server on a simulated network, disk and clock.
import json
import tasks
import server/access_test { Customer }
import server/request_search
import server/scenarios { day, kill, start, wait }
import ./hours
import ./priority { Period }
import ./supply { Rates }
import ./testing/api {
  add_area, add_visit, create, entries_at, hours_at, minutes_recorded, scientist,
}
import ./testing/calendar { date_of, midnight, noon }
import ./testing/device { Device }
import ./testing/hardware { Hardware }
import ./testing/rates { are_near }
import ./testing/report { Recording, Report, report_of }
import ./testing/site { NewPriority, NewRecorder, Site, piles, piling, rated, survey, twelve_hours }

with scenarios

// Runs a scene, in which the real server has a simulated network, disk and clock.
pub fn with_server(scene: fn()) { scenarios.run(main, settings: api.server_settings, scene) }

test "an area survives a crash" {
  with_server(() => {
    _ = add_area("Dogger Bank")
    kill()
    start([])
    expect scientist().get("/areas").text_at("areas.0.name") == "Dogger Bank"
  })
}

test "consumption is learned, even from late recordings, until the rating changes" {
  with_server(() => {
    recorder = Site(visit_day: 9).add_recorder()
    path = "/recorders/{recorder.id}"
    _ = recorder.check_in(Report { battery_mwh: 20_000, storage_mb: 900_000 })

    // Ten hours take twice the rated battery and storage, and are reported a check-in late.
    wait(day)
    var report = Report { battery_mwh: 17_976, storage_mb: 893_100 }
    _ = recorder.check_in(report)
    report.recordings.push(Recording { from: noon() + 6h, until: noon() + 16h })
    late = recorder.check_in(report)
    learned = scientist().get("{path}/schedule")
    expect 198_000 < learned.int_at("learned.listening_microwatts") < 202_000
    expect learned.int_at("learned.kb_per_hour") == 690_000

    // That leaves 16,976 mWh above the reserve, of which 207 are for staying moored.
    expect learned.int_at("running.forecast.battery_mwh") < 1_200
    expect 82 <= late.int_at("schedule.listening_hours") <= 83

    rating = `{"idle_microwatts":1000,"listening_microwatts":40000,"kb_per_hour":9000}`
    expect scientist().patch(path, `{"rated":` + rating + `}`).status() == 200
    expect scientist().get("{path}/schedule").json_at("learned") == rating
  })
}

// This runs many times, each with a different fault inside `simulate`: a crash, a power loss, a
// full disk or a failed sync, at each write and sync in turn.
test "whatever fails, an answered check-in is kept, and a retry counts nothing twice" {
  with_server(() => {
    place = Site(visit_day: 9)
    recorder = place.add_recorder()
    wait(5h)
    report = report_of([(noon(), noon() + 1h)])
    reply = simulate(() => recorder.try_check_in(report))

    status = recorder.status().status()
    if reply.end is :status(200) { expect status == 200 }
    expect minutes_recorded(place.area) == if status == 200 { 60 } else { 0 }

    _ = recorder.check_in(report)
    expect minutes_recorded(place.area) == 60
  })
}

test "whatever fails, a retried delay is saved once, and still gets its list" {
  with_server(() => {
    place = Site(visit_day: 9)
    _ = place.add_recorder().check_in_affording(20)
    ann = scientist().with_header("idempotency-key", "storm")
    path = "/visits/{place.visit}/delays"
    _ = simulate(() => ann.post(path, `{"date":"2027-04-04"}`))

    retry = ann.post(path, `{"date":"2027-04-04"}`)
    expect retry.status() == 201 and retry.int_at("lost.0.routine_hours") >= 6
    expect scientist().get(path).int_at("delays.size") == 1
  })
}

// The scientists share everything, so the only customers to keep apart are the buoys.
fn set_up_mooring(name: Str) -> Customer {
  (area, visit) = (add_area(name), add_visit(date_of(9)))
  place = Site { area, visit }
  _ = place.add_priority(twelve_hours)
  id = place.add_priority(NewPriority { ..piles, from: midnight(0), until: midnight(2) })
  expect scientist().patch("/areas/{area}/priorities/{id}", `{"rank":3}`).status() == 200
  expect place.events(id).size == 2
  recorder = place.add_recorder()
  expect recorder.patch(`{"compare_hour":6}`).status() == 200
  _ = recorder.check_in(report_of([(Clock.now(), Clock.now() + 1m)]))
  expect api.delay(visit, "2027-03-12").status() == 201
  expect scientist().patch("/visits/{visit}", `{"date":"2027-03-11"}`).status() == 200
  expect api.coverage(area, noon(), noon() + day).status() == 200
  Customer {
    people: [recorder.buoy],
    staff: [scientist()],
    staff_only: ["/areas/*", "/visits/*", "/recorders/*"],
  }
}

test "a buoy can only check in, and only for itself" {
  set_time_limit(5m)
  access_test.run(with_server, set_up_mooring)
}

// This sends thousands of generated requests, and fails if one breaks a rule in state.stet, causes
// a panic or gets a 500.
test "no sequence of requests breaks a rule" (seed: request_search.Seed) {
  set_time_limit(5m)
  request_search.run(with_server, seed, set_up_mooring)
}

// Also returns the ids of `piles` and `survey`.
fn ranked_site() -> (Site, Text, Text) {
  place = Site()
  (place, place.add_priority(piles), place.add_priority(survey))
}

// Splits the hours into those of `priority`, and a count of the rest, which have to be the
// survey's.
fn beside_survey(hours: [Moment], priority: NewPriority) -> (List<Moment>, Int) {
  (own, surveyed) = (priority.hours(), survey.hours())
  expect hours.all(hour => own.has(hour) or surveyed.has(hour))
  (hours.filter(hour => own.has(hour)), hours.count(hour => surveyed.has(hour)))
}

test "a survey is cut before any pile is" {
  with_server(() => {
    (place, _, _) = ranked_site()
    expect beside_survey(place.add_recorder().given(60), piles) == (piles.hours(), 20)
    expect place.uncovered_priorities() == ["Survey 100 0"]
  })
}

test "piles are kept whole, earliest first, until the ranks are swapped" {
  with_server(() => {
    (place, piles_id, survey_id) = ranked_site()
    recorder = place.add_recorder()
    expect recorder.given(22) == piles.hours()[..22]
    expect place.uncovered_priorities() == ["Piling 18 5", "Survey 120 0"]
    expect place.events(piles_id).map(it => it.uncovered_hours) == [0, 0, 0, 0, 0, 2, 4, 4, 4, 4]
    expect place.events(survey_id) == []

    path = "/areas/{place.area}/priorities"
    expect scientist().patch("{path}/{piles_id}", `{"rank":3}`).status() == 200
    expect scientist().patch("{path}/{survey_id}", `{"rank":1}`).status() == 200
    expect place.uncovered_priorities() == ["Survey 98 0", "Piling 40 10"]
    expect beside_survey(recorder.given(22), piles) == ([], 22)
  })
}

test "a neighbor finishes the pile that a recorder can only begin" {
  with_server(() => {
    (place, _, _) = ranked_site()
    _ = place.add_recorder().given(22)
    expect beside_survey(place.add_recorder().given(22), piles) == (copy piles.hours()[22..], 4)
    expect place.outlook() == (44, 116, 0)
    expect place.uncovered_priorities() == ["Survey 116 0"]
  })
}

test "a neighbor gives up a survey to free a recorder that's short of piles elsewhere" {
  with_server(() => {
    (first, second) = (Site(), Site())
    drilling = NewPriority { ..piles, name: "Drilling", daily_hours: [12, 13, 14, 15] }
    _ = (first.add_priority(piles), second.add_priority(survey), second.add_priority(drilling))
    (x, y) = (first.add_recorder_also_in(second), second.add_recorder())

    expect x.given(40) == (piles.hours()[..20] + drilling.hours()[..20]).sorted()
    expect y.given(40) == drilling.hours()
    expect x.given(40) == piles.hours()
  })
}

test "a silent recorder's piles are doubled up on ahead of a survey, earliest first" {
  (affords, pile_hours, survey_hours) = each((45, 40, 5), (22, 22, 0))
  with_server(() => {
    (place, _, _) = ranked_site()
    silent =
      place.add_recorder().check_in(Report { at: Clock.now() - 4 * day, battery_mwh: 15_300 })
    expect hours_at(silent, "schedule.days") == piles.hours()
    expect beside_survey(place.add_recorder().given(affords), piles)
      == (copy piles.hours()[..pile_hours], survey_hours)
  })
}

test "an event that has begun, or runs past the service date, is kept like any other" {
  with_server(() => {
    place = Site()
    _ = place.add_priority(NewPriority { ..survey, rank: 1 })
    _ = place.add_priority(NewPriority {
      ..piles,
      from: midnight(0),
      until: midnight(1),
      daily_hours: [8, 9, 10, 11],
    })

    _ = place.add_priority(NewPriority {
      ..piles,
      from: midnight(20),
      until: midnight(22),
      daily_hours: [0, 23],
    })

    expect place.add_recorder().given(4)
      == [midnight(0) + 10h, midnight(0) + 11h, midnight(20), midnight(20) + 23h]
  })
}

test "a survey isn't given up to free a neighbor that's only short of another survey" {
  with_server(() => {
    (place, _, _) = ranked_site()
    further = Site()
    _ = further.add_priority(NewPriority { ..survey, daily_hours: [0, 1] })
    expect place.add_recorder_also_in(further).given(40) == piles.hours()

    kill()
    start([])
    recorder = place.add_recorder()
    expect beside_survey(recorder.given(120), piles) == ([], 120)
    expect beside_survey(recorder.given(126), piles) == (copy piles.hours()[..6], 120)
  })
}

test "a delay names the priorities that lose hours, and its list outlasts them" {
  with_server(() => {
    (place, piles_id, _) = ranked_site()
    (_, survey_hours) = beside_survey(place.add_recorder().given(41), piles)
    delay = api.delay(place.visit, date_of(30))
    expect survey_hours == 1 and delay.int_at("rescheduled.0.hours_after") == 38
    expect delay.int_at("lost.0.priority_hours") == 3
    expect beside_survey(hours_at(delay, "lost.0.priority"), piles)
      == ([midnight(10) + 8h, midnight(10) + 9h], 1)
    expect entries_at(delay, "lost.0.priorities") == ["Piling 2 1", "Survey 1 0"]

    expect scientist().delete("/areas/{place.area}/priorities/{piles_id}").status() == 204
    kill()
    start([])
    expect scientist().get("/visits/{place.visit}/delays").json_at("delays.0") == delay.body
  })
}

// The site's usual recorder, with this JSON for its compare hour.
fn comparing(place: Site, hour: Str) -> NewRecorder {
  compare_hour = json.RawJson.read_json(hour) else panic("it's JSON")
  NewRecorder { ..place.new_recorder(), compare_hour }
}

test "a compare hour is shown wherever its recorder is, until it's removed" {
  with_server(() => {
    place = Site()
    made = comparing(place, "0").try_register()
    expect made.status() == 201
    path = "/recorders/{made.text_at("id")}"
    expect made.int_at("compare_hour") == 0
    expect scientist().patch(path, `{"name":"North"}`).int_at("compare_hour") == 0
    expect scientist().patch(path, `{"compare_hour":23}`).int_at("compare_hour") == 23

    kill()
    start([])
    expect scientist().get(path).int_at("compare_hour") == 23
    expect scientist().get("/recorders").int_at("recorders.0.compare_hour") == 23

    for reply in [
      scientist().patch(path, `{"compare_hour":null}`),
      create("/recorders", json.encode(place.new_recorder())),
      create("/recorders", json.encode(comparing(place, "null"))),
      scientist().get(path),
      scientist().get("/recorders"),
    ] {
      expect reply.contains("service_date") and not reply.contains("compare_hour")
    }
  })
}

test "a bad compare hour is refused, whether a recorder is being made or changed" {
  with_server(() => {
    place = Site()
    recorder = comparing(place, "6").register()
    for bad in ["-1", "24", "1.5", `"6"`, `""`, "true", "[6]"] {
      expect comparing(place, bad).try_register().status() == 400
      expect recorder.patch(`{"compare_hour":` + bad + `}`).status() == 400
    }

    path = "/recorders/{recorder.id}"
    expect scientist().patch(path, `{"compare_hour":7,"name":null}`).status() == 400
    expect recorder.buoy.patch(path, `{"compare_hour":7}`).status() == 403
    listed = scientist().get("/recorders")
    expect listed.int_at("recorders.size") == 1 and listed.int_at("recorders.0.compare_hour") == 6
  })
}

// That hour on days 1 to `last_day`.
fn daily_at(hour: Int, last_day: Int = 20) -> List<Moment> {
  List.filled_by(last_day, i => midnight(1 + i) + 1h * hour)
}

// The hours apart from `wanted`, all of which have to be among them.
fn besides(hours: [Moment], wanted: [Moment]) -> List<Moment> {
  expect wanted.filter(hour => not hours.has(hour)) == []
  hours.filter(hour => not wanted.has(hour))
}

test "a recorder gets its compare hour each day, and its other routine hours make way" {
  with_server(() => {
    place = Site()
    others = besides(comparing(place, "0").register().given(50), daily_at(0))
    expect others.size == 30 and place.outlook() == (0, 0, 50)
    expect besides(Site().add_recorder().given(50), others).size == 20
  })
}

test "neighbors share their compare hour and no other, whether they check in in turn or together" {
  is_together = each(false, true)
  with_server(() => {
    place = Site()
    recorders = List.filled_by(2, _ => comparing(place, "0").register())
    schedules = if is_together {
      simulate(only: [], () => tasks.map(recorders, it => it.given(50)))
    } else {
      recorders.map(it => it.given(50))
    }

    expect schedules[0].filter(hour => schedules[1].has(hour)) == daily_at(0)
    expect schedules.all(hours => hours.size == 50) and place.outlook() == (0, 0, 80)
  })
}

test "a neighbor with no compare hour leaves that hour to a recorder that has it" {
  with_server(() => {
    place = Site()
    first = comparing(place, "0").register().given(50)
    expect place.add_recorder().given(400).all(hour => not first.has(hour))
  })
}

const night_work = NewPriority {
  name: "Night work",
  from: midnight(1),
  until: midnight(11),
  daily_hours: [0, 1],
}

test "a compare hour counts as routine, unless a priority includes it" {
  with_server(() => {
    place = Site()
    _ = place.add_priority(night_work)
    hours = comparing(place, "0").register().given(40)
    expect besides(hours, night_work.hours() + daily_at(0)).size == 10
    expect place.outlook() == (20, 0, 20)
  })
}

test "a change of compare hour is forecast at once, and reaches a recorder at its next check-in" {
  with_server(() => {
    recorder = Site().add_recorder()
    expect not scientist().get("/recorders/{recorder.id}").contains("compare_hour")
    first = recorder.given(50)

    expect recorder.patch(`{"compare_hour":13}`).status() == 200
    shown = recorder.status()
    expected = hours_at(shown, "expected.days")
    expect hours_at(shown, "running.days") == first
    expect besides(expected, daily_at(13)).size == 30 and expected.has(midnight(0) + 13h)

    kill()
    start([])
    expect recorder.given(50) == expected
    expect recorder.patch(`{"compare_hour":null}`).status() == 200
    expect recorder.given(50) == first
  })
}

test "a delay carries the compare hour on to the new date, and lists the hours that make way" {
  with_server(() => {
    place = Site()
    recorder = comparing(place, "0").register()
    running = recorder.given(50)
    delay = api.delay(place.visit, date_of(30))
    thinned = recorder.given(50)

    expect besides(thinned, daily_at(0, last_day: 30)).size == 17
    expect delay.int_at("lost.size") == 1 and delay.int_at("lost.0.priority_hours") == 0
    expect hours_at(delay, "lost.0.routine") == running.filter(hour => not thinned.has(hour))
  })
}

test "compare hours are cut for the reserve, and neighbors still have days in common" {
  with_server(() => {
    place = Site()
    schedules = [12, 5, 0].map(affords => comparing(place, "0").register().given(affords))
    expect besides(daily_at(0), schedules[0]).size == 8
    expect besides(schedules[0], schedules[1]).size == 7 and schedules[2] == []
  })
}

test "routine compare hours are cut before any priority hour, and a delay lists them" {
  with_server(() => {
    place = Site()
    _ = place.add_priority(survey)
    recorder = comparing(place, "0").register()
    compared = besides(recorder.given(123), survey.hours())
    expect besides(daily_at(0), compared).size == 17

    delay = api.delay(place.visit, date_of(30))
    expect delay.int_at("lost.0.priority_hours") == 0
    expect hours_at(delay, "lost.0.routine") == compared
    expect recorder.given(123) == survey.hours()
  })
}

test "a compare hour in a priority is kept first in its rank, even if a neighbor has it" {
  with_server(() => {
    place = Site()
    _ = (place.add_priority(night_work), place.add_priority(survey))
    for _ in 0..2 {
      expect comparing(place, "0").register().given(10) == daily_at(0, last_day: 10)
    }

    _ = place.add_priority(piles)
    expect comparing(place, "0").register().given(40) == piles.hours()
  })
}

// The boat is due on day 60, and there are 40 priority hours.
fn piling_site() -> Site {
  place = Site(visit_day: 60)
  _ = place.add_priority(piling)
  place
}

fn has_all_piling(reply: scenarios.Reply) -> Bool {
  given = hours_at(reply, "schedule.days")
  piling.hours().all(hour => given.has(hour))
}

// Exact readings that are `gap_hours` apart and end now. Between each and the next, the recorder
// listens for that many hours.
fn readings(
  battery_mwh: Int,
  storage_mb: Int,
  gap_hours: Int,
  listening_hours: [Int],
  real: Rates = rated,
) -> List<Report> {
  var hardware = Hardware { real, battery_mwh, storage_mb }
  var read_at = Clock.now() - 1h * (gap_hours * listening_hours.size)
  var reports: List<Report> = [Report { ..hardware.report(read_at), at: read_at }]
  for count in listening_hours {
    hardware.run(read_at, gap_hours, count)
    read_at += 1h * gap_hours
    reports.push(Report { ..hardware.report(read_at), at: read_at })
  }

  reports
}

// A recorder that uses just its ratings, and is deployed in this hour.
fn deploy(place: Site, battery_mwh: Int) -> Device {
  new = NewRecorder { ..place.new_recorder(), deployed_at: Clock.now().round_down(1h) }
  Device {
    recorder: new.register(),
    hardware: Hardware { real: rated, battery_mwh, storage_mb: 9_000_000 },
  }
}

// It checks in daily at 09:00.
fn run_days(edit device: Device, count: Int) {
  for _ in 0..count {
    _ = device.run_day()
    wait(day)
  }
}

// What was left at midnight, nine hours ago. It doesn't listen after its service date.
fn battery_at_midnight(device: Device) -> Int { device.hardware.battery_mwh + 9 }

test "a battery that was flat while it waited for the boat doesn't flatten the next one" {
  set_time_limit(120s)
  battery_mwh = each(0, 100)
  with_server(() => {
    place = Site(visit_day: 10)
    _ = place.add_priority(NewPriority { from: midnight(12), until: midnight(51), rank: 1 })
    var device = deploy(place, battery_mwh)
    run_days(edit device, 10)

    device.service(next_visit_day: 190)
    for _ in 10..=190 {
      run_days(edit device, 1)
      expect are_near(device.recorder.learned(), rated)
    }

    expect device.hardware.recorded.size == 446
    expect battery_at_midnight(device) >= 1_000
  })
}

test "long listening doesn't undo an idle draw that was learned from quiet days" {
  idle_microwatts = each(100, 500)
  with_server(() => {
    usual = piling_site().new_recorder()
    recorder = NewRecorder { ..usual, rated: Rates { ..rated, idle_microwatts } }.register()
    listening_hours = List.filled(28, 0) + List.filled(28, 15)
    for report in readings(60_000, 1_000_000, 24, listening_hours) { _ = recorder.check_in(report) }

    expect are_near(recorder.learned(), rated)
  })
}

test "storage that read 0 for two days teaches nothing, even if the battery did too" {
  has_both = each(false, true)
  with_server(() => {
    recorder = piling_site().add_recorder()
    var reports = readings(50_000, 250_000, 24, List.filled(10, 4))
    for edit report in reports[3..5] {
      report.storage_mb = 0
      if has_both { report.battery_mwh = 0 }
    }

    for report in reports[..10] { _ = recorder.check_in(report) }
    expect has_all_piling(recorder.check_in(reports[10])) and are_near(recorder.learned(), rated)
  })
}

test "storage that read 0 an hour ago teaches nothing" {
  with_server(() => {
    recorder = piling_site().add_recorder()
    var reports = readings(50_000, 250_000, 1, List.filled(8, 1))
    reports[6].storage_mb = 0
    for report in reports[..7] { _ = recorder.check_in(report) }
    for report in reports[7..] {
      expect has_all_piling(recorder.check_in(report)) and are_near(recorder.learned(), rated)
    }
  })
}

test "ten days of failed recording cost no priority hour after a service" {
  set_time_limit(120s)
  with_server(() => {
    place = Site(visit_day: 60)
    later = NewPriority { ..piling, from: midnight(62), until: midnight(122) }
    _ = place.add_priority(NewPriority { ..piling, until: midnight(61) })
    _ = place.add_priority(later)
    var device = deploy(place, 50_000)
    day_10 = hours.containing(midnight(10))
    device.hardware.failure = Period { from: day_10, until: day_10 + 10 * 24 }
    run_days(edit device, 60)

    device.service(next_visit_day: 240)
    run_days(edit device, 181)
    expect later.hours().count(hour => device.hardware.recorded.has(hours.containing(hour))) == 240
    expect battery_at_midnight(device) >= 1_000
  })
}

test "a gauge's small errors before any listening leave the ratings and the priority hours" {
  levels: List<Int> = each([20_000, 19_894], [50_300, 49_794, 50_088, 49_682, 50_176, 49_670])
  with_server(() => {
    recorder = piling_site().add_recorder()
    reports = readings(50_000, 250_000, 6, List.filled(levels.size - 1, 0))
    for i, report in reports {
      expect has_all_piling(recorder.check_in(Report { ..report, battery_mwh: levels[i] }))
      expect recorder.learned() == rated
    }
  })
}

test "a higher idle draw is learned once quiet readings cover 7 days" {
  with_server(() => {
    recorder = piling_site().add_recorder()
    real = Rates { ..rated, idle_microwatts: 3_000 }
    for i, report in readings(50_000, 250_000, 24, List.filled(7, 0), real) {
      _ = recorder.check_in(report)
      if i < 7 { expect recorder.learned() == rated }
    }

    expect are_near(recorder.learned(), real)
  })
}

test "a reading from before deployment is refused at first, and later ignored" {
  with_server(() => {
    place = piling_site()
    new = NewRecorder { ..place.new_recorder(), deployed_at: midnight(-1) }
    recorder = new.register()
    early = Report {
      at: Clock.now() - 300 * day,
      battery_mwh: 50_000,
      storage_mb: 250_000,
      recordings: [Recording { from: midnight(-1) + 1h, until: midnight(-1) + 2h }],
    }

    expect recorder.try_check_in(early).status() == 400
    expect recorder.status().status() == 409 and minutes_yesterday(place) == 0

    expect has_all_piling(recorder.check_in(Report { battery_mwh: 49_000, storage_mb: 250_000 }))
    expect are_near(recorder.learned(), rated)

    _ = recorder.check_in(early)
    expect recorder.status().int_at("levels.battery_mwh") == 49_000
    expect minutes_yesterday(place) == 60

    _ = new.register().check_in(Report { at: midnight(-1) })
  })
}

fn minutes_yesterday(place: Site) -> Int {
  api.coverage(place.area, midnight(-1), midnight(0)).int_at("total.recorded_minutes")
}

test "learning starts again if any rating changes, but not if the same ones are sent again" {
  with_server(() => {
    recorder = Site().add_recorder()
    now = Clock.now()
    for i in 0..8 {
      _ = recorder.check_in(Report { at: now - (7 - i) * day, battery_mwh: 50_000 - 72 * i })
    }

    expect recorder.status().int_at("learned.idle_microwatts") == 3_000
    for (kb_per_hour, idle_microwatts) in [(345_000, 3_000), (345_001, 1_000)] {
      changes = json.object().put("rated", Rates { ..rated, kb_per_hour }).finish()
      expect recorder.patch(changes).status() == 200
      expect recorder.status().int_at("learned.idle_microwatts") == idle_microwatts
    }
  })
}
