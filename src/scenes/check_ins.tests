// What a check-in may send, and the schedule that it gets.
import tasks
import server/scenarios { day, kill, start, wait }
import ../main { with_server }
import ../testing/api { hours_at, minutes_recorded, scientist }
import ../testing/calendar { midnight, noon }
import ../testing/moored { Moored }
import ../testing/report { Recording, Report, report_of }
import ../testing/site { NewRecorder, Site, twelve_hours }

with scenarios

// It's registered with no `deployed_at`, so that's the start of the scene.
fn just_deployed(place: Site) -> Moored {
  NewRecorder { ..place.new_recorder(), deployed_at: none }.register()
}

test "a check-in gets a schedule that covers the priority hours and ends on the reserve" {
  with_server(() => {
    place = Site(visit_day: 9)
    _ = place.add_priority(twelve_hours)
    recorder = place.add_recorder()
    expect recorder.status().status() == 409

    reply = recorder.check_in_affording(30)
    listed = hours_at(reply, "schedule.days")
    expect listed.size == 30
    for hour in twelve_hours.hours() { expect listed.has(hour) }
    expect reply.text_at("schedule.from") == "2027-03-01T10:00:00Z"
    expect reply.text_at("schedule.until") == "2027-03-11T00:00:00Z"
    expect reply.int_at("schedule.forecast.battery_mwh") == 1_000

    kill()
    start([])
    shown = recorder.status()
    expect shown.json_at("running") == reply.json_at("schedule")
  })
}

test "a recorder that can't reach the boat, or whose boat is overdue, doesn't listen" {
  with_server(() => {
    recorder = just_deployed(Site(visit_day: 9))
    drained = recorder.check_in(Report { battery_mwh: 1_100 })
    expect drained.int_at("schedule.listening_hours") == 0
    expect drained.json_at("schedule.forecast.keeps_reserve") == "false"
    expect recorder.check_in(Report { storage_mb: 5_000 }).int_at("schedule.listening_hours") == 0

    wait(11 * day)
    expect recorder.check_in().int_at("schedule.listening_hours") == 0
  })
}

test "an old reading doesn't replace a newer one, and one from the future is refused" {
  with_server(() => {
    recorder = just_deployed(Site(visit_day: 9))
    _ = recorder.check_in_affording(5)
    levels = `"battery_mwh":900000,"storage_mb":900000}`
    late = recorder.buoy.post("/check-ins", `{"at":"2027-03-01T08:00:00Z",` + levels)
    expect late.int_at("schedule.listening_hours") == 5
    expect recorder.buoy.post("/check-ins", `{"at":"2027-03-01T09:30:00Z",` + levels).status()
      == 400
    expect scientist().post("/check-ins", `{` + levels).status() == 403
  })
}

test "a reading may be up to 400 days old" {
  with_server(() => {
    recorder = Site().add_recorder()
    _ = recorder.check_in()
    too_old = Report { at: Clock.now() - 401 * day }
    expect recorder.try_check_in(too_old).status() == 400
    _ = recorder.check_in(Report { at: Clock.now() - 399 * day })
  })
}

test "a buoy whose clock is fast is told so" {
  with_server(() => {
    body = `{"at":"2027-03-01T09:07:00Z","battery_mwh":900000,"storage_mb":900000}`
    recorder = just_deployed(Site(visit_day: 9))
    expect recorder.buoy.post("/check-ins", body).contains("over 5 minutes ahead")
  })
}

test "listening that's confirmed after the reading is spent, even if it wasn't scheduled" {
  with_server(() => {
    recorder = just_deployed(Site(visit_day: 9))
    _ = recorder.check_in_affording(30)

    // It never got that schedule, and has no newer reading.
    wait(day)
    reply = recorder.buoy.post(
      "/check-ins",
      `{"at":"2027-03-01T09:00:00Z","battery_mwh":4331,"storage_mb":900000,`
        + `"recordings":[{"from":"2027-03-01T10:00:00Z","until":"2027-03-02T09:00:00Z"}]}`,
    )

    expect reply.int_at("schedule.listening_hours") == 30 - 23
  })
}

test "a faulty recording is refused, and the rest of its check-in counts" {
  with_server(() => {
    place = Site(visit_day: 9)
    recorder = just_deployed(place)
    wait(noon() + 30s - Clock.now())
    reply = recorder.try_check_in(report_of([
      (noon() - 1h, noon() - 2h),
      (noon() - 10m, noon() + 3m),
      (noon() - day, noon()),
      (noon() - 1h, noon() + 1h),
    ]))

    expect reply.status() == 200
    expect reply.json_at("refused_recordings")
      == `[{"index":0,"reason":"ends_before_it_starts"},{"index":2,"reason":"before_deployment"},`
        + `{"index":3,"reason":"in_the_future"}]`
    expect minutes_recorded(place.area) == 10
  })
}

test "a check-in that passes a day's quota of recordings is refused, and saves nothing" {
  with_server(() => {
    recorder = Site().add_recorder()
    recordings = List.filled_by(10_001, i => {
      Recording { from: midnight(-1) + 8s * i, until: midnight(-1) + 8s * i + 4s }
    })

    var report = Report { battery_mwh: 6_604, recordings }
    expect recorder.try_check_in(report).status() == 409
    expect recorder.status().status() == 409 and recorder.status().contains("hasn't checked in")

    report.recordings.truncate(10_000)
    expect recorder.check_in(report).int_at("schedule.listening_hours") == 50
  })
}

test "neighbors that check in at the same time get different hours" {
  with_server(() => {
    place = Site(visit_day: 9)
    neighbors = List.filled_by(3, _ => place.add_recorder())
    replies = simulate(only: [], () => tasks.map(neighbors, it => it.check_in_affording(40)))
    expect Set.of(replies.flat_map(reply => hours_at(reply, "schedule.days"))).size == 120
  })
}
