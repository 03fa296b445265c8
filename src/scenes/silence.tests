// Recorders that are silent or written off.
import server/scenarios { day, kill, start, wait }
import ../main { with_server }
import ../testing/api { hours_at, scientist }
import ../testing/calendar { at, date_of, hours_through_day_20, midnight }
import ../testing/device { Device }
import ../testing/hardware { Hardware }
import ../testing/report { Recording, Report }
import ../testing/site { NewPriority, Site, piling, rated }

with scenarios

// Its priority hours are 6 to 9 on days 1 to 30, and its boat is due on day 20.
fn month_of_piling() -> Site {
  place = Site()
  _ = place.add_priority(NewPriority { ..piling, until: midnight(31), rank: none })
  place
}

test "a delay lists the hours that a silent recorder can't collect, and they return when it does" {
  with_server(() => {
    place = month_of_piling()
    recorder = place.add_recorder()
    read_at = Clock.now() - 4 * day
    first = recorder.check_in(Report { at: read_at, battery_mwh: 65_000 })
    expect first.int_at("schedule.listening_hours") == hours_through_day_20

    delay = api.delay(place.visit, date_of(30))
    expect delay.int_at("lost.size") == 1
    expect delay.int_at("lost.0.priority_hours") == 40 and delay.int_at("lost.0.routine_hours") == 0
    expect delay.text_at("lost.0.priority.0.date") == "2027-03-22"
    expect delay.text_at("rescheduled.0.recorder") == recorder.id
    expect delay.json_at("rescheduled.0.is_silent") == "true"
    expect delay.json_at("rescheduled.0.is_written_off") == "false"
    expect delay.int_at("rescheduled.0.hours_before") == hours_through_day_20
    expect delay.int_at("rescheduled.0.hours_after") == hours_through_day_20
    expect delay.int_at("rescheduled.0.forecast.battery_mwh")
      == first.int_at("schedule.forecast.battery_mwh") - 240
    expect place.outlook() == (80, 40, hours_through_day_20 - 80)

    recordings: List<Recording> = [Recording { from: read_at, until: Clock.now() }]
    back = recorder.check_in(Report { battery_mwh: 55_304, storage_mb: 99_966_880, recordings })
    expect place.outlook() == (120, 0, back.int_at("schedule.listening_hours") - 120)
    expect scientist().get("/visits/{place.visit}/delays").json_at("delays.0") == delay.body
  })
}

test "a silent recorder's expected schedule is the one that it gets by checking in" {
  with_server(() => {
    place = month_of_piling()
    recorder = place.add_recorder()
    report = Report { at: Clock.now() - 4 * day, battery_mwh: 65_000 }
    _ = recorder.check_in(report)
    expect api.delay(place.visit, date_of(30)).status() == 201

    shown = recorder.status()
    expect shown.int_at("running.listening_hours") == hours_through_day_20
    expect hours_at(shown, "expected.days").has(midnight(30) + 9h)
    expect shown.json_at("expected") == recorder.check_in(report).json_at("schedule")
  })
}

test "a delay names the silent recorders that wait for its visit, with their running hours" {
  with_server(() => {
    (place, other) = (month_of_piling(), month_of_piling())
    recorders = [place.add_recorder(), other.add_recorder()]
    for recorder in recorders { _ = recorder.check_in(Report { at: Clock.now() - 4 * day }) }

    // Its schedule runs past this date, which it never heard of.
    expect scientist().patch("/visits/{place.visit}", `{"date":"2027-03-11"}`).status() == 200
    delay = api.delay(place.visit, date_of(30))
    expect delay.int_at("rescheduled.size") == 1
    expect delay.text_at("rescheduled.0.recorder") == recorders[0].id
    expect delay.int_at("rescheduled.0.hours_before") == hours_through_day_20
    expect delay.int_at("rescheduled.0.hours_after") == hours_through_day_20
    expect delay.int_at("lost.size") == 1 and delay.int_at("lost.0.priority_hours") == 40
  })
}

test "a recorder that was last heard 100 days ago covers nothing, and a delay lists its hours" {
  with_server(() => {
    place = month_of_piling()
    first = place.add_recorder().check_in(Report { at: Clock.now() - 100 * day })
    expect first.int_at("schedule.listening_hours") == hours_through_day_20
    expect place.outlook() == (0, 120, 0)

    delay = api.delay(place.visit, date_of(30))
    priority = hours_at(delay, "lost.0.priority")
    expect delay.int_at("lost.0.priority_hours") == 120
    expect delay.int_at("lost.0.routine_hours") == hours_through_day_20 - 80
    expect hours_at(delay, "lost.0.routine")
      == hours_at(first, "schedule.days").filter(hour => not priority.has(hour))
    expect delay.json_at("rescheduled.0.is_written_off") == "true"
  })
}

test "a recorder is written off once its reading is over 14 days old, until it sends a newer one" {
  with_server(() => {
    recorder = month_of_piling().add_recorder()
    read_at = Clock.now()
    _ = recorder.check_in(Report { at: read_at })

    wait(read_at + 14 * day - 1s - Clock.now())
    expect recorder.standing() == (true, false)
    wait(2s)
    expect recorder.standing() == (true, true)

    hour = Clock.now().round_down(1h)
    _ = recorder.check_in(Report { recordings: [Recording { from: hour - 1h, until: hour }] })
    expect recorder.standing() == (false, false)
  })
}

test "a neighbor takes over from a recorder that records nothing, until its recordings arrive" {
  with_server(() => {
    place = month_of_piling()
    began = Clock.now().round_down(1h)
    hardware = Hardware { real: rated, battery_mwh: 400_000 }
    var sound = Device { recorder: place.add_recorder(), hardware }
    var deaf = Device { recorder: place.add_recorder(), hardware }
    deaf.hardware.report_delay = 30 * 24

    // The deaf one's first hour ends 2 or 3 hours after its first reading.
    for days in 0..=4 {
      shared = sound.run_day().int_at("schedule.listening_hours")
      if days > 0 { expect shared == (hours_through_day_20 - 24 * days) / 2 }
      _ = deaf.run_day()
      wait(day)
      expect sound.recorder.standing() == (false, false)
      expect deaf.recorder.standing() == (false, days == 4)
    }

    expect sound.check_in().int_at("schedule.listening_hours") == hours_through_day_20 - 24 * 5

    // From day 1, every other hour was left to the deaf one.
    until = began + 5 * day
    expect api.coverage(place.area, began, until).int_at("total.recorded_minutes") == 72 * 60
    deaf.hardware.report_delay = 0
    _ = deaf.check_in()
    expect deaf.recorder.standing() == (false, false)
    expect api.coverage(place.area, began, until).int_at("total.recorded_minutes") == 119 * 60
  })
}

test "a recorder that checks in and records nothing covers no hour, and still gets schedules" {
  with_server(() => {
    place = month_of_piling()
    recorder = place.add_recorder()
    _ = recorder.check_in()
    wait(4 * day)
    running = hours_through_day_20 - 4 * 24
    expect recorder.check_in().int_at("schedule.listening_hours") == running

    kill()
    start([])
    expect place.outlook() == (0, 26 * 4, 0)
    delay = api.delay(place.visit, date_of(30))
    expect delay.int_at("lost.0.priority_hours") == 26 * 4
    expect delay.int_at("lost.0.routine_hours") == running - 16 * 4
    expect delay.json_at("rescheduled.0.is_silent") == "false"
    expect delay.json_at("rescheduled.0.is_written_off") == "true"
    expect delay.int_at("rescheduled.0.hours_before") == running
    expect delay.int_at("rescheduled.0.hours_after") == running + 240
  })
}

test "a recorder whose schedules are all empty isn't written off for recording nothing" {
  with_server(() => {
    recorder = month_of_piling().add_recorder()
    for _ in 0..=10 {
      expect recorder.check_in(Report { battery_mwh: 1_000 }).int_at("schedule.listening_hours")
        == 0
      expect recorder.standing() == (false, false)
      wait(day)
    }
  })
}

test "a delay names a written-off recorder even if it has no hours left to change" {
  with_server(() => {
    place = month_of_piling()
    _ = place.add_recorder().check_in()
    wait(at("2027-03-22T23:30:00Z") - Clock.now())
    _ = place.add_recorder().check_in()

    delay = api.delay(place.visit, "2027-03-22")
    expect delay.int_at("rescheduled.size") == 1 and delay.int_at("rescheduled.0.hours_after") == 0
    expect delay.json_at("rescheduled.0.is_written_off") == "true"
  })
}
