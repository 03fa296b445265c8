// Registering, changing and retiring recorders.
import server/scenarios { day }
import ../main { with_server }
import ../testing/api { add_area, add_visit, hours_at, scientist }
import ../testing/report { Report }
import ../testing/site { NewRecorder, Site, piling }

with scenarios

test "a recorder needs known, different areas and a known visit" {
  with_server(() => {
    place = Site()
    usual = place.new_recorder()
    for new in [
      NewRecorder { ..usual, areas: [] },
      NewRecorder { ..usual, areas: [place.area, place.area] },
      NewRecorder { ..usual, areas: [place.area, "nowhere"] },
      NewRecorder { ..usual, visit: "never" },
    ] {
      expect new.try_register().status() == 400
    }
  })
}

test "a new recorder was deployed in the last 400 days, and has at most 8 areas" {
  with_server(() => {
    (usual, areas) = (Site().new_recorder(), List.filled_by(9, _ => add_area("Site")))
    for (age, area_count, status) in [
      (-1h, 1, 400),
      (401 * day, 1, 400),
      (399 * day, 1, 201),
      (120 * day, 9, 400),
      (120 * day, 8, 201),
    ] {
      new = NewRecorder { ..usual, areas: areas[..area_count], deployed_at: Clock.now() - age }
      expect new.try_register().status() == status
    }
  })
}

test "a recorder is moved to a later visit, and then retired" {
  with_server(() => {
    recorder = Site().add_recorder()
    path = "/recorders/{recorder.id}"
    expect scientist().patch(path, `{"visit":"never"}`).status() == 400
    expect scientist().patch(path, `{"visit":"` + add_visit("2027-06-01") + `"}`).status() == 200
    expect scientist().get(path).text_at("service_date") == "2027-06-01"

    expect scientist().delete(path).status() == 204
    expect scientist().get(path).status() == 404
    expect scientist().post("{path}/key", "").status() == 404
    expect scientist().get("/recorders").int_at("recorders.size") == 0
    expect recorder.buoy.get("/areas").status() == 401
    expect recorder.try_check_in(Report {}).status() == 401
  })
}

test "a new reserve is forecast at once, and reaches a recorder at its next check-in" {
  with_server(() => {
    recorder = Site().add_recorder()
    report = Report { battery_mwh: 6_604 }
    expect recorder.check_in(report).int_at("schedule.listening_hours") == 50

    changes = `{"reserve":{"battery_mwh":2000,"storage_mb":5000}}`
    expect recorder.patch(changes).status() == 200
    shown = recorder.status()
    expect shown.int_at("running.listening_hours") == 50
    expect shown.json_at("running.forecast.keeps_reserve") == "false"
    expect shown.int_at("expected.listening_hours") == 40
    expect recorder.check_in(report).int_at("schedule.listening_hours") == 40
  })
}

test "a retired recorder covers nothing, and its neighbor takes over its priority hours" {
  with_server(() => {
    place = Site()
    _ = place.add_priority(piling)
    (first, second) = (place.add_recorder(), place.add_recorder())
    report = Report { battery_mwh: 4_604 }
    _ = (first.check_in(report), second.check_in(report))
    expect place.outlook() == (40, 0, 20)

    expect scientist().delete("/recorders/{first.id}").status() == 204
    hours = hours_at(second.check_in(report), "schedule.days")
    expect hours.size == 30 and hours.all(hour => piling.hours().has(hour))
    expect place.outlook() == (30, 10, 0)
  })
}
