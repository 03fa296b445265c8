// These tests run the real server on a simulated network, disk and clock.
import tasks
import server/scenarios { anonymous, as_user, day, kill, start, wait }
import ./team { Moored, add_area, add_priority, add_recorder, add_visit, hours_at, scientist }

with scenarios

fn with_server(scene: fn()) { scenarios.run(main, settings: team.server_settings, scene) }

test "an area survives a crash" {
  with_server(() => {
    _ = add_area("Dogger Bank")
    kill()
    start([])
    expect scientist().get("/areas").text_at("areas.0.name") == "Dogger Bank"
  })
}

test "a stranger is turned away" {
  with_server(() => {
    guesser = as_user("eve").with_header("authorization", "Bearer [REDACTED]")
    for client in [anonymous(), guesser] {
      expect client.get("/areas").status() == 401
      expect client.post("/areas", `{"name":"Dogger Bank"}`).status() == 401
    }
  })
}

test "a priority is added, listed and removed" {
  with_server(() => {
    path = "/areas/{add_area("Dogger Bank")}/priorities"
    piling = `{"name":"Piling","from":"2027-03-02T01:00:00+01:00","until":"2027-03-09T00:00:00Z",`
      + `"daily_hours":[7,6,7]}`
    id = team.create(path, piling).text_at("id")

    listed = scientist().get(path)
    expect listed.text_at("priorities.0.from") == "2027-03-02T00:00:00Z"
    expect listed.json_at("priorities.0.daily_hours") == "[6,7]"

    expect scientist().delete("{path}/{id}").status() == 204
    expect scientist().delete("{path}/{id}").status() == 404
    expect scientist().get(path).int_at("priorities.size") == 0
    expect scientist().post("/areas/nowhere/priorities", piling).status() == 404
  })
}

test "a priority has to be whole hours, in order" {
  with_server(() => {
    path = "/areas/{add_area("Dogger Bank")}/priorities"
    for rest in [
      `"from":"2027-03-02T00:30:00Z","until":"2027-03-03T00:00:00Z"}`,
      `"from":"2027-03-03T00:00:00Z","until":"2027-03-03T00:00:00Z"}`,
      `"from":"2027-03-02T00:00:00Z","until":"2027-03-03T00:00:00Z","daily_hours":[24]}`,
      `"from":"2027-03-02T00:00:00Z","until":"2027-03-03T00:00:00Z","daily_hours":[]}`,
    ] {
      expect scientist().post(path, `{"name":"Piling",` + rest).status() == 400
    }
  })
}

test "a visit is from today to 400 days ahead" {
  with_server(() => {
    for date in ["2027-03-01", "2028-04-04"] { _ = add_visit(date) }
    for date in ["2027-02-28", "2028-04-05", "9999-12-31"] {
      expect scientist().post("/visits", `{"name":"Boat","date":"` + date + `"}`).status() == 400
    }

    expect scientist().get("/visits").int_at("visits.size") == 2
  })
}

test "a recorder needs known, different areas and a known visit" {
  with_server(() => {
    (area, visit) = (add_area("Dogger Bank"), add_visit("2027-03-10"))
    for body in [
      team.recorder_json([], visit),
      team.recorder_json([area, area], visit),
      team.recorder_json([area, "nowhere"], visit),
      team.recorder_json([area], "never"),
    ] {
      expect scientist().post("/recorders", body).status() == 400
    }
  })
}

test "a recorder is moved to a later visit, and then retired" {
  with_server(() => {
    recorder = add_recorder([add_area("Dogger Bank")], add_visit("2027-03-10"))
    path = "/recorders/{recorder.id}"
    expect scientist().patch(path, `{"visit":"never"}`).status() == 400
    expect scientist().patch(path, `{"visit":"` + add_visit("2027-06-01") + `"}`).status() == 200
    expect scientist().get(path).text_at("service_date") == "2027-06-01"

    expect scientist().delete(path).status() == 204
    expect scientist().get(path).status() == 404
    expect scientist().post("{path}/key", "").status() == 404
    expect scientist().get("/recorders").int_at("recorders.size") == 0
    expect recorder.buoy.get("/areas").status() == 401
  })
}

test "a new key replaces the old one, and neither makes a buoy a scientist" {
  with_server(() => {
    recorder = add_recorder([add_area("Dogger Bank")], add_visit("2027-03-10"))
    expect recorder.buoy.get("/areas").status() == 403

    reply = scientist().post("/recorders/{recorder.id}/key", "")
    expect as_user("buoy").with_login(reply, token_at: "key").get("/areas").status() == 403
    expect recorder.buoy.get("/areas").status() == 401
  })
}

// The visit's day ends 231 hours after the hour in which a scene starts. The recorder may already
// be listening in that hour, so this battery is enough for it and `hours` more.
const service_date = "2027-03-10"

fn battery_for(hours: Int) -> Int { 1_000 + 231 + 100 * (hours + 1) }

fn lone_recorder() -> Moored {
  add_recorder([add_area("Dogger Bank")], add_visit(service_date))
}

test "a check-in gets a schedule that covers the priority hours and ends on the reserve" {
  with_server(() => {
    area = add_area("Dogger Bank")
    add_priority(area, "2027-03-05T06:00:00Z", "2027-03-05T18:00:00Z")
    recorder = add_recorder([area], add_visit(service_date))
    expect scientist().get("/recorders/{recorder.id}/schedule").status() == 409

    reply = recorder.check_in(battery_for(30))
    listed = hours_at(reply, "schedule.days")
    expect listed.size == 30
    for hour in 6..18 { expect listed.has("2027-03-05T{hour.zero_pad(2)}") }
    expect reply.text_at("schedule.from") == "2027-03-01T10:00:00Z"
    expect reply.text_at("schedule.until") == "2027-03-11T00:00:00Z"
    expect reply.int_at("schedule.forecast.battery_mwh") == 1_000

    kill()
    start([])
    shown = scientist().get("/recorders/{recorder.id}/schedule")
    expect shown.json_at("running") == reply.json_at("schedule")
  })
}

test "a recorder that can't reach the boat, or whose boat is overdue, doesn't listen" {
  with_server(() => {
    recorder = lone_recorder()
    drained = recorder.check_in(1_100)
    expect drained.int_at("schedule.listening_hours") == 0
    expect drained.json_at("schedule.forecast.keeps_reserve") == "false"
    expect recorder.check_in(900_000, storage_mb: 10_000).int_at("schedule.listening_hours") == 0

    wait(11 * day)
    expect recorder.check_in(900_000).int_at("schedule.listening_hours") == 0
  })
}

test "an old reading doesn't replace a newer one, and one from the future is refused" {
  with_server(() => {
    recorder = lone_recorder()
    _ = recorder.check_in(battery_for(5))
    levels = `"battery_mwh":900000,"storage_mb":900000}`
    late = recorder.buoy.post("/check-ins", `{"at":"2027-03-01T08:00:00Z",` + levels)
    expect late.int_at("schedule.listening_hours") == 5
    expect recorder.buoy.post("/check-ins", `{"at":"2027-03-01T09:30:00Z",` + levels).status()
      == 400
    expect scientist().post("/check-ins", `{` + levels).status() == 403
  })
}

test "neighbors that check in at the same time get different hours" {
  with_server(() => {
    (area, visit) = (add_area("Dogger Bank"), add_visit(service_date))
    neighbors = List.filled_by(3, _ => add_recorder([area], visit))
    replies = simulate(only: [], () => tasks.map(neighbors, it => it.check_in(battery_for(40))))
    expect Set.of(replies.flat_map(reply => hours_at(reply, "schedule.days"))).size == 120
  })
}
