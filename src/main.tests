// These tests run the real server on a simulated network, disk and clock.
import server/scenarios { anonymous, as_user, kill, start }
import ./team { add_area, add_recorder, add_visit, scientist }

with scenarios

fn with_server(scene: fn()) { scenarios.run(main, settings: team.server_settings, scene) }

test "an area survives a crash" {
  with_server(() => {
    _ = add_area("Dogger Bank")
    kill()
    start([])
    expect scientist().get("/areas").text_at("areas.0.name") == "Dogger Bank"
  })
}

test "a stranger is turned away" {
  with_server(() => {
    guesser = as_user("eve").with_header("authorization", "Bearer [REDACTED]")
    for client in [anonymous(), guesser] {
      expect client.get("/areas").status() == 401
      expect client.post("/areas", `{"name":"Dogger Bank"}`).status() == 401
    }
  })
}

test "a priority is added, listed and removed" {
  with_server(() => {
    path = "/areas/{add_area("Dogger Bank")}/priorities"
    piling = `{"name":"Piling","from":"2027-03-02T01:00:00+01:00","until":"2027-03-09T00:00:00Z",`
      + `"daily_hours":[7,6,7]}`
    id = team.create(path, piling).text_at("id")

    listed = scientist().get(path)
    expect listed.text_at("priorities.0.from") == "2027-03-02T00:00:00Z"
    expect listed.json_at("priorities.0.daily_hours") == "[6,7]"

    expect scientist().delete("{path}/{id}").status() == 204
    expect scientist().delete("{path}/{id}").status() == 404
    expect scientist().get(path).int_at("priorities.size") == 0
    expect scientist().post("/areas/nowhere/priorities", piling).status() == 404
  })
}

test "a priority has to be whole hours, in order" {
  with_server(() => {
    path = "/areas/{add_area("Dogger Bank")}/priorities"
    for rest in [
      `"from":"2027-03-02T00:30:00Z","until":"2027-03-03T00:00:00Z"}`,
      `"from":"2027-03-03T00:00:00Z","until":"2027-03-03T00:00:00Z"}`,
      `"from":"2027-03-02T00:00:00Z","until":"2027-03-03T00:00:00Z","daily_hours":[24]}`,
      `"from":"2027-03-02T00:00:00Z","until":"2027-03-03T00:00:00Z","daily_hours":[]}`,
    ] {
      expect scientist().post(path, `{"name":"Piling",` + rest).status() == 400
    }
  })
}

test "a visit is from today to 400 days ahead" {
  with_server(() => {
    for date in ["2027-03-01", "2028-04-04"] { _ = add_visit(date) }
    for date in ["2027-02-28", "2028-04-05", "9999-12-31"] {
      expect scientist().post("/visits", `{"name":"Boat","date":"` + date + `"}`).status() == 400
    }

    expect scientist().get("/visits").int_at("visits.size") == 2
  })
}

test "a recorder needs known, different areas and a known visit" {
  with_server(() => {
    (area, visit) = (add_area("Dogger Bank"), add_visit("2027-03-10"))
    for body in [
      team.recorder_json([], visit),
      team.recorder_json([area, area], visit),
      team.recorder_json([area, "nowhere"], visit),
      team.recorder_json([area], "never"),
    ] {
      expect scientist().post("/recorders", body).status() == 400
    }
  })
}

test "a recorder is moved to a later visit, and then retired" {
  with_server(() => {
    recorder = add_recorder([add_area("Dogger Bank")], add_visit("2027-03-10"))
    path = "/recorders/{recorder.id}"
    expect scientist().patch(path, `{"visit":"never"}`).status() == 400
    expect scientist().patch(path, `{"visit":"` + add_visit("2027-06-01") + `"}`).status() == 200
    expect scientist().get(path).text_at("service_date") == "2027-06-01"

    expect scientist().delete(path).status() == 204
    expect scientist().get(path).status() == 404
    expect scientist().post("{path}/key", "").status() == 404
    expect scientist().get("/recorders").int_at("recorders.size") == 0
    expect recorder.buoy.get("/areas").status() == 401
  })
}

test "a new key replaces the old one, and neither makes a buoy a scientist" {
  with_server(() => {
    recorder = add_recorder([add_area("Dogger Bank")], add_visit("2027-03-10"))
    expect recorder.buoy.get("/areas").status() == 403

    reply = scientist().post("/recorders/{recorder.id}/key", "")
    expect as_user("buoy").with_login(reply, token_at: "key").get("/areas").status() == 403
    expect recorder.buoy.get("/areas").status() == 401
  })
}
