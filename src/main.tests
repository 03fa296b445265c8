// These tests run the real server on a simulated network, disk and clock.
import server/scenarios { anonymous, as_user, kill, start }
import ./team { add_area, scientist }

with scenarios

fn with_server(scene: fn()) { scenarios.run(main, settings: team.server_settings, scene) }

test "an area survives a crash" {
  with_server(() => {
    _ = add_area("Dogger Bank")
    kill()
    start([])
    expect scientist().get("/areas").text_at("areas.0.name") == "Dogger Bank"
  })
}

test "a stranger is turned away" {
  with_server(() => {
    guesser = as_user("eve").with_header("authorization", "Bearer [REDACTED]")
    for client in [anonymous(), guesser] {
      expect client.get("/areas").status() == 401
      expect client.post("/areas", `{"name":"Dogger Bank"}`).status() == 401
    }
  })
}

test "a priority is added, listed and removed" {
  with_server(() => {
    path = "/areas/{add_area("Dogger Bank")}/priorities"
    piling = `{"name":"Piling","from":"2027-03-02T01:00:00+01:00","until":"2027-03-09T00:00:00Z",`
      + `"daily_hours":[7,6,7]}`
    id = team.create(path, piling).text_at("id")

    listed = scientist().get(path)
    expect listed.text_at("priorities.0.from") == "2027-03-02T00:00:00Z"
    expect listed.json_at("priorities.0.daily_hours") == "[6,7]"

    expect scientist().delete("{path}/{id}").status() == 204
    expect scientist().delete("{path}/{id}").status() == 404
    expect scientist().get(path).int_at("priorities.size") == 0
    expect scientist().post("/areas/nowhere/priorities", piling).status() == 404
  })
}

test "a priority has to be whole hours, in order" {
  with_server(() => {
    path = "/areas/{add_area("Dogger Bank")}/priorities"
    for rest in [
      `"from":"2027-03-02T00:30:00Z","until":"2027-03-03T00:00:00Z"}`,
      `"from":"2027-03-03T00:00:00Z","until":"2027-03-03T00:00:00Z"}`,
      `"from":"2027-03-02T00:00:00Z","until":"2027-03-03T00:00:00Z","daily_hours":[24]}`,
      `"from":"2027-03-02T00:00:00Z","until":"2027-03-03T00:00:00Z","daily_hours":[]}`,
    ] {
      expect scientist().post(path, `{"name":"Piling",` + rest).status() == 400
    }
  })
}

test "a visit is from today to 400 days ahead" {
  with_server(() => {
    for date in ["2027-03-01", "2028-04-04"] { _ = team.add_visit(date) }
    for date in ["2027-02-28", "2028-04-05", "9999-12-31"] {
      expect scientist().post("/visits", `{"name":"Boat","date":"` + date + `"}`).status() == 400
    }

    expect scientist().get("/visits").int_at("visits.size") == 2
  })
}
