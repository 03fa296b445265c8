// The dates that a visit may have, and its list of delays.
import server/scenarios
import ../main { with_server }
import ../testing/api { add_visit, create, scientist }
import ../testing/calendar { date_of }
import ../testing/report { Report }
import ../testing/site { Site }

with scenarios

test "a visit is from today to 400 days ahead" {
  with_server(() => {
    for date in ["2027-03-01", "2028-04-04"] { _ = add_visit(date) }
    for date in ["2027-02-28", "2028-04-05", "9999-12-31"] {
      expect scientist().post("/visits", `{"name":"Boat","date":"` + date + `"}`).status() == 400
    }

    expect scientist().get("/visits").int_at("visits.size") == 2
  })
}

test "a delay moves a visit later, and a correction moves it earlier" {
  with_server(() => {
    service_date = date_of(9)
    visit = add_visit(service_date)
    expect api.delay(visit, service_date).status() == 409
    expect api.delay(visit, "2029-01-01").status() == 400
    expect api.delay("never", "2027-04-01").status() == 404
    expect scientist().patch("/visits/{visit}", `{"date":"2027-03-11"}`).status() == 409
    expect scientist().patch("/visits/{visit}", `{"date":"2027-03-09"}`).status() == 200
    expect api.delay(visit, "2027-03-12").text_at("previous_date") == "2027-03-09"
  })
}

test "a visit that's brought forward shortens the next schedule, and lists no delay" {
  with_server(() => {
    place = Site()
    recorder = place.add_recorder()
    report = Report { battery_mwh: 6_604 }
    _ = recorder.check_in(report)

    expect scientist().patch("/visits/{place.visit}", `{"date":"2027-03-11"}`).status() == 200
    reply = recorder.check_in(report)
    expect reply.int_at("schedule.listening_hours") == 52
    expect reply.text_at("schedule.until") == "2027-03-12T00:00:00Z"
    expect scientist().get("/visits/{place.visit}/delays").json_at("delays") == "[]"
  })
}

test "a visit's delays are listed five to a page, newest first, each with any reason that it had" {
  with_server(() => {
    visit = add_visit("2027-03-21")
    path = "/visits/{visit}/delays"
    _ = create(path, `{"date":"2027-03-22","reason":"Gales"}`)
    for date in 23..=27 { expect api.delay(visit, "2027-03-{date}").status() == 201 }

    first = scientist().get(path)
    expect first.int_at("delays.size") == 5 and not first.body.contains("reason")
    for i in 0..5 {
      expect first.text_at("delays.{i}.date") == "2027-03-{27 - i}"
    }

    second = scientist().get("{path}?from={first.text_at("next").percent_encode()}")
    expect second.int_at("delays.size") == 1 and not second.body.contains("next")
    expect second.text_at("delays.0.previous_date") == "2027-03-21"
    expect second.text_at("delays.0.date") == "2027-03-22"
    expect second.text_at("delays.0.reason") == "Gales"
  })
}
