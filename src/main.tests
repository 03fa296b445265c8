// The whole server under crashes, retries and generated requests. src/scenes/ has each feature.
import server/access_test { Customer }
import server/request_search
import server/scenarios { day, kill, start, wait }
import ./testing/api { add_area, add_visit, minutes_recorded, scientist }
import ./testing/calendar { date_of, midnight, noon }
import ./testing/report { report_of }
import ./testing/site { NewPriority, Site, piles, twelve_hours }

with scenarios

// Runs a scene, in which the real server has a simulated network, disk and clock.
pub fn with_server(scene: fn()) { scenarios.run(main, settings: api.server_settings, scene) }

// The scientists share everything, so the only customers to keep apart are the buoys.
fn set_up_mooring(name: Str) -> Customer {
  (area, visit) = (add_area(name), add_visit(date_of(9)))
  place = Site { area, visit }
  _ = place.add_priority(twelve_hours)
  id = place.add_priority(NewPriority { ..piles, from: midnight(0), until: midnight(2) })
  expect scientist().patch("/areas/{area}/priorities/{id}", `{"rank":3}`).status() == 200
  expect place.events(id).size == 2
  recorder = place.add_recorder()
  expect recorder.patch(`{"compare_hour":6}`).status() == 200
  _ = recorder.check_in(report_of([(Clock.now(), Clock.now() + 1m)]))
  expect api.delay(visit, "2027-03-12").status() == 201
  expect scientist().patch("/visits/{visit}", `{"date":"2027-03-11"}`).status() == 200
  expect api.coverage(area, noon(), noon() + day).status() == 200
  Customer {
    people: [recorder.buoy],
    staff: [scientist()],
    staff_only: ["/areas/*", "/visits/*", "/recorders/*"],
  }
}

test "an area survives a crash" {
  with_server(() => {
    _ = add_area("Dogger Bank")
    kill()
    start([])
    expect scientist().get("/areas").text_at("areas.0.name") == "Dogger Bank"
  })
}

// This runs many times, each with a different fault inside `simulate`: a crash, a power loss, a
// full disk or a failed sync, at each write and sync in turn.
test "whatever fails, an answered check-in is kept, and a retry counts nothing twice" {
  with_server(() => {
    place = Site(visit_day: 9)
    recorder = place.add_recorder()
    wait(5h)
    report = report_of([(noon(), noon() + 1h)])
    reply = simulate(() => recorder.try_check_in(report))

    status = recorder.status().status()
    if reply.end is :status(200) { expect status == 200 }
    expect minutes_recorded(place.area) == if status == 200 { 60 } else { 0 }

    _ = recorder.check_in(report)
    expect minutes_recorded(place.area) == 60
  })
}

test "whatever fails, a retried delay is saved once, and still gets its list" {
  with_server(() => {
    place = Site(visit_day: 9)
    _ = place.add_recorder().check_in_affording(20)
    ann = scientist().with_header("idempotency-key", "storm")
    path = "/visits/{place.visit}/delays"
    _ = simulate(() => ann.post(path, `{"date":"2027-04-04"}`))

    retry = ann.post(path, `{"date":"2027-04-04"}`)
    expect retry.status() == 201 and retry.int_at("lost.0.routine_hours") >= 6
    expect scientist().get(path).int_at("delays.size") == 1
  })
}

test "a buoy can only check in, and only for itself" {
  set_time_limit(5m)
  access_test.run(with_server, set_up_mooring)
}

// This sends thousands of generated requests, and fails if one breaks a rule in state.stet, causes
// a panic or gets a 500.
test "no sequence of requests breaks a rule" (seed: request_search.Seed) {
  set_time_limit(5m)
  request_search.run(with_server, seed, set_up_mooring)
}
