// The coverage that an area is expected to get.
import server/scenarios
import ../main { with_server }
import ../testing/api { hours_at, scientist }
import ../testing/calendar { midnight }
import ../testing/site { NewPriority, Site, piles, twelve_hours }

with scenarios

test "a new priority shows in the outlook at once, and reaches a recorder at its next check-in" {
  with_server(() => {
    place = Site(visit_day: 9)
    recorder = place.add_recorder()
    first = recorder.check_in_affording(10)
    _ = place.add_priority(twelve_hours)

    outlook = scientist().get("/areas/{place.area}/outlook")
    expect outlook.text_at("planned_until") == "2027-03-11T00:00:00Z"
    expect outlook.int_at("priority_hours_covered") == 10
    expect outlook.int_at("routine_hours_covered") == 0
    expect outlook.int_at("priority_hours_uncovered") == 2
    expect outlook.json_at("is_settled") == "true"

    shown = recorder.status()
    expect shown.json_at("running") == first.json_at("schedule")
    expect shown.json_at("expected") == recorder.check_in_affording(10).json_at("schedule")
    expect (hours_at(shown, "expected.days") + hours_at(outlook, "uncovered_priority")).sorted()
      == twelve_hours.hours()
  })
}

test "an area with no recorder has all of its priority hours uncovered" {
  with_server(() => {
    place = Site(visit_day: 9)
    _ = place.add_priority(twelve_hours)
    expect scientist().get("/areas/{place.area}/outlook").int_at("priority_hours_uncovered") == 12
  })
}

test "an hour in two priorities is in both entries, oldest first, and once in the total" {
  with_server(() => {
    place = Site()
    expect place.uncovered_priorities() == []
    _ = place.add_priority(NewPriority { ..piles, name: "Seals", rank: 3, keep_whole: false })
    id = place.add_priority(NewPriority { ..piles, until: midnight(3) })
    _ = place.add_priority(NewPriority { ..piles, name: "Drilling", daily_hours: [9, 10, 12] })

    expect place.outlook() == (0, 60, 0)
    expect place.uncovered_priorities() == ["Piling 8 2", "Drilling 30 20", "Seals 40 0"]
    expect scientist().get("/areas/{place.area}/outlook").json_at("priorities.0")
      == `{"id":"` + id + `","name":"Piling","rank":1,"hours":8,"events":2}`
  })
}
