// The hour of each day in which a recorder listens whatever its neighbors do.
import json
import tasks
import server/scenarios { kill, start }
import ../hours
import ../main { with_server }
import ../testing/api { create, hours_at, scientist }
import ../testing/calendar { date_of, midnight }
import ../testing/site { NewPriority, NewRecorder, Site, piles, survey }

with scenarios

// The site's usual recorder, with this JSON for its compare hour.
fn comparing(place: Site, hour: Str) -> NewRecorder {
  compare_hour = json.RawJson.read_json(hour) else panic("it's JSON")
  NewRecorder { ..place.new_recorder(), compare_hour }
}

// That hour on days 1 to `last_day`.
fn daily_at(hour: Int, last_day: Int = 20) -> List<Moment> {
  List.filled_by(last_day, i => midnight(1 + i) + 1h * hour)
}

// The hours apart from `wanted`, all of which have to be among them.
fn besides(hours: [Moment], wanted: [Moment]) -> List<Moment> {
  expect wanted.filter(hour => not hours.has(hour)) == []
  hours.filter(hour => not wanted.has(hour))
}

const night_work = NewPriority {
  name: "Night work",
  from: midnight(1),
  until: midnight(11),
  daily_hours: [0, 1],
}

test "a compare hour is shown wherever its recorder is, until it's removed" {
  with_server(() => {
    place = Site()
    made = comparing(place, "0").try_register()
    expect made.status() == 201
    path = "/recorders/{made.text_at("id")}"
    expect made.int_at("compare_hour") == 0
    expect scientist().patch(path, `{"name":"North"}`).int_at("compare_hour") == 0
    expect scientist().patch(path, `{"compare_hour":23}`).int_at("compare_hour") == 23

    kill()
    start([])
    expect scientist().get(path).int_at("compare_hour") == 23
    expect scientist().get("/recorders").int_at("recorders.0.compare_hour") == 23

    for reply in [
      scientist().patch(path, `{"compare_hour":null}`),
      create("/recorders", json.encode(place.new_recorder())),
      create("/recorders", json.encode(comparing(place, "null"))),
      scientist().get(path),
      scientist().get("/recorders"),
    ] {
      expect reply.contains("service_date") and not reply.contains("compare_hour")
    }
  })
}

test "a bad compare hour is refused, whether a recorder is being made or changed" {
  with_server(() => {
    place = Site()
    recorder = comparing(place, "6").register()
    for bad in ["-1", "24", "1.5", `"6"`, `""`, "true", "[6]"] {
      expect comparing(place, bad).try_register().status() == 400
      expect recorder.patch(`{"compare_hour":` + bad + `}`).status() == 400
    }

    path = "/recorders/{recorder.id}"
    expect scientist().patch(path, `{"compare_hour":7,"name":null}`).status() == 400
    expect recorder.buoy.patch(path, `{"compare_hour":7}`).status() == 403
    listed = scientist().get("/recorders")
    expect listed.int_at("recorders.size") == 1 and listed.int_at("recorders.0.compare_hour") == 6
  })
}

test "a recorder gets its compare hour each day, and its other routine hours make way" {
  with_server(() => {
    place = Site()
    others = besides(comparing(place, "0").register().given(50), daily_at(0))
    expect others.size == 30 and place.outlook() == (0, 0, 50)
    expect besides(Site().add_recorder().given(50), others).size == 20
  })
}

test "neighbors share their compare hour and no other, whether they check in in turn or together" {
  is_together = each(false, true)
  with_server(() => {
    place = Site()
    recorders = List.filled_by(2, _ => comparing(place, "0").register())
    schedules = if is_together {
      simulate(only: [], () => tasks.map(recorders, it => it.given(50)))
    } else {
      recorders.map(it => it.given(50))
    }

    expect schedules[0].filter(hour => schedules[1].has(hour)) == daily_at(0)
    expect schedules.all(hours => hours.size == 50) and place.outlook() == (0, 0, 80)
  })
}

test "a neighbor with no compare hour leaves that hour to a recorder that has it" {
  with_server(() => {
    place = Site()
    first = comparing(place, "0").register().given(50)
    expect place.add_recorder().given(400).all(hour => not first.has(hour))
  })
}

test "a compare hour counts as routine, unless a priority includes it" {
  with_server(() => {
    place = Site()
    _ = place.add_priority(night_work)
    hours = comparing(place, "0").register().given(40)
    expect besides(hours, night_work.hours() + daily_at(0)).size == 10
    expect place.outlook() == (20, 0, 20)
  })
}

test "a change of compare hour is forecast at once, and reaches a recorder at its next check-in" {
  with_server(() => {
    recorder = Site().add_recorder()
    expect not scientist().get("/recorders/{recorder.id}").contains("compare_hour")
    first = recorder.given(50)

    expect recorder.patch(`{"compare_hour":13}`).status() == 200
    shown = recorder.status()
    expected = hours_at(shown, "expected.days")
    expect hours_at(shown, "running.days") == first
    expect besides(expected, daily_at(13)).size == 30 and expected.has(midnight(0) + 13h)

    kill()
    start([])
    expect recorder.given(50) == expected
    expect recorder.patch(`{"compare_hour":null}`).status() == 200
    expect recorder.given(50) == first
  })
}

test "a delay carries the compare hour on to the new date, and lists the hours that make way" {
  with_server(() => {
    place = Site()
    recorder = comparing(place, "0").register()
    running = recorder.given(50)
    delay = api.delay(place.visit, date_of(30))
    thinned = recorder.given(50)

    expect besides(thinned, daily_at(0, last_day: 30)).size == 17
    expect delay.int_at("lost.size") == 1 and delay.int_at("lost.0.priority_hours") == 0
    expect hours_at(delay, "lost.0.routine") == running.filter(hour => not thinned.has(hour))
  })
}

test "compare hours are cut for the reserve, and neighbors still have days in common" {
  with_server(() => {
    place = Site()
    schedules = [12, 5, 0].map(affords => comparing(place, "0").register().given(affords))
    expect besides(daily_at(0), schedules[0]).size == 8
    expect besides(schedules[0], schedules[1]).size == 7 and schedules[2] == []
  })
}

test "routine compare hours are cut before any priority hour, and a delay lists them" {
  with_server(() => {
    place = Site()
    _ = place.add_priority(survey)
    recorder = comparing(place, "0").register()
    compared = besides(recorder.given(123), survey.hours())
    expect besides(daily_at(0), compared).size == 17

    delay = api.delay(place.visit, date_of(30))
    expect delay.int_at("lost.0.priority_hours") == 0
    expect hours_at(delay, "lost.0.routine") == compared
    expect recorder.given(123) == survey.hours()
  })
}

test "a compare hour in a priority is kept first in its rank, even if a neighbor has it" {
  with_server(() => {
    place = Site()
    _ = (place.add_priority(night_work), place.add_priority(survey))
    for _ in 0..2 {
      expect comparing(place, "0").register().given(10) == daily_at(0, last_day: 10)
    }

    _ = place.add_priority(piles)
    expect comparing(place, "0").register().given(40) == piles.hours()
  })
}
