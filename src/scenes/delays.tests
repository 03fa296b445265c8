// What a delay lists as lost, even if other requests arrive along with it.
import json
import tasks
import server/scenarios
import ../main { with_server }
import ../testing/api { add_visit, create, entries_at, hours_at, scientist }
import ../testing/calendar { date_of, midnight }
import ../testing/moored { Moored }
import ../testing/site { NewPriority, Site, piles, twelve_hours }

with scenarios

const service_date = "2027-03-10"

const after_the_visit = NewPriority { from: midnight(11), until: midnight(11) + 10h }

// The requests that can change a delay's list, and whose replies show the visit's date.
type Rival = first_check_in | later_check_in | move_to_visit | registration
type Order = delay_first | rival_first | together

// Returns the priority and the routine hours that are listed, and the date that the rival was told.
fn delay_beside(rival: Rival, order: Order) -> (Int, Int, Text) {
  place = Site(visit_day: 9)
  _ = place.add_priority(after_the_visit)
  is_on_visit = rival is :first_check_in | :later_check_in
  own_visit = if is_on_visit { place.visit } else { add_visit(service_date) }
  recorder = Site { ..place, visit: own_visit }.add_recorder()
  if rival is not :first_check_in { _ = recorder.check_in_affording(5) }

  requests: List<Rival?> = if order is :rival_first { [rival, none] } else { [none, rival] }
  var replies = if order is :together {
    simulate(only: [], () => tasks.map(requests, it => send(it, recorder, place)))
  } else {
    requests.map(it => send(it, recorder, place))
  }

  if order is :rival_first { replies.reverse() }
  date = replies[1].text_at(if is_on_visit { "schedule.until" } else { "service_date" })
  last = replies[0].int_at("lost.size") - 1
  if last < 0 or replies[0].text_at("lost.{last}.area") != place.area { return (0, 0, date) }
  (
    replies[0].int_at("lost.{last}.priority_hours"),
    replies[0].int_at("lost.{last}.routine_hours"),
    date,
  )
}

// Sends the rival's request, or for none the delay.
fn send(rival: Rival?, recorder: Moored, place: Site) -> scenarios.Reply {
  request = rival else return api.delay(place.visit, "2027-04-29")
  match request {
    :first_check_in | :later_check_in => recorder.check_in_affording(12)
    :move_to_visit => recorder.patch(`{"visit":"` + place.visit + `"}`)
    :registration => create("/recorders", json.encode(place.new_recorder()))
  }
}

test "each delay lists exactly the hours that the next schedule drops, routine ones first" {
  with_server(() => {
    place = Site(visit_day: 9)
    _ = place.add_priority(twelve_hours)
    recorder = place.add_recorder()
    var running = hours_at(recorder.check_in_affording(20), "schedule.days")

    // Each 25 days on the mooring take as much as 6 hours of listening. The first delay also
    // moves one routine hour into the added days.
    for (date, routine, priority) in [("2027-04-04", 7, 0), ("2027-04-29", 2, 4)] {
      reply = api.delay(place.visit, date)
      expect reply.int_at("lost.0.routine_hours") == routine
      expect reply.int_at("lost.0.priority_hours") == priority
      expect reply.json_at("is_settled") == "true"
      expect reply.int_at("rescheduled.0.hours_after") == running.size - 6

      // Until the buoy checks in, it runs a schedule that it can no longer afford.
      shown = recorder.status()
      expect shown.json_at("running.forecast.keeps_reserve") == "false"

      thinned = hours_at(recorder.check_in_affording(20), "schedule.days")
      listed = hours_at(reply, "lost.0.routine") + hours_at(reply, "lost.0.priority")
      expect listed.sorted() == running.filter(hour => not thinned.has(hour))
      expect thinned.count(hour => not running.has(hour)) == routine + priority - 6
      running = thinned
    }
  })
}

test "a delay lists the priority hours in the wait that no neighbor can cover" {
  with_server(() => {
    (north, far) = (Site(visit_day: 9), Site(visit_day: 34))
    for place in [north, far] { _ = place.add_priority(after_the_visit) }

    _ = north.add_recorder().check_in_affording(0)
    _ = Site { ..north, visit: far.visit }.add_recorder().check_in_affording(6)

    reply = api.delay(north.visit, "2027-03-15")
    expect reply.int_at("lost.size") == 1 and reply.text_at("lost.0.area") == north.area
    expect reply.int_at("lost.0.priority_hours") == 4
    expect reply.json_at("rescheduled.0.forecast.keeps_reserve") == "false"
  })
}

test "a delay counts the events in its wait, and names no priority for routine hours" {
  with_server(() => {
    (waiting, routine) = (Site(), Site())
    _ = waiting.add_priority(NewPriority { ..piles, from: midnight(29), until: midnight(36) })
    expect waiting.add_recorder_also_in(routine).given(3).size == 3

    delay = api.delay(waiting.visit, date_of(30))
    expect entries_at(delay, "lost.0.priorities") == ["Piling 8 2"]
    expect delay.int_at("lost.1.routine_hours") == 3 and delay.json_at("lost.1.priorities") == "[]"
  })
}

test "delays that are entered at the same time each start from the date before" {
  with_server(() => {
    visit = add_visit(service_date)
    dates = ["2027-03-12", "2027-03-14"]
    replies = simulate(only: [], () => tasks.map_index(2, i => api.delay(visit, dates[i])))
    expect replies.all(reply => reply.status() is 201 | 409)

    saved = scientist().get("/visits/{visit}/delays")
    count = saved.int_at("delays.size")
    expect count >= 1 and count == replies.count(reply => reply.status() == 201)
    var date = scientist().get("/visits").text_at("visits.0.date")
    for i in 0..count {
      expect saved.text_at("delays.{i}.date") == date
      date = saved.text_at("delays.{i}.previous_date")
    }

    expect date == service_date
  })
}

test "two boats that are delayed at the same time list what's only lost when both are" {
  with_server(() => {
    place = Site(visit_day: 9)
    _ = place.add_priority(twelve_hours)
    visits = [place.visit, add_visit(service_date)]
    for visit in visits {
      _ = Site { ..place, visit }.add_recorder().check_in_affording(12)
    }

    // Either recorder can cover the priority alone, but not after 50 more days on its mooring.
    replies = simulate(only: [], () => tasks.map(visits, visit => api.delay(visit, "2027-04-29")))
    var lost_hours = 0
    for i, first in replies {
      reply = if first.status() == 409 { api.delay(visits[i], "2027-04-29") } else { first }
      lost_hours += reply.int_at("lost.0.priority_hours")
    }

    expect lost_hours == 12
  })
}

test "a buoy that first checks in during a delay is thinned, or has its lost hours listed" {
  with_server(() => {
    place = Site(visit_day: 9)
    recorder = place.add_recorder()
    replies = simulate(only: [], () => tasks.map_index(2, i => {
      if i == 0 { api.delay(place.visit, "2027-04-29") } else { recorder.check_in_affording(12) }
    }))

    expect replies[1].int_at("schedule.listening_hours") == 0 or replies[0].int_at("lost.size") == 1
  })
}

test "a delay and another request at the same time are answered as if one came first" {
  rival = each(Rival.all)
  with_server(() => {
    in_turn = [delay_beside(rival, :delay_first), delay_beside(rival, :rival_first)]
    expect in_turn.has(delay_beside(rival, :together))
  })
}

test "a buoy that keeps checking in can't keep a delay out, or make a settled list wrong" {
  with_server(() => {
    place = Site(visit_day: 9)
    recorder = place.add_recorder()
    _ = recorder.check_in_affording(1)
    ann = scientist().with_header("idempotency-key", "storm")
    (path, body) = ("/visits/{place.visit}/delays", `{"date":"2027-04-29"}`)
    replies = simulate(only: [], () => tasks.map_index(2, task => {
      if task == 0 { return List.filled(1, ann.post(path, body)) }
      List.filled_by(4, i => recorder.check_in_affording(2 + i))
    }))

    delay = replies[0][0]
    expect delay.status() == 201 and ann.post(path, body).body == delay.body
    if delay.json_at("is_settled") == "true" {
      earlier = replies[1].count(reply => reply.int_at("schedule.listening_hours") > 0)
      expect delay.int_at("lost.0.routine_hours") == 1 + earlier
    }
  })
}
