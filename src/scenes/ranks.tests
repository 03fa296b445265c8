// Which priority hours are kept first, by their ranks and events.
import server/scenarios { day, kill, start }
import ../main { with_server }
import ../testing/api { entries_at, hours_at, scientist }
import ../testing/calendar { date_of, midnight }
import ../testing/report { Report }
import ../testing/site { NewPriority, Site, piles, survey }

with scenarios

// Also returns the ids of `piles` and `survey`.
fn ranked_site() -> (Site, Text, Text) {
  place = Site()
  (place, place.add_priority(piles), place.add_priority(survey))
}

// Splits the hours into those of `priority`, and a count of the rest, which have to be the
// survey's.
fn beside_survey(hours: [Moment], priority: NewPriority) -> (List<Moment>, Int) {
  (own, surveyed) = (priority.hours(), survey.hours())
  expect hours.all(hour => own.has(hour) or surveyed.has(hour))
  (hours.filter(hour => own.has(hour)), hours.count(hour => surveyed.has(hour)))
}

test "a survey is cut before any pile is" {
  with_server(() => {
    (place, _, _) = ranked_site()
    expect beside_survey(place.add_recorder().given(60), piles) == (piles.hours(), 20)
    expect place.uncovered_priorities() == ["Survey 100 0"]
  })
}

test "piles are kept whole, earliest first, until the ranks are swapped" {
  with_server(() => {
    (place, piles_id, survey_id) = ranked_site()
    recorder = place.add_recorder()
    expect recorder.given(22) == piles.hours()[..22]
    expect place.uncovered_priorities() == ["Piling 18 5", "Survey 120 0"]
    expect place.events(piles_id).map(it => it.uncovered_hours) == [0, 0, 0, 0, 0, 2, 4, 4, 4, 4]
    expect place.events(survey_id) == []

    path = "/areas/{place.area}/priorities"
    expect scientist().patch("{path}/{piles_id}", `{"rank":3}`).status() == 200
    expect scientist().patch("{path}/{survey_id}", `{"rank":1}`).status() == 200
    expect place.uncovered_priorities() == ["Survey 98 0", "Piling 40 10"]
    expect beside_survey(recorder.given(22), piles) == ([], 22)
  })
}

test "a neighbor finishes the pile that a recorder can only begin" {
  with_server(() => {
    (place, _, _) = ranked_site()
    _ = place.add_recorder().given(22)
    expect beside_survey(place.add_recorder().given(22), piles) == (copy piles.hours()[22..], 4)
    expect place.outlook() == (44, 116, 0)
    expect place.uncovered_priorities() == ["Survey 116 0"]
  })
}

test "a neighbor gives up a survey to free a recorder that's short of piles elsewhere" {
  with_server(() => {
    (first, second) = (Site(), Site())
    drilling = NewPriority { ..piles, name: "Drilling", daily_hours: [12, 13, 14, 15] }
    _ = (first.add_priority(piles), second.add_priority(survey), second.add_priority(drilling))
    (x, y) = (first.add_recorder_also_in(second), second.add_recorder())

    expect x.given(40) == (piles.hours()[..20] + drilling.hours()[..20]).sorted()
    expect y.given(40) == drilling.hours()
    expect x.given(40) == piles.hours()
  })
}

test "a silent recorder's piles are doubled up on ahead of a survey, earliest first" {
  (affords, pile_hours, survey_hours) = each((45, 40, 5), (22, 22, 0))
  with_server(() => {
    (place, _, _) = ranked_site()
    silent =
      place.add_recorder().check_in(Report { at: Clock.now() - 4 * day, battery_mwh: 15_300 })
    expect hours_at(silent, "schedule.days") == piles.hours()
    expect beside_survey(place.add_recorder().given(affords), piles)
      == (copy piles.hours()[..pile_hours], survey_hours)
  })
}

test "an event that has begun, or runs past the service date, is kept like any other" {
  with_server(() => {
    place = Site()
    _ = place.add_priority(NewPriority { ..survey, rank: 1 })
    _ = place.add_priority(NewPriority {
      ..piles,
      from: midnight(0),
      until: midnight(1),
      daily_hours: [8, 9, 10, 11],
    })

    _ = place.add_priority(NewPriority {
      ..piles,
      from: midnight(20),
      until: midnight(22),
      daily_hours: [0, 23],
    })

    expect place.add_recorder().given(4)
      == [midnight(0) + 10h, midnight(0) + 11h, midnight(20), midnight(20) + 23h]
  })
}

test "a survey isn't given up to free a neighbor that's only short of another survey" {
  with_server(() => {
    (place, _, _) = ranked_site()
    further = Site()
    _ = further.add_priority(NewPriority { ..survey, daily_hours: [0, 1] })
    expect place.add_recorder_also_in(further).given(40) == piles.hours()

    kill()
    start([])
    recorder = place.add_recorder()
    expect beside_survey(recorder.given(120), piles) == ([], 120)
    expect beside_survey(recorder.given(126), piles) == (copy piles.hours()[..6], 120)
  })
}

test "a delay names the priorities that lose hours, and its list outlasts them" {
  with_server(() => {
    (place, piles_id, _) = ranked_site()
    (_, survey_hours) = beside_survey(place.add_recorder().given(41), piles)
    delay = api.delay(place.visit, date_of(30))
    expect survey_hours == 1 and delay.int_at("rescheduled.0.hours_after") == 38
    expect delay.int_at("lost.0.priority_hours") == 3
    expect beside_survey(hours_at(delay, "lost.0.priority"), piles)
      == ([midnight(10) + 8h, midnight(10) + 9h], 1)
    expect entries_at(delay, "lost.0.priorities") == ["Piling 2 1", "Survey 1 0"]

    expect scientist().delete("/areas/{place.area}/priorities/{piles_id}").status() == 204
    kill()
    start([])
    expect scientist().get("/visits/{place.visit}/delays").json_at("delays.0") == delay.body
  })
}
