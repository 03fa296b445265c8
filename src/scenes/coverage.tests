// Reports of the minutes that were recorded.
import server/scenarios { day, wait }
import ../main { with_server }
import ../testing/api { add_area, minutes_recorded, scientist }
import ../testing/calendar { noon }
import ../testing/report { report_of }
import ../testing/site { NewPriority, NewRecorder, Site }

with scenarios

test "coverage counts confirmed minutes, once for each area" {
  with_server(() => {
    (north, south) = (Site(visit_day: 9), add_area("South"))
    first = north.add_recorder()
    second = NewRecorder { ..north.new_recorder(), areas: [north.area, south] }.register()
    _ = north.add_priority(NewPriority { from: noon() + 1h, until: noon() + 3h })
    _ = first.check_in()
    wait(day)
    expect minutes_recorded(north.area) == 0  // Being scheduled isn't enough.

    for _ in 0..2 { _ = first.check_in(report_of([(noon(), noon() + 90m)])) }
    _ = second.check_in(report_of([(noon() + 1h, noon() + 100m), (noon() + 11h, noon() + 13h)]))
    expect scientist().delete("/recorders/{second.id}").status() == 204

    report = api.coverage(north.area, noon(), noon() + day)
    expect report.json_at("total")
      == `{"minutes":1440,"recorded_minutes":220,"priority_minutes":120,"recorded_priority_minutes":40}`
    expect report.text_at("days.1.date") == "2027-03-02"
    expect report.int_at("days.1.recorded_minutes") == 60
    expect minutes_recorded(south) == 160
  })
}

test "a report is for a known area, and for whole hours of at most 400 days" {
  with_server(() => {
    area = add_area("Dogger Bank")
    expect api.coverage("nowhere", noon(), noon() + 1h).status() == 404
    expect api.coverage(area, noon(), noon() + 400 * day).int_at("days.size") == 401
    for size in [0s, 30m, 400 * day + 1h] {
      expect api.coverage(area, noon(), noon() + size).status() == 400
    }

    for (from, until) in [
      ("0000-01-01T00:00:00%2B05:00", "0000-01-01T01:00:00%2B05:00"),
      ("9999-12-31T22:00:00-05:00", "9999-12-31T23:00:00-05:00"),
    ] {
      expect scientist().get("/areas/{area}/coverage?from={from}&until={until}").status() == 400
    }
  })
}

// Each recording is a recorder, and its start and length in half minutes.
test "coverage agrees with counting the minutes one by one" (made: List<(Bool, u8, u8)>) {
  with_server(() => {
    place = Site(visit_day: 9)
    recorders = List.filled_by(2, _ => place.add_recorder())
    wait(day)

    var halves = Set<(Bool, Int)>()
    for (is_second, from, size) in made.first_items(8) {
      start = noon() + 11h + 30s * from
      _ = recorders[Int(is_second)].check_in(report_of([(start, start + 30s * size)]))
      for half in Int(from)..Int(from) + size { halves.add((is_second, half)) }
    }

    expect minutes_recorded(place.area) == List.filled_by(256, minute => minute).count(minute => {
      [false, true].any(who => halves.has((who, 2 * minute)) and halves.has((who, 2 * minute + 1)))
    })
  })
}
