// The list of a priority's events.
import server/scenarios { day, wait }
import ../main { with_server }
import ../testing/api { scientist }
import ../testing/calendar { hours_through_day_20, midnight }
import ../testing/report { report_of }
import ../testing/site { NewPriority, Site, piles }

with scenarios

test "an event is recorded only if its recorders have confirmed every minute between them" {
  with_server(() => {
    place = Site()
    id = place.add_priority(NewPriority { ..piles, from: midnight(-3), until: midnight(0) })
    (first, second) = (midnight(-3), midnight(-2))
    _ = place.add_recorder()
      .check_in(report_of([(first + 6h, first + 510m), (second + 6h, second + 10h - 30s)]))
    _ = place.add_recorder().check_in(report_of([(first + 8h, first + 10h)]))
    _ = Site().add_recorder().check_in(report_of([(first, midnight(0))]))

    expect place.events(id).map(it => (it.recorded_minutes, it.is_recorded, it.uncovered_hours))
      == [(240, true, 0), (239, false, 0), (0, false, 0)]
  })
}

test "an event runs across midnight, and only scientists see it" {
  with_server(() => {
    place = Site()
    id = place.add_priority(NewPriority {
      ..piles,
      until: midnight(3),
      daily_hours: [0, 1, 22, 23],
      rank: none,
    })

    expect scientist().get("/areas/{place.area}/priorities").int_at("priorities.0.rank") == 2
    expect place.events(id).map(it => (it.from, it.until, it.uncovered_hours)) == [
      (midnight(1), midnight(1) + 2h, 2),
      (midnight(1) + 22h, midnight(2) + 2h, 4),
      (midnight(2) + 22h, midnight(3), 2),
    ]

    other = Site()
    expect other.add_recorder().buoy.get("/areas/{place.area}/priorities/{id}/events").status()
      == 403
    expect scientist().get("/areas/{other.area}/priorities/{id}/events").status() == 404
  })
}

test "an event's uncovered hours run from the next hour, and on past the service date" {
  with_server(() => {
    place = Site()
    all_day = NewPriority { ..piles, daily_hours: List.filled_by(24, hour => hour) }
    begun = place.add_priority(NewPriority { ..all_day, from: midnight(-1), until: midnight(22) })
    distant =
      place.add_priority(NewPriority { ..all_day, from: midnight(900), until: midnight(1_300) })
    expect place.events(begun).map(it => it.uncovered_hours) == [hours_through_day_20 + 24]

    _ = place.add_recorder().check_in()
    expect place.events(begun).map(it => it.uncovered_hours) == [24]
    expect place.events(distant).map(it => it.uncovered_hours) == [400 * 24]

    // A written-off recorder covers nothing.
    wait(15 * day)
    expect place.events(begun).map(it => it.uncovered_hours) == [hours_through_day_20 - 14 * 24]
  })
}

// Each recording is a recorder, and its start and length in steps of 90 seconds.
test "an event's minutes are those of a report for the same hours" (made: List<(Bool, u8, u8)>) {
  with_server(() => {
    place = Site()
    id = place.add_priority(NewPriority {
      ..piles,
      from: midnight(-3),
      until: midnight(-1),
      daily_hours: [0, 2, 21, 23],
    })

    recorders = List.filled_by(2, _ => place.add_recorder())
    for (is_second, from, size) in made.first_items(6) {
      began = midnight(-3) + 20h + 90s * from
      _ = recorders[Int(is_second)].check_in(report_of([(began, began + 90s * size)]))
    }

    for event in place.events(id) {
      report = api.coverage(place.area, event.from, event.until)
      expect event.recorded_minutes == report.int_at("total.recorded_minutes")
      expect event.is_recorded == (event.recorded_minutes == report.int_at("total.minutes"))
    }
  })
}
