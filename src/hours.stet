// Schedules are made of whole hours, in UTC.
import error
import json { Json }
import time { Date }

// An hour's number, counted from the start of 1970.
pub type Hour = Int

pub fn containing(moment: Moment) -> Hour { moment.seconds().floor_div(3600) }

// Returns none unless the moment is on the hour.
fn starting_at(moment: Moment) -> Hour? {
  hour = containing(moment)
  if start_of(hour) == moment { hour } else { none }
}

pub fn start_of(hour: Hour) -> Moment { Moment.from_seconds(hour * 3600) }

// The first hour after that day.
pub fn end_of(date: Date) -> Hour { (date.day_number() + 1) * 24 }

pub data Window { start: Hour, size: Size }

pub fn Window.end(self) -> Hour { @start + @size }

// The hours from `start` up to, but not including, `end`. There are none if `end` comes first.
pub fn between(start: Hour, end: Hour) -> Window { Window { start, size: max(end - start, 0) } }

// Reads a request's `from` and `until`.
pub fn requested(from: Moment, until: Moment) -> Window {
  start = error.check_field("from", starting_at(from), "must be on the hour")
  end = error.check_field("until", starting_at(until), "must be on the hour")
  error.check(start < end, "until must be later than from")

  // A time zone can put a time outside the years that a date can have.
  error.check(
    time.min_millis <= from.ms() and until.ms() <= time.max_millis,
    "from and until must be in the years 0 to 9999",
  )

  between(start, end)
}

// Cuts the window at each midnight, and gives each part with its day's number.
pub fn Window.days(self) -> List<(Int, Window)> {
  claim result.size == (@start + @size).ceil_div(24) - @start.floor_div(24)
  claim every i, (day, part) in result {
    day == @start.floor_div(24) + i
      and part.start == max(day * 24, @start)
      and part.start + part.size == min(day * 24 + 24, @start + @size)
  }

  var parts = List<(Int, Window)>()
  for day in @start.floor_div(24)..@end().ceil_div(24) {
    parts.push((day, between(max(day * 24, @start), min(day * 24 + 24, @end()))))
  }

  parts
}

pub data DayHours is Json { date: Date, hours: List<Int> }

pub spec fn is_listed(days: [DayHours], hour: Int) -> Bool {
  any day in days { day.hours.has(hour - day.date.day_number() * 24) }
}

// Lists the marked hours by day, and leaves out days with none. The first mark is for `start`.
pub fn by_day(start: Hour, marks: [Bool]) -> List<DayHours> {
  claim every i in 0..marks.size { is_listed(result, start + i) == marks[i] }
  claim every day in result {
    every hour in day.hours {
      0 <= hour < 24 and start <= day.date.day_number() * 24 + hour < start + marks.size
    }
  }

  var days = List<DayHours>()
  for done, (day, part) in (Window { start, size: marks.size }).days() {
    invariant every i in 0..marks.size {
      if marks[i] and start + i < (start.floor_div(24) + done) * 24 { is_listed(days, start + i) }
    }

    invariant every listed in days {
      every hour in listed.hours {
        0 <= hour < 24
          and start <= listed.date.day_number() * 24 + hour < start + marks.size
          and marks[listed.date.day_number() * 24 + hour - start]
      }
    }

    var hours = List<Int>()
    for hour in part.start..part.end() {
      invariant every listed in hours {
        part.start <= day * 24 + listed < hour and marks[day * 24 + listed - start]
      }

      invariant every earlier in part.start..hour {
        if marks[earlier - start] { hours.has(earlier - day * 24) }
      }

      if marks[hour - start] { hours.push(hour - day * 24) }
    }

    if not hours.is_empty() {
      days.push(DayHours { date: Date.from_day_number(day), hours })
    }
  }

  days
}

expect containing(Moment.from_seconds(7199)) == 1
expect containing(Moment.from_seconds(-1)) == -1
expect starting_at(Moment.from_seconds(7200)) == 2
expect starting_at(Moment.from_ms(7_200_001)) is none

test "the days list exactly the marked hours" (start: u16, marks: List<Bool>) {
  listed = by_day(start, marks).flat_map(day => day.hours.map(hour => end_of(day.date) - 24 + hour))
  expect listed == List.filled_by(marks.size, i => start + i).filter(hour => marks[hour - start])
}
