// What a recorder has been told to do.
import server/store
import ./hours { Hour, Window }
import ./priority
import ./rota { Strain }
import ./spans { Span }

// `listens` has one item for each hour from `start`, which is the hour of the latest reading. Those
// before `takes_effect` are from earlier schedules or recordings, and forecasts count them.
pub data Schedule { start: Hour, listens: List<Bool>, takes_effect: Hour, strain: Strain }

pub Schedule is store.Row {
  version = 2
  fn upgrade(take old: ScheduleV1) -> Schedule {
    strain: Strain = match old.strain {
      :easy => :easy
      :stretched => :stretched
      :short => :short(priority.default_rank)
    }

    Schedule { start: old.start, listens: old.listens, takes_effect: old.takes_effect, strain }
  }
}

// These were saved before priorities had ranks.
type StrainV1 = easy | stretched | short
data ScheduleV1 { start: Hour, listens: List<Bool>, takes_effect: Hour, strain: StrainV1 }
pub ScheduleV1 is store.Row

// For a recorder that has had no schedule before `start`.
pub fn unknown_before(start: Hour) -> Schedule {
  Schedule { start, listens: [], takes_effect: start, strain: :easy }
}

// A recorder stops when its schedule ends. Before its first one, it may have listened all the time.
fn Schedule.may_listen(self, hour: Hour) -> Bool {
  hour < @start or (hour - @start < @listens.size and @listens[hour - @start])
}

pub spec fn Schedule.allows(self, hour: Int) -> Bool {
  hour < @start or (hour < @start + @listens.size and @listens[hour - @start])
}

pub fn Schedule.during(self, window: Window) -> List<Bool> {
  claim result.size == window.size
  claim every i in 0..window.size { result[i] == @allows(window.start + i) }

  List.filled_by(window.size, i => @may_listen(window.start + i))
}

// The hours before `end` that this schedule itself gave the recorder.
pub fn Schedule.given_before(self, end: Hour) -> List<Hour> {
  claim every hour: Hour {
    result.has(hour) == (@takes_effect <= hour < end and @allows(hour))
  }

  var given = List<Hour>()
  for hour in @takes_effect..end {
    if @may_listen(hour) { given.push(hour) }
  }

  given
}

const hour_micros = 3_600_000_000

// Adds each hour that has some of the recorded time from `since` on.
pub fn Schedule.add_listening(edit self, recorded: [Span], since: Moment) {
  claim every hour: Int {
    @allows(hour)
      == ((old self).allows(hour) or any span in recorded { reaches(span, since, hour) })
  }

  for span in recorded {
    from = max(span.from, since.micros())
    if from < span.until {
      @add_hours(from.floor_div(hour_micros), span.until.ceil_div(hour_micros))
    }
  }
}

spec fn reaches(span: Span, since: Moment, hour: Int) -> Bool {
  max(max(span.from, since.micros()), hour * hour_micros)
    < min(span.until, (hour + 1) * hour_micros)
}

fn Schedule.add_hours(edit self, first: Hour, end: Hour) {
  claim every hour: Int {
    @allows(hour) == ((old self).allows(hour) or first <= hour < end)
  }

  @listens.grow_to(max(end - @start, 0), false)
  for i in max(first - @start, 0)..end - @start { @listens[i] = true }
}

// How long it has the recorder listen between two readings.
pub fn Schedule.micros_between(self, from: Moment, until: Moment) -> Int {
  var total = 0
  for hour in hours.containing(from)..=hours.containing(until) {
    if not @may_listen(hour) { continue }
    total += (min(hours.start_of(hour + 1), until) - max(hours.start_of(hour), from)).micros()
  }

  total
}

test "only the part of an hour that's between the readings counts" {
  schedule = Schedule { ..unknown_before(0), listens: [true, false, true] }
  expect schedule.micros_between(Moment.epoch() + 40m, Moment.epoch() + 125m) == 25m.micros()
}

test "unknown hours are taken as listening, and those after the end aren't" {
  schedule = Schedule { ..unknown_before(10), listens: [false, true] }
  expect schedule.during(Window { start: 9, size: 4 }) == [true, false, true, false]
}

test "a recording adds the hours that it reaches after the reading, even past the schedule's end" {
  var schedule = Schedule { ..unknown_before(0), listens: [false] }
  recorded = [
    Span { from: 0, until: 30m.micros() },
    Span { from: 150m.micros(), until: 4h.micros() },
  ]
  schedule.add_listening(recorded, Moment.epoch() + 30m)
  expect schedule.listens == [false, false, true, true]
}
