// What a recorder has been told to do.
import ./hours { Hour, Window }
import ./rota { Strain }

// `listens` has one item for each hour from `start`, which is the hour of the latest reading. Those
// before `takes_effect` are from earlier schedules, and are kept because forecasts count them.
pub data Schedule { start: Hour, listens: List<Bool>, takes_effect: Hour, strain: Strain }

// For a recorder that has had no schedule before `start`.
pub fn unknown_before(start: Hour) -> Schedule {
  Schedule { start, listens: [], takes_effect: start, strain: :easy }
}

// A recorder stops when its schedule ends. Before its first one, it may have listened all the time.
fn Schedule.may_listen(self, hour: Hour) -> Bool {
  hour < @start or (hour - @start < @listens.size and @listens[hour - @start])
}

pub spec fn Schedule.allows(self, hour: Int) -> Bool {
  hour < @start or (hour < @start + @listens.size and @listens[hour - @start])
}

pub fn Schedule.during(self, window: Window) -> List<Bool> {
  claim result.size == window.size
  claim every i in 0..window.size { result[i] == @allows(window.start + i) }

  List.filled_by(window.size, i => @may_listen(window.start + i))
}

// How long it has the recorder listen between two readings.
pub fn Schedule.micros_between(self, from: Moment, until: Moment) -> Int {
  var total = 0
  for hour in hours.containing(from)..=hours.containing(until) {
    if not @may_listen(hour) { continue }
    total += (min(hours.start_of(hour + 1), until) - max(hours.start_of(hour), from)).micros()
  }

  total
}

test "only the part of an hour that's between the readings counts" {
  schedule = Schedule { ..unknown_before(0), listens: [true, false, true] }
  expect schedule.micros_between(Moment.epoch() + 40m, Moment.epoch() + 125m) == 25m.micros()
}

test "unknown hours are taken as listening, and those after the end aren't" {
  schedule = Schedule { ..unknown_before(10), listens: [false, true] }
  expect schedule.during(Window { start: 9, size: 4 }) == [true, false, true, false]
}
