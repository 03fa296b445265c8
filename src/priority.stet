// The hours that matter most.
import ./hours { Hour, Window }
import ./state { Priority }

// Rank 1 is the highest.
pub type Rank = u8 where 1 <= it <= 3
pub const default_rank: Rank = 2

// The hours from `from` up to `until` whose place in the day is marked in `daily`.
pub data Period { from: Hour, until: Hour, daily: [Bool; 24] = [true; 24] }

pub fn Period.includes(self, hour: Hour) -> Bool {
  @from <= hour < @until and @daily[hour.floor_mod(24)]
}

pub spec fn Period.has_hour(self, hour: Int) -> Bool {
  @from <= hour < @until and @daily[hour.floor_mod(24)]
}

pub fn Period.window(self) -> Window { hours.between(@from, @until) }

// The unbroken runs of its hours inside the window, in order.
pub fn Period.runs(self, window: Window) -> List<Window> {
  claim every hour: Hour {
    (any run in result { run.start <= hour < run.start + run.size })
      == (@includes(hour) and window.start <= hour < window.start + window.size)
  }

  // None is empty, and no two touch.
  claim every j, run in result {
    run.size > 0 and every i in 0..j { result[i].start + result[i].size < run.start }
  }

  var runs = List<Window>()
  for hour in max(@from, window.start)..min(@until, window.end()) {
    if not @includes(hour) { continue }
    if edit runs.last() is some(last) and last.end() == hour {
      last.size += 1
    } else {
      runs.push(Window { start: hour, size: 1 })
    }
  }

  runs
}

// Says for each hour of the window whether it's a priority.
pub fn mark(periods: [Period], window: Window) -> List<Bool> {
  claim result.size == window.size
  claim every i in 0..window.size {
    result[i] == any period in periods { period.includes(window.start + i) }
  }

  var marks = List.filled(window.size, false)
  for period in periods {
    for hour in max(period.from, window.start)..min(period.until, window.end()) {
      if period.includes(hour) { marks[hour - window.start] = true }
    }
  }

  marks
}

// How much a priority hour matters. It `is_event` if it's in an event of its own rank.
pub data Grade { rank: Rank, is_event: Bool = false }

// Counts from 0 for the highest grade.
fn Grade.position(self) -> Int { 2 * (Int(@rank) - 1) + Int(not @is_event) }

// A higher rank comes first, and within a rank its events do.
pub spec fn Grade.reaches(self, bar: Grade) -> Bool {
  @rank < bar.rank or (@rank == bar.rank and (@is_event or not bar.is_event))
}

pub spec fn raises_to(priority: Priority, hour: Int, bar: Grade) -> Bool {
  priority.period.has_hour(hour)
    and Grade { rank: priority.rank, is_event: priority.keep_whole }.reaches(bar)
}

// Gives each hour of the window the highest grade of the priorities that include it, or none if
// it's routine.
pub fn grade(priorities: [Priority], window: Window) -> List<Grade?> {
  claim result.size == window.size
  claim every i in 0..window.size {
    (result[i] is not none)
      == any priority in priorities { priority.period.includes(window.start + i) }
  }

  claim every i in 0..window.size {
    every bar: Grade {
      (result[i] is some(highest) and highest.reaches(bar))
        == any priority in priorities { raises_to(priority, window.start + i, bar) }
    }
  }

  var grades = List<Grade?>()
  grades.grow_to(window.size, none)
  for Priority { period, rank, keep_whole, .. } in priorities {
    own = Grade { rank, is_event: keep_whole }
    for hour in max(period.from, window.start)..min(period.until, window.end()) {
      if not period.includes(hour) { continue }
      if grades[hour - window.start] is some(held) and held.position() <= own.position() {
        continue
      }

      grades[hour - window.start] = own
    }
  }

  grades
}

test "an hour has its highest rank, and is an event's only if that event has that rank" {
  var priorities: List<Priority> = [
    Priority { name: "Survey", period: Period { from: 0, until: 4 }, rank: 3, keep_whole: true },
    Priority { name: "Seals", period: Period { from: 1, until: 3 }, rank: 1 },
    Priority { name: "Piling", period: Period { from: 2, until: 3 }, rank: 1, keep_whole: true },
  ]
  if each(false, true) { priorities.reverse() }
  expected: List<Grade?> = [
    Grade { rank: 1 },
    Grade { rank: 1, is_event: true },
    Grade { rank: 3, is_event: true },
    none,
  ]
  expect grade(priorities, Window { start: 1, size: 4 }) == expected
}

test "periods may overlap, and reach outside the window" {
  periods = [Period { from: 0, until: 12 }, Period { from: 11, until: 13 }]
  expect mark(periods, Window { start: 11, size: 3 }) == [true, true, false]
  expect mark(periods, Window { start: 50, size: 1 }) == [false]
}

test "a period can be limited to some hours of each day" {
  var daily = [false; 24]
  daily[6] = true
  marks = mark([Period { from: 24, until: 72, daily }], Window { start: 0, size: 96 })
  expect marks[30] and marks[54] and marks.count(is_marked => is_marked) == 2
}
