// The hours that matter most.
import ./hours { Hour, Window }
import ./state { Priority }

// Rank 1 is the highest.
pub type Rank = u8 where 1 <= it <= 3
pub const default_rank: Rank = 2
pub const lowest_rank: Rank = 3

claim every rank: Rank { rank <= lowest_rank }

// The hours from `from` up to `until` whose place in the day is marked in `daily`.
pub data Period { from: Hour, until: Hour, daily: [Bool; 24] = [true; 24] }

pub fn Period.includes(self, hour: Hour) -> Bool {
  @from <= hour < @until and @daily[hour.floor_mod(24)]
}

pub spec fn Period.has_hour(self, hour: Int) -> Bool {
  @from <= hour < @until and @daily[hour.floor_mod(24)]
}

pub fn Period.window(self) -> Window { hours.between(@from, @until) }

// The unbroken runs of its hours inside the window, in order.
pub fn Period.runs(self, window: Window) -> List<Window> {
  claim every hour: Hour {
    (any run in result { run.start <= hour < run.start + run.size })
      == (@includes(hour) and window.start <= hour < window.start + window.size)
  }

  // None is empty, and no two touch.
  claim every j, run in result {
    run.size > 0 and every i in 0..j { result[i].start + result[i].size < run.start }
  }

  var runs = List<Window>()
  for hour in max(@from, window.start)..min(@until, window.end()) {
    if not @includes(hour) { continue }
    if edit runs.last() is some(last) and last.end() == hour {
      last.size += 1
    } else {
      runs.push(Window { start: hour, size: 1 })
    }
  }

  runs
}

// How much a priority hour matters. It `is_event` if it's in an event of its own rank.
pub data Grade { rank: Rank, is_event: Bool = false }

// Counts from 0 for the highest grade.
fn Grade.position(self) -> Int { 2 * (Int(@rank) - 1) + Int(not @is_event) }

// A higher rank comes first, and within a rank its events do.
pub spec fn Grade.reaches(self, bar: Grade) -> Bool {
  @rank < bar.rank or (@rank == bar.rank and (@is_event or not bar.is_event))
}

pub spec fn raises_to(priority: Priority, hour: Int, bar: Grade) -> Bool {
  priority.period.has_hour(hour)
    and Grade { rank: priority.rank, is_event: priority.keep_whole }.reaches(bar)
}

// Gives each hour of the window the highest grade of the priorities that include it, or none if
// it's routine.
pub fn grade(priorities: [Priority], window: Window) -> List<Grade?> {
  claim result.size == window.size
  claim every i in 0..window.size {
    (result[i] is not none)
      == any priority in priorities { priority.period.has_hour(window.start + i) }
  }

  claim every i in 0..window.size {
    every bar: Grade {
      (result[i] is some(highest) and highest.reaches(bar))
        == any priority in priorities { raises_to(priority, window.start + i, bar) }
    }
  }

  var grades = List<Grade?>()
  grades.grow_to(window.size, none)
  for Priority { period, rank, keep_whole, .. } in priorities {
    raise(edit grades, window.start, period, Grade { rank, is_event: keep_whole })
  }

  grades
}

fn higher(held: Grade?, other: Grade) -> Grade {
  if held is some(grade) and grade.position() <= other.position() { grade } else { other }
}

// Gives the period's hours at least this grade. `grades` has one item for each hour from `start`.
fn raise(edit grades: [Grade?], start: Hour, period: Period, least: Grade) {
  claim every i, grade in grades {
    grade
      == if period.has_hour(start + i) { some(higher(old grades[i], least)) } else { old grades[i] }
  }

  // Each hour of the day is looked up once, since a request may go through millions of hours.
  (from, until) = (max(period.from - start, 0), min(period.until - start, grades.size))
  for first in from..min(from + 24, until) {
    invariant every i, grade in grades {
      is_done = period.has_hour(start + i) and from + (i - from) % 24 < first
      grade == if is_done { some(higher(old grades[i], least)) } else { old grades[i] }
    }

    if not period.includes(start + first) { continue }
    for at in first..until by 24 { grades[at] = higher(grades[at], least) }
  }
}

test "an hour has its highest rank, and is an event's only if that event has that rank" {
  var priorities: List<Priority> = [
    Priority { name: "Survey", period: Period { from: 0, until: 4 }, rank: 3, keep_whole: true },
    Priority { name: "Seals", period: Period { from: 1, until: 3 }, rank: 1 },
    Priority { name: "Piling", period: Period { from: 2, until: 3 }, rank: 1, keep_whole: true },
  ]
  if each(false, true) { priorities.reverse() }
  expected: List<Grade?> = [
    Grade { rank: 1 },
    Grade { rank: 1, is_event: true },
    Grade { rank: 3, is_event: true },
    none,
  ]
  expect grade(priorities, Window { start: 1, size: 4 }) == expected
}

test "periods may overlap, and reach outside the window" {
  priorities = [Period { from: 0, until: 12 }, Period { from: 11, until: 13 }].map(
    period => Priority { name: "Piling", period }
  )
  usual = some(Grade { rank: default_rank })
  expect grade(priorities, Window { start: 11, size: 3 }) == [usual, usual, none]
  expect grade(priorities, Window { start: 50, size: 1 }) == [none]
}

test "a period can be limited to some hours of each day" {
  var daily = [false; 24]
  daily[6] = true
  piling = Priority { name: "Piling", period: Period { from: 24, until: 72, daily } }
  marks = grade([piling], Window { start: 0, size: 96 }).map(it => it is not none)
  expect marks[30] and marks[54] and marks.count(is_marked => is_marked) == 2
}
