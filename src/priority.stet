// The hours that matter most.
import ./hours { Hour, Window }

// Rank 1 is the highest.
pub type Rank = u8 where 1 <= it <= 3
pub const default_rank: Rank = 2

// The hours from `from` up to `until` whose place in the day is marked in `daily`.
pub data Period { from: Hour, until: Hour, daily: [Bool; 24] = [true; 24] }

pub fn Period.includes(self, hour: Hour) -> Bool {
  @from <= hour < @until and @daily[hour.floor_mod(24)]
}

// Says for each hour of the window whether it's a priority.
pub fn mark(periods: [Period], window: Window) -> List<Bool> {
  claim result.size == window.size
  claim every i in 0..window.size {
    result[i] == any period in periods { period.includes(window.start + i) }
  }

  var marks = List.filled(window.size, false)
  for period in periods {
    for hour in max(period.from, window.start)..min(period.until, window.end()) {
      if period.includes(hour) { marks[hour - window.start] = true }
    }
  }

  marks
}

test "periods may overlap, and reach outside the window" {
  periods = [Period { from: 0, until: 12 }, Period { from: 11, until: 13 }]
  expect mark(periods, Window { start: 11, size: 3 }) == [true, true, false]
  expect mark(periods, Window { start: 50, size: 1 }) == [false]
}

test "a period can be limited to some hours of each day" {
  var daily = [false; 24]
  daily[6] = true
  marks = mark([Period { from: 24, until: 72, daily }], Window { start: 0, size: 96 })
  expect marks[30] and marks[54] and marks.count(is_marked => is_marked) == 2
}
