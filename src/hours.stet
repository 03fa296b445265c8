// Schedules are made of whole hours, in UTC.

// An hour's number, counted from the start of 1970.
pub type Hour = Int

pub fn containing(moment: Moment) -> Hour { moment.seconds().floor_div(3600) }

// Returns none unless the moment is on the hour.
pub fn starting_at(moment: Moment) -> Hour? {
  hour = containing(moment)
  if start_of(hour) == moment { hour } else { none }
}

pub fn start_of(hour: Hour) -> Moment { Moment.from_seconds(hour * 3600) }

// The hours from `start` up to, but not including, `end`.
pub data Window { start: Hour, size: Size }

pub fn Window.end(self) -> Hour { @start + @size }

expect containing(Moment.from_seconds(7199)) == 1
expect containing(Moment.from_seconds(-1)) == -1
expect starting_at(Moment.from_seconds(7200)) == 2
expect starting_at(Moment.from_ms(7_200_001)) is none
