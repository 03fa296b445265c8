// The body of a check-in, as a buoy would write it.
import json { Json }

pub data Recording is Json { from: Moment, until: Moment }

// The default levels afford every hour until any visit in these tests.
pub data Report is Json {
  at: Moment? = none,
  battery_mwh: Int = 400_000,
  storage_mb: Int = 100_000_000,
  recordings: List<Recording> = [],
}

// A report of these recordings, each from one moment until another.
pub fn report_of(recordings: [(Moment, Moment)]) -> Report {
  Report { recordings: recordings.map(((from, until)) => Recording { from, until }) }
}
