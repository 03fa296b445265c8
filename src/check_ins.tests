// Lets tests check in with no server. Those that do are in src/simulations/, and the route's own
// tests are in src/scenes/.
import ./hours { Hour }
import ./testing/report { Report }

// The hours of a check-in's schedule, and the indexes of the recordings that it refused.
pub data Answered { given: List<Hour>, refused: List<Int> }

pub fn answer_report(edit state: State, id: Str, report: Report, now: Moment) -> Answered {
  Report { at, battery_mwh, storage_mb, .. } = report
  recordings = report.recordings.map(it => Recording { from: it.from, until: it.until })
  reply = answer(edit state, id, CheckIn { at, battery_mwh, storage_mb, recordings }, now)
  Answered {
    given: reply.schedule.days.flat_map(
      day => day.hours.map(hour => day.date.day_number() * 24 + hour)
    ),
    refused: reply.refused_recordings.map(refusal => refusal.index),
  }
}
