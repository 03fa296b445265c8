// The route by which a buoy reports on its recorder, and collects a new schedule.
import error
import json { Json }
import server/http { Request, Response, SignedIn }
import server/verbs { Verbs }
import ./access
import ./fleet
import ./schedule
import ./schedules { ScheduleView }
import ./state { State, Status, database }
import ./supply { Level, Levels, Reading }

pub fn add_routes(edit router: http.Router<Text>) { router.write("POST /check-ins", check_in) }

// `at` is when the levels were read, if that wasn't just now.
data CheckIn is Json { at: Moment?, battery_mwh: Level, storage_mb: Level }

data Answer is Json { schedule: ScheduleView }

// How far a buoy's clock may be ahead of the server's.
const max_clock_error = 5m

// This bounds the hours that a forecast covers.
const max_reading_age = 400 * 24h

fn CheckIn.reading(self, now: Moment) -> Reading {
  at = @at else now
  error.check(
    now - max_reading_age <= at <= now + max_clock_error,
    "at must be in the last 400 days",
  )
  Reading {
    at: min(at, now),
    levels: Levels { battery_mwh: @battery_mwh, storage_mb: @storage_mb },
  }
}

fn check_in(caller: SignedIn<Text>, request: Request, report: CheckIn) -> Response {
  database.write(request, caller, (state, tx) => {
    id = access.recorder_of(tx.user_id, tx.role) else fail error.forbidden("Only a buoy checks in.")
    save_reading(edit state, id, report.reading(tx.now), tx.now)
    planned = fleet.issue_schedule(edit state, id, tx.now)
    http.json_of(200, Answer { schedule: schedules.view(planned, fleet.first_hour(tx.now)) })
  })
}

fn save_reading(edit state: State, id: Str, reading: Reading, now: Moment) {
  var status = state.statuses.get(id)
    else Status { reading, schedule: schedule.unknown_before(fleet.first_hour(now)) }

  // A check-in that was held up on its way mustn't bring back a fuller battery.
  if reading.at >= status.reading.at { status.reading = reading }
  state.statuses.put(id, status)
}
