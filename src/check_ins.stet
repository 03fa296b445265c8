// The route by which a buoy reports on its recorder, and collects a new schedule.
import error
import json { Json }
import server/http { Request, Response, SignedIn }
import server/verbs { Verbs }
import ./access
import ./fleet
import ./hours
import ./learning { History }
import ./schedule
import ./schedules { ScheduleView }
import ./spans { Span }
import ./state { RecordedDay, State, Status, database }
import ./supply { Level, Levels, Rates, Reading }

pub fn add_routes(edit router: http.Router<Text>) {
  // This leaves room for a long backlog of recordings.
  router.with(http.Options { max_body: 2 << 20 }, group => group.write("POST /check-ins", check_in))
}

data Recording is Json { from: Moment, until: Moment }

// `at` is when the levels were read, if that wasn't just now.
data CheckIn is Json {
  at: Moment?,
  battery_mwh: Level,
  storage_mb: Level,
  recordings: List<Recording> = [],
}

type Fault = ends_before_it_starts | before_deployment | in_the_future
data Refusal is Json { index: Int, reason: Fault }
data Answer is Json { schedule: ScheduleView, refused_recordings: List<Refusal> }

// How far a buoy's clock may be ahead of the server's.
const max_clock_error = 5m

// This bounds the hours that a forecast covers.
const max_reading_age = 400 * 24h

fn CheckIn.reading(self, now: Moment) -> Reading {
  at = @at else now
  error.check(at >= now - max_reading_age, "at must be in the last 400 days")
  error.check(at <= now + max_clock_error, "at is over 5 minutes ahead of the server's clock")
  Reading {
    at: min(at, now),
    levels: Levels { battery_mwh: @battery_mwh, storage_mb: @storage_mb },
  }
}

// Only `at` can say so, since the server's clock may have been set back.
fn CheckIn.is_read_before(self, deployed_at: Moment) -> Bool {
  @at is some(at) and at < deployed_at
}

fn check_in(caller: SignedIn<Text>, request: Request, report: CheckIn) -> Response {
  database.write(request, caller, (state, tx) => {
    id = access.recorder_of(tx.user_id, tx.role) else fail error.forbidden("Only a buoy checks in.")
    http.json_of(200, answer(edit state, id, report, tx.now))
  })
}

fn answer(edit state: State, id: Str, report: CheckIn, now: Moment) -> Answer {
  // The buoy is told exactly the hours that are saved for it.
  claim if succeeds {
    state.statuses.row(id) is some(saved) and every hour: hours.Hour {
      hours.is_listed(result.schedule.days, hour)
        == (hour >= saved.schedule.takes_effect and saved.schedule.allows(hour))
    }
  }

  // The saved schedule, whose hours `State.keeps_reserve` adds up, has every hour since the reading
  // in which the recorder was scheduled to listen, or confirms that it did.
  claim if succeeds {
    state.statuses.row(id) is some(saved)
      and saved.schedule.start <= saved.reading.at.seconds().floor_div(3600)
      and every hour in saved.schedule.start..saved.schedule.takes_effect {
        if (old state).statuses.row(id) is some(was) and was.schedule.allows(hour) {
          saved.schedule.allows(hour)
        }
      }
  }

  claim if succeeds {
    state.statuses.row(id) is some(saved)
      and state.recorders.row(id) is some(recorder)
      and every instant: Int {
        if instant >= saved.reading.at.micros()
            and confirms(report.recordings, recorder.deployed_at, now, instant) {
          saved.schedule.allows(instant.floor_div(3_600_000_000))
        }
      }
  }

  // Each of its days has what it had and what this check-in confirms of that day, and no more.
  claim if succeeds {
    state.recorders.row(id) is some(recorder) and every day: Int {
      every instant: Int {
        spans.has_instant(state.spans_on(id, day), instant)
          == (spans.has_instant((old state).spans_on(id, day), instant)
            or (confirms(report.recordings, recorder.deployed_at, now, instant)
              and spans.is_in_day(instant, day)))
      }
    }
  }

  // Levels that are said to be from before deployment never become its reading.
  claim if succeeds
      and state.recorders.row(id) is some(recorder)
      and report.at is some(at)
      and at < recorder.deployed_at {
    (old state).statuses.row(id) is some(was)
      and state.statuses.row(id) is some(saved)
      and saved.reading == was.reading
  }

  // Any others do, unless a later reading is stored.
  claim if succeeds
      and state.recorders.row(id) is some(recorder)
      and not (report.at is some(at) and at < recorder.deployed_at) {
    read_at = min(report.at else now, now)
    levels = Levels { battery_mwh: report.battery_mwh, storage_mb: report.storage_mb }
    state.statuses.row(id) is some(saved)
      and saved.reading == match (old state).statuses.row(id) {
        some(was) if was.reading.at > read_at => was.reading
        else => Reading { at: read_at, levels }
      }
  }

  // It's refused just for its `at`: if that's out of range, or if it's before deployment and
  // there's no reading to fall back on.
  claim if (old state).recorders.row(id) is some(recorder) {
    fails
      == (report.at is some(at)
        and (at < now - max_reading_age
          or at > now + max_clock_error
          or (at < recorder.deployed_at and (old state).statuses.row(id) is none)))
  }

  recorder = state.recorders.get(id) else panic("a buoy's recorder is never removed")
  reading = report.reading(now)
  is_before_deployment = report.is_read_before(recorder.deployed_at)
  if is_before_deployment and not state.statuses.has(id) {
    fail error.bad_request("at must not be before the recorder's deployed_at")
  }

  (confirmed, refused_recordings) = screen(report.recordings, recorder.deployed_at, now)
  recorded = spans.merged(confirmed)
  save_recordings(edit state, id, recorded)

  var status = state.statuses.get(id) else first_status(reading, now)
  if not is_before_deployment { take_reading(edit status, reading, recorder.rated) }
  update_unconfirmed(edit status, recorded, fleet.first_hour(now))

  // What it recorded after the reading isn't in those levels, and may not have been scheduled.
  status.schedule.add_listening(recorded, status.reading.at)
  recount_history(edit status.history, state, id, recorder.rated)
  state.statuses.put(id, status)

  // The recorded hours are in the schedule by now, and planning leaves them there.
  prove state.statuses.row(id) is some(saved) and every instant: Int {
    if instant >= saved.reading.at.micros() and spans.has_instant(recorded, instant) {
      saved.schedule.allows(instant.floor_div(3_600_000_000))
    }
  }

  planned = fleet.issue_schedule(edit state, id, now)
  Answer { schedule: schedules.view(planned, fleet.first_hour(now)), refused_recordings }
}

fn first_status(reading: Reading, now: Moment) -> Status {
  Status {
    reading,
    history: History { baseline: reading },
    schedule: schedule.unknown_before(fleet.first_hour(now)),
  }
}

// Makes this the reading that forecasts start from, and that the history runs up to.
fn take_reading(edit status: Status, reading: Reading, rated: Rates) {
  // A check-in that was held up on its way mustn't bring back a fuller battery.
  if reading.at < status.reading.at { return }

  status.history.scheduled_micros += status.schedule.micros_between(status.reading.at, reading.at)
  status.reading = reading
  status.history.add(reading, rated)
}

// Recordings may be reported late, so every sample is counted again before any is forgotten.
fn recount_history(edit history: History, state: State, id: Str, rated: Rates) {
  for edit sample in history.samples {
    sample.recorded_micros = state.recorded_micros(id, sample.from.at, sample.until.at)
  }

  history.forget_oldest(rated)
}

// The hours from `replaced_from` on are about to get a new schedule.
fn update_unconfirmed(edit status: Status, recorded: [Span], replaced_from: hours.Hour) {
  // An hour that a schedule gave it stays unconfirmed until there's a recording in or after it.
  claim every hour: hours.Hour {
    was = old status
    is_given = hour >= was.schedule.takes_effect and was.schedule.allows(hour)
    status.unconfirmed.has(hour)
      == ((is_given or was.unconfirmed.has(hour))
        and hour < replaced_from
        and every span in recorded { span.until <= hour * 3_600_000_000 })
  }

  status.unconfirmed.retain(hour => hour < replaced_from)  // The clock may have been set back.
  status.unconfirmed.append(status.schedule.given_before(replaced_from))
  if recorded.map(span => span.until).max() is some(recorded_until) {
    status.unconfirmed.retain(hour => recorded_until <= hours.start_of(hour).micros())
  }
}

fn Recording.fault(self, deployed_at: Moment, now: Moment) -> Fault? {
  if @until < @from { return :ends_before_it_starts }
  if @from < deployed_at { return :before_deployment }
  if @until > now + max_clock_error { return :in_the_future }
  none
}

spec fn is_credible(recording: Recording, deployed_at: Moment, now: Moment) -> Bool {
  deployed_at.micros()
    <= recording.from.micros()
    <= recording.until.micros()
    <= now.micros() + 300_000_000
}

// The check-in says that this instant was recorded, in a way that could be true.
spec fn confirms(recordings: [Recording], deployed_at: Moment, now: Moment, instant: Int) -> Bool {
  instant < now.micros() and any recording in recordings {
    is_credible(recording, deployed_at, now)
      and recording.from.micros() <= instant < recording.until.micros()
  }
}

// A faulty recording is refused by itself, so that it doesn't cost the recorder its schedule.
fn screen(
  recordings: [Recording],
  deployed_at: Moment,
  now: Moment,
) -> (List<Span>, List<Refusal>) {
  claim every instant: Int {
    spans.has_instant(result.0, instant) == confirms(recordings, deployed_at, now, instant)
  }

  claim every index, recording in recordings {
    (any refusal in result.1 { refusal.index == index })
      == not is_credible(recording, deployed_at, now)
  }

  var refusals = List<Refusal>(), confirmed = List<Span>()
  for index, recording in recordings {
    if recording.fault(deployed_at, now) is some(reason) {
      refusals.push(Refusal { index, reason })
      continue
    }

    // Even if the buoy's clock is a little fast, nothing after now has been recorded yet.
    span = Span { from: recording.from.micros(), until: min(recording.until, now).micros() }
    if span.from < span.until { confirmed.push(span) }
  }

  (confirmed, refusals)
}

fn save_recordings(edit state: State, id: Str, recorded: [Span]) {
  claim every day: Int {
    every instant: Int {
      spans.has_instant(state.spans_on(id, day), instant)
        == (spans.has_instant((old state).spans_on(id, day), instant)
          or (spans.has_instant(recorded, instant) and spans.is_in_day(instant, day)))
    }
  }

  claim every day: Int {
    if spans.are_apart((old state).spans_on(id, day)) { spans.are_apart(state.spans_on(id, day)) }
  }

  days = spans.by_day(recorded)
  for day, added in days {
    invariant every other: Int {
      every instant: Int {
        spans.has_instant(state.spans_on(id, other), instant)
          == (spans.has_instant((old state).spans_on(id, other), instant)
            or (not _rest.has(other)
              and days.get(other) is some(parts)
              and spans.has_instant(parts, instant)))
      }
    }

    state.recordings.put((id, day), RecordedDay {
      spans: spans.merged(state.recorded_on(id, day) + added),
    })
  }
}
