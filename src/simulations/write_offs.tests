// Exactly when a recorder is written off.
import random
import ../check_ins { Answered, answer_report }
import ../hours { Hour }
import ../testing/report { Report, report_of }
import ../testing/season { Season, first_member }

// All that a buoy has been told and has had accepted, from which the rule is worked out plainly.
data Logbook { read_at: Moment, given: List<Hour> = [], confirmed_until: List<Moment> = [] }

fn Logbook.add(edit self, report: Report, reply: Answered, now: Moment) {
  @read_at = max(@read_at, report.at else now)
  @given.retain(hour => hours.start_of(hour) <= now)
  @given.append(reply.given)
  for index, recording in report.recordings {
    if not reply.refused.has(index) and recording.from < recording.until {
      @confirmed_until.push(recording.until)
    }
  }
}

fn Logbook.is_written_off(self, now: Moment) -> Bool {
  now - @read_at > 14 * 24h or @given.any(hour => {
    @read_at - hours.start_of(hour + 1) > 72h
      and not @confirmed_until.any(until => until > hours.start_of(hour))
  })
}

test "a reading that's exactly 14 days old doesn't write a recorder off" {
  var state = Season {}.first_state()
  _ = answer_report(edit state, "0", Report {}, Moment.epoch())

  extra = each(0s, 1us, 1s)
  member = first_member(state, hours.start_of(14 * 24) + extra)
  expect member.is_silent and member.is_written_off == (extra > 0s)
}

// Times are in half hours, so they often tie. Some readings are old, some schedules are thin or
// empty, and some recordings are late, unscheduled, empty or refused.
test "whatever a buoy sends, its recorder is written off just when the rule says" (seed: u64) {
  var rng = random.new(seed), state = Season { priorities: [] }.first_state()
  var now = hours.start_of(200), logbook = Logbook { read_at: Moment.epoch() }
  for _ in 0..40 {
    now += 30m * rng.below([3, 50, 150][rng.below(3)])
    at = if rng.below(4) == 0 { now - 30m * rng.below(300) } else { now }
    recordings = List.filled_by(max(rng.below(7) - 4, 0), _ => {
      from = now - 30m * rng.below(300)
      (from, from + 30m * (rng.below(6) - 1))
    })

    storage_mb = [0, 30_000, 900_000][rng.below(3)]
    report = Report { ..report_of(recordings), at, storage_mb }
    logbook.add(report, answer_report(edit state, "0", report, now), now)
    for later in [now, now + 100h, now + 330h] {
      expect first_member(state, later).is_written_off == logbook.is_written_off(later)
    }
  }
}

test "an unconfirmed hour that ended exactly 72 hours before the reading writes nothing off" {
  var state = Season { priorities: [] }.first_state()
  _ = answer_report(edit state, "0", Report {}, Moment.epoch())

  // The first schedule begins with hour 1, just as this recording ends.
  extra = each(0s, 1us)
  now = hours.start_of(2 + 72) + extra
  recording = (Moment.epoch(), hours.start_of(1))
  _ = answer_report(edit state, "0", report_of([recording]), now)
  expect first_member(state, now).is_written_off == (extra > 0s)
}
