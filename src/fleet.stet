// Turns the stored rows into a rota, and a rota's member back into a stored schedule.
import ./hours { Hour, Window }
import ./priority { Grade }
import ./rota { Member, Rota }
import ./schedule { Schedule }
import ./state { Recorder, State, Status }
import ./supply

// A recorder whose latest reading is older than this may be lost.
const longest_silence = 72h

// After this long it's taken to be lost.
const longest_absence = 14 * 24h

// Recordings that come later than this look the same as a hydrophone that has failed.
const longest_unconfirmed = 72h

fn is_written_off(status: Status, now: Moment) -> Bool {
  read_at = status.reading.at
  now - read_at > longest_absence
    or status.unconfirmed.any(hour => read_at - hours.start_of(hour + 1) > longest_unconfirmed)
}

// The moored recorders that have checked in. `ids` is in the same order as the rota's members.
pub data Fleet { ids: List<Text>, rota: Rota }

pub fn Fleet.of(state: State, now: Moment) -> Fleet {
  Fleet.in_areas(state, state.areas.all().keys(), now)
}

// This is enough to plan a recorder that hears no other areas.
fn Fleet.in_areas(state: State, areas: [Text], now: Moment) -> Fleet {
  claim result.rota.start == first_hour(now) and result.ids.size == result.rota.members.size
  claim every k, id in result.ids {
    state.recorders.row(id) is some(recorder)
      and recorder.is_moored()
      and state.statuses.row(id) is some(status)
      and describes(result.rota.members[k], state, recorder, status, result.rota.start)
  }

  claim every k, id in result.ids {
    if state.recorders.row(id) is some(recorder) and state.statuses.row(id) is some(status) {
      result.rota.members[k].supply == recorder.supply(status.reading, status.history)
        and has_right_standing(result.rota.members[k], status, now)
    }
  }

  // Nobody who hears one of the areas is left out, and their priorities are the stored ones.
  claim every id: Text {
    if state.recorders.row(id) is some(recorder)
        and recorder.is_moored()
        and state.statuses.row(id) is not none
        and any area in recorder.areas { areas.has(area) } {
      result.ids.has(id)
    }
  }

  claim every area in areas {
    every i in 0..result.rota.size() {
      result.rota.is_priority(area, i) == state.is_priority(area, first_hour(now) + i)
        and every bar: Grade {
          result.rota.reaches(area, i, bar) == state.reaches(area, first_hour(now) + i, bar)
        }
    }
  }

  var ids = List<Text>(), members = List<Member>()
  moored = state.moored_recorders()
  for done, (id, recorder) in moored {
    invariant every (earlier, row) in moored[..done] {
      if state.statuses.row(earlier) is not none and any area in row.areas { areas.has(area) } {
        ids.has(earlier)
      }
    }

    if not recorder.areas.any(area => areas.has(area)) { continue }
    status = state.statuses.get(id) else continue
    ids.push(id)
    members.push(member_of(state, recorder, status, now))
  }

  var planned = Rota { start: first_hour(now), members, priorities: Map() }
  window = Window { start: planned.start, size: planned.size() }
  for area in areas { planned.priorities[area] = state.grades(area, window) }

  Fleet { ids, rota: planned }
}

// A new schedule begins with the next hour, and the old one runs until then.
pub fn first_hour(now: Moment) -> Hour { hours.containing(now) + 1 }

// The hours from a reading to a new schedule. The reading's own hour is counted in full. There are
// none if the server's clock has been set back to before the reading.
fn hours_since_reading(status: Status, start: Hour) -> Window {
  hours.between(min(hours.containing(status.reading.at), start), start)
}

// Whether the member's hours are right for these rows, in a rota that begins at `start`.
spec fn describes(
  member: Member,
  state: State,
  recorder: Recorder,
  status: Status,
  start: Int,
) -> Bool {
  visit = state.visits.row(recorder.visit) else return false
  read_hour = min(status.reading.at.seconds().floor_div(3600), start)
  end = max((visit.date.day_number() + 1) * 24, start)

  // It's moored from the start of its reading's hour until its service date is over. Each hour
  // before `start` is spent, unless a schedule told it not to listen.
  member.areas == recorder.areas
    and member.compare_hour == recorder.compare_hour
    and member.moored_hours == end - read_hour
    and member.spent_hours
      == range_list(0, start - read_hour).count(i => status.schedule.allows(read_hour + i))
    and member.listens.size == end - start
    and every i, listens in member.listens { listens == status.schedule.allows(start + i) }
}

// Whether the member is silent, and written off, just when this row says so.
spec fn has_right_standing(member: Member, status: Status, now: Moment) -> Bool {
  opaque
  hour_micros = 3_600_000_000
  read_at = status.reading.at.micros()
  age = now.micros() - read_at
  is_overdue = any hour in status.unconfirmed { (hour + 1 + 72) * hour_micros < read_at }
  member.is_silent == (age > 72 * hour_micros)
    and member.is_written_off == (age > 14 * 24 * hour_micros or is_overdue)
}

fn member_of(state: State, recorder: Recorder, status: Status, now: Moment) -> Member {
  claim describes(result, state, recorder, status, now.seconds().floor_div(3600) + 1)
  claim result.supply == recorder.supply(status.reading, status.history)
  claim has_right_standing(result, status, now)

  start = first_hour(now)
  past = hours_since_reading(status, start)
  to_come = hours.between(start, hours.end_of(state.service_date(recorder)))
  Member {
    areas: recorder.areas,
    supply: recorder.supply(status.reading, status.history),
    moored_hours: past.size + to_come.size,
    spent_hours: status.schedule.during(past).count(listens => listens),
    listens: status.schedule.during(to_come),
    is_silent: now - status.reading.at > longest_silence,
    is_written_off: is_written_off(status, now),
    strain: status.schedule.strain,
    compare_hour: recorder.compare_hour,
  }
}

// Plans a recorder that has checked in, and stores the schedule as the one that it's running.
pub fn issue_schedule(edit state: State, id: Str, now: Moment) -> Member {
  claim state.statuses.row(id) is some(status)
    and if state.keeps_reserve(id, status) returns is_kept { is_kept }

  // What's returned, and sent to the buoy, is what's stored.
  claim state.statuses.row(id) is some(status)
    and status.schedule.takes_effect == first_hour(now)
    and status.schedule.start
      <= first_hour(now)
      <= status.schedule.start + status.schedule.listens.size
    and status.schedule.listens[first_hour(now) - status.schedule.start..] == result.listens

  // The hours since the reading stay as they were, and so do the unconfirmed ones.
  claim state.statuses.row(id) is some(status)
    and (old state).statuses.row(id) is some(was)
    and status.reading == was.reading
    and status.unconfirmed == was.unconfirmed
    and status.schedule.start <= was.reading.at.seconds().floor_div(3600)
    and every hour in status.schedule.start..first_hour(now) {
      status.schedule.allows(hour) == was.schedule.allows(hour)
    }

  claim identical(state, State { ..old state, statuses: state.statuses })
  claim state.statuses.differs_only_at(old state.statuses, id)

  recorder = state.recorders.get(id) else panic("the recorder has checked in")
  fleet = Fleet.in_areas(state, recorder.areas, now)
  planned = fleet.rota.plan(fleet.ids.find(id) else panic("the recorder has checked in"))

  var status = state.statuses.get(id) else panic("the recorder has checked in")
  past = hours_since_reading(status, fleet.rota.start)
  spec spent = status.schedule.during(past)
  status.schedule = Schedule {
    start: past.start,
    listens: status.schedule.during(past) + planned.listens,
    takes_effect: fleet.rota.start,
    strain: planned.strain,
  }

  // The saved row has the same hours as the plan, and is moored for no longer.
  spec listens = status.schedule.listens
  prove listens[past.size..] == planned.listens
  prove listens[..past.size] == spent
  prove spent.count(on => on) == planned.spent_hours
  spec visit = state.visits.row(recorder.visit)
  spec end = ((visit?.date.day_number() else 0) + 1) * 24
  spec moored = max(end - status.reading.at.seconds().floor_div(3600), 0)
  prove if planned.listens.has(true) {
    supply.keeps_reserve(planned.supply, moored, listens.count(on => on))
  }

  state.statuses.put(id, status)
  planned
}
