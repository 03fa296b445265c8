// Turns the stored rows into a rota, and a rota's member back into a stored schedule.
import ./hours { Hour, Window }
import ./priority
import ./rota { Member, Rota }
import ./schedule { Schedule }
import ./state { Recorder, State, Status }

// A recorder whose latest reading is older than this may be lost.
const longest_silence = 72h

// The moored recorders that have checked in. `ids` is in the same order as the rota's members.
pub data Fleet { ids: List<Text>, rota: Rota }

pub fn Fleet.of(state: State, now: Moment) -> Fleet {
  Fleet.in_areas(state, state.areas.all().keys(), now)
}

// This is enough to plan a recorder that hears no other areas.
fn Fleet.in_areas(state: State, areas: [Text], now: Moment) -> Fleet {
  var ids = List<Text>(), members = List<Member>()
  for (id, recorder) in state.moored_recorders() {
    if not recorder.areas.any(area => areas.has(area)) { continue }
    status = state.statuses.get(id) else continue
    ids.push(id)
    members.push(member_of(state, recorder, status, now))
  }

  var planned = Rota { start: first_hour(now), members, priorities: Map() }
  window = Window { start: planned.start, size: planned.size() }
  for area in areas {
    planned.priorities[area] = priority.mark(state.periods(area, window), window)
  }

  Fleet { ids, rota: planned }
}

// A new schedule begins with the next hour, and the old one runs until then.
pub fn first_hour(now: Moment) -> Hour { hours.containing(now) + 1 }

// The hours from a reading to a new schedule. The reading's own hour is counted in full. There are
// none if the server's clock has been set back to before the reading.
fn hours_since_reading(status: Status, start: Hour) -> Window {
  hours.between(min(hours.containing(status.reading.at), start), start)
}

fn member_of(state: State, recorder: Recorder, status: Status, now: Moment) -> Member {
  start = first_hour(now)
  past = hours_since_reading(status, start)
  to_come = hours.between(start, hours.end_of(state.service_date(recorder)))
  Member {
    areas: recorder.areas,
    supply: status.supply(recorder),
    moored_hours: past.size + to_come.size,
    spent_hours: status.schedule.during(past).count(listens => listens),
    listens: status.schedule.during(to_come),
    is_silent: now - status.reading.at > longest_silence,
    strain: status.schedule.strain,
  }
}

// Plans a recorder that has checked in, and stores the schedule as the one that it's running.
pub fn issue_schedule(edit state: State, id: Str, now: Moment) -> Member {
  recorder = state.recorders.get(id) else panic("the recorder has checked in")
  fleet = Fleet.in_areas(state, recorder.areas, now)
  planned = fleet.rota.plan(fleet.ids.find(id) else panic("the recorder has checked in"))

  var status = state.statuses.get(id) else panic("the recorder has checked in")
  past = hours_since_reading(status, fleet.rota.start)
  status.schedule = Schedule {
    start: past.start,
    listens: status.schedule.during(past) + planned.listens,
    takes_effect: fleet.rota.start,
    strain: planned.strain,
  }

  state.statuses.put(id, status)
  planned
}
