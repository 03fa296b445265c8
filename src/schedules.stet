// Schedules, as buoys and scientists are shown them.
import error
import json { Json }
import time { Timestamp }
import server/http { Request }
import server/verbs { Verbs }
import ./access { Scientist }
import ./fleet { Fleet }
import ./hours { DayHours, Hour }
import ./rota { Member }
import ./settling
import ./state { database }
import ./supply { Forecast, Levels, Rates }

pub fn add_routes(edit router: http.Router<Text>) {
  router.read("GET /recorders/:id/schedule", show)
}

pub data ScheduleView is Json {
  from: Timestamp,
  until: Timestamp,
  listening_hours: Int,
  days: List<DayHours>,
  forecast: Forecast,  // for the end of the service date
}

pub fn view(member: Member, start: Hour) -> ScheduleView {
  claim every hour: Hour {
    hours.is_listed(result.days, hour)
      == (start <= hour < start + member.listens.size and member.listens[hour - start])
  }

  ScheduleView {
    from: Timestamp.of(hours.start_of(start)),
    until: Timestamp.of(hours.start_of(start + member.listens.size)),
    listening_hours: member.listens.count(listens => listens),
    days: hours.by_day(start, member.listens),
    forecast: member.forecast(),
  }
}

data StatusView is Json {
  read_at: Timestamp,
  levels: Levels,
  learned: Rates,
  is_silent: Bool,
  is_written_off: Bool,
  running: ScheduleView,   // what it collected at its last check-in
  expected: ScheduleView,  // what it would have if it checked in now, with all that aren't silent
}

fn show(_: Scientist, request: Request, id: Str) -> StatusView {
  now = Clock.now()
  database.read(request, state => {
    _ = error.found(state.moored_recorder(id))
    status =
      state.statuses.get(id) else fail error.conflict("It hasn't checked in.", code: "no_check_in")
    Fleet { ids, rota } = Fleet.of(state, now)
    index = ids.find(id) else panic("the recorder has checked in")
    running = rota.members[index]
    StatusView {
      read_at: Timestamp.of(status.reading.at),
      levels: status.reading.levels,
      learned: running.supply.rates,
      is_silent: running.is_silent,
      is_written_off: running.is_written_off,
      running: view(running, rota.start),
      expected: view(settling.settle(rota, returning: index).rota.members[index], rota.start),
    }
  })
}
