// Schedules, as buoys and scientists are shown them.
import error
import json { Json }
import time { Timestamp }
import server/http { Request }
import server/verbs { Verbs }
import ./access { Scientist }
import ./fleet
import ./hours { DayHours, Hour }
import ./rota { Member }
import ./state { database }
import ./supply { Forecast, Levels, Rates }

pub fn add_routes(edit router: http.Router<Text>) {
  router.read("GET /recorders/:id/schedule", show)
}

pub data ScheduleView is Json {
  from: Timestamp,
  until: Timestamp,
  listening_hours: Int,
  days: List<DayHours>,
  forecast: Forecast,  // for the end of the service date
}

pub fn view(member: Member, start: Hour) -> ScheduleView {
  ScheduleView {
    from: Timestamp.of(hours.start_of(start)),
    until: Timestamp.of(hours.start_of(start + member.listens.size)),
    listening_hours: member.listens.count(listens => listens),
    days: hours.by_day(start, member.listens),
    forecast: member.forecast(),
  }
}

data StatusView is Json {
  read_at: Timestamp,
  levels: Levels,
  learned: Rates,
  is_silent: Bool,
  running: ScheduleView,
}

fn show(_: Scientist, request: Request, id: Str) -> StatusView {
  now = Clock.now()
  database.read(request, state => {
    recorder = error.found(state.moored_recorder(id))
    status =
      state.statuses.get(id) else fail error.conflict("It hasn't checked in.", code: "no_check_in")
    running = fleet.member_of(state, recorder, status, now)
    StatusView {
      read_at: Timestamp.of(status.reading.at),
      levels: status.reading.levels,
      learned: running.supply.rates,
      is_silent: running.is_silent,
      running: view(running, fleet.first_hour(now)),
    }
  })
}
