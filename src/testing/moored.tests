// A registered recorder in a scene: its buoy's check-ins, and what a scientist sees of it.
import json
import server/scenarios { Reply, TestClient }
import ../supply { Rates }
import ./api { hours_at, scientist }
import ./calendar { midnight }
import ./report { Report }

// `due_at` is the end of the service date that it was registered with.
pub data Moored { id: Text, buoy: TestClient, due_at: Moment }

pub fn Moored.try_check_in(self, report: Report) -> Reply {
  @buoy.post("/check-ins", json.encode(report))
}

// Expects the whole report to be accepted.
pub fn Moored.check_in(self, report: Report = Report {}) -> Reply {
  reply = @try_check_in(report)
  expect reply.status() == 200 and reply.int_at("refused_recordings.size") == 0
  reply
}

// In a scene's first hour, the battery that it reports is for just this much listening. The rest is
// for the reserve, for idling until `due_at`, and for that first hour, in which it may be
// listening.
pub fn Moored.check_in_affording(self, hours: Int) -> Reply {
  idle_mwh = (@due_at - (midnight(0) + 9h)).seconds() / 3600
  @check_in(Report { battery_mwh: 1_000 + idle_mwh + 100 * (hours + 1) })
}

// The hours that such a check-in is given.
pub fn Moored.given(self, affords: Int) -> List<Moment> {
  hours_at(@check_in_affording(affords), "schedule.days")
}

pub fn Moored.patch(self, body: Str) -> Reply { scientist().patch("/recorders/{@id}", body) }
pub fn Moored.status(self) -> Reply { scientist().get("/recorders/{@id}/schedule") }

pub fn Moored.learned(self) -> Rates { json.decode<Rates>(@status().json_at("learned")) }

// Whether it's shown as silent, and as written off.
pub fn Moored.standing(self) -> (Bool, Bool) {
  shown = @status()
  (
    json.decode<Bool>(shown.json_at("is_silent")),
    json.decode<Bool>(shown.json_at("is_written_off")),
  )
}
