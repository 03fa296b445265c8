// Helpers for tests that run the real server on a simulated network, disk and clock. Each scene
// starts on 2027-03-01, just after 09:00 UTC.
import json { Json }
import time
import server/scenarios { Reply, TestClient, as_user }

pub const server_settings: List<Text> = ["SCIENTIST_TOKENS=ann:[REDACTED]"]

pub fn scientist() -> TestClient {
  as_user("ann").with_header("authorization", "Bearer [REDACTED]")
}

// Posts as a scientist, and expects something to be created.
pub fn create(path: Str, body: Str) -> Reply {
  reply = scientist().post(path, body)
  expect reply.status() == 201
  reply
}

pub fn add_area(name: Str) -> Text {
  create("/areas", json.object().put("name", name).finish()).text_at("id")
}

pub fn add_visit(date: Str) -> Text {
  create("/visits", json.object().put("name", "Boat").put("date", date).finish()).text_at("id")
}

pub data Moored { id: Text, buoy: TestClient }

// An hour takes 1 mWh, or with listening 101 mWh and 300 MB.
pub fn recorder_json(areas: [Text], visit: Str) -> Text {
  """
    \{"name": "Recorder", "areas": {json.encode(areas)}, "visit": "{visit}",
     "reserve": \{"battery_mwh": 1000, "storage_mb": 10000},
     "rated": \{"idle_microwatts": 1000, "listening_microwatts": 100000, "kb_per_hour": 300000}}
    """
}

// Adds a `compare_hour`, which is given as JSON, to a request's body.
pub fn with_compare_hour(body: Str, value: Str) -> Text {
  `{"compare_hour":` + value + "," + body[1..]
}

pub fn add_recorder(areas: [Text], visit: Str) -> Moored { register(recorder_json(areas, visit)) }

pub fn register(body: Str) -> Moored {
  reply = create("/recorders", body)
  id = reply.text_at("id")
  Moored { id, buoy: as_user("buoy {id}").with_login(reply, token_at: "key") }
}

pub fn add_priority(area: Str, from: Str, until: Str) {
  body = json.object().put("name", "Piling").put("from", from).put("until", until).finish()
  _ = create("/areas/{area}/priorities", body)
}

pub fn Moored.check_in(self, battery_mwh: Int, storage_mb: Int = 900_000) -> Reply {
  body = json.object().put("battery_mwh", battery_mwh).put("storage_mb", storage_mb).finish()
  reply = @buoy.post("/check-ins", body)
  expect reply.status() == 200
  reply
}

pub fn Moored.set_compare_hour(self, value: Str) -> Reply {
  scientist().patch("/recorders/{@id}", `{"compare_hour":` + value + `}`)
}

pub fn Moored.status(self) -> Reply { scientist().get("/recorders/{@id}/schedule") }

data Day is Json { date: Text, hours: List<Int> }

// The hours in a reply's list of days, each written as in "2027-03-02T06".
pub fn hours_at(reply: Reply, path: Str) -> List<Text> {
  days = json.try_decode<List<Day>>(reply.json_at(path)) else panic("it's a list of days")
  days.flat_map(day => day.hours.map(hour => "{day.date}T{hour.zero_pad(2)}"))
}

data Recording is Json { from: Moment, until: Moment }
data Report is Json { battery_mwh: Int, storage_mb: Int, recordings: List<Recording> }

pub fn at(text: Str) -> Moment { time.parse(text) else panic("it's a time") }

pub fn report_json(
  recordings: [(Moment, Moment)],
  battery_mwh: Int = 900_000,
  storage_mb: Int = 900_000,
) -> Text {
  json.encode(Report {
    battery_mwh,
    storage_mb,
    recordings: recordings.map(((from, until)) => Recording { from, until }),
  })
}

pub fn Moored.report(self, recordings: [(Moment, Moment)]) -> Reply {
  reply = @buoy.post("/check-ins", report_json(recordings))
  expect reply.status() == 200
  reply
}

pub fn coverage(area: Str, from: Moment, until: Moment) -> Reply {
  scientist().get("/areas/{area}/coverage?from={from}&until={until}")
}

pub fn delay(visit: Str, date: Str) -> Reply {
  scientist().post("/visits/{visit}/delays", json.object().put("date", date).finish())
}
