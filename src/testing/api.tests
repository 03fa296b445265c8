// A scientist's calls to the server in a scene, and ways to read its replies.
import json { Json }
import server/scenarios { Reply, TestClient, as_user }
import ./calendar { at, noon }

pub const server_settings: List<Text> = ["SCIENTIST_TOKENS=ann:[REDACTED]"]

pub fn scientist() -> TestClient {
  as_user("ann").with_header("authorization", "Bearer [REDACTED]")
}

// Posts as a scientist, and expects something to be created.
pub fn create(path: Str, body: Str) -> Reply {
  reply = scientist().post(path, body)
  expect reply.status() == 201
  reply
}

pub fn add_area(name: Str) -> Text {
  create("/areas", json.object().put("name", name).finish()).text_at("id")
}

pub fn add_visit(date: Str) -> Text {
  create("/visits", json.object().put("name", "Boat").put("date", date).finish()).text_at("id")
}

pub fn coverage(area: Str, from: Moment, until: Moment) -> Reply {
  scientist().get("/areas/{area}/coverage?from={from}&until={until}")
}

// What a report counts in the ten days either side of the scene's start.
pub fn minutes_recorded(area: Str) -> Int {
  coverage(area, noon() - 10 * 24h, noon() + 10 * 24h).int_at("total.recorded_minutes")
}

pub fn delay(visit: Str, date: Str) -> Reply {
  scientist().post("/visits/{visit}/delays", json.object().put("date", date).finish())
}

data Day is Json { date: Text, hours: List<Int> }

// The start of each hour in a reply's list of days.
pub fn hours_at(reply: Reply, path: Str) -> List<Moment> {
  days = json.try_decode<List<Day>>(reply.json_at(path)) else panic("it's a list of days")
  days.flat_map(day => day.hours.map(hour => at("{day.date}T00:00:00Z") + 1h * hour))
}

data Entry is Json { name: Text, hours: Int, events: Int }

// A reply's list of `priorities`, each written as its name, its hours and its events.
pub fn entries_at(reply: Reply, path: Str) -> List<Text> {
  json.decode<List<Entry>>(reply.json_at(path)).map(it => "{it.name} {it.hours} {it.events}")
}
