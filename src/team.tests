// Helpers for tests that run the real server on a simulated network, disk and clock. Each scene
// starts on 2027-03-01, just after 09:00 UTC.
import json
import server/scenarios { Reply, TestClient, as_user }

pub const server_settings: List<Text> = ["SCIENTIST_TOKENS=ann:[REDACTED]"]

pub fn scientist() -> TestClient {
  as_user("ann").with_header("authorization", "Bearer [REDACTED]")
}

// Posts as a scientist, and expects something to be created.
pub fn create(path: Str, body: Str) -> Reply {
  reply = scientist().post(path, body)
  expect reply.status() == 201
  reply
}

pub fn add_area(name: Str) -> Text {
  create("/areas", json.object().put("name", name).finish()).text_at("id")
}

pub fn add_visit(date: Str) -> Text {
  create("/visits", json.object().put("name", "Boat").put("date", date).finish()).text_at("id")
}

pub data Moored { id: Text, buoy: TestClient }

// An hour takes 1 mWh, or with listening 101 mWh and 300 MB.
pub fn recorder_json(areas: [Text], visit: Str) -> Text {
  """
    \{"name": "Recorder", "areas": {json.encode(areas)}, "visit": "{visit}",
     "reserve": \{"battery_mwh": 1000, "storage_mb": 10000},
     "rated": \{"idle_microwatts": 1000, "listening_microwatts": 100000, "kb_per_hour": 300000}}
    """
}

pub fn add_recorder(areas: [Text], visit: Str) -> Moored {
  reply = create("/recorders", recorder_json(areas, visit))
  id = reply.text_at("id")
  Moored { id, buoy: as_user("buoy {id}").with_login(reply, token_at: "key") }
}
