// Registers recorders and adds priorities in a scene.
import json
import server/scenarios { as_user }
import ./testing/api { create }
import ./testing/calendar { at }
import ./testing/moored { Moored }

// An hour takes 1 mWh, or with listening 101 mWh and 300 MB.
pub fn recorder_json(areas: [Text], visit: Str) -> Text {
  """
    \{"name": "Recorder", "areas": {json.encode(areas)}, "visit": "{visit}",
     "reserve": \{"battery_mwh": 1000, "storage_mb": 10000},
     "rated": \{"idle_microwatts": 1000, "listening_microwatts": 100000, "kb_per_hour": 300000}}
    """
}

// Adds a `compare_hour`, which is given as JSON, to a request's body.
pub fn with_compare_hour(body: Str, value: Str) -> Text {
  `{"compare_hour":` + value + "," + body[1..]
}

pub fn add_recorder(areas: [Text], visit: Str) -> Moored { register(recorder_json(areas, visit)) }

pub fn register(body: Str) -> Moored {
  reply = create("/recorders", body)
  id = reply.text_at("id")
  due_at = at("{reply.text_at("service_date")}T00:00:00Z") + 24h
  Moored { id, due_at, buoy: as_user("buoy {id}").with_login(reply, token_at: "key") }
}

pub fn add_priority(area: Str, from: Str, until: Str) {
  body = json.object().put("name", "Piling").put("from", from).put("until", until).finish()
  _ = create("/areas/{area}/priorities", body)
}
