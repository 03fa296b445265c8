// Sets up a scene's areas, priorities and recorders, and reads what's expected of them.
import json { Json }
import server/scenarios { Reply, as_user, day }
import ../supply { Levels, Rates }
import ./api { add_area, add_visit, create, entries_at, scientist }
import ./calendar { at, date_of, midnight }
import ./moored { Moored }

// An area, and the visit that its recorders wait for.
pub data Site { area: Text, visit: Text }

pub fn Site.new(visit_day: Int = 20) -> Site {
  Site { area: add_area("Site"), visit: add_visit(date_of(visit_day)) }
}

// A field that's none isn't sent.
pub data NewPriority is Json {
  name: Text = "Piling",
  from: Moment,
  until: Moment,
  daily_hours: List<Int>? = none,
  rank: Int? = none,
  keep_whole: Bool? = none,
}

// These are the priorities that several kinds of scene use.
pub const twelve_hours = NewPriority { from: midnight(4) + 6h, until: midnight(4) + 18h }

pub const piling = NewPriority {
  from: midnight(1),
  until: midnight(11),
  daily_hours: [6, 7, 8, 9],
  rank: 1,
}

pub const piles = NewPriority { ..piling, keep_whole: true }

pub const survey = NewPriority {
  name: "Survey",
  from: midnight(1),
  until: midnight(21),
  daily_hours: [18, 19, 20, 21, 22, 23],
  rank: 3,
}

// The start of each of its hours, in order.
pub fn NewPriority.hours(self) -> List<Moment> {
  all = List.filled_by((@until - @from).seconds() / 3600, i => @from + 1h * i)
  daily_hours = @daily_hours else return all
  all.filter(start => daily_hours.has(start.seconds() / 3600 % 24))
}

// Returns its id.
pub fn Site.add_priority(self, priority: NewPriority) -> Text {
  create("/areas/{@area}/priorities", json.encode(priority)).text_at("id")
}

// An hour takes 1 mWh, or with listening 101 mWh and 345 MB.
pub const rated = Rates {
  idle_microwatts: 1_000,
  listening_microwatts: 100_000,
  kb_per_hour: 345_000,
}

// A field that's none isn't sent. `compare_hour` is any JSON, so that it can be null or wrong.
pub data NewRecorder is Json {
  name: Text = "Recorder",
  areas: List<Text>,
  visit: Text,
  deployed_at: Moment?,
  reserve: Levels = Levels { battery_mwh: 1_000, storage_mb: 5_000 },
  rated: Rates,
  compare_hour: json.RawJson? = none,
}

// The usual recorder for this site, which a scene may change before it's registered.
pub fn Site.new_recorder(self) -> NewRecorder {
  NewRecorder { areas: [@area], visit: @visit, deployed_at: Clock.now() - 120 * day, rated }
}

pub fn NewRecorder.try_register(self) -> Reply { scientist().post("/recorders", json.encode(self)) }

pub fn NewRecorder.register(self) -> Moored {
  reply = create("/recorders", json.encode(self))
  id = reply.text_at("id")
  Moored {
    id,
    buoy: as_user("buoy {id}").with_login(reply, token_at: "key"),
    due_at: at("{reply.text_at("service_date")}T00:00:00Z") + day,
  }
}

pub fn Site.add_recorder(self) -> Moored { @new_recorder().register() }

// Adds a recorder that hears both sites' areas.
pub fn Site.add_recorder_also_in(self, other: Site) -> Moored {
  NewRecorder { ..@new_recorder(), areas: [@area, other.area] }.register()
}

// The priority hours that are covered and uncovered, and the routine hours that are covered.
pub fn Site.outlook(self) -> (Int, Int, Int) {
  reply = scientist().get("/areas/{@area}/outlook")
  (
    reply.int_at("priority_hours_covered"),
    reply.int_at("priority_hours_uncovered"),
    reply.int_at("routine_hours_covered"),
  )
}

pub fn Site.uncovered_priorities(self) -> List<Text> {
  entries_at(scientist().get("/areas/{@area}/outlook"), "priorities")
}

pub data Event is Json {
  from: Moment,
  until: Moment,
  recorded_minutes: Int,
  is_recorded: Bool,
  uncovered_hours: Int,
}

pub fn Site.events(self, id: Str) -> List<Event> {
  reply = scientist().get("/areas/{@area}/priorities/{id}/events")
  json.decode<List<Event>>(reply.json_at("events"))
}
