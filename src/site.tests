// Helpers for scenes at a piling site. Its priority hours are 6 to 9 on days 1 to 30, and its boat
// is due on day 20. A scene starts on day 0.
import json { Json }
import time
import server/scenarios { Reply, day }
import ./team
import ./testing/api { add_area, add_visit, create, entries_at, hours_at, scientist }
import ./testing/calendar { at, midnight }
import ./testing/moored { Moored }
import ./testing/report { Recording, Report }

pub const day_30 = "2027-03-31"

pub data Site { area: Text, visit: Text }

pub fn Site.new() -> Site {
  area = add_area("Piling site")
  _ = create(
    "/areas/{area}/priorities",
    `{"name":"Piling","from":"2027-03-02T00:00:00Z","until":"2027-04-01T00:00:00Z",`
      + `"daily_hours":[6,7,8,9]}`,
  )

  Site { area, visit: add_visit("2027-03-21") }
}

// A site with no priorities yet.
pub fn Site.bare() -> Site {
  Site { area: add_area("Site"), visit: add_visit("2027-03-21") }
}

// A priority in some hours of each day from `first_day` through `last_day`.
pub data Daily {
  name: Text,
  first_day: Int,
  last_day: Int,
  hours: List<Int>,
  rank: Int? = none,
  keep_whole: Bool = false,
}

// Returns its id.
pub fn Site.add(self, daily: Daily) -> Text {
  var body = json.object()
    .put("name", daily.name)
    .put("keep_whole", daily.keep_whole)
    .put("from", midnight(daily.first_day))
    .put("until", midnight(daily.last_day + 1))
    .put("daily_hours", daily.hours)
  if daily.rank is some(rank) { body = body.put("rank", rank) }
  create("/areas/{@area}/priorities", body.finish()).text_at("id")
}

// Its hours in order, written as `team.hours_at` writes them.
pub fn Daily.all_hours(self) -> List<Text> {
  List
    .filled_by(@last_day + 1 - @first_day, i => time.date(midnight(@first_day + i)))
    .flat_map(date => @hours.map(hour => "{date}T{hour.zero_pad(2)}"))
}

pub fn Site.add_recorder(
  self,
  other_areas: [Text] = [],
  compare_hour: Int? = none,
  deployed_at: Moment? = none,
  idle_microwatts: Int = 1_000,
) -> Moored {
  areas: List<Text> = [@area]
  body: Text = """
    \{"name": "Recorder", "areas": {json.encode(areas + other_areas)}, "visit": "{@visit}",
     "deployed_at": "{deployed_at else (Clock.now() - 120 * day)}",
     "reserve": \{"battery_mwh": 1000, "storage_mb": 5000},
     "rated": \{"idle_microwatts": {idle_microwatts}, "listening_microwatts": 100000,
               "kb_per_hour": 345000}}
    """
  hour = compare_hour else return team.register(body)
  team.register(team.with_compare_hour(body, "{hour}"))
}

// The priority hours that are covered and uncovered, and the routine hours that are covered.
pub fn Site.outlook(self) -> (Int, Int, Int) {
  reply = scientist().get("/areas/{@area}/outlook")
  (
    reply.int_at("priority_hours_covered"),
    reply.int_at("priority_hours_uncovered"),
    reply.int_at("routine_hours_covered"),
  )
}

pub fn Site.uncovered_priorities(self) -> List<Text> {
  entries_at(scientist().get("/areas/{@area}/outlook"), "priorities")
}

pub data Event is Json {
  from: Moment,
  until: Moment,
  recorded_minutes: Int,
  is_recorded: Bool,
  uncovered_hours: Int,
}

pub fn Site.events(self, id: Str) -> List<Event> {
  reply = scientist().get("/areas/{@area}/priorities/{id}/events")
  json.decode<List<Event>>(reply.json_at("events"))
}

// A buoy that remembers the start of each hour that its schedules have given it.
pub data Buoy { recorder: Moored, given: List<Moment> = [] }

// If it `confirms`, it reports all of those hours that have ended.
pub fn Buoy.check_in(edit self, confirms: Bool) -> Reply {
  now = Clock.now()
  reported = @given.filter(from => confirms and from + 1h <= now)
  recordings = reported.map(from => Recording { from, until: from + 1h })
  reply = @recorder.check_in(Report { recordings })

  @given.retain(from => from <= now)
  @given.append(hours_at(reply, "schedule.days").map(hour => at("{hour}:00:00Z")))
  reply
}
