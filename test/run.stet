// Runs the built server at its quotas, with real sockets and files: 200 areas, 5,000 priorities,
// and 200 recorders that each hear 8 areas and wait 400 days for the boat.
//
// This runs in an empty folder, with the program's path in PROGRAM, a free port in PORT, and its
// address in URL.
import exec
import json { Json }
import settings
import time
import web

const token: Literal = "a-token-for-this-test-only"

data Made is Json { id: Text, key: Text = "" }
data Recording is Json { from: Moment, until: Moment }
data CheckIn is Json { battery_mwh: Int, storage_mb: Int, recordings: List<Recording> }
data Forecast is Json { keeps_reserve: Bool }
data Day is Json { hours: List<Int> }
data Schedule is Json { listening_hours: Int, days: List<Day>, forecast: Forecast }
data Answer is Json { schedule: Schedule }
data Status is Json { running: Schedule, expected: Schedule }
data Tally is Json { recorded_minutes: Int }
data Report is Json { total: Tally }
data Entry is Json { hours: Int, events: Int }
data Outlook is Json { priority_hours_uncovered: Int, priorities: List<Entry> }
data Event is Json { is_recorded: Bool, uncovered_hours: Int }
data Events is Json { events: List<Event> }
data Loss is Json { priority_hours: Int, routine_hours: Int }
data Delay is Json { lost: List<Loss>, is_settled: Bool }

fn verify(holds: Bool, what: Str) {
  if not holds { panic("it's not true that {what}") }
}

// Starts the server, and waits until it says that it's ready.
fn start() -> exec.Child {
  program = settings.program("PROGRAM") else panic("PROGRAM isn't set")
  options = exec.Start {
    output: :pipe,
    error: :inherit,
    settings: [exec.EnvVar { name: "SCIENTIST_TOKENS", value: "ann:{token}" }],
    overrides: exec.any_environment(),
  }

  :started(server) = exec.start(program, options) else panic("the server didn't start")
  if Exec.stream(server, :output)?.next() is none { panic("the server didn't start") }
  server
}

fn client_with(key: Str) -> web.Client {
  url = settings.url("URL") else panic("URL isn't set")
  web.Client { site: web.site(url), auth: web.bearer_from_secret(copy key, url), timeout: 60s }
}

fn date_json(at: Moment) -> json.Writer { json.object().put("date", "{time.date(at)}") }

fn priority_json(from: Moment) -> json.Writer {
  json.object().put("name", "Piling").put("from", from).put("until", from + 400 * 24h)
}

// Half of the areas have the default priorities, and half have ranks and events.
fn add_areas(ann: web.Client, now: Moment) -> List<Text> {
  var areas = List<Text>()
  for n in 0..200 {
    area = ann.post_json<Made>("/areas", `{"name":"Area"}`).id
    var priority = priority_json(now).put("daily_hours", [6, 7])
    if n >= 100 {
      priority = priority.put("rank", 1 + n % 3).put("keep_whole", n % 2 == 0)
    }

    body = priority.finish()
    for _ in 0..25 { _ = ann.post_json<Made>("/areas/{area}/priorities", body) }
    areas.push(area)
  }

  areas
}

fn add_recorder(ann: web.Client, areas: [Text], visit: Str, deployed_at: Moment) -> Made {
  body: Text = """
    \{"name": "Recorder", "areas": {json.encode(areas)}, "visit": "{visit}",
     "deployed_at": "{deployed_at}", "reserve": \{"battery_mwh": 1000, "storage_mb": 0},
     "rated": \{"idle_microwatts": 1000, "listening_microwatts": 100000, "kb_per_hour": 1000}}
    """
  ann.post_json<Made>("/recorders", body)
}

fn check_in(recorder: Made, recordings: [Recording]) {
  body = json.encode(CheckIn { battery_mwh: 25_000, storage_mb: 1_000_000, recordings })
  schedule = client_with(recorder.key).post_json<Answer>("/check-ins", body).schedule
  verify(schedule.listening_hours > 0 and schedule.forecast.keeps_reserve, "a schedule is usable")
}

// The longest list of events, which is for every other hour of the last 400 days.
fn verify_events(ann: web.Client, area: Str, now: Moment) {
  priority = priority_json(now - 400 * 24h).put("daily_hours", List.filled_by(12, i => 2 * i))
  id = ann.post_json<Made>("/areas/{area}/priorities", priority.put("keep_whole", true).finish()).id
  events = ann.get_json<Events>("/areas/{area}/priorities/{id}/events").events
  verify(events.size == 400 * 12, "every event is listed")
  verify(events.count(event => event.is_recorded) == 399 * 12, "confirmed events are recorded")
  verify(events.all(event => event.uncovered_hours == 0), "no past hour is uncovered")
}

// Every recorder gets the same compare hour, and none can afford it on every day.
fn verify_compare_hours(ann: web.Client, recorders: [Made], area: Str) {
  for recorder in recorders {
    body = web.Body.json(`{"compare_hour":0}`)
    _ = ann.request("/recorders/{recorder.id}", web.Request { method: "PATCH", body })
  }

  last = recorders.last() else panic("there are recorders")
  expected = ann.get_json<Status>("/recorders/{last.id}/schedule").expected
  hours = expected.days.flat_map(day => day.hours)
  verify(hours.has(0) and hours.all(hour => hour is 0 | 6 | 7), "other routine hours make way")
  verify(expected.forecast.keeps_reserve, "compare hours keep the reserve")
  check_in(last, [])

  outlook = ann.get_json<Outlook>("/areas/{area}/outlook")
  verify(outlook.priority_hours_uncovered == 0, "routine compare hours cost no priority hour")
}

fn main() {
  var server = start()
  ann = client_with(token)
  now = Clock.now().round_down(1h)
  areas = add_areas(ann, now)
  visit = ann.post_json<Made>("/visits", date_json(now + 395 * 24h).put("name", "Boat").finish()).id

  // Every recorder confirms the same 399 days. One also sends a backlog that fills a request.
  deployed_at = now - 399 * 24h
  recorders =
    List.filled_by(200, i => add_recorder(ann, areas[i / 8 * 8..][..8], visit, deployed_at))
  check_in(recorders[0], List.filled_by(28_000, i => {
    Recording { from: now - 15m * i - 5m, until: now - 15m * i }
  }))

  for recorder in recorders {
    check_in(recorder, [Recording { from: deployed_at, until: now }])
  }

  // All of that is really on the disk.
  _ = exec.stop(server, :kill, 0s)
  server = start()
  report = ann.get_json<Report>("/areas/{areas[0]}/coverage?from={now - 400 * 24h}&until={now}")
  verify(report.total.recorded_minutes == 399 * 24 * 60, "each minute counts once")

  delay = ann.post_json<Delay>("/visits/{visit}/delays", date_json(now + 400 * 24h).finish())
  verify(delay.is_settled, "the forecast was followed to its end")
  verify(delay.lost.size == 200, "each area loses coverage")
  verify(delay.lost.all(loss => loss.priority_hours == 0), "only routine hours are lost")

  outlook = ann.get_json<Outlook>("/areas/{areas[0]}/outlook")
  verify(outlook.priority_hours_uncovered == 0, "priority hours are covered until the boat comes")
  ranked = ann.get_json<Outlook>("/areas/{areas[198]}/outlook")
  verify(outlook.priorities.is_empty() and ranked.priorities.is_empty(), "no priority loses hours")
  verify_events(ann, areas[198], now)

  status = ann.get_json<Status>("/recorders/{recorders[0].id}/schedule")
  verify(status.expected.forecast.keeps_reserve, "the thinned schedule keeps the reserve")
  verify_compare_hours(ann, recorders, areas[198])

  verify(exec.stop(server, :term, 10s) is :exited(0), "the server stops cleanly")
}
