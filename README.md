# Underwater Recorder Listening Rota

An HTTP service that sets listening schedules for moored sound recorders, so that their batteries and storage last until the boat comes while priority periods stay covered. Each buoy's check-in is answered with a schedule of whole UTC hours, staggered against its neighbors' and sized from the recorder's learned consumption. NOTES.md has the finer rules.

## Running it

    stet build
    SCIENTIST_TOKENS=ann:a-long-random-token tmp/main

`SCIENTIST_TOKENS` lists `name:token` pairs, separated by commas. The server listens on `HOST` and `PORT` (127.0.0.1:8080), and keeps its data in the folder `DATA` (data).

This session needs curl and GNU date:

```sh
post() { curl -s "127.0.0.1:8080$2" -H "Authorization: Bearer $1" --json "$3"; }
field() { sed -E "s/.*\"$1\":\"([^\"]*)\".*/\1/"; }
day() { date -u -d "$1 days" +%F; }
ann=a-long-random-token

area=$(post $ann /areas '{"name": "Piling site"}' | field id)
visit=$(post $ann /visits '{"name": "Spring trip", "date": "'$(day 10)'"}' | field id)
post $ann /areas/$area/priorities '{"name": "Piling", "daily_hours": [6, 7, 8],
  "rank": 1, "keep_whole": true,
  "from": "'$(day 2)'T00:00:00Z", "until": "'$(day 20)'T00:00:00Z"}'
key=$(post $ann /recorders '{"name": "North", "areas": ["'$area'"], "visit": "'$visit'",
  "deployed_at": "'$(day -2)'T00:00:00Z", "reserve": {"battery_mwh": 1000, "storage_mb": 5000},
  "rated": {"idle_microwatts": 1000, "listening_microwatts": 100000, "kb_per_hour": 345000}}' | field key)

# The buoy checks in, and gets its schedule.
post $key /check-ins '{"battery_mwh": 6000, "storage_mb": 250000,
  "recordings": [{"from": "'$(day -1)'T06:00:00Z", "until": "'$(day -1)'T07:30:00Z"}]}'

# Weather delays the boat, and the reply lists what will be lost.
post $ann /visits/$visit/delays '{"date": "'$(day 24)'", "reason": "Gales"}'

curl -s -H "Authorization: Bearer $ann" \
  "127.0.0.1:8080/areas/$area/coverage?from=$(day -1)T00:00:00Z&until=$(day 0)T00:00:00Z"
```

## The API
A buoy sends its recorder's key as a bearer token, and has one route:

| Route | |
|-|-|
| `POST /check-ins` | Takes `battery_mwh` and `storage_mb` (what's left), and optionally `recordings` and `at` (when the levels were read). Returns `schedule` and `refused_recordings`. The recorder keeps its old schedule until the new one's `from`, listens in the hours in `days`, and stops at `until`. Sending a recording twice is harmless. If `at` is before `deployed_at`, the levels are ignored, and if the recorder has no reading yet, the check-in gets 400 and saves nothing. |

The rest are for scientists, who share all of the data:

| Route | |
|-|-|
| `GET`, `POST /areas` | An area has a `name`. |
| `GET`, `POST /areas/:area/priorities` | A priority has a `name`, `from` and `until` on the hour, and optionally `daily_hours`, `rank` and `keep_whole`. |
| `PATCH`, `DELETE /areas/:area/priorities/:id` | Changes its `rank` or `keep_whole`, or removes it. |
| `GET /areas/:area/priorities/:id/events` | Its `events`, past and future, in order. Each has `from`, `until`, `recorded_minutes`, `is_recorded` (every minute is confirmed) and `uncovered_hours` (from the next hour on, by the outlook's forecast). The list is empty unless it's `keep_whole`. |
| `GET /areas/:area/coverage?from=&until=` | The minutes confirmed as recorded, in all and in priority hours, by day. |
| `GET /areas/:area/outlook` | The hours expected to be covered, the priority hours that aren't and their `priorities`, and `is_settled`, which is false if that forecast was cut short. |
| `GET`, `POST /visits` | A service visit has a `name` and a `date`. Recorders have to last to the end of that day. |
| `POST /visits/:visit/delays` | Takes a later `date` and an optional `reason`. Returns the hours `lost` in each area, with their `priorities`, and the recorders that are `rescheduled`, which include every one waiting for this visit that `is_silent` or `is_written_off`. If `is_settled` is false, more may be lost: the forecast was cut short, or the data kept changing while it was worked out. If another delay is saved meanwhile, it gets 409, so send it again. |
| `GET /visits/:visit/delays` | Those replies again, newest first. |
| `PATCH /visits/:visit` | Takes an earlier `date`. |
| `GET`, `POST /recorders` | Takes the fields shown above, of which `deployed_at` defaults to now, and optionally `compare_hour`. `listening_microwatts` is on top of the idle draw. The reply has the buoy's `key`, which is shown only once. |
| `GET`, `PATCH`, `DELETE /recorders/:id` | Shows it, changes its `name`, `visit`, `reserve`, `rated` or `compare_hour` (which `null` removes), or retires it. **After a service, move it to its next visit.** |
| `GET /recorders/:id/schedule` | Its latest levels, its `learned` rates, whether it `is_silent` or `is_written_off`, the schedule that it's `running` and the one that's `expected` next, each with a forecast. |
| `POST /recorders/:id/key` | Replaces its key. |

A priority's `rank` is 1 (highest), 2 (the default) or 3. A recorder cuts routine hours first, then rank 3, then 2, then 1. If a priority is `keep_whole`, each unbroken run of its hours is an **event**, and it may be 400 days long at most. Within a rank, events are kept first, earliest first, then compare hours, and the other hours are cut evenly. So the last event that a recorder reaches may be partly covered, unless a neighbor finishes it. Neighbors take turns without regard to events, so two recorders may share an event hour by hour.

A recorder's `compare_hour` is a UTC hour from 0 to 23, and is left out if it has none. From its next check-in, it listens in that hour of each day, even if a neighbor does too, so give the same one to recorders whose hydrophones you want to compare. Its other routine hours make way. The hour counts as routine unless a priority includes it, and **a recorder that's short skips some days**, for its reserve or for priority hours. If a priority does include it, it's kept with that rank's uncovered hours, so neighbors may share it while another priority hour goes uncovered.

The `priorities` of an outlook or a delay are those that have an uncovered or a lost hour, highest rank first and then oldest first. Each has its `id`, `name` and `rank`, how many such `hours` it has, and how many of its `events` have one.

A recorder's `learned` rates come from its readings. **It keeps its ratings while the readings that it learns from cover under 7 days in all, and show no listening** (no recording, and no storage used), since so few can't tell a gauge's error from a real draw.

A recorder is **silent** once its latest reading is over 72 hours old. Outlooks and delays then count on just the schedule that it's running. It's **written off** while that reading is over 14 days old, or while one of its scheduled hours ended over 72 hours before that reading and it has confirmed no recording in or after that hour. It then covers no hour in an outlook or a delay, and its neighbors are planned as if it weren't there. **Late recordings can write off a sound recorder until they arrive.**

A delay's list is a forecast, in which the buoys that aren't silent check in, in the order that they were registered. Check-ins in another order can lose a few hours that weren't listed.

If a list has a `next`, pass that as `?from=` for the following page. A write may be retried under an `idempotency-key` header. If its first reply was over 1 MB, as a large delay's can be, the retry gets 409 `already_done`, so fetch the list. `GET /healthz` needs no token.

The quotas are 200 areas, 200 moored recorders with 8 areas each, 5,000 unfinished priorities, 10,000 separate recordings a day for each recorder, and 2 MB for a check-in. A visit may be 400 days ahead, and a report 400 days long. At those sizes on four cores, a check-in took under 0.1 s, an outlook or a list of events 0.5 s and a delay 1 s. If nearly all the recorders are each other's neighbors, a check-in took 0.2 s, an outlook up to 2 s and a delay 4 s.

## What's proved and what's tested
The proofs are for every input, and trust Stet's store to keep and find rows. None covers reading a request or writing its JSON, and none rules out a panic, which fails that request and saves nothing.

### Proved
The rules on priority hours and compare hours are proved of one recorder's plan at a time. **That a check-in hands out that plan is only tested**, and so is what a whole season or a chain of areas ends up with. A *dependable* neighbor is one that isn't silent or written off, and can afford its schedule.

**The reserve**
- No route can save a schedule that listens and is forecast to use either reserve. The forecast starts from the stored reading, counts the hours in the saved schedule, and runs to the end of the stored service date.
- That forecast also counts the hours since the reading in which the recorder was scheduled to listen, or in which the check-in confirms a recording.
- A check-in's schedule lists exactly the hours that are saved for it.
- This is about a schedule when it's handed out. After a delay, the old one may use the reserve until the buoy checks in.
- It takes the learned rates as given, and they decide what a recorder "can afford" below too. **That they're right is only tested**, and REVIEWS.md has cases where they aren't.

**Learning the rates**
- The stretches between readings that pass as trustworthy never begin or end with a battery of 0. If those cover under 7 days and show no listening, the rates are the ratings. That the rates come from no other stretch is only tested.
- A check-in whose `at` is before `deployed_at` succeeds only if the recorder has a reading already, and leaves that reading as it is.
- Only tested: telling a dropout from a service, telling failed recording from idling, ignoring readings from before deployment that an older build saved, and the rates themselves.

**Priority hours**
- A recorder gets all of a rank's hours that no neighbor is scheduled for, if it can afford them along with all the hours of higher ranks and its compare hours of that rank. A written-off recorder doesn't count as a neighbor.
- If it can afford all of its areas' priority hours, or is given an hour that's routine in all of its areas, then each priority hour up to its service date is in its schedule or a dependable neighbor's.
- If it's given an hour that's of a lower rank in all of its areas, the same holds of each hour of a higher rank.
- An event's hour that no neighbor is scheduled for is never cut for a later hour of its rank, for one of its rank that's in no event, or for a lower rank.
- A recorder is marked as short just if it leaves out a priority hour that no neighbor is scheduled for, and the mark has the highest such rank. What its neighbors do about that is only tested.
- If it could afford one more hour, then every hour is in its schedule or a dependable neighbor's. So it doesn't stay quiet for no reason.
- A plan is made from the stored neighbors, schedules, priorities and compare hour, and none is left out.
- Only tested: when a recorder doubles up or takes turns, the order for an hour that has different ranks in two of its areas, and that a written-off recorder has no other effect on a plan.

**Compare hours**
- A recorder never drops its compare hour just because a neighbor has that hour. That's proved in part, by the next two rules. That it gets every compare hour that it would get with no neighbors is only tested.
- A compare hour is only cut if the recorder can't afford one more hour, and has no routine hours left but other compare hours.
- One that's in a priority is only cut for a higher rank, or, within its own rank, for an event's hour or another compare hour.
- The rules above on the reserve and on priority hours hold with compare hours too.
- Only tested: how compare hours are spread when some are cut, and that schedules are unchanged where no recorder has one.

**Silent and written-off recorders**
- Plans and forecasts take a recorder as silent, or as written off, just when its stored reading and unconfirmed hours say so.
- A scheduled hour that has begun stays unconfirmed until there's a recording in or after it. That's proved of the step that updates those hours. That a check-in gives it the right recordings, and saves its result, is only tested.
- A forecast of coverage leaves a silent recorder's schedule as it is, and counts an hour only if a recorder that isn't written off is scheduled for it. That outlooks and delays use that forecast is only tested, and so are an outlook's totals and uncovered hours, `rescheduled` and `expected`.

**Coverage reports**
- A check-in adds to its recorder's days exactly the time of the recordings that aren't refused, up to its arrival, and removes nothing. A recording is refused just if it's backwards, starts before deployment or ends over 5 minutes ahead.
- A report has a line for each day that was asked for. Its recorded minutes and recorded priority minutes, for each day and in total, are the number of minutes that one of the area's recorders has stored the whole of. So none counts twice, and files that follow one another count as one. `priority_minutes` is only tested.

**Events**
- A `keep_whole` priority's list has one event for each unbroken run of its hours, in order. An event `is_recorded` just if a report would count every one of its minutes. `recorded_minutes` and `uncovered_hours` are only tested.
- Given the hours that an outlook or a delay loses, a priority's entry counts exactly those that are its own, and there's none if it has none. Finding the area's priorities, their order and `events` are only tested.

**Delays**
- No route can move a visit later without saving a list for those two dates, or change a saved list. Moving a recorder to a later visit makes no list.
- In every area, an hour that a running schedule or the outlook covers is either still covered in the forecast after the delay, or is in the list. No hour that's covered in that forecast is listed. Given an area's priority hours, each listed hour is under its right kind, and a routine one is listed only if it was counted on.
- **So the list is proved to match a forecast, but that the forecast is right is only tested**, even that it uses the new date. The tests compare it with what later check-ins drop, when buoys check in in the order that they were registered. In another order, priority hours that weren't listed can be lost.
- Also only tested: finding the wait between the two dates, the list's totals, noticing that the data changed meanwhile, and saving the list that was worked out.

**Access**
- No route lets anyone but a scientist change the plan, or a buoy write another recorder's rows. Telling who a token belongs to is only tested.
- A recorder's description doesn't depend on its key. That other replies don't show a key is only tested.

### Checked on every change
A change isn't saved if it would pass a quota. The proved rules about what a route can save are checked again too.

### Only tested
Spreading and staggering the hours, who may read what, crashes and retries, requests that arrive together, and the rest of learning the rates.

Simulated seasons of 120 days try a recorder that uses 30% more than its rating, with recordings that come late or never, a noisy battery gauge, one that reads 0 for a while, storage that runs out, a lost neighbor, and a buoy that's silent through a delay. Their priority hours are the last ten days. With an exact gauge it keeps its reserve and all of those hours. With one that's off by up to 600 mWh, it may end that far into its reserve, and lose up to 10 of the 240. **So set the reserve to allow for the gauge's error.** Earlier priority hours can be lost while the learned rates are wrong, as REVIEWS.md shows.

With exact gauges, drawn tests expect rates within 1% of the real ones after flat batteries, dropouts of either gauge, long listening, and spells in which a recorder saves nothing. The rates lag while a recorder that uses more than its ratings is failing, so it may end a little way into its reserve.
