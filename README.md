# Underwater Recorder Listening Rota

This HTTP service tells moored sound recorders when to listen. A recorder has to last on one battery and one store of data until a boat comes to service it, so it usually can't listen all the time. Scientists enter the areas and hours that matter most, and each recorder's buoy checks in now and then to collect a schedule. The service learns how fast each recorder uses its battery and storage, and shares the hours among recorders that hear the same area. When weather delays the boat, it thins the schedules and lists the coverage that will be lost.

## The words that it uses
- An **area** is a stretch of sea. Recorders that hear the same area are **neighbors**. An hour is **covered** in an area if one of its recorders listens then.
- A **visit** is a trip of the boat. Each recorder waits for one, and has to last to the end of that day, which is its **service date**.
- A recorder's **reserve** is the battery and storage that must still be left when its service date is over. It can **afford** the listening that's forecast to leave that much.
- A **priority** marks the hours that matter in an area. Every other hour is **routine**, and is the first to be cut.
- A **check-in** is a buoy's report of the recordings that it has made, and of a **reading**, which is the battery and storage that are left. The reply is a **schedule** of whole UTC hours to listen in.
- A recorder's **ratings** say what it should use, both when it's idle and when it listens. Its **learned rates** are what its readings show that it really uses, and forecasts go by those.
- An area's **outlook** forecasts which hours will be covered. Its **coverage report** counts the minutes that recorders have confirmed as recorded.
- A **delay** moves a visit to a later date.

## Running it
Build the server and start it:

    stet build
    SCIENTIST_TOKENS=ann:a-long-random-token tmp/main

`SCIENTIST_TOKENS` lists the scientists as `name:token` pairs, separated by commas. The server listens on `HOST` and `PORT`, which default to 127.0.0.1 and 8080. It keeps its data in the folder that `DATA` names, which defaults to `data`.

Then run this in a second terminal. It needs curl 7.82 or later, and GNU date.

```sh
get() { curl -s -w '\n' "127.0.0.1:8080$2" -H "Authorization: Bearer $1"; }
post() { curl -s -w '\n' "127.0.0.1:8080$2" -H "Authorization: Bearer $1" --json "$3"; }
field() { sed -E "s/.*\"$1\":\"([^\"]*)\".*/\1/"; }
day() { date -u -d "$1 days" +%F; }
ann=a-long-random-token

# Ann enters an area, a visit in 10 days, a priority of three hours a day and a recorder.
area=$(post $ann /areas '{"name": "Piling site"}' | field id)
visit=$(post $ann /visits '{"name": "Spring trip", "date": "'$(day 10)'"}' | field id)
post $ann /areas/$area/priorities '{"name": "Piling", "daily_hours": [6, 7, 8],
  "from": "'$(day 2)'T00:00:00Z", "until": "'$(day 20)'T00:00:00Z"}' > /dev/null
key=$(post $ann /recorders '{"name": "North", "areas": ["'$area'"], "visit": "'$visit'",
  "deployed_at": "'$(day -2)'T00:00:00Z", "reserve": {"battery_mwh": 1000, "storage_mb": 5000},
  "rated": {"idle_microwatts": 1000, "listening_microwatts": 100000, "kb_per_hour": 345000}}' | field key)

# 1. The buoy checks in, and confirms a recording from yesterday.
post $key /check-ins '{"battery_mwh": 6000, "storage_mb": 250000,
  "recordings": [{"from": "'$(day -1)'T06:00:00Z", "until": "'$(day -1)'T07:30:00Z"}]}'

# 2. Weather delays the boat by two weeks.
post $ann /visits/$visit/delays '{"date": "'$(day 24)'", "reason": "Gales"}'

# 3. Ann reads the area's outlook.
get $ann /areas/$area/outlook

# 4. She asks what was recorded yesterday.
get $ann "/areas/$area/coverage?from=$(day -1)T00:00:00Z&until=$(day 0)T00:00:00Z"
```

It prints four replies, one on each line.
1. The schedule has 46 `listening_hours`, which are listed in `days`. They include hours 6, 7 and 8 of each day from day 2 to the visit, and the other 19 are routine. Its `forecast` leaves just over 1,000 mWh, so `keeps_reserve` is true.
2. The delay has `lost` all 19 `routine_hours` and 11 `priority_hours`. The longer wait brings the priority to 54 hours, and `rescheduled` shows that the recorder can now afford 43, in `hours_after`. The buoy gets that schedule at its next check-in.
3. The outlook agrees, with 43 `priority_hours_covered` and 11 `priority_hours_uncovered`.
4. The report has 90 `recorded_minutes`, which are those that the buoy confirmed.

## How hours are chosen
NOTES.md has the finer rules.

A priority's **rank** is 1 (highest), 2 (the default) or 3. A recorder cuts routine hours first, then rank 3, then 2, then 1, across all of its areas. If a priority is `keep_whole`, each unbroken run of its hours is an **event**, and the priority may be 400 days long at most. Within a rank, events are kept first, earliest first, and the other hours are cut evenly. So the last event that a recorder reaches may be partly covered, unless a neighbor finishes it.

A recorder usually leaves an hour to a neighbor that's scheduled for it, and neighbors take turns with what they have to spare. They do that without regard to events, so two recorders may share an event hour by hour. A recorder is **short** if its schedule leaves a priority hour uncovered. Its neighbors may then **double up**, by listening in the priority hours that it has, so that it can give those up at its next check-in.

A recorder's **compare hour** is an optional UTC hour from 0 to 23. From its next check-in, it listens in that hour of each day, even if a neighbor does too, so give the same one to recorders whose hydrophones you want to compare. Its other routine hours make way. The hour counts as routine unless a priority includes it, and then it's kept after that rank's events and before the rank's other hours.

A recorder's rates are learned from the **stretches** of time between its readings. A stretch is **quiet** if it has no recording and no storage was used. A recorder keeps its ratings while the stretches that it learns from are all quiet and cover under 7 days, since so few can't tell a gauge's error from a real draw. Changing its `rated` starts the learning again.

A recorder is **silent** once its latest reading is over 72 hours old. Outlooks and delays then count on just the schedule that it's running. It's **written off** while that reading is over 14 days old. It's also written off while one of its scheduled hours ended over 72 hours before that reading, and it has confirmed no recording in or after that hour. It then covers no hour in an outlook or a delay, and its neighbors are planned as if it weren't there. So late recordings can write off a sound recorder until they arrive.

An outlook and a delay's list are forecasts. They assume that the buoys that aren't silent all check in now, with their latest readings, in the order that they were registered.

## The API
A buoy sends its recorder's key as a bearer token, and has one route.

| Route | What it does |
|-|-|
| `POST /check-ins` | It takes `battery_mwh` and `storage_mb`, and optionally `recordings` and `at`, which is when the levels were read. It returns `schedule` and `refused_recordings`. The recorder keeps its old schedule until the new one's `from`, listens in the hours in `days`, and stops at `until`. Sending a recording twice is harmless. If `at` is before `deployed_at`, the levels are ignored, and if the recorder has no reading yet, the check-in gets 400 and saves nothing. |

The rest are for scientists, who send their own tokens and share all of the data.

| Route | What it does |
|-|-|
| `GET`, `POST /areas` | These list and add areas. An area has a `name`. |
| `GET`, `POST /areas/:area/priorities` | A priority has a `name`, `from` and `until` on the hour, and optionally `daily_hours`, `rank` and `keep_whole`. |
| `PATCH`, `DELETE /areas/:area/priorities/:id` | These change its `rank` or `keep_whole`, or remove it. |
| `GET /areas/:area/priorities/:id/events` | It lists the priority's `events`, past and future, in order. Each has `from`, `until`, `recorded_minutes`, `is_recorded` (every minute is confirmed) and `uncovered_hours` (from the next hour on, by the outlook's forecast). The list is empty unless the priority is `keep_whole`. |
| `GET /areas/:area/coverage?from=&until=` | It counts the minutes that are confirmed as recorded, in all and in priority hours, by day. |
| `GET /areas/:area/outlook` | It gives the hours that are expected to be covered, and the priority hours that aren't, with their `priorities`. `is_settled` is false if that forecast was cut short. |
| `GET`, `POST /visits` | These list and add visits. A visit has a `name` and a `date`. |
| `POST /visits/:visit/delays` | It takes a later `date` and an optional `reason`. It returns the hours `lost` in each area, with their `priorities`, and the recorders that are `rescheduled`. Those are the ones whose schedules change, and every one waiting for this visit that `is_silent` or `is_written_off`. If `is_settled` is false, more may be lost: the forecast was cut short, or the data kept changing while it was worked out. If another delay is saved meanwhile, it gets 409, so send it again. |
| `GET /visits/:visit/delays` | It lists those replies again, newest first, five to a page. |
| `PATCH /visits/:visit` | It takes an earlier `date`. |
| `GET`, `POST /recorders` | A recorder has the fields in the example, and optionally `compare_hour`. `deployed_at` defaults to now, and has to be in the last 400 days. `listening_microwatts` is on top of the idle draw. The reply to a `POST` has the buoy's `key`, which is shown only once. |
| `GET`, `PATCH`, `DELETE /recorders/:id` | These show it, change its `name`, `visit`, `reserve`, `rated` or `compare_hour` (which `null` removes), or retire it. **After a service, move it to its next visit.** |
| `GET /recorders/:id/schedule` | It gives the latest `levels` and their `read_at`, the `learned` rates, and whether the recorder `is_silent` or `is_written_off`. It also gives the schedule that it's `running` and the one that's `expected` next, each with a forecast. |
| `POST /recorders/:id/key` | It replaces the buoy's key. |

The `priorities` of an outlook or a delay are those that have an uncovered or a lost hour, highest rank first and then oldest first. Each has its `id`, `name` and `rank`, how many such `hours` it has, and how many of its `events` have one.

If a list has a `next`, pass that as `?from=` for the following page. A write may be retried under an `idempotency-key` header. If its first reply was over 1 MB, as a large delay's can be, the retry gets 409 `already_done`, so fetch the list. `GET /healthz` needs no token.

The quotas are 200 areas, 200 moored recorders with 8 areas each, 5,000 unfinished priorities, 10,000 separate recordings a day for each recorder, and 2 MB for a check-in. A visit may be 400 days ahead, and a report 400 days long. At those sizes on four cores, a check-in took under 0.1 s, an outlook or a list of events 0.5 s and a delay 1 s. If nearly all the recorders are each other's neighbors, a check-in took 0.2 s, an outlook up to 2 s and a delay 4 s.

## Known limits
### Three bugs
- **If only some of a recorder's first recordings are reported, its storage rate is learned far too high.** One that reported 2 of its first 24 hours was given 12 times its real rate, and a much thinner schedule. The rate is put right when the rest arrive, but the hours in between are gone. Have a new buoy report all of its recordings up to each reading, or none. If it has already happened, change `rated` slightly to start the learning again.
- **After the server's clock was far ahead, new readings are ignored, and a battery can run flat.** A reading that was saved meanwhile stays the latest until its time really comes, and check-ins still get 200. Keep the server's clock right. After a jump, look for recorders whose `read_at` is in the future. Retire each, register it again with the same `deployed_at`, and give its buoy the new key.
- **A recorder doubles up for a short neighbor even when it can reach all that the neighbor is short of.** That happens if the neighbor also hears another area or stays out longer, and it can cost the recorder hours of a lower rank that the outlook shows as covered. It lasts until the neighbor checks in again, and then the recorder does. Compare `running` with `expected` to see it, and have both buoys check in again soon after a change of plan.

### Forecasts
- **A delay's list can miss many hours**, since real buoys keep no order. In 200 simulated fleets of 2 to 4 recorders that checked in in reverse order, 56 lost priority hours that weren't listed, 18 at worst. With routine hours, it was 78 fleets and 54 hours. Read the outlook again once the buoys have checked in.
- **The list assumes that buoys hear of a delay at once.** One that heard three days late kept up its routine listening, and lost 40 priority hours where 1 was listed.
- **A silent recorder counts as coverage even if it's forecast to run flat.** Look at the forecast of its `running` schedule.

### Learning
- **Failed recording can be learned as consumption.** A recorder may be powered in its hours and save nothing. If it's powered in under half of the hours that it didn't record, and has no sound stretch of that kind to compare, it looks just like one that uses more than its ratings. It may then listen too little, until you change `rated`.
- **A failed cell is learned as consumption** in the same way, as is any fall in the battery that never comes back.
- **A recorder can end a little way into its reserve.** A fault that's recognized doesn't raise its rates, so it listens for all that it's forecast to afford. If it also uses more than its ratings, or its gauge is noisy, that can be too much. In simulated seasons with failed recording and an exact gauge, it was up to 560 mWh. Set the reserve to allow for that, and for the gauge's error.
- **One reading that's too high is believed** until the next check-in. If the buoy then falls silent, the battery can run flat.
- **A rating that's over twice the real use can cost priority hours**, since no rate is learned below half of its rating. The recorder skips early priority hours, and later spends what's left over on routine ones. Correct `rated` if a learned rate sits at half.

### Schedules and reports
- **Buoys that check in weekly cover much less**, since they're silent for four days in seven, and their neighbors double up on them. Have them check in at least every three days.
- **Doubling up can go on for good, and free nothing**, if the short neighbor needs those same hours for another area.
- **Compare hours are cut with no warning**, on some days or all, for the reserve or for priority hours. One that's inside a priority can also halve that priority's coverage, since neighbors share it while other hours go uncovered.
- **A minute counts only if one recorder recorded all of it.** A second's gap between files costs the whole minute, and keeps an event from being `is_recorded`.
- **`deployed_at` can't be changed.** If you leave it out for a recorder that's already moored, its earlier recordings are refused, and only the buoy is told.

## What's proved and what's tested
In short, it's proved that a new schedule never listens if it's forecast to use the reserve, that a plan cuts routine hours before priority hours, and that a report counts each confirmed minute once. It's only tested that the learned rates, and so the forecasts, match what a recorder really does. `stet prove` checks the proofs, and `stet test --scripts` runs the tests.

The proofs are for every input, and trust Stet's store to keep and find rows. None covers reading a request or writing its JSON, and none rules out a panic, which fails that request and saves nothing.

### Proved
The rules on priority hours and compare hours are proved of one recorder's plan at a time. **That a check-in hands out that plan is only tested**, and so is what a whole season or a chain of areas ends up with. A *dependable* neighbor is one that isn't silent or written off, and can afford its schedule.

**The reserve**
- No route can save a schedule that listens and is forecast to use either reserve. The forecast starts from the stored reading, counts the hours in the saved schedule, and runs to the end of the stored service date.
- That forecast also counts the hours since the reading in which the recorder was scheduled to listen, or in which the check-in confirms a recording.
- A check-in's schedule lists exactly the hours that are saved for it.
- This is about a schedule when it's handed out. After a delay, the old one may use the reserve until the buoy checks in.
- It takes the learned rates as given, and they decide what a recorder "can afford" below too. **That they're right is only tested**, and the known limits above have cases where they aren't.

**Learning the rates**
- The stretches that pass as trustworthy never begin or end with a battery of 0. If those are all quiet and cover under 7 days, the rates are the ratings. That the rates come from no other stretch is only tested.
- A check-in whose `at` is before `deployed_at` succeeds only if the recorder has a reading already, and leaves that reading as it is. Any other check-in's levels become the reading, unless a later one is stored.
- The rates themselves are only tested. So are telling a gauge that drops out from a service, telling failed recording from idling, and ignoring readings from before deployment that an older build saved.

**Priority hours**
- A recorder gets all of a rank's hours that no neighbor is scheduled for, if it can afford them along with all the hours of higher ranks and its compare hours of that rank. A written-off recorder doesn't count as a neighbor.
- If it can afford all of its areas' priority hours, or is given an hour that's routine in all of its areas, then each priority hour up to its service date is in its schedule or a dependable neighbor's.
- If it's given an hour that's of a lower rank in all of its areas, the same holds of each hour of a higher rank.
- An event's hour that no neighbor is scheduled for is never cut for a later hour of its rank, for one of its rank that's in no event, or for a lower rank.
- A recorder is marked as short just if it leaves out a priority hour that no neighbor is scheduled for, and the mark has the highest such rank. What its neighbors do about that is only tested.
- If it could afford one more hour, then every hour is in its schedule or a dependable neighbor's. So it doesn't stay quiet for no reason.
- A plan is made from the stored neighbors, schedules, priorities and compare hour, and none is left out.
- It's only tested when a recorder doubles up or takes turns, how it orders an hour that has different ranks in two of its areas, and that a written-off recorder has no other effect on a plan.

**Compare hours**
- A recorder never drops its compare hour just because a neighbor has that hour. That's proved in part, by the next two rules. That it gets every compare hour that it would get with no neighbors is only tested.
- A compare hour is only cut if the recorder can't afford one more hour, and has no routine hours left but other compare hours.
- One that's in a priority is only cut for a higher rank, or, within its own rank, for an event's hour or another compare hour.
- The rules above on the reserve and on priority hours hold with compare hours too.
- How compare hours are spread when some are cut is only tested.

**Silent and written-off recorders**
- Plans and forecasts take a recorder as silent, or as written off, just when its stored reading and unconfirmed hours say so.
- A scheduled hour that has begun counts as unconfirmed until there's a recording in or after it. That's proved of the step that updates those hours. That a check-in gives it the right recordings, and saves its result, is only tested.
- A forecast of coverage leaves a silent recorder's schedule as it is, and counts an hour only if a recorder that isn't written off is scheduled for it. That outlooks and delays use that forecast is only tested, and so are an outlook's totals and uncovered hours, `rescheduled` and `expected`.

**Coverage reports**
- A check-in adds to its recorder's days exactly the time of the recordings that aren't refused, up to its arrival, and removes nothing. A recording is refused just if it's backwards, starts before deployment or ends over 5 minutes ahead.
- A report has a line for each day that was asked for. Its recorded minutes and recorded priority minutes, for each day and in total, are the number of minutes that one of the area's recorders has stored the whole of. So none counts twice, and files that follow one another count as one. `priority_minutes` is only tested.

**Events**
- A `keep_whole` priority's list has one event for each unbroken run of its hours, in order. An event `is_recorded` just if a report would count every one of its minutes. `recorded_minutes` and `uncovered_hours` are only tested.
- Given the hours that an outlook or a delay loses, a priority's entry counts exactly those that are its own, and there's none if it has none. Finding the area's priorities, their order and `events` are only tested.

**Delays**
- No route can move a visit later without saving a list for those two dates, or change a saved list. Moving a recorder to a later visit makes no list.
- In every area, an hour that a running schedule or the outlook covers is either still covered in the forecast after the delay, or is in the list. No hour that's covered in that forecast is listed. Given an area's priority hours, each listed hour is under its right kind, and a routine one is listed only if it was counted on.
- **So the list is proved to match a forecast, but that the forecast is right is only tested**, even that it uses the new date. The tests compare it with what later check-ins drop, when buoys check in in the order that they were registered. In another order, priority hours that weren't listed can be lost.
- Finding the wait between the two dates, the list's totals, noticing that the data changed meanwhile, and saving the list that was worked out are only tested too.

**Access**
- No route lets anyone but a scientist change the plan, or a buoy write another recorder's rows. Telling who a token belongs to is only tested.
- A recorder's description doesn't depend on its key. That other replies don't show a key is only tested.

### Checked on every change
A change isn't saved if it would pass a quota. The proved rules about what a route can save are checked again too.

### Only tested
Tests alone cover spreading and staggering the hours, who may read what, crashes and retries, requests that arrive together, and the rest of learning the rates.

Simulated seasons of 120 days try a recorder that uses 30% more than its rating, with recordings that come late or never, a noisy battery gauge, one that reads 0 for a while, storage that runs out, a lost neighbor, and a buoy that's silent through a delay. Their priority hours are the last ten days. With an exact gauge it keeps its reserve and all of those hours. With one that's off by up to 600 mWh, it may end that far into its reserve, and lose up to 10 of the 240. Earlier priority hours can be lost while the learned rates are wrong.

With exact gauges, drawn tests expect rates within 1% of the real ones after flat batteries, dropouts of either gauge, long listening, and spells in which a recorder saves nothing.
