# Underwater Recorder Listening Rota

An HTTP service that sets listening schedules for moored sound recorders, so that their batteries and storage last until the boat comes while priority periods stay covered. Each buoy's check-in is answered with a schedule of whole UTC hours, staggered against its neighbors' and sized from the recorder's learned consumption. NOTES.md has the open questions and the finer rules.

## Running it

    stet build
    SCIENTIST_TOKENS=ann:a-long-random-token tmp/main

`SCIENTIST_TOKENS` lists `name:token` pairs, separated by commas. The server listens on `HOST` and `PORT` (127.0.0.1:8080), and keeps its data in the folder `DATA` (data).

This session needs curl and GNU date:

```sh
post() { curl -s "127.0.0.1:8080$2" -H "Authorization: Bearer $1" --json "$3"; }
field() { sed -E "s/.*\"$1\":\"([^\"]*)\".*/\1/"; }
day() { date -u -d "$1 days" +%F; }
ann=a-long-random-token

area=$(post $ann /areas '{"name": "Piling site"}' | field id)
visit=$(post $ann /visits '{"name": "Spring trip", "date": "'$(day 10)'"}' | field id)
post $ann /areas/$area/priorities '{"name": "Piling", "daily_hours": [6, 7, 8],
  "from": "'$(day 2)'T00:00:00Z", "until": "'$(day 20)'T00:00:00Z"}'
key=$(post $ann /recorders '{"name": "North", "areas": ["'$area'"], "visit": "'$visit'",
  "deployed_at": "'$(day -2)'T00:00:00Z", "reserve": {"battery_mwh": 1000, "storage_mb": 5000},
  "rated": {"idle_microwatts": 1000, "listening_microwatts": 100000, "kb_per_hour": 345000}}' | field key)

# The buoy checks in, and gets its schedule.
post $key /check-ins '{"battery_mwh": 6000, "storage_mb": 250000,
  "recordings": [{"from": "'$(day -1)'T06:00:00Z", "until": "'$(day -1)'T07:30:00Z"}]}'

# Weather delays the boat, and the reply lists what will be lost.
post $ann /visits/$visit/delays '{"date": "'$(day 24)'", "reason": "Gales"}'

curl -s -H "Authorization: Bearer $ann" \
  "127.0.0.1:8080/areas/$area/coverage?from=$(day -1)T00:00:00Z&until=$(day 0)T00:00:00Z"
```

## The API
A buoy sends its recorder's key as a bearer token, and has one route:

| Route | |
|-|-|
| `POST /check-ins` | Takes `battery_mwh` and `storage_mb` (what's left), and optionally `recordings` and `at` (when the levels were read). Returns `schedule` and `refused_recordings`. The recorder keeps its old schedule until the new one's `from`, listens in the hours in `days`, and stops at `until`. Sending a recording twice is harmless. |

The rest are for scientists, who share all of the data:

| Route | |
|-|-|
| `GET`, `POST /areas` | An area has a `name`. |
| `GET`, `POST /areas/:area/priorities` | A priority has a `name`, `from` and `until` on the hour, and optionally `daily_hours`. |
| `DELETE /areas/:area/priorities/:id` | Removes one. |
| `GET /areas/:area/coverage?from=&until=` | The minutes confirmed as recorded, in all and in priority hours, by day. |
| `GET /areas/:area/outlook` | The hours expected to be covered, and the priority hours that aren't. |
| `GET`, `POST /visits` | A service visit has a `name` and a `date`. Recorders have to last to the end of that day. |
| `POST /visits/:visit/delays` | Takes a later `date` and an optional `reason`. Returns the hours `lost` in each area, and the recorders that are `rescheduled`. |
| `GET /visits/:visit/delays` | Those replies again, newest first. |
| `PATCH /visits/:visit` | Takes an earlier `date`. |
| `GET`, `POST /recorders` | Takes the fields shown above, of which `deployed_at` defaults to now. `listening_microwatts` is on top of the idle draw. The reply has the buoy's `key`, which is shown only once. |
| `GET`, `PATCH`, `DELETE /recorders/:id` | Shows it, changes its `name`, `visit`, `reserve` or `rated`, or retires it. **After a service, move it to its next visit.** |
| `GET /recorders/:id/schedule` | Its latest levels, its `learned` rates, the schedule that it's `running` and the one that's `expected` next, each with a forecast. |
| `POST /recorders/:id/key` | Replaces its key. |

If a list has a `next`, pass that as `?from=` for the following page. A write may be retried under an `idempotency-key` header. `GET /healthz` needs no token.

The quotas are 200 areas, 200 moored recorders with 8 areas each, 5,000 unfinished priorities, 10,000 separate recordings a day for each recorder, and 2 MB for a check-in. A visit may be 400 days ahead, and a report 400 days long. At those sizes on four cores, a check-in took under 0.1 s, an outlook 1 s and a delay 2 s.

## What's proved and what's tested
**Proved,** for every input:
- Given a recorder's levels, rates and hours, a planned schedule that listens at all is forecast to keep both reserves. Working those out from the stored rows is only tested.
- If a planned schedule has any routine hour, then each priority hour in its areas, up to its service date, is in that schedule or in that of a neighbor that's in touch and can afford it. Finding the neighbors is only tested.
- A day's recorded minutes are the number of its minutes that lie wholly inside one of the recordings found, so none counts twice. Merging a recorder's recordings neither adds time nor loses it. Refusing them, cutting them into days, finding them and adding up the days are only tested.
- Given an area's coverage before and after a delay, every hour that stops being covered is marked as lost, and no covered hour is. Forecasting that coverage and writing out the list are only tested.

**Checked on every change,** which isn't saved if it fails: a new schedule keeps the reserve, a later date comes with a list of losses, only a scientist changes the plan, and a buoy writes only its own recorder's rows.

**Only tested:** learning the rates, using the whole budget, spreading and staggering the hours, who may call each route, crashes and retries, requests that arrive together, and a simulated season with a delay. A forecast is only as good as the learned rates, so the reserve has to allow for their error.
