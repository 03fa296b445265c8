// The routes for an area's priority periods.
import error
import json { Json }
import time { Timestamp }
import server/http { Created, Reply, Request, Response }
import server/verbs { Verbs }
import ./access { Scientist }
import ./hours
import ./priority { Period, Rank, default_rank }
import ./state { Name, Priority, database }

pub fn add_routes(edit router: http.Router<Text>) {
  router.read("GET /areas/:area/priorities", list)
  router.write("POST /areas/:area/priorities", create)
  router.write("PATCH /areas/:area/priorities/:id", update)
  router.write("DELETE /areas/:area/priorities/:id", delete)
}

data PriorityView is Json {
  id: Text,
  name: Text,
  from: Timestamp,
  until: Timestamp,
  daily_hours: List<Int>,
  rank: Rank,
  keep_whole: Bool,
}

fn view(id: Str, priority: Priority) -> PriorityView {
  PriorityView {
    id,
    name: priority.name,
    from: Timestamp.of(hours.start_of(priority.period.from)),
    until: Timestamp.of(hours.start_of(priority.period.until)),
    daily_hours: List.filled_by(24, hour => hour).filter(hour => priority.period.daily[hour]),
    rank: priority.rank,
    keep_whole: priority.keep_whole,
  }
}

data Cursor is http.Query { from: Text = "" }
data PriorityPage is Json { priorities: List<PriorityView>, next: Text? }

fn list(_: Scientist, request: Request, area: Str, cursor: Cursor) -> PriorityPage {
  database.read(request, state => {
    _ = error.found(state.areas.get(area))
    rows = state.priorities.all().under(area)
    page = rows.page(cursor.from, 200, ((_, id), priority) => view(id, priority))
    PriorityPage { priorities: page.items, next: page.next }
  })
}

type DailyHours = List<time.Hour> where not it.is_empty(), "can't be empty"

data NewPriority is Json {
  name: Name,
  from: Moment,
  until: Moment,
  daily_hours: DailyHours?,
  rank: Rank = default_rank,
  keep_whole: Bool = false,
}

fn NewPriority.period(self) -> Period {
  window = hours.requested(@from, @until)
  (from, until) = (window.start, window.end())
  listed = @daily_hours else return Period { from, until }
  var daily = [false; 24]
  for hour in listed { daily[hour] = true }
  Period { from, until, daily }
}

// This bounds a list of events.
const max_whole_hours = 400 * 24

fn check_length(priority: Priority) {
  error.check(
    not priority.keep_whole or priority.period.window().size <= max_whole_hours,
    "a keep_whole priority may be 400 days long at most",
  )
}

fn create(caller: Scientist, request: Request, area: Str, new: NewPriority) -> Response {
  NewPriority { name, rank, keep_whole, .. } = new
  priority = Priority { name, period: new.period(), rank, keep_whole }
  check_length(priority)
  database.write(request, caller, (state, tx) => {
    access.check_scientist(tx)
    _ = error.found(state.areas.get(area))
    id = tx.new_id()
    state.priorities.insert((area, id), priority)
    Created(view(id, priority)).respond()
  })
}

data Changes { rank: Rank?, keep_whole: Bool? }
Changes is Json { null_is_none = false }

fn update(caller: Scientist, request: Request, area: Str, id: Str, changes: Changes) -> Response {
  database.write(request, caller, (state, tx) => {
    access.check_scientist(tx)
    var priority = error.found(state.priorities.get((area, id)))
    if changes.rank is some(rank) { priority.rank = rank }
    if changes.keep_whole is some(keep_whole) { priority.keep_whole = keep_whole }
    check_length(priority)
    state.priorities.put((area, id), priority)
    http.json_of(200, view(id, priority))
  })
}

fn delete(caller: Scientist, request: Request, area: Str, id: Str) -> Response {
  database.write(request, caller, (state, tx) => {
    access.check_scientist(tx)
    _ = error.found(state.priorities.get((area, id)))
    state.priorities.remove((area, id))
    http.empty(204)
  })
}
