// The routes for an area's priority periods.
import error
import json { Json }
import time { Timestamp }
import server/http { Created, Reply, Request, Response }
import server/verbs { Verbs }
import ./access { Scientist }
import ./hours
import ./priority { Period }
import ./state { Name, Priority, database }

pub fn add_routes(edit router: http.Router<Text>) {
  router.read("GET /areas/:area/priorities", list)
  router.write("POST /areas/:area/priorities", create)
  router.write("DELETE /areas/:area/priorities/:id", delete)
}

data PriorityView is Json {
  id: Text,
  name: Text,
  from: Timestamp,
  until: Timestamp,
  daily_hours: List<Int>,
}

fn view(id: Str, priority: Priority) -> PriorityView {
  PriorityView {
    id,
    name: priority.name,
    from: Timestamp.of(hours.start_of(priority.period.from)),
    until: Timestamp.of(hours.start_of(priority.period.until)),
    daily_hours: List.filled_by(24, hour => hour).filter(hour => priority.period.daily[hour]),
  }
}

data Cursor is http.Query { from: Text = "" }
data PriorityPage is Json { priorities: List<PriorityView>, next: Text? }

fn list(_: Scientist, request: Request, area: Str, cursor: Cursor) -> PriorityPage {
  database.read(request, state => {
    _ = error.found(state.areas.get(area))
    rows = state.priorities.all().under(area)
    page = rows.page(cursor.from, 200, ((_, id), priority) => view(id, priority))
    PriorityPage { priorities: page.items, next: page.next }
  })
}

type DailyHours = List<time.Hour> where not it.is_empty(), "can't be empty"

data NewPriority is Json { name: Name, from: Moment, until: Moment, daily_hours: DailyHours? }

fn NewPriority.period(self) -> Period {
  window = hours.requested(@from, @until)
  (from, until) = (window.start, window.end())
  listed = @daily_hours else return Period { from, until }
  var daily = [false; 24]
  for hour in listed { daily[hour] = true }
  Period { from, until, daily }
}

fn create(caller: Scientist, request: Request, area: Str, new: NewPriority) -> Response {
  priority = Priority { name: new.name, period: new.period() }
  database.write(request, caller, (state, tx) => {
    access.check_scientist(tx)
    _ = error.found(state.areas.get(area))
    id = tx.new_id()
    state.priorities.insert((area, id), priority)
    Created(view(id, priority)).respond()
  })
}

fn delete(caller: Scientist, request: Request, area: Str, id: Str) -> Response {
  database.write(request, caller, (state, tx) => {
    access.check_scientist(tx)
    _ = error.found(state.priorities.get((area, id)))
    state.priorities.remove((area, id))
    http.empty(204)
  })
}
