// The routes for the boat's service visits.
import error
import json { Json }
import time { Date }
import server/http { Created, Reply, Request, Response }
import server/verbs { Verbs }
import ./access { Scientist }
import ./state { Name, Visit, database }

pub fn add_routes(edit router: http.Router<Text>) {
  router.read("GET /visits", list)
  router.write("POST /visits", create)
  router.write("PATCH /visits/:visit", bring_forward)
}

// This bounds the length of a schedule.
pub const max_days_ahead = 400

pub fn is_plannable(date: Date, now: Moment) -> Bool {
  0 <= time.days_between(time.date(now), date) <= max_days_ahead
}

pub fn check_date(date: Date, now: Moment) {
  error.check(is_plannable(date, now), "date must be from today to 400 days ahead")
}

data VisitView is Json { id: Text, name: Text, date: Date }

fn view(id: Str, visit: Visit) -> VisitView { VisitView { id, name: visit.name, date: visit.date } }

data Cursor is http.Query { from: Text = "" }
data VisitPage is Json { visits: List<VisitView>, next: Text? }

fn list(_: Scientist, request: Request, cursor: Cursor) -> VisitPage {
  database.read(request, state => {
    page = state.visits.all().page(cursor.from, 200, (id, visit) => view(id, visit))
    VisitPage { visits: page.items, next: page.next }
  })
}

data NewVisit is Json { name: Name, date: Date }

fn create(caller: Scientist, request: Request, new: NewVisit) -> Response {
  database.write(request, caller, (state, tx) => {
    access.check_scientist(tx)
    check_date(new.date, tx.now)
    id = tx.new_id()
    visit = Visit { name: new.name, date: new.date }
    state.visits.insert(id, visit)
    Created(view(id, visit)).respond()
  })
}

data EarlierDate is Json { date: Date }

fn bring_forward(caller: Scientist, request: Request, visit: Str, new: EarlierDate) -> Response {
  database.write(request, caller, (state, tx) => {
    access.check_scientist(tx)
    var row = error.found(state.visits.get(visit))
    check_date(new.date, tx.now)
    if new.date.is_after(row.date) {
      fail error.conflict("Enter a later date as a delay.", code: "is_a_delay")
    }

    row.date = new.date
    state.visits.put(visit, row)
    http.json_of(200, view(visit, row))
  })
}
