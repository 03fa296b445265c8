// The routes for when weather delays the boat.
import error
import json { Json }
import time { Date, Timestamp }
import server/http { Created, Reply, Request, Response }
import server/verbs { Verbs }
import ./access { Scientist }
import ./losses { AreaLoss, Basis, Rescheduled }
import ./state { Delay, Name, database }
import ./visits

pub fn add_routes(edit router: http.Router<Text>) {
  router.read("GET /visits/:visit/delays", list)
  router.write("POST /visits/:visit/delays", create)
}

data DelayView is Json {
  id: Text,
  entered_at: Timestamp,
  previous_date: Date,
  date: Date,
  reason: Text?,
  lost: List<AreaLoss>,
  rescheduled: List<Rescheduled>,
  is_settled: Bool,
}

fn view(id: Str, delay: Delay) -> DelayView {
  DelayView {
    id,
    entered_at: Timestamp.of(delay.entered_at),
    previous_date: delay.previous_date,
    date: delay.date,
    reason: delay.reason,
    lost: delay.losses.areas,
    rescheduled: delay.losses.recorders,
    is_settled: delay.losses.is_settled,
  }
}

data Cursor is http.Query { from: Text = "" }
data DelayPage is Json { delays: List<DelayView>, next: Text? }

fn list(_: Scientist, request: Request, visit: Str, cursor: Cursor) -> DelayPage {
  database.read(request, state => {
    _ = error.found(state.visits.get(visit))
    newest_first = state.delays.all().under(visit).reversed()
    page = newest_first.page(cursor.from, 5, ((_, id), delay) => view(id, delay))
    DelayPage { delays: page.items, next: page.next }
  })
}

data NewDelay is Json { date: Date, reason: Name? }

fn date_has_changed() -> error.Error {
  error.conflict("A visit's date has just changed. Try again.", code: "changed")
}

fn create(caller: Scientist, request: Request, visit: Str, new: NewDelay) -> Response {
  first = enter(caller, request, visit, new, is_last_try: false)
  if first.status != list_is_stale { return first }
  enter(caller, request, visit, new, is_last_try: true)
}

// A try that ends with this status has saved nothing. The caller never sees it.
const list_is_stale = 412

fn enter(
  caller: Scientist,
  request: Request,
  visit: Str,
  new: NewDelay,
  is_last_try: Bool,
) -> Response {
  // Planning the whole fleet twice can take too long for a change, which holds up every check-in.
  // A refusal waits for the change, so that a repeat under an idempotency key gets its first reply.
  now = Clock.now()
  prepared: (Delay, Size, Basis)? = database.read(request, state => {
    previous_date = (try state.visits.get(visit)).date
    if not (new.date.is_after(previous_date) and visits.is_plannable(new.date, now)) { return none }
    lost = losses.of_delay(state, visit, new.date, now)
    delay = Delay {
      entered_at: now,
      previous_date,
      date: new.date,
      reason: new.reason,
      losses: lost,
    }

    (delay, state.delays.size(), Basis.of(state))
  })

  database.write(request, caller, (state, tx) => {
    access.check_scientist(tx)
    var row = error.found(state.visits.get(visit))
    visits.check_date(new.date, now)
    if not new.date.is_after(row.date) {
      fail error.conflict("A delay needs a later date than the visit has.", code: "not_later")
    }

    // Two delays that were planned apart would each count on the other boat's recorders.
    (planned, delay_count, basis) = prepared else fail date_has_changed()
    if planned.previous_date != row.date or delay_count != state.delays.size() {
      fail date_has_changed()
    }

    var delay = copy planned
    if basis != Basis.of(state) {
      if not is_last_try {
        tx.rollback()
        return http.empty(list_is_stale)
      }

      // Busy buoys mustn't keep a delay out, since the reserves depend on its date.
      delay.losses.is_settled = false
    }

    id = tx.new_id()
    row.date = delay.date
    state.visits.put(visit, row)
    state.delays.insert((visit, id), delay)
    Created(view(id, delay)).respond()
  })
}
