// The routes by which scientists manage recorders.
import codec
import error
import json { Json }
import time { Date, Timestamp }
import server/auth
import server/http { Created, Reply, Request, Response }
import server/verbs { Verbs }
import ./access { Scientist }
import ./state { AreaIds, Name, Recorder, State, database }
import ./supply { Levels, Rates }

pub fn add_routes(edit router: http.Router<Text>) {
  router.read("GET /recorders", list)
  router.write("POST /recorders", create)
  router.read("GET /recorders/:id", show)
  router.write("PATCH /recorders/:id", update)
  router.write("POST /recorders/:id/key", replace_key)
  router.write("DELETE /recorders/:id", retire)
}

data RecorderView is Json {
  id: Text,
  name: Text,
  areas: List<Text>,
  visit: Text,
  service_date: Date,
  deployed_at: Timestamp,
  reserve: Levels,
  rated: Rates,
  compare_hour: time.Hour?,
}

fn view(state: State, id: Str, recorder: Recorder) -> RecorderView {
  RecorderView {
    id,
    name: recorder.name,
    areas: recorder.areas,
    visit: recorder.visit,
    service_date: state.service_date(recorder),
    deployed_at: Timestamp.of(recorder.deployed_at),
    reserve: recorder.reserve,
    rated: recorder.rated,
    compare_hour: recorder.compare_hour,
  }
}

// What's shown of a recorder doesn't depend on its key.
pub proof fn view_hides_key(state: State, id: Str, recorder: Recorder, other_hash: Text?) {
  claim view(state, id, recorder) == view(state, id, Recorder { ..recorder, key_hash: other_hash })
}

data RecorderList is Json { recorders: List<RecorderView> }

fn list(_: Scientist, request: Request) -> RecorderList {
  database.read(request, state => RecorderList {
    recorders: state.moored_recorders().map(((id, recorder)) => view(state, id, recorder)),
  })
}

fn show(_: Scientist, request: Request, id: Str) -> RecorderView {
  database.read(request, state => view(state, id, error.found(state.moored_recorder(id))))
}

data NewRecorder is Json {
  name: Name,
  areas: AreaIds,
  visit: Text,
  reserve: Levels,
  rated: Rates,
  compare_hour: time.Hour?,
  deployed_at: Moment?,
}

// This bounds how far back a check-in can reach.
const longest_unregistered = 400 * 24h

fn create(caller: Scientist, request: Request, new: NewRecorder) -> Response {
  database.write(request, caller, (state, tx) => {
    access.check_scientist(tx)
    for area in new.areas {
      _ = error.check_field("areas", state.areas.get(area), "isn't known")
    }

    check_visit(state, new.visit)
    deployed_at = new.deployed_at else tx.now
    error.check(
      tx.now - longest_unregistered <= deployed_at <= tx.now,
      "deployed_at must be in the last 400 days",
    )

    id = tx.new_id()
    key = auth.new_token()
    recorder = Recorder {
      name: new.name,
      areas: new.areas,
      visit: new.visit,
      reserve: new.reserve,
      rated: new.rated,
      compare_hour: new.compare_hour,
      deployed_at,
      key_hash: codec.hex(key.hash),
    }

    state.recorders.insert(id, recorder)
    Created(view(state, id, recorder)).respond().with_token("key", key)
  })
}

fn check_visit(state: State, visit: Str) {
  _ = error.check_field("visit", state.visits.get(visit), "isn't known")
}

// The areas can't be changed, since the recordings that were made belong to them.
data Changes {
  name: Name?,
  visit: Text?,
  reserve: Levels?,
  rated: Rates?,
  compare_hour: time.Hour??,  // A null removes it.
}

Changes is Json { null_is_none = false }

fn update(caller: Scientist, request: Request, id: Str, changes: Changes) -> Response {
  database.write(request, caller, (state, tx) => {
    access.check_scientist(tx)
    var recorder = error.found(state.moored_recorder(id))
    if changes.name is some(name) { recorder.name = name }
    if changes.reserve is some(reserve) { recorder.reserve = reserve }
    if changes.compare_hour is some(compare_hour) { recorder.compare_hour = compare_hour }
    if changes.rated is some(rated) and rated != recorder.rated {
      recorder.rated = rated
      recorder.rated_at = tx.now
    }

    if changes.visit is some(visit) {
      check_visit(state, visit)
      recorder.visit = visit
    }

    state.recorders.put(id, recorder)
    http.json_of(200, view(state, id, recorder))
  })
}

fn replace_key(caller: Scientist, request: Request, id: Str) -> Response {
  database.write(request, caller, (state, tx) => {
    access.check_scientist(tx)
    recorder = error.found(state.moored_recorder(id))
    key = auth.new_token()
    state.recorders.put(id, Recorder { ..recorder, key_hash: codec.hex(key.hash) })
    http.empty(200).with_token("key", key)
  })
}

// The row stays, so that its recordings still count for its areas.
fn retire(caller: Scientist, request: Request, id: Str) -> Response {
  database.write(request, caller, (state, tx) => {
    access.check_scientist(tx)
    recorder = error.found(state.moored_recorder(id))
    state.recorders.put(id, Recorder { ..recorder, key_hash: none })
    http.empty(204)
  })
}
