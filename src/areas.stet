// The routes for areas.
import json { Json }
import server/http { Created, Reply, Request, Response }
import server/verbs { Verbs }
import ./access { Scientist }
import ./state { Area, Name, database }

pub fn add_routes(edit router: http.Router<Text>) {
  router.read("GET /areas", list)
  router.write("POST /areas", create)
}

data AreaView is Json { id: Text, name: Text }
data AreaList is Json { areas: List<AreaView> }

fn list(_: Scientist, request: Request) -> AreaList {
  database.read(request, state => AreaList {
    areas: state.areas.all().to_list().map(((id, area)) => AreaView { id, name: area.name }),
  })
}

data NewArea is Json { name: Name }

fn create(caller: Scientist, request: Request, new: NewArea) -> Response {
  database.write(request, caller, (state, tx) => {
    access.check_scientist(tx)
    id = tx.new_id()
    state.areas.insert(id, Area { name: new.name })
    Created(AreaView { id, name: new.name }).respond()
  })
}
