// The register of the kinds of boat that have a handicap.
import error
import json { Json }
import server/http { Anyone, Created, Reply, Request, Response, Staff }
import server/verbs { Verbs }
import ./history { History }
import ./state { Boat, database }
import ./terms { Code, Name, Number }

const max_boats = 2_000

pub fn add_routes(edit router: http.Router<Text>) {
  router.read("GET /boats", list)
  router.write("POST /boats", register)
}

data Registration is Json { code: Code, name: Name, starting_number: Number }
data BoatView is Json { code: Text, name: Text, starting_number: Number }
data Register is Json { boats: List<BoatView> }

fn list(_: Anyone, request: Request) -> Register {
  database.read(request, state => Register {
    boats: state.boats.all().to_list().map(((code, boat)) => {
      BoatView { code, name: boat.name, starting_number: boat.history.ratings[0].number }
    }),
  })
}

fn register(caller: Staff<Text>, request: Request, new: Registration) -> Response {
  database.write(request, caller, (state, _) => {
    if state.boats.has(new.code) { fail error.conflict("a boat has that code", code: "taken") }
    if state.boats.size() >= max_boats {
      fail error.conflict("there are too many boats", code: "quota")
    }

    state.boats.insert(new.code, Boat { name: new.name, history: History(new.starting_number) })
    Created(new).respond()
  })
}
