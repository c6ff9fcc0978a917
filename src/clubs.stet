// The federation's clubs, and the secretaries who speak for each. Only the committee adds a club,
// since anyone who could make several would get around the cap on one club's influence.
import error
import json { Json }
import server/http { Anyone, Created, Reply, Request, Response, Staff }
import server/verbs { Verbs }
import ./state { Appointment, Club, database }
import ./terms { Code, Name }

const max_clubs = 2_000

pub fn add_routes(edit router: http.Router<Text>) {
  router.read("GET /clubs", list)
  router.write("POST /clubs", register)
  router.read("GET /clubs/:club/secretaries", list_secretaries)
  router.write("PUT /clubs/:club/secretaries/:name", appoint)
  router.write("DELETE /clubs/:club/secretaries/:name", dismiss)
}

data Registration is Json { code: Code, name: Name }
data ClubView is Json { code: Text, name: Text }
data Clubs is Json { clubs: List<ClubView> }
data Secretaries is Json { secretaries: List<Text> }

fn list(_: Anyone, request: Request) -> Clubs {
  database.read(request, state => Clubs {
    clubs: state.clubs.all().to_list().map(((code, club)) => ClubView { code, name: club.name }),
  })
}

fn register(caller: Staff<Text>, request: Request, new: Registration) -> Response {
  database.write(request, caller, (state, _) => {
    if state.clubs.has(new.code) { fail error.conflict("a club has that code", code: "taken") }
    if state.clubs.size() >= max_clubs {
      fail error.conflict("there are too many clubs", code: "quota")
    }

    state.clubs.insert(new.code, Club { name: new.name })
    Created(new).respond()
  })
}

fn list_secretaries(_: Staff<Text>, request: Request, club: Str) -> Secretaries {
  ids = database.read(request, state => {
    _ = error.found(state.clubs.get(club))
    state.secretaries.all().keys().filter(key => key.1 == club).map(key => key.0)
  })

  accounts = database.members()
  Secretaries { secretaries: ids.filter_map(id => accounts.get(id)).map(member => member.name) }
}

fn appoint(caller: Staff<Text>, request: Request, club: Str, name: Str) -> Response {
  database.write(request, caller, (state, tx) => {
    _ = error.found(state.clubs.get(club))
    member = error.found(tx.members.by_name(name))
    state.secretaries.put((member.id, club), Appointment { at: tx.now })
    http.empty(204)
  })
}

fn dismiss(caller: Staff<Text>, request: Request, club: Str, name: Str) -> Response {
  database.write(request, caller, (state, tx) => {
    member = error.found(tx.members.by_name(name))
    _ = error.found(state.secretaries.get((member.id, club)))
    state.secretaries.remove((member.id, club))
    http.empty(204)
  })
}
