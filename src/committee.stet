// Who sits on the committee.
import error
import json { Json }
import server/http { Request, Response, Staff }
import server/members
import server/verbs { Verbs }
import ./access
import ./state { database }

pub fn add_routes(edit router: http.Router<Text>) {
  router.read("GET /committee", list)
  router.write("PUT /committee/:name", appoint)
  router.write("DELETE /committee/:name", dismiss)
}

data Seat is Json { id: Text, name: Text }
data Committee is Json { members: List<Seat> }

fn list(_: Staff<Text>) -> Committee {
  seated = database.members().list().items.filter(member => member.role >= access.committee_role)
  Committee { members: seated.map(member => Seat { id: member.id, name: member.name }) }
}

fn appoint(caller: Staff<Text>, request: Request, name: Str) -> Response {
  set_role(caller, request, name, access.committee_role)
}

fn dismiss(caller: Staff<Text>, request: Request, name: Str) -> Response {
  set_role(caller, request, name, access.public_role)
}

fn set_role(caller: Staff<Text>, request: Request, name: Str, role: Int) -> Response {
  access.check_admin(caller)
  database.write(request, caller, (_, tx) => {
    member = error.found(tx.members.by_name(name))
    members.set_role(edit tx, member.id, role, members.as_staff(caller), database)
    http.empty(204)
  })
}
