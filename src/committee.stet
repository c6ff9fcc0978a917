// Who sits on the committee.
import error
import json { Json }
import settings
import server/http { Request, Response, Staff }
import server/members
import server/verbs { Verbs }
import ./access
import ./state { database }

// The operator's ADMIN_NAME at this start, which main provides.
pub data NamedAdmin { name: Text? }

pub fn add_routes(edit router: http.Router<Text>) {
  router.read("GET /committee", list)
  router.write("PUT /committee/:name", appoint)
  router.write("DELETE /committee/:name", dismiss)
}

data Seat is Json { id: Text, name: Text }
data Committee is Json { members: List<Seat> }

fn list(_: Staff<Text>) -> Committee {
  seated = database.members().list().items.filter(member => member.role >= access.committee_role)
  Committee { members: seated.map(member => Seat { id: member.id, name: member.name }) }
}

fn appoint(caller: Staff<Text>, request: Request, name: Str) -> Response {
  access.check_admin(caller)
  database.write(request, caller, (_, tx) => {
    member = error.found(tx.members.by_name(name))
    members.set_role(edit tx, member.id, access.committee_role, members.as_staff(caller), database)
    http.empty(204)
  })
}

fn dismiss(caller: Staff<Text>, request: Request, name: Str) -> Response {
  access.check_admin(caller)
  database.write(request, caller, (_, tx) => {
    member = error.found(tx.members.by_name(name))
    permission = if access.may_dismiss_admin(tx.user_id, tx.role, named_id(tx.members), member.id) {
      members.allowed_by_app()
    } else {
      members.as_staff(caller)  // This only covers a lower role.
    }

    members.set_role(edit tx, member.id, access.public_role, permission, database)
    http.empty(204)
  })
}

fn named_id(all: members.Members) -> Text? {
  all.by_name(try settings.Given<NamedAdmin>.get().name)?.id
}
