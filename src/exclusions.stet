// The routes by which the committee sets results aside, and lets them count again.
import error
import json { Json }
import server/http { Created, Reply, Request, Response, Staff }
import server/verbs { Verbs }
import ./exclusion { Applied, Exclusion }
import ./state { State, database }
import ./terms { Code, NewReason }

const max_exclusions = 2_000  // that stand at once

pub fn add_routes(edit router: http.Router<Text>) {
  router.read("GET /exclusions", list)
  router.write("POST /exclusions", exclude)
  router.write("DELETE /exclusions/:id", lift)
}

data Proposal is Json { club: Code, race: Text?, boat: Code?, reason: NewReason }

// `results` is only shown in a draft or a list.
pub data ExclusionView is Json {
  id: Text,
  club: Text,
  race: Text?,
  boat: Text?,
  reason: Text,
  by: Text,
  at: Moment,
  results: Int? = none,
}

pub spec fn ExclusionView.shows(self, applied: Applied) -> Bool {
  Exclusion { club, race, boat, reason, by, at } = applied.exclusion
  self
    == ExclusionView { id: applied.id, club, race, boat, reason, by, at, results: applied.results }
}

pub fn applied_view(applied: Applied) -> ExclusionView {
  claim result.shows(applied)

  ExclusionView { ..view(applied.id, applied.exclusion), results: applied.results }
}

data Standing is Json { exclusions: List<ExclusionView> }

fn view(id: Str, shown: Exclusion) -> ExclusionView {
  Exclusion { club, race, boat, reason, by, at } = shown
  ExclusionView { id, club, race, boat, reason, by, at }
}

fn list(_: Staff<Text>, request: Request) -> Standing {
  database.read(request, state => Standing {
    exclusions: state.exclusions.all().to_list().map(((id, standing)) => view(id, standing)),
  })
}

fn exclude(caller: Staff<Text>, request: Request, sent: Proposal) -> Response {
  database.write(request, caller, (state, tx) => {
    check_registered(state, sent)
    Proposal { club, race, boat, reason } = sent
    (id, made) = (tx.new_id(), Exclusion { club, race, boat, reason, by: tx.user_id, at: tx.now })
    if state.exclusions.has_conflict(id, made) {
      fail error.conflict("the same exclusion already stands", code: "duplicate_exclusion")
    }

    if state.exclusions.size() >= max_exclusions {
      fail error.conflict("there are too many exclusions", code: "quota")
    }

    state.exclusions.insert(id, made)
    Created(view(id, made)).respond()
  })
}

fn check_registered(state: State, sent: Proposal) {
  error.check(state.clubs.has(sent.club), "that club isn't registered", code: "unknown_club")
  if sent.boat is some(boat) {
    error.check(state.boats.has(boat), "that boat isn't registered", code: "unknown_boat")
  }

  if sent.race is some(id) {
    error.check(state.races.has((sent.club, id)), "the club has no such race", code: "unknown_race")
  }
}

fn lift(caller: Staff<Text>, request: Request, id: Str) -> Response {
  database.write(request, caller, (state, _) => {
    if not state.exclusions.has(id) { fail error.not_found() }
    state.exclusions.remove(id)
    http.empty(204)
  })
}
