// The routes by which a club sends in its results, and sees them scored.
import error
import json { Json }
import time
import server/http { Created, Reply, Request, Response, SignedIn }
import server/verbs { Verbs }
import ./access
import ./race { Fleet, Race, Score }
import ./state { State, database, max_club_results }
import ./terms { Name, PageSize }

const max_races_a_year = 2_000  // for each club

pub fn add_routes(edit router: http.Router<Text>) {
  router.with(http.Options { max_body: 256 << 10 }, group => {
    group.write("POST /clubs/:club/races", submit)
  })

  router.read("GET /clubs/:club/races", list)
  router.read("GET /clubs/:club/races/:id", show)
  router.write("DELETE /clubs/:club/races/:id", withdraw)
}

data Submission is Json { name: Name, started_at: Moment, results: Fleet }

data ResultView is Json { sail: Text, boat: Text, seconds: Int?, laps: Int, score: Score }
data RaceView is Json { id: Text, name: Text, started_at: Moment, results: List<ResultView> }

fn view(state: State, id: Str, sailed: Race) -> RaceView {
  scores = state.score(sailed)
  results = List.filled_by(scores.size, i => {
    race.Starter { sail, boat, seconds, laps } = sailed.starters[i]
    ResultView { sail, boat, seconds, laps, score: scores[i] }
  })

  RaceView { id, name: sailed.name, started_at: sailed.started_at, results }
}

fn submit(caller: SignedIn<Text>, request: Request, club: Str, sent: Submission) -> Response {
  database.write(request, caller, (state, tx) => {
    access.check_club(state, tx.user_id, tx.role, club)
    error.check(
      Moment.epoch() <= sent.started_at <= tx.now,
      "a race has to have started, in 1970 or later",
      code: "bad_start",
    )
    if sent.results.find_where(starter => not state.boats.has(starter.boat)) is some(position) {
      fail error.bad_request("results[{position}].boat isn't registered", code: "unknown_boat")
    }

    id = tx.new_id()
    sailed = Race { name: sent.name, started_at: sent.started_at, starters: sent.results }
    if state.races.has_conflict((club, id), sailed) {
      fail error.conflict("the club has a race with that name and start", code: "duplicate_race")
    }

    year = time.date(sailed.started_at).year
    if state.races.count_by(it => it.season, (club, year)) >= max_races_a_year {
      fail error.conflict("the club has too many races in that year", code: "quota")
    }

    // A refusal undoes the insert.
    state.races.insert((club, id), sailed)
    if state.results_held(club) > max_club_results {
      fail error.conflict("the club would hold too many results", code: "quota")
    }

    Created(view(state, id, sailed)).respond()
  })
}

data Wanted is http.Query { from: Text = "", limit: PageSize = 50 }
data Summary is Json { id: Text, name: Text, started_at: Moment, starters: Int }
data Races is Json { races: List<Summary>, next: Text? }

fn list(caller: SignedIn<Text>, request: Request, club: Str, wanted: Wanted) -> Races {
  database.read(request, state => {
    access.check_club(state, caller.id, caller.role, club)
    page = state.races.all().under(club).page(wanted.from, wanted.limit, ((_, id), sailed) => {
      Summary {
        id,
        name: sailed.name,
        started_at: sailed.started_at,
        starters: sailed.starters.size,
      }
    })

    Races { races: page.items, next: page.next }
  })
}

fn show(caller: SignedIn<Text>, request: Request, club: Str, id: Str) -> RaceView {
  database.read(request, state => view_for(state, caller.id, caller.role, club, id))
}

fn view_for(state: State, member: Str, role: Int, club: Str, id: Str) -> RaceView {
  access.check_club(state, member, role, club)
  view(state, id, error.found(state.races.get((club, id))))
}

type Outcome = shown(RaceView) | refused(error.Error)

fn outcome(state: State, member: Str, asked: (Text, Text)) -> Outcome {
  :shown(view_for(state, member, access.public_role, asked.0, asked.1) catch e {
    return :refused(e)
  })
}

// Nothing calls this. It proves that whichever race a member asks for, the reply or the refusal
// doesn't depend on the races of a club that isn't theirs.
pub fn other_clubs_races_are_hidden(
  edit state: State,
  member: Str,
  asked: (Text, Text),
  hidden: (Text, Text),
  sailed: Race?,
) -> ProofOnly<Bool> fails nothing {
  claim result

  if state.secretaries.has((member, hidden.0)) { return proof_only(true) }
  before = outcome(state, member, asked)
  if sailed is some(other) { state.races.put(hidden, other) } else { state.races.remove(hidden) }
  after = outcome(state, member, asked)
  proof_only(identical(before, after))
}

fn withdraw(caller: SignedIn<Text>, request: Request, club: Str, id: Str) -> Response {
  database.write(request, caller, (state, tx) => {
    access.check_club(state, tx.user_id, tx.role, club)
    if not state.races.has((club, id)) { fail error.not_found() }
    state.races.remove((club, id))
    http.empty(204)
  })
}
