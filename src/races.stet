// The routes by which a club sends in its results, and sees them scored.
import error
import json { Json }
import time
import server/http { Created, Reply, Request, Response, SignedIn }
import server/verbs { Verbs }
import ./access
import ./race { Fleet, Race, Score }
import ./state { State, database }
import ./terms { Name, PageSize }

const max_races_a_year = 2_000  // for each club

pub fn add_routes(edit router: http.Router<Text>) {
  router.with(http.Options { max_body: 256 << 10 }, group => {
    group.write("POST /clubs/:club/races", submit)
  })

  router.read("GET /clubs/:club/races", list)
  router.read("GET /clubs/:club/races/:id", show)
  router.write("DELETE /clubs/:club/races/:id", withdraw)
}

data Submission is Json { name: Name, started_at: Moment, results: Fleet }

data ResultView is Json { sail: Text, boat: Text, seconds: Int?, laps: Int, score: Score }
data RaceView is Json { id: Text, name: Text, started_at: Moment, results: List<ResultView> }

fn view(state: State, id: Str, sailed: Race) -> RaceView {
  scores = state.score(sailed)
  results = List.filled_by(scores.size, i => {
    race.Starter { sail, boat, seconds, laps } = sailed.starters[i]
    ResultView { sail, boat, seconds, laps, score: scores[i] }
  })

  RaceView { id, name: sailed.name, started_at: sailed.started_at, results }
}

fn submit(caller: SignedIn<Text>, request: Request, club: Str, sent: Submission) -> Response {
  database.write(request, caller, (state, tx) => {
    access.check_club(state, tx.user_id, tx.role, club)
    error.check(
      Moment.epoch() <= sent.started_at <= tx.now,
      "a race has to have started, in 1970 or later",
      code: "bad_start",
    )
    if sent.results.find_where(starter => not state.boats.has(starter.boat)) is some(position) {
      fail error.bad_request("results[{position}].boat isn't registered", code: "unknown_boat")
    }

    id = tx.new_id()
    sailed = Race { name: sent.name, started_at: sent.started_at, starters: sent.results }
    if state.races.has_conflict((club, id), sailed) {
      fail error.conflict("the club has a race with that name and start", code: "duplicate_race")
    }

    year = time.date(sailed.started_at).year
    if state.races.count_by(it => it.season, (club, year)) >= max_races_a_year {
      fail error.conflict("the club has too many races in that year", code: "quota")
    }

    state.races.insert((club, id), sailed)
    Created(view(state, id, sailed)).respond()
  })
}

data Wanted is http.Query { from: Text = "", limit: PageSize = 50 }
data Summary is Json { id: Text, name: Text, started_at: Moment, starters: Int }
data Races is Json { races: List<Summary>, next: Text? }

fn list(caller: SignedIn<Text>, request: Request, club: Str, wanted: Wanted) -> Races {
  database.read(request, state => {
    access.check_club(state, caller.id, caller.role, club)
    page = state.races.all().under(club).page(wanted.from, wanted.limit, ((_, id), sailed) => {
      Summary {
        id,
        name: sailed.name,
        started_at: sailed.started_at,
        starters: sailed.starters.size,
      }
    })

    Races { races: page.items, next: page.next }
  })
}

fn show(caller: SignedIn<Text>, request: Request, club: Str, id: Str) -> RaceView {
  database.read(request, state => {
    access.check_club(state, caller.id, caller.role, club)
    view(state, id, error.found(state.races.get((club, id))))
  })
}

fn withdraw(caller: SignedIn<Text>, request: Request, club: Str, id: Str) -> Response {
  database.write(request, caller, (state, tx) => {
    access.check_club(state, tx.user_id, tx.role, club)
    if not state.races.has((club, id)) { fail error.not_found() }
    state.races.remove((club, id))
    http.empty(204)
  })
}
