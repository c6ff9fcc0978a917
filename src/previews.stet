// Shows the committee how past races would have finished under a draft.
import error
import json { Json }
import server/http { Request, Staff }
import server/verbs { Verbs }
import ./race { Race, Score }
import ./state { State, database }
import ./terms { Code, Number, PageSize, Year }

pub fn add_routes(edit router: http.Router<Text>) {
  router.read("GET /drafts/:year/preview", preview)
}

data Wanted is http.Query { club: Code?, from: Text = "", limit: PageSize = 20 }

data Comparison is Json { sail: Text, boat: Text, as_raced: Score, with_draft: Score }

data Replay is Json {
  club: Text,
  id: Text,
  name: Text,
  started_at: Moment,
  places_changed: Int,
  results: List<Comparison>,
}

data Preview is Json { revision: Int, races: List<Replay>, next: Text? }

fn preview(_: Staff<Text>, request: Request, year: Year, wanted: Wanted) -> Preview {
  database.read(request, state => {
    draft = error.found(state.drafts.get(year))
    numbers: Map<Text, Number> = Map.of(draft.entries, entry => (entry.boat, entry.number()))
    var races = state.races.all()
    if wanted.club is some(club) {
      if not state.clubs.has(club) { fail error.not_found("there's no such club") }
      races = races.under(club)
    }

    page = races.page(
      wanted.from,
      wanted.limit,
      ((club, id), sailed) => replay(state, numbers, club, id, sailed),
    )
    Preview { revision: draft.revision, races: page.items, next: page.next }
  })
}

fn replay(state: State, drafted: Map<Text, Number>, club: Str, id: Str, sailed: Race) -> Replay {
  Race { name, started_at, starters } = sailed
  numbers: List<Number> = starters.map(starter => {
    drafted.get(starter.boat) else fail error.conflict(
      "a boat is newer than the draft, so draft it again",
      code: "stale_draft",
    )
  })

  (as_raced, with_draft) = (state.score(sailed), race.score(starters, numbers))
  results = List.filled_by(starters.size, i => Comparison {
    sail: starters[i].sail,
    boat: starters[i].boat,
    as_raced: as_raced[i],
    with_draft: with_draft[i],
  })

  places_changed = results.count(row => row.as_raced.place != row.with_draft.place)
  Replay { club, id, name, started_at, places_changed, results }
}
