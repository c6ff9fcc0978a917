// The routes that show a boat's evidence club by club.
import error
import json { Json }
import server/http { Request, Staff }
import server/verbs { Verbs }
import ./breakdown { ClubRow }
import ./state { State, database }
import ./terms { Year }

pub fn add_routes(edit router: http.Router<Text>) {
  router.read("GET /drafts/:year/evidence/:boat", show_drafted)
}

data Rows is Json { clubs: List<ClubRow> }

fn show_drafted(_: Staff<Text>, request: Request, year: Year, boat: Str) -> Rows {
  database.read(request, state => {
    if not state.drafts.has(year) { fail error.not_found() }
    Rows { clubs: saved_rows(state, year, boat) }
  })
}

// A year has none if an earlier release made its draft.
fn saved_rows(state: State, year: Year, boat: Str) -> List<ClubRow> {
  error.found(state.breakdowns.read(year, saved => error.found(saved.rows(boat))))
}
