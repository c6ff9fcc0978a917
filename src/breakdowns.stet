// The routes that show one boat's part of a breakdown, which is its evidence club by club.
import error
import json { Json }
import server/http { Request, SignedIn, Staff }
import server/verbs { Verbs }
import ./access
import ./breakdown { RowView }
import ./state { State, database }
import ./terms { Year }

pub fn add_routes(edit router: http.Router<Text>) {
  router.read("GET /drafts/:year/evidence/:boat", show_drafted)
  router.read("GET /lists/:year/evidence/:boat", show_published)
}

data BreakdownView is Json { clubs: List<RowView> }

fn show_drafted(_: Staff<Text>, request: Request, year: Year, boat: Str) -> BreakdownView {
  database.read(request, state => {
    if not state.drafts.has(year) { fail error.not_found() }
    BreakdownView { clubs: saved_rows(state, year, boat) }
  })
}

fn show_published(
  caller: SignedIn<Text>,
  request: Request,
  year: Year,
  boat: Str,
) -> BreakdownView {
  database.read(request, state => published_for(state, caller.id, caller.role, year, boat))
}

fn published_for(state: State, member: Str, role: Int, year: Year, boat: Str) -> BreakdownView {
  claim if succeeds { state.lists.row(year) is not none }
  claim if succeeds and role < access.committee_role {
    every row in result.clubs { state.secretaries.row((member, row.club)) is not none }
  }

  access.check_has_post(state, member, role)
  if not state.lists.has(year) { fail error.not_found() }
  rows = saved_rows(state, year, boat)
  BreakdownView { clubs: rows.filter(row => access.may_see_rows(state, member, role, row.club)) }
}

// A year has none if an earlier release made its draft.
fn saved_rows(state: State, year: Year, boat: Str) -> List<RowView> {
  error.found(state.breakdowns.read(year, saved => error.found(saved.rows(boat))))
}
