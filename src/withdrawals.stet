// The route by which the committee withdraws a mistaken correction.
import error
import json { Json }
import server/http { Request, Response, Staff }
import server/verbs { Verbs }
import ./history { Ending, Rating }
import ./renumbering { choose_start }
import ./state { Correction, State, Withdrawal, database }
import ./terms { Code, NewReason }

pub fn add_routes(edit router: http.Router<Text>) {
  router.write("POST /corrections/withdraw", withdraw)
}

data Mistake is Json { boat: Code, reason: NewReason }

fn withdraw(caller: Staff<Text>, request: Request, sent: Mistake) -> Response {
  renumbering.in_turn(() => database.write(request, caller, (state, tx) => {
    withdrawal = Withdrawal { reason: sent.reason, by: tx.user_id, at: tx.now }
    http.json_of(200, withdraw_last(edit state, sent.boat, withdrawal))
  }))
}

// Races that have started keep their numbers, so the boat only goes back from now on.
pub fn withdraw_last(edit state: State, code: Str, withdrawal: Withdrawal) -> Correction {
  claim if succeeds { result.boat == code and result.withdrawn == withdrawal }
  claim if succeeds {
    is_refiled(old state, state, Correction { ..result, withdrawn: none }, result)
  }

  // No other boat's numbers or corrections change.
  claim state.boats.differs_only_at((old state).boats, code)
  claim every key: (Int, Text) {
    if (old state).corrections.row(key) is some(filed) and filed.boat != code {
      state.corrections.row(key) == filed
    }
  }

  var boat = state.boats.get(code)
    else fail error.bad_request("that boat isn't registered", code: "unknown_boat")
  position = boat.history.last_correction()
    else fail error.conflict("that boat has no correction to withdraw", code: "no_correction")
  made = last_filed(state, code, boat.history.ratings[position])

  at = choose_start(state.settled(withdrawal.at), none, withdrawal.at)

  // A waiting list that was drafted from the correction would lose its basis.
  if boat.history.is_relied_on(position, at) { fail relied_on() }

  // `History.withdraw` guards the yearly limit, which only such a list could break. So it never
  // refuses here.
  has_ended = boat.history.withdraw(position, Ending { at, reason: withdrawal.reason })
  prove has_ended

  // The first check doesn't look at lists from before the correction. If the clock has been set
  // back, one of those may be due while an older, withdrawn correction still applies. Without this
  // correction in its place, that list would move a number that it's meant to keep.
  if not state.kept_numbers_stay(code, boat.history, at) { fail relied_on() }

  withdrawn = Correction { ..made, withdrawn: withdrawal }
  refile(edit state, made, withdrawn)
  prove state.has_filed(withdrawn)
  state.boats.put(code, boat)
  withdrawn
}

fn relied_on() -> error.Error {
  error.conflict(
    "a list that's still to come relies on that correction, so correct the boat instead",
    code: "list_relies_on_it",
  )
}

// The last correction to be made that shows this rating. Ids sort in the order that they were made.
fn last_filed(state: State, code: Str, rating: Rating) -> Correction {
  claim result.shows(code, rating) and state.has_filed(result)

  keys = state.corrections.all().keys().sorted_by(((_, id)) => id)
  for key in reverse keys {
    if state.corrections.get(key) is some(filed)
        and filed.shows(code, rating)
        and state.lists.has(key.0) {
      return filed
    }
  }

  panic("each correction is on a list")
}

// Replaces a correction on each list that shows it. It has a different id on each, so it's found by
// its value. Twins can be made in one millisecond, and then only the later is replaced.
fn refile(edit state: State, made: Correction, withdrawn: Correction) {
  claim is_refiled(old state, state, made, withdrawn)
  claim only_replaces(old state, state, made, withdrawn)

  years = state.lists.all().keys()
  for done, year in years {
    invariant only_replaces(old state, state, made, withdrawn)
    invariant every key: (Int, Text) {
      if years[..done].has(key.0) and (old state).corrections.row(key) == made {
        is_replaced_on(old state, state, key.0, made, withdrawn)
      }
    }

    keys = state.corrections.all().under(year).keys()
    last = keys.last_where(key => state.corrections.get(key) == made) else continue
    state.corrections.put(last, withdrawn)
  }
}

// Whether every list that showed the correction now shows it withdrawn, in the same place.
spec fn is_refiled(before: State, after: State, made: Correction, withdrawn: Correction) -> Bool {
  every key: (Int, Text) {
    if before.lists.row(key.0) is not none and before.corrections.row(key) == made {
      is_replaced_on(before, after, key.0, made, withdrawn)
    }
  }
}

spec fn is_replaced_on(
  before: State,
  after: State,
  year: Int,
  made: Correction,
  withdrawn: Correction,
) -> Bool {
  any id: Text {
    before.corrections.row((year, id)) == made and after.corrections.row((year, id)) == withdrawn
  }
}

spec fn only_replaces(
  before: State,
  after: State,
  made: Correction,
  withdrawn: Correction,
) -> Bool {
  every key: (Int, Text) {
    after.corrections.row(key) == before.corrections.row(key)
      or (before.corrections.row(key) == made and after.corrections.row(key) == withdrawn)
  }
}
