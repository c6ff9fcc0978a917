// The route by which the committee withdraws a mistaken correction.
import error
import json { Json }
import tasks
import server/http { Request, Response, Staff }
import server/verbs { Verbs }
import ./history { Ending, Rating }
import ./renumbering
import ./state { Correction, State, Withdrawal, database }
import ./terms { Code, NewReason }

pub fn add_routes(edit router: http.Router<Text>) {
  router.write("POST /corrections/withdraw", withdraw)
}

data Mistake is Json { boat: Code, reason: NewReason }

fn withdraw(caller: Staff<Text>, request: Request, sent: Mistake) -> Response {
  reply = renumbering.in_turn(() => database.write(request, caller, (state, tx) => {
    withdrawal = Withdrawal { reason: sent.reason, by: tx.user_id, at: tx.now }
    http.json_of(200, withdraw_last(edit state, sent.boat, withdrawal))
  }))

  // The boat goes back in the next millisecond, and a fast caller could otherwise read before then.
  _ = tasks.sleep(1ms)
  reply
}

// Races that have started keep their numbers, so the boat only goes back from now on.
pub fn withdraw_last(edit state: State, code: Str, withdrawal: Withdrawal) -> Correction {
  var boat = state.boats.get(code)
    else fail error.bad_request("that boat isn't registered", code: "unknown_boat")
  position = boat.history.last_correction()
    else fail error.conflict("that boat has no correction to withdraw", code: "no_correction")
  made = last_filed(state, code, boat.history.ratings[position])

  ending = Ending { at: state.settled(withdrawal.at) + 1ms, reason: withdrawal.reason }
  if not boat.history.withdraw(position, ending)
      or not state.kept_numbers_stay(code, boat.history, ending.at) {
    fail error.conflict(
      "the next list would then move the boat with no reason, so correct it instead",
      code: "list_relies_on_it",
    )
  }

  state.boats.put(code, boat)
  withdrawn = Correction { ..made, withdrawn: withdrawal }
  refile(edit state, made, withdrawn)
  withdrawn
}

// The last correction to be made that shows this rating. Ids sort in the order that they were made.
fn last_filed(state: State, code: Str, rating: Rating) -> Correction {
  rows = state.corrections.all().to_list().filter(((_, filed)) => filed.shows(code, rating))
  (_, last) = rows.max_by((((_, id), _)) => id) else panic("each correction is on a list")
  last
}

// Replaces a correction on each list that shows it. It has a different id on each, so it's found by
// its value. Twins can be made in one millisecond, and then only the later is replaced.
fn refile(edit state: State, made: Correction, withdrawn: Correction) {
  for year in state.lists.all().keys() {
    rows = state.corrections.all().under(year).to_list()
    (key, _) = rows.last_where(((_, filed)) => filed == made) else continue
    state.corrections.put(key, withdrawn)
  }
}
