// The route by which the committee corrects a boat's number between one list and the next.
import error
import json { Json }
import server/http { Created, Reply, Request, Response, Staff }
import server/saved_state { Tx }
import server/verbs { Verbs }
import ./history { Rating }
import ./renumbering { choose_start, rate }
import ./state { Correction, State, database }
import ./terms { Code, DateTime, NewReason, Number }

const max_corrections = 2_000  // to each list

pub fn add_routes(edit router: http.Router<Text>) { router.write("POST /corrections", correct) }

pub data CorrectionRequest is Json {
  boat: Code,
  number: Number,
  reason: NewReason,
  takes_effect: DateTime?,
}

fn correct(caller: Staff<Text>, request: Request, sent: CorrectionRequest) -> Response {
  renumbering.in_turn(() => database.write(request, caller, (state, tx) => {
    Created(make_correction(edit state, edit tx, sent)).respond()
  }))
}

pub fn make_correction(edit state: State, edit tx: Tx, sent: CorrectionRequest) -> Correction {
  claim if succeeds {
    result.boat == sent.boat
      and result.number == sent.number
      and result.reason == sent.reason
      and (sent.takes_effect is none or sent.takes_effect == result.takes_effect)
  }

  claim if succeeds { state.has_filed(result) and is_on_each_list(state, result) }

  CorrectionRequest { boat, number, reason, .. } = sent
  error.check(state.boats.has(boat), "that boat isn't registered", code: "unknown_boat")
  takes_effect = choose_start(state.settled(tx.now), sent.takes_effect, tx.now)
  correction = Correction {
    boat,
    number,
    reason,
    takes_effect,
    published_at: tx.now,
    by: tx.user_id,
  }

  file_correction(edit state, edit tx, correction)
  rate(edit state, boat, Rating { number, takes_effect, source: :corrected(reason) })
  correction
}

// Files a correction under each list that it amends.
fn file_correction(edit state: State, edit tx: Tx, correction: Correction) {
  claim if succeeds {
    state.has_filed(correction) and is_on_each_list(state, correction)
  }

  claim every key: (Int, Text) {
    state.corrections.row(key) == (old state).corrections.row(key)
      or ((old state).corrections.row(key) is none and state.corrections.row(key) == correction)
  }

  years = lists_from(state, correction.takes_effect)
  if years.is_empty() {
    fail error.conflict("there's no list to correct", code: "no_list")
  }

  for done, year in years {
    invariant every i in 0..done {
      any id: Text { state.corrections.row((years[i], id)) == correction }
    }

    if state.corrections.count_under(year) >= max_corrections
        and (not calls_off_another(state, correction)
          or withdrew_extra(state, year, correction.boat)) {
      fail error.conflict("the list has too many corrections", code: "quota")
    }

    state.corrections.insert((year, tx.new_id()), correction)
  }
}

// Whether a correction replaces at once one that's still to come. That one would hold up the next
// list, so even a full list has room for this, which can only happen once for each boat.
fn calls_off_another(state: State, correction: Correction) -> Bool {
  correction.takes_effect == state.settled(correction.published_at) + 1ms
    and state.latest_rating(correction.boat) is some(last)
    and last.source is :corrected(_)
    and correction.takes_effect < last.takes_effect
}

// Whether a list took a boat's correction past its quota, and that's been withdrawn. The scheduled
// one is then back, and calling it off again and again would grow the list without end.
fn withdrew_extra(state: State, year: Int, boat: Str) -> Bool {
  filed = state.corrections.all().under(year).values()
  any i in max_corrections..filed.size { filed[i].boat == boat and filed[i].withdrawn is not none }
}

// Whether a club finds the correction on every list that it could use once that has taken effect.
spec fn is_on_each_list(state: State, correction: Correction) -> Bool {
  every year: Int {
    if lasts_past(state, year, correction.takes_effect) {
      any id: Text { state.corrections.row((year, id)) == correction }
    }
  }
}

// Whether a year has a list, and no later one has replaced it by that moment.
spec fn lasts_past(state: State, year: Int, moment: Moment) -> Bool {
  state.lists.row(year) is not none and every later: Int {
    if later > year and state.lists.row(later) is some(list) { moment < list.takes_effect }
  }
}

// The years of the list that's in force at a moment, and of any published to follow it.
fn lists_from(state: State, moment: Moment) -> List<Int> {
  claim every year in result { state.lists.row(year) is not none }
  claim every year: Int {
    if lasts_past(state, year, moment) { result.has(year) }
  }

  var years = List<Int>()
  for row in state.lists.all().reversed() {
    years.push(row.key())
    if row.value().takes_effect <= moment { break }
  }

  years
}
