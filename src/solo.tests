// Steps that change one boat's numbers with no server, for tests that need to choose the time of
// each change, or to make thousands of them.
import server/saved_state
import ./corrections { CorrectionRequest, make_correction }
import ./draft { Draft, Policy }
import ./history { History }
import ./publishing { Approval, publish_draft }
import ./state { Boat, Correction, State, Withdrawal }
import ./survey { Evidence }
import ./terms { Number, Year, start_of_year }
import ./withdrawals

pub const new_year = start_of_year(2027)

// The Solo is the only boat, and 2027's list has it at 1100.
pub fn listed_solo() -> State {
  var state = State {}
  state.boats.put("solo", Boat { name: "Solo", history: History(1100) })
  publish_solo(edit state, 2027, new_year)
  state
}

pub fn publish_solo(edit state: State, year: Year, now: Moment) {
  last = state.latest_rating("solo") else panic("it's registered")
  policy = Policy { reference: "solo" }
  state.drafts.put(
    year,
    Draft([("solo", last.number)], [Evidence { estimate: none }], policy, 2, now),
  )
  publish_draft(edit state, year, Approval { revision: 1, takes_effect: none }, 2, now)
}

pub fn correct_solo(
  edit state: State,
  now: Moment,
  takes_effect: Moment?,
  number: Number = 1200,
) -> Correction {
  var tx = saved_state.fake_tx("chair", now)
  make_correction(edit state, edit tx, CorrectionRequest {
    boat: "solo",
    number,
    reason: "New rig",
    takes_effect,
  })
}

pub fn withdraw_solo(edit state: State, at: Moment) -> Correction {
  withdrawals.withdraw_last(edit state, "solo", Withdrawal { reason: "Slip", by: "chair", at })
}
