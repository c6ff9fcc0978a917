// A second opinion on a boat that looks like a straggler.
//
// One club can sway the rough fit, and so make other clubs' good results look slow. The gaps here
// come from two kinds' own times, so no third kind can alter them.
import ./ballot { exceeds, middle_two, straggler_ratio }
import ./links { Meetings, Pace }

// `allowances[boat][rival]` is how much slower than the rival the clubs expect the boat to be. A
// rival that has one is a witness for the boat.
pub type Witnesses { allowances: List<List<F64?>> }

pub fn Witnesses.new(boat_count: Size) -> Witnesses {
  Witnesses { allowances: List.filled(boat_count, List<F64?>.filled(boat_count, none)) }
}

pub fn Witnesses.add(edit self, from: Size, to: Size, met: Meetings) {
  if met.sent.size < 2 { return }
  (low, high) = middle_votes(met)
  if exceeds(high - low, straggler_ratio.ln()) { return }

  // Each kind gets the vote that favors it, so that one club of two can't count against it.
  @allowances[to][from] = high
  @allowances[from][to] = -low
}

// A club's two races may include a straggler, so the other clubs choose between its middle gaps.
fn middle_votes(met: Meetings) -> (F64, F64) {
  middles = met.map_clubs(gaps => middle_two(gaps))
  var offers = List<F64>()
  offers.reserve(2 * middles.size)
  for (low, high) in middles { offers.extend([low, high]) }

  usual = ballot.median(offers)
  middle_two(ballot.votes_for(middles.map(((low, high)) => usual.clamp(low, high)), met.sent))
}

// Whether a boat has witnesses among its race's finishers, and is no straggler beside them and its
// own kind.
pub fn Witnesses.clear(self, suspect: Pace, finishers: [Pace]) -> Bool {
  allowances = @allowances[suspect.boat]
  var times = finishers.filter_map(rival => rival.log_time + (try allowances[rival.boat]))
  if times.is_empty() { return false }
  for pace in finishers {
    if pace.boat == suspect.boat { times.push(pace.log_time) }
  }

  not exceeds(suspect.log_time, ballot.faster_middle(times) + straggler_ratio.ln())
}
