// Finds the plain stragglers, which it takes no fit to see. They go first, or one of them could
// decide between two clubs in the rough fit, and so get good results thrown out.
//
// Whatever is usual here is worked out once the far values are dropped, so it's exactly what it
// would be without them.
import sorted/numbers
import ./ballot { exceeds, straggler_ratio }
import ./links { Heat, Meetings, Pace }

// Drops the furthest value while that's over 10% from the median, and more than two are left. Going
// one at a time leaves it no say in which others go. Returns the rest, in order.
fn core_of(values: [F64]) -> List<F64> {
  var rising = copy values, start = 0, end = values.size
  numbers.sort_floats(edit rising)
  while end - start > 2 {
    middle = median_of_sorted(rising[start..end])
    (below, above) = (middle - rising[start], rising[end - 1] - middle)
    if not is_far(max(below, above)) { break }
    if not exceeds(above, below) { start += 1 }
    if not exceeds(below, above) { end -= 1 }
  }

  copy rising[start..end]
}

// It takes two values that agree to show what's usual.
fn usual(core: [F64]) -> F64? {
  if core.size < 2 or (core.size == 2 and is_far(core[1] - core[0])) { return none }
  median_of_sorted(core)
}

fn median_of_sorted(rising: [F64]) -> F64 {
  (rising[(rising.size - 1) / 2] + rising[rising.size / 2]) / 2.0
}

fn is_far(gap: F64) -> Bool { exceeds(gap, straggler_ratio.ln()) }

// A kind's time in one race, given its boats' times.
pub fn kind_time(times: [F64]) -> F64 {
  core = core_of(times)
  usual(core) else core[0]
}

// The most that one kind is usually slower than another, at any club or among them all.
data Leeway {
  gap: F64,
  is_agreed: Bool,  // Whether the clubs have a usual gap between them.
}

// `leeways[boat][rival]` is the boat's against that rival.
pub type Screen { leeways: List<List<Leeway?>> }

pub fn Screen.new(heats: [Heat], boat_count: Size) -> Screen {
  var leeways = List.filled(boat_count, List<Leeway?>.filled(boat_count, none))
  links.visit_pairs(heats, boat_count, (from, to, met) => {
    (gaps, is_agreed) = usual_gaps(met)
    leeways[to][from] = gaps.max_by(gap => gap).map(gap => Leeway { gap, is_agreed })
    leeways[from][to] = gaps.min_by(gap => gap).map(gap => Leeway { gap: -gap, is_agreed })
  })

  Screen { leeways }
}

// Returns each club's usual gap and that of all their votes, and whether the votes have one.
fn usual_gaps(met: Meetings) -> (List<F64>, Bool) {
  var found = List<F64>(), offers = List<F64>(), races = List<Size>()
  offers.reserve(met.sent.size)
  races.reserve(met.sent.size)
  met.visit_clubs(gaps => {
    // Most clubs have just one race of a given pair, so that case doesn't allocate.
    if gaps.size == 1 {
      offers.push(gaps[0])
      return races.push(1)
    }

    core = core_of(gaps)
    if usual(core) is some(own) {
      found.push(own)
      offers.push(own)
      races.push(core.size)
    } else {
      offers.extend(core)
      races.grow_by(core.size, 1)
    }
  })

  agreed = usual(core_of(ballot.votes_for(offers, races))) else return (found, false)
  found.push(agreed)
  (found, true)
}

// Whether a boat is a straggler beside its own kind and the rivals that it has a leeway against.
pub fn Screen.catches(self, suspect: Pace, finishers: [Pace]) -> Bool {
  leeways = @leeways[suspect.boat]
  var own = Poll {}, agreed = Poll {}, others = Poll {}
  for rival in finishers {
    lead = suspect.log_time - rival.log_time
    if rival.boat == suspect.boat { own.add(lead) }
    Leeway { gap, is_agreed } = leeways[rival.boat] else continue
    if is_agreed { agreed.add(lead - gap) } else { others.add(lead - gap) }

    // The rest can't change the answer, and looking them up is slow.
    if 2 * (agreed.boats - agreed.far_ahead) > finishers.size { return false }
  }

  // One club can set a leeway that isn't agreed, so those are a last resort.
  rivals = if agreed.boats > 0 { agreed } else { others }
  rivals.boats > 0 and 2 * (own.far_ahead + rivals.far_ahead) >= own.boats + rivals.boats
}

// How many boats a suspect was compared with, and how many of those it straggled behind.
data Poll { boats: Int = 0, far_ahead: Int = 0 }

fn Poll.add(edit self, lead: F64) {
  @boats += 1
  if is_far(lead) { @far_ahead += 1 }
}
