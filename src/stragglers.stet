// Leaves out the boats that were too slow to say anything about their kind's handicap. `remove` has
// the three steps in order. What they share comes next, and then what each one needs.
//
// Boats and clubs are numbered here, and times are logarithms.
import sorted/numbers
import ./ballot { Ballot, exceeds, median_of_sorted, middle_two }
import ./fit
import ./links { Finishers, Heat, Link, Meetings, Pace, is_one_kind }

// The 10% line. A straggler is more than this far behind its race's middle finisher.
pub const margin = 1.1.ln()

fn is_far(behind: F64) -> Bool { exceeds(behind, margin) }

pub data Straggler { club: Size, boat: Size }

// Takes the stragglers out of the races, and returns them. A race that's then of one kind says
// nothing about handicaps, so it goes too. `present` has the logarithm of each boat's number.
pub fn remove(edit races: List<Finishers>, present: [F64], reference: Size) -> List<Straggler> {
  var found = List<Straggler>()

  // 1. Plain stragglers are those that it takes no fit to see. They go first, or one of them could
  // decide between two clubs in the rough fit, and so get good results thrown out.
  remove_plain(edit races, present.size, edit found)
  races.retain(race => not is_one_kind(race.paces))

  // 2. A rough fit to what's left gives each kind a handicap. By the present numbers, a kind whose
  // number is far too low would always straggle, and so would never be put right.
  (rough, witnesses) = rough_fit(races, present, reference)
  is_settled = settled_kinds(races, reference, rough)

  // 3. The other stragglers are far behind by those handicaps, and no witnesses clear them.
  for edit race in races {
    middle = middle_time(race.paces, rough, is_settled)
    _ = remove_where(edit race, edit found, (pace, all) => {
      is_far(pace.log_time - rough[pace.boat] - middle) and not witnesses.clear(pace, all)
    })
  }

  races.retain(race => not is_one_kind(race.paces))
  found
}

// Judges each finisher among all of them, and returns whether any was a straggler.
fn remove_where(
  edit race: Finishers,
  edit found: List<Straggler>,
  is_straggler: fn(Pace, [Pace]) -> Bool,
) -> Bool {
  all = replace(edit race.paces, [])
  race.paces.reserve(all.size)
  for pace in all {
    if is_straggler(pace, all) {
      found.push(Straggler { club: race.club, boat: pace.boat })
    } else {
      race.paces.push(pace)
    }
  }

  race.paces.size < all.size
}

// How far one kind may lag behind another and still be on pace with it.
data Leeway {
  lag: F64,
  is_agreed: Bool,  // Whether the clubs have a usual lag between them.
}

type Verdict = on_pace | far_behind | no_rivals

// Whether a boat is far behind the faster middle of its own kind and the rivals that it has a
// leeway against, once that's added to their times. The screen and the witnesses both ask this.
//
// It's far behind that middle just when it's far behind half of them or more, so they're counted
// and not sorted.
fn judge(suspect: Pace, finishers: [Pace], leeway_against: fn(Size) -> Leeway?) -> Verdict {
  var own = Poll {}, agreed = Poll {}, others = Poll {}
  for rival in finishers {
    behind = suspect.log_time - rival.log_time
    if rival.boat == suspect.boat { own.add(behind) }
    Leeway { lag, is_agreed } = leeway_against(rival.boat) else continue
    if is_agreed { agreed.add(behind - lag) } else { others.add(behind - lag) }

    // The rest can't change the answer, and looking them up is slow.
    if 2 * (agreed.boats - agreed.far_ahead) > finishers.size { return :on_pace }
  }

  // One club can set a leeway that isn't agreed, so those are a last resort.
  rivals = if agreed.boats > 0 { agreed } else { others }
  if rivals.boats == 0 { return :no_rivals }
  if 2 * (own.far_ahead + rivals.far_ahead) >= own.boats + rivals.boats {
    :far_behind
  } else {
    :on_pace
  }
}

// How many boats a suspect was compared with, and how many of those it straggled behind.
data Poll { boats: Int = 0, far_ahead: Int = 0 }

fn Poll.add(edit self, behind: F64) {
  @boats += 1
  if is_far(behind) { @far_ahead += 1 }
}

fn remove_plain(edit races: List<Finishers>, boat_count: Size, edit found: List<Straggler>) {
  screen = Screen(races.map(race => race.heat(usual_time)), boat_count)
  for edit race in races {
    // One straggler can hide another in its race.
    while remove_where(edit race, edit found, (pace, all) => screen.catches(pace, all)) {}
  }
}

// Finds the plain stragglers. `leeways[boat][rival]` is the most that the boat usually lags behind
// that rival, at any club or among them all. What's usual is worked out once the far values are
// dropped, so it's exactly what it would be without them.
type Screen { leeways: List<List<Leeway?>> }

fn Screen.new(heats: [Heat], boat_count: Size) -> Screen {
  var leeways = List.filled(boat_count, List<Leeway?>.filled(boat_count, none))
  links.visit_pairs(heats, boat_count, (from, to, met) => {
    (lags, is_agreed) = usual_lags(met)
    leeways[to][from] = lags.max_by(lag => lag).map(lag => Leeway { lag, is_agreed })
    leeways[from][to] = lags.min_by(lag => lag).map(lag => Leeway { lag: -lag, is_agreed })
  })

  Screen { leeways }
}

// Returns each club's usual lag and that of all their votes, and whether the votes have one.
fn usual_lags(met: Meetings) -> (List<F64>, Bool) {
  var found = List<F64>(), offers = List<F64>(), races = List<Size>()
  offers.reserve(met.sent.size)
  races.reserve(met.sent.size)
  met.visit_clubs(lags => {
    // Most clubs have just one race of a given pair, so that case doesn't allocate.
    if lags.size == 1 {
      offers.push(lags[0])
      return races.push(1)
    }

    core = core_of(lags)
    if usual(core) is some(own) {
      found.push(own)
      offers.push(own)
      races.push(core.size)
    } else {
      offers.extend(core)
      races.grow_by(core.size, 1)
    }
  })

  agreed = usual(core_of(ballot.votes_for(offers, races))) else return (found, false)
  found.push(agreed)
  (found, true)
}

fn Screen.catches(self, suspect: Pace, finishers: [Pace]) -> Bool {
  leeways = @leeways[suspect.boat]
  judge(suspect, finishers, rival => leeways[rival]) is :far_behind
}

// Drops the furthest value while that's over 10% from the median, and more than two are left. Going
// one at a time leaves it no say in which others go. Returns the rest, in order.
fn core_of(values: [F64]) -> List<F64> {
  var rising = copy values, start = 0, end = values.size
  numbers.sort_floats(edit rising)
  while end - start > 2 {
    middle = median_of_sorted(rising[start..end])
    (below, above) = (middle - rising[start], rising[end - 1] - middle)
    if not is_far(max(below, above)) { break }
    if not exceeds(above, below) { start += 1 }
    if not exceeds(below, above) { end -= 1 }
  }

  copy rising[start..end]
}

// It takes two values that agree to show what's usual.
fn usual(core: [F64]) -> F64? {
  if core.size < 2 or (core.size == 2 and is_far(core[1] - core[0])) { return none }
  median_of_sorted(core)
}

// A kind's time in one race, given its boats' times.
fn usual_time(times: [F64]) -> F64 {
  core = core_of(times)
  usual(core) else core[0]
}

// Returns the logarithm of a handicap for each boat. The witnesses come with it, since a pass over
// every pair of kinds is slow.
fn rough_fit(races: [Finishers], present: [F64], reference: Size) -> (List<F64>, Witnesses) {
  heats = races.map(rough_heat)
  var pairs = List<Link>(), witnesses = Witnesses(present.size)
  links.visit_pairs(heats, present.size, (from, to, met) => {
    pairs.push(Link(from, to, met))
    witnesses.add(from, to, met)
  })

  (fit.log_handicaps(:rough, heats, pairs, present, reference), witnesses)
}

fn rough_heat(race: Finishers) -> Heat { race.heat(times => ballot.faster_middle(times)) }

// Marks the kinds whose rough handicaps one club can't have swayed much: the reference, those that
// enough clubs race to outvote any one, and those that two clubs agree on against the reference,
// closely enough that neither makes stragglers of the other's good results.
fn settled_kinds(races: [Finishers], reference: Size, rough: [F64]) -> List<Bool> {
  var clubs = List.filled(rough.size, List<Size>())
  for race in races {
    for pace in race.paces {
      if clubs[pace.boat].size < ballot.quorum { clubs[pace.boat].push_unique(race.club) }
    }
  }

  direct = gaps_to(races, reference, rough)
  List.filled_by(clubs.size, boat => {
    boat == reference
      or clubs[boat].size == ballot.quorum
      or direct[boat].agrees_within(margin / 2.0)
  })
}

// Finds how much slower each kind was than the reference on corrected time, in each race with both.
fn gaps_to(races: [Finishers], reference: Size, rough: [F64]) -> List<Ballot> {
  var found = List.filled(rough.size, Ballot())
  for race in races {
    heat = rough_heat(race)
    theirs = heat.paces.first_where(pace => pace.boat == reference) else continue
    for ours in heat.paces {
      gap = (ours.log_time - rough[ours.boat]) - (theirs.log_time - rough[reference])
      found[ours.boat].add(heat.club, gap)
    }
  }

  found
}

// The corrected time of a race's middle finisher, by the rough handicaps.
fn middle_time(paces: [Pace], rough: [F64], is_settled: [Bool]) -> F64 {
  corrected = paces.map(pace => pace.log_time - rough[pace.boat])
  var settled = List<F64>()
  for position, pace in paces {
    if is_settled[pace.boat] { settled.push(corrected[position]) }
  }

  // Another club could make the unsettled kinds look fast, and so the rest look like stragglers.
  middle = ballot.faster_middle(corrected)
  if settled.size > 1 { max(middle, ballot.faster_middle(settled)) } else { middle }
}

// A second opinion on a boat that looks like a straggler. One club can sway the rough fit, and so
// make other clubs' good results look slow. The lags here come from two kinds' own times, so no
// third kind can alter them.
//
// `allowances[boat][rival]` is how much slower than the rival the clubs expect the boat to be. A
// rival that has one is a witness for the boat.
type Witnesses { allowances: List<List<F64?>> }

fn Witnesses.new(boat_count: Size) -> Witnesses {
  Witnesses { allowances: List.filled(boat_count, List<F64?>.filled(boat_count, none)) }
}

fn Witnesses.add(edit self, from: Size, to: Size, met: Meetings) {
  if met.sent.size < 2 { return }
  (low, high) = middle_votes(met)
  if is_far(high - low) { return }

  // Each kind gets the vote that favors it, so that one club of two can't count against it.
  @allowances[to][from] = high
  @allowances[from][to] = -low
}

// A club's two races may include a straggler, so the other clubs choose between its middle lags.
fn middle_votes(met: Meetings) -> (F64, F64) {
  middles = met.map_clubs(lags => middle_two(lags))
  var offers = List<F64>()
  offers.reserve(2 * middles.size)
  for (low, high) in middles { offers.extend([low, high]) }

  middle = ballot.median(offers)
  middle_two(ballot.votes_for(middles.map(((low, high)) => middle.clamp(low, high)), met.sent))
}

// A boat with no witnesses in its race isn't cleared.
fn Witnesses.clear(self, suspect: Pace, finishers: [Pace]) -> Bool {
  allowances = @allowances[suspect.boat]
  judge(suspect, finishers, rival => Leeway { lag: try allowances[rival], is_agreed: true })
    is :on_pace
}
