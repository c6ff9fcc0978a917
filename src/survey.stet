// Turns race results into evidence about each kind of boat.
import json { Json }
import ./ballot { Ballot }
import ./fit { Chain }
import ./links { Heat, Pace }
import ./race { Race }
import ./terms { Number }
import ./witnesses { Witnesses }

pub data Evidence {
  races: Int = 0,          // Races in which it was compared with another kind.
  counted_races: Int = 0,  // The same, once the busiest club is capped.
  clubs: Int = 0,
  finishes: Int = 0,    // Finishes that were used.
  stragglers: Int = 0,  // Finishes that were left out for being too slow.
  chain: Chain = :missing,
  estimate: Number?,  // The number that it sailed to, if it has a chain and that's on the scale.
}

pub Evidence is Json

// One race's finishers, of which several may be of one kind.
data Finishers { club: Size, paces: List<Pace> }

pub type Survey {
  numbers: List<Number>,
  boat_positions: Map<Text, Size>,
  club_positions: Map<Text, Size> = Map(),
  races: List<Finishers> = [],
}

// Takes each boat's code and present number.
pub fn Survey.new(boats: [(Text, Number)]) -> Survey {
  var boat_positions = Map<Text, Size>()
  for position, (code, _) in boats { boat_positions[code] = position }

  Survey { numbers: boats.map(boat => boat.1), boat_positions }
}

fn Survey.position(self, boat: Str) -> Size {
  @boat_positions.get(boat) else panic("a survey has every registered boat")
}

pub fn Survey.add(edit self, club: Str, sailed: Race) {
  paces = sailed.starters.filter_map(starter => {
    lap_time = F64(try starter.seconds) / F64(starter.laps)
    Pace { boat: @position(starter.boat), log_time: lap_time.ln() }
  })

  // A race of one kind says nothing about handicaps.
  if paces.all(pace => pace.boat == paces[0].boat) { return }
  next_position = @club_positions.size
  @races.push(Finishers { club: @club_positions.get_or_insert(club, next_position), paces })
}

// Returns the evidence for each boat, in the order that `new` was given them.
pub fn Survey.evidence(
  self,
  reference_code: Str,
  min_races: Int = fit.link_races,
) -> List<Evidence> {
  (boat_count, reference) = (@numbers.size, @position(reference_code))
  var found = List.filled(boat_count, Evidence { estimate: none }), heats = List<Heat>()
  var races_by_club = List.filled(boat_count, Map<Size, Size>())
  rough = @rough_handicaps(reference)
  is_settled = @settled_kinds(reference, rough)
  witnesses = Witnesses(@rough_heats(), boat_count)
  for finishers in @races {
    (kept, stragglers) = finishers.split_off_stragglers(rough, is_settled, witnesses)
    for pace in stragglers { found[pace.boat].stragglers += 1 }

    heat = kept.heat(times => ballot.median(times))
    if heat.paces.size < 2 { continue }
    for pace in kept.paces { found[pace.boat].finishes += 1 }
    for pace in heat.paces { races_by_club[pace.boat].get_or_insert(heat.club, 0) += 1 }
    heats.push(heat)
  }

  pairs = links.between_boats(heats, boat_count)
  chains = fit.chains(pairs, boat_count, reference, min_races)
  fitted = fit.log_handicaps(:fine, heats, pairs, @log_numbers(), reference)
  for boat, edit evidence in found {
    sent = races_by_club[boat].values()
    evidence.races = sent.sum()
    evidence.counted_races = ballot.counted_races(sent).sum()
    evidence.clubs = sent.size
    evidence.chain = chains[boat]
    if evidence.chain is not :missing {
      evidence.estimate = number_at_gap(@numbers[reference], fitted[boat] - fitted[reference])
    }
  }

  found
}

// Returns the logarithm of a handicap for each boat, to judge stragglers by. It comes from a first
// fit to all the results. By the published numbers, a kind whose number is far too low would always
// straggle, and so would never be put right.
fn Survey.rough_handicaps(self, reference: Size) -> List<F64> {
  heats = @rough_heats()
  pairs = links.between_boats(heats, @numbers.size)
  fit.log_handicaps(:rough, heats, pairs, @log_numbers(), reference)
}

fn Survey.rough_heats(self) -> List<Heat> { @races.map(finishers => finishers.rough_heat()) }

fn Survey.log_numbers(self) -> List<F64> { @numbers.map(number => F64(number).ln()) }

// Marks the kinds whose rough handicaps one club can't have swayed much: the reference, those that
// enough clubs race to outvote any one, and those that two clubs agree on against the reference.
fn Survey.settled_kinds(self, reference: Size, rough: [F64]) -> List<Bool> {
  var clubs = List.filled(@numbers.size, List<Size>())
  for finishers in @races {
    for pace in finishers.paces {
      if clubs[pace.boat].size < ballot.quorum { clubs[pace.boat].push_unique(finishers.club) }
    }
  }

  direct = @gaps_to(reference, rough)
  List.filled_by(clubs.size, boat => {
    boat == reference or clubs[boat].size == ballot.quorum or direct[boat].agrees_on_no_gap()
  })
}

// Finds how much slower each kind was than the reference on corrected time, in each race with both.
fn Survey.gaps_to(self, reference: Size, rough: [F64]) -> List<Ballot> {
  var found = List.filled(@numbers.size, Ballot())
  for finishers in @races {
    heat = finishers.rough_heat()
    theirs = heat.paces.first_where(pace => pace.boat == reference) else continue
    for ours in heat.paces {
      gap = (ours.log_time - rough[ours.boat]) - (theirs.log_time - rough[reference])
      found[ours.boat].add(heat.club, gap)
    }
  }

  found
}

fn Finishers.split_off_stragglers(
  self,
  log_handicaps: [F64],
  is_settled: [Bool],
  witnesses: Witnesses,
) -> (Finishers, List<Pace>) {
  corrected = @paces.map(pace => pace.log_time - log_handicaps[pace.boat])
  var middle = ballot.faster_middle(corrected), settled = List<F64>()
  for position, pace in @paces {
    if is_settled[pace.boat] { settled.push(corrected[position]) }
  }

  // Another club could make the unsettled kinds look fast, and so the rest look like stragglers.
  if settled.size > 1 { middle = max(middle, ballot.faster_middle(settled)) }

  cutoff = middle + ballot.straggler_ratio.ln()
  var kept = List<Pace>(), stragglers = List<Pace>()
  for position, pace in @paces {
    if ballot.exceeds(corrected[position], cutoff) and not witnesses.clear(pace, @paces) {
      stragglers.push(pace)
    } else {
      kept.push(pace)
    }
  }

  (Finishers { club: @club, paces: kept }, stragglers)
}

fn Finishers.rough_heat(self) -> Heat { @heat(times => ballot.faster_middle(times)) }

fn Finishers.heat(self, typical: fn([F64]) -> F64) -> Heat {
  var by_boat = Map<Size, List<F64>>()
  for pace in @paces { by_boat.get_or_insert(pace.boat, []).push(pace.log_time) }

  Heat { club: @club, paces: by_boat.map((boat, times) => Pace { boat, log_time: typical(times) }) }
}

// A half rounds up.
fn number_at_gap(reference: Number, gap: F64) -> Number? {
  Number.of(try (F64(reference) * (gap + ballot.rounding_error).exp()).round().to_int())
}
