// Turns race results into evidence about each kind of boat.
import json { Json }
import ./ballot { Ballot }
import ./by_club { Row, Tally, number_at_gap }
import ./fit { Chain }
import ./links { Heat, Link, Pace }
import ./race { Race }
import ./screen { Screen }
import ./terms { Number }
import ./witnesses { Witnesses }

pub data Evidence {
  races: Int = 0,          // Races in which it was compared with another kind.
  counted_races: Int = 0,  // The same, once the busiest club is capped.
  clubs: Int = 0,
  finishes: Int = 0,    // Finishes that were used.
  stragglers: Int = 0,  // Finishes that were left out for being too slow.
  chain: Chain = :missing,
  estimate: Number?,  // The number that it sailed to, if it has a chain and that's on the scale.
}

pub Evidence is Json

// `evidence` and `rows` have an item for each boat, in the order that the survey was given them.
// A row's club is a position in `clubs`, which has their codes in order.
pub data Report { evidence: List<Evidence>, rows: List<List<Row>>, clubs: List<Text> }

// One race's finishers, of which several may be of one kind. Any stragglers are among the `paces`
// until they're split off.
data Finishers { club: Size, paces: List<Pace>, stragglers: List<Pace> = [] }

pub type Survey {
  numbers: List<Number>,
  boat_positions: Map<Text, Size>,
  club_positions: Map<Text, Size> = Map(),
  races: List<Finishers> = [],
}

// Takes each boat's code and present number.
pub fn Survey.new(boats: [(Text, Number)]) -> Survey {
  var boat_positions = Map<Text, Size>()
  for position, (code, _) in boats { boat_positions[code] = position }

  Survey { numbers: boats.map(boat => boat.1), boat_positions }
}

fn Survey.position(self, boat: Str) -> Size {
  @boat_positions.get(boat) else panic("a survey has every registered boat")
}

pub fn Survey.add(edit self, club: Str, sailed: Race) {
  var paces = sailed.starters.filter_map(starter => {
    lap_time = F64(try starter.seconds) / F64(starter.laps)
    Pace { boat: @position(starter.boat), log_time: lap_time.ln() }
  })

  // A race of one kind says nothing about handicaps.
  if is_one_kind(paces) { return }

  // Going through pairs of kinds is faster if each race has them in order.
  paces.sort_by_int(pace => pace.boat)
  next_position = @club_positions.size
  @races.push(Finishers { club: @club_positions.get_or_insert(club, next_position), paces })
}

fn is_one_kind(paces: [Pace]) -> Bool { paces.all(pace => pace.boat == paces[0].boat) }

pub fn Survey.report(take self, reference_code: Str, min_races: Int) -> Report {
  (boat_count, reference) = (@numbers.size, @position(reference_code))
  @split_off_plain_stragglers()
  (rough, witnesses) = @rough_fit(reference)
  is_settled = @settled_kinds(reference, rough)
  for edit finishers in @races { finishers.split_off_stragglers(rough, is_settled, witnesses) }

  heats = @races.filter_map(finishers => finishers.used_heat())
  pairs = links.between_boats(heats, boat_count)
  chains = fit.chains(pairs, boat_count, reference, min_races)
  fitted = fit.log_handicaps(:fine, heats, pairs, @log_numbers(), reference)
  estimates = List.filled_by(boat_count, boat => {
    if chains[boat] is :missing { return none }
    number_at_gap(@numbers[reference], fitted[boat] - fitted[reference])
  })

  clubs = @club_positions.keys().sorted()
  rows = @rows(clubs, estimates)
  evidence = List.filled_by(boat_count, boat => add_up(rows[boat], chains[boat], estimates[boat]))
  Report { evidence, rows, clubs }
}

// Returns each boat's rows. Going club by club puts them in order, and holds few gaps at a time.
fn Survey.rows(self, clubs: [Text], estimates: [Number?]) -> List<List<Row>> {
  corrections = estimates.map(estimate => estimate.map(by_club.correction))
  var races_of = List.filled(clubs.size, List<Size>())
  for position, finishers in @races { races_of[finishers.club].push(position) }

  var rows = List.filled(@numbers.size, List<Row>())
  for club, code in clubs {
    var tally = Tally(club)
    for position in races_of[@club_positions[code]] {
      finishers = @races[position]
      for pace in finishers.stragglers { tally.add_straggler(pace.boat) }
      if finishers.used_heat() is some(heat) { tally.add_race(finishers.paces, heat, corrections) }
    }

    tally.add_rows(edit rows)
  }

  for edit own in rows { by_club.cap(edit own) }

  rows
}

fn add_up(rows: [Row], chain: Chain, estimate: Number?) -> Evidence {
  Evidence {
    races: rows.sum(row => row.races),
    counted_races: rows.sum(row => row.counted_races),
    clubs: rows.count(row => row.races > 0),
    finishes: rows.sum(row => row.finishes),
    stragglers: rows.sum(row => row.stragglers),
    chain,
    estimate,
  }
}

fn Survey.split_off_plain_stragglers(edit self) {
  plain = Screen(@races.map(finishers => finishers.heat(screen.kind_time)), @numbers.size)
  for edit finishers in @races {
    // One straggler can hide another in its race.
    while finishers.split_off((pace, all) => plain.catches(pace, all)) {}

    if is_one_kind(finishers.paces) { finishers.paces.clear() }
  }
}

// Returns the logarithm of a handicap for each boat, to judge the other stragglers by. It comes
// from a first fit to the results that are left. By the published numbers, a kind whose number is
// far too low would always straggle, and so would never be put right.
//
// The witnesses come with it, since a pass over every pair of kinds is slow.
fn Survey.rough_fit(self, reference: Size) -> (List<F64>, Witnesses) {
  heats = @rough_heats()
  var pairs = List<Link>(), witnesses = Witnesses(@numbers.size)
  links.visit_pairs(heats, @numbers.size, (from, to, met) => {
    pairs.push(Link(from, to, met))
    witnesses.add(from, to, met)
  })

  (fit.log_handicaps(:rough, heats, pairs, @log_numbers(), reference), witnesses)
}

fn Survey.rough_heats(self) -> List<Heat> { @races.map(finishers => finishers.rough_heat()) }

fn Survey.log_numbers(self) -> List<F64> { @numbers.map(number => F64(number).ln()) }

// Marks the kinds whose rough handicaps one club can't have swayed much: the reference, those that
// enough clubs race to outvote any one, and those that two clubs agree on against the reference.
fn Survey.settled_kinds(self, reference: Size, rough: [F64]) -> List<Bool> {
  var clubs = List.filled(@numbers.size, List<Size>())
  for finishers in @races {
    for pace in finishers.paces {
      if clubs[pace.boat].size < ballot.quorum { clubs[pace.boat].push_unique(finishers.club) }
    }
  }

  direct = @gaps_to(reference, rough)
  List.filled_by(clubs.size, boat => {
    boat == reference or clubs[boat].size == ballot.quorum or direct[boat].agrees_on_no_gap()
  })
}

// Finds how much slower each kind was than the reference on corrected time, in each race with both.
fn Survey.gaps_to(self, reference: Size, rough: [F64]) -> List<Ballot> {
  var found = List.filled(@numbers.size, Ballot())
  for finishers in @races {
    heat = finishers.rough_heat()
    theirs = heat.paces.first_where(pace => pace.boat == reference) else continue
    for ours in heat.paces {
      gap = (ours.log_time - rough[ours.boat]) - (theirs.log_time - rough[reference])
      found[ours.boat].add(heat.club, gap)
    }
  }

  found
}

fn Finishers.split_off_stragglers(
  edit self,
  log_handicaps: [F64],
  is_settled: [Bool],
  witnesses: Witnesses,
) {
  if @paces.is_empty() { return }
  corrected = @paces.map(pace => pace.log_time - log_handicaps[pace.boat])
  var middle = ballot.faster_middle(corrected), settled = List<F64>()
  for position, pace in @paces {
    if is_settled[pace.boat] { settled.push(corrected[position]) }
  }

  // Another club could make the unsettled kinds look fast, and so the rest look like stragglers.
  if settled.size > 1 { middle = max(middle, ballot.faster_middle(settled)) }

  cutoff = middle + ballot.straggler_ratio.ln()
  _ = @split_off((pace, all) => {
    ballot.exceeds(pace.log_time - log_handicaps[pace.boat], cutoff)
      and not witnesses.clear(pace, all)
  })
}

// Judges each finisher among all of them, and returns whether any was a straggler.
fn Finishers.split_off(edit self, is_straggler: fn(Pace, [Pace]) -> Bool) -> Bool {
  all = replace(edit @paces, [])
  @paces.reserve(all.size)
  for pace in all {
    if is_straggler(pace, all) { @stragglers.push(pace) } else { @paces.push(pace) }
  }

  @paces.size < all.size
}

// A race isn't used if it's of one kind once the stragglers are out.
fn Finishers.used_heat(self) -> Heat? {
  heat = @heat(times => ballot.median(times))
  if heat.paces.size < 2 { none } else { heat }
}

fn Finishers.rough_heat(self) -> Heat { @heat(times => ballot.faster_middle(times)) }

fn Finishers.heat(self, typical: fn([F64]) -> F64) -> Heat {
  var by_boat = Map<Size, List<F64>>()
  for pace in @paces { by_boat.get_or_insert(pace.boat, []).push(pace.log_time) }

  Heat { club: @club, paces: by_boat.map((boat, times) => Pace { boat, log_time: typical(times) }) }
}
