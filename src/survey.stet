// Turns race results into evidence about each kind of boat, by the method in METHOD.md.
import json { Json }
import ./ballot
import ./breakdown { Row, RowBuilder, scaled_number }
import ./fit { Chain }
import ./links { Finishers, Heat, Pace }
import ./race { Race }
import ./stragglers { Straggler }
import ./terms { Number }

pub data Evidence {
  races: Int = 0,          // Races in which it was compared with another kind.
  counted_races: Int = 0,  // The same, once the busiest club is capped.
  clubs: Int = 0,
  finishes: Int = 0,    // Finishes that were used.
  stragglers: Int = 0,  // Finishes that were left out for being too slow.
  chain: Chain = :missing,
  estimate: Number?,  // The number that it sailed to, if it has a chain and that's on the scale.
}

pub Evidence is Json

// `evidence` and `rows` have an item for each boat, in the order that the survey was given them.
// A row's club is a position in `clubs`, which has their codes in order.
pub data Report { evidence: List<Evidence>, rows: List<List<Row>>, clubs: List<Text> }

pub type Survey {
  numbers: List<Number>,
  boat_positions: Map<Text, Size>,
  club_positions: Map<Text, Size> = Map(),
  races: List<Finishers> = [],
}

// Takes each boat's code and present number.
pub fn Survey.new(boats: [(Text, Number)]) -> Survey {
  var boat_positions = Map<Text, Size>()
  for position, (code, _) in boats { boat_positions[code] = position }

  Survey { numbers: boats.map(boat => boat.1), boat_positions }
}

fn Survey.position(self, boat: Str) -> Size {
  @boat_positions.get(boat) else panic("a survey has every registered boat")
}

pub fn Survey.add(edit self, club: Str, sailed: Race) {
  var paces = sailed.starters.filter_map(starter => {
    lap_time = F64(try starter.seconds) / F64(starter.laps)
    Pace { boat: @position(starter.boat), log_time: lap_time.ln() }
  })

  // A race of one kind says nothing about handicaps.
  if links.is_one_kind(paces) { return }

  // Going through pairs of kinds is faster if each race has them in order.
  paces.sort_by_int(pace => pace.boat)
  next_position = @club_positions.size
  @races.push(Finishers { club: @club_positions.get_or_insert(club, next_position), paces })
}

pub fn Survey.report(take self, reference_code: Str, min_races: Int) -> Report {
  (boat_count, reference) = (@numbers.size, @position(reference_code))
  present = @numbers.map(number => F64(number).ln())
  left_out = stragglers.remove(edit @races, present, reference)

  heats = @races.map(fine_heat)
  pairs = links.between_boats(heats, boat_count)
  chains = fit.chains(pairs, boat_count, reference, min_races)
  fitted = fit.log_handicaps(:fine, heats, pairs, present, reference)
  estimates = List.filled_by(boat_count, boat => {
    if chains[boat] is :missing { return none }
    scaled_number(@numbers[reference], fitted[boat] - fitted[reference])
  })

  clubs = @club_positions.keys().sorted()
  rows = @rows(clubs, left_out, estimates)
  evidence = List.filled_by(boat_count, boat => add_up(rows[boat], chains[boat], estimates[boat]))
  Report { evidence, rows, clubs }
}

fn fine_heat(finishers: Finishers) -> Heat { finishers.heat(times => ballot.median(times)) }

// Returns each boat's rows. Going club by club puts them in order, and holds few ratios at a time.
fn Survey.rows(
  self,
  clubs: [Text],
  left_out: [Straggler],
  estimates: [Number?],
) -> List<List<Row>> {
  handicaps = estimates.map(estimate => estimate.map(breakdown.log_ratio_to_1000))
  var races_of = List.filled(clubs.size, List<Size>())
  for position, finishers in @races { races_of[finishers.club].push(position) }

  var stragglers_of = List.filled(clubs.size, List<Size>())
  for Straggler { club, boat } in left_out { stragglers_of[club].push(boat) }

  var rows = List.filled(@numbers.size, List<Row>())
  for club, code in clubs {
    var builder = RowBuilder(club)
    for boat in stragglers_of[@club_positions[code]] { builder.add_straggler(boat) }
    for position in races_of[@club_positions[code]] {
      finishers = @races[position]
      builder.add_race(finishers.paces, fine_heat(finishers), handicaps)
    }

    builder.add_rows(edit rows)
  }

  for edit own in rows { breakdown.cap(edit own) }

  rows
}

fn add_up(rows: [Row], chain: Chain, estimate: Number?) -> Evidence {
  Evidence {
    races: rows.sum(row => row.races),
    counted_races: rows.sum(row => row.counted_races),
    clubs: rows.count(row => row.races > 0),
    finishes: rows.sum(row => row.finishes),
    stragglers: rows.sum(row => row.stragglers),
    chain,
    estimate,
  }
}
