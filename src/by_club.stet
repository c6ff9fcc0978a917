// Each club's part of the evidence about each kind of boat.
//
// Boats and clubs are numbered here, and times are logarithms.
import bytes { Bytes }
import sorted/numbers
import ./ballot
import ./links { Heat, Pace }
import ./terms { Number }

// One club's evidence about one kind. The counts are its parts of those in `survey.Evidence`.
pub data Row {
  club: Size,
  races: Size = 0,
  counted_races: Size = 0,
  finishes: Size = 0,
  stragglers: Size = 0,
  sailed_to: Number? = none,
}

pub Row is Bytes

// A gap is how much slower the kind was in one race than a boat whose number is 1000.
data Seen { row: Row, gaps: List<F64> = [] }

// Gathers the rows of one club.
pub type Tally { club: Size, by_boat: Map<Size, Seen> = Map() }

pub fn Tally.new(club: Size) -> Tally { Tally { club } }

fn Tally.of(edit self, boat: Size) -> edit Seen {
  @by_boat.get_or_insert(boat, Seen { row: Row { club: @club } })
}

pub fn Tally.add_straggler(edit self, boat: Size) { @of(boat).row.stragglers += 1 }

// Adds a race that was used, given its finishes and its heat. A kind's correction is what its
// estimate takes off its time.
pub fn Tally.add_race(edit self, finishes: [Pace], heat: Heat, corrections: [F64?]) {
  for pace in finishes { @of(pace.boat).row.finishes += 1 }

  corrected = heat.paces.map(pace => corrections[pace.boat].map(less => pace.log_time - less))
  var rising = corrected.filter_map(time => time)
  numbers.sort_floats(edit rising)
  for i, pace in heat.paces {
    edit seen = @of(pace.boat)
    seen.row.races += 1
    if median_without(rising, corrected[i]) is some(others) {
      seen.gaps.push(pace.log_time - others)
    }
  }
}

// The median of some sorted times, leaving out `own` if it's given, which has to be one of them.
// One sort then serves every kind in a race.
fn median_without(rising: [F64], own: F64?) -> F64? {
  count = if own is none { rising.size } else { rising.size - 1 }
  if count == 0 { return none }
  middle = [(count - 1) / 2, count / 2].sum(at => {
    if own is some(time) and rising[at] >= time { rising[at + 1] } else { rising[at] }
  })

  middle / 2.0
}

// Adds the club's row to those of each kind that it has evidence of.
pub fn Tally.add_rows(self, edit rows: List<List<Row>>) {
  for boat, Seen { row, gaps } in @by_boat {
    sailed_to = if gaps.is_empty() { none } else { number_at_gap(1000, ballot.median(gaps)) }
    rows[boat].push(Row { ..row, sailed_to })
  }
}

// Sets the counted races of one kind's rows, once every club's is there.
pub fn cap(edit rows: List<Row>) {
  counted = ballot.counted_races(rows.map(row => row.races))
  for i, edit row in rows { row.counted_races = counted[i] }
}

pub fn correction(estimate: Number) -> F64 { (F64(estimate) / 1000.0).ln() }

// A half rounds up.
pub fn number_at_gap(reference: Number, gap: F64) -> Number? {
  Number.of(try (F64(reference) * (gap + ballot.rounding_error).exp()).round().to_int())
}
