// A draft's breakdown is its evidence club by club: a row for each club that raced each kind. This
// gathers the rows, and keeps them as they're saved.
import bytes { Bytes }
import json { Json }
import server/store
import sorted/numbers
import ./ballot
import ./links { Heat, Pace }
import ./terms { Number }

// One club's evidence about one kind. The counts are its parts of those in `survey.Evidence`.
pub data Row {
  club: Size,  // A position in the breakdown's `clubs`.
  races: Size = 0,
  counted_races: Size = 0,
  finishes: Size = 0,
  stragglers: Size = 0,
  sailed_to: Number? = none,
}

pub Row is Bytes

// There may be four million rows, and one change can save 64 MiB. So a row has only the position of
// its club's code, and each boat's rows are kept as bytes until they're asked for.
pub type Breakdown { clubs: List<Text>, by_boat: Map<Text, List<u8>> }

pub Breakdown is store.Row
pub Breakdown is Equal

// Takes the boats that the survey was given, and the clubs and rows of its report.
pub fn Breakdown.new(boats: [(Text, Number)], clubs: [Text], rows: [List<Row>]) -> Breakdown {
  var by_boat = Map<Text, List<u8>>()
  for position, (code, _) in boats { by_boat[code] = bytes.encode(rows[position]) }

  Breakdown { clubs, by_boat }
}

pub data RowView {
  club: Text,
  races: Int,
  counted_races: Int,
  finishes: Int,
  stragglers: Int,
  sailed_to: Number?,
}

pub RowView is Json

// Returns a boat's rows in order of code, or none if the draft doesn't have that boat.
pub fn Breakdown.rows(self, boat: Str) -> List<RowView>? {
  rows = bytes.try_decode<List<Row>>(try @by_boat.get(boat)) else panic("`new` wrote these bytes")
  rows.map(row => {
    Row { club, races, counted_races, finishes, stragglers, sailed_to } = row
    RowView { club: @clubs[club], races, counted_races, finishes, stragglers, sailed_to }
  })
}

// Each log ratio is how much slower the kind was in one race than a boat whose number is 1000.
data Seen { row: Row, log_ratios: List<F64> = [] }

// Gathers the rows of one club.
pub type RowBuilder { club: Size, by_boat: Map<Size, Seen> = Map() }

pub fn RowBuilder.new(club: Size) -> RowBuilder { RowBuilder { club } }

fn RowBuilder.of(edit self, boat: Size) -> edit Seen {
  @by_boat.get_or_insert(boat, Seen { row: Row { club: @club } })
}

pub fn RowBuilder.add_straggler(edit self, boat: Size) { @of(boat).row.stragglers += 1 }

// Adds a race that was used, given its finishes and its heat. Boats are numbered here, and
// `handicaps` has `log_ratio_to_1000` of each one's estimate, which is what that takes off its
// time.
pub fn RowBuilder.add_race(edit self, finishes: [Pace], heat: Heat, handicaps: [F64?]) {
  for pace in finishes { @of(pace.boat).row.finishes += 1 }

  corrected = heat.paces.map(pace => handicaps[pace.boat].map(less => pace.log_time - less))
  var rising = corrected.filter_map(time => time)
  numbers.sort_floats(edit rising)
  for i, pace in heat.paces {
    edit seen = @of(pace.boat)
    seen.row.races += 1
    if median_without(rising, corrected[i]) is some(others) {
      seen.log_ratios.push(pace.log_time - others)
    }
  }
}

// The median of some sorted times, leaving out `own` if it's given, which has to be one of them.
// One sort then serves every kind in a race.
fn median_without(rising: [F64], own: F64?) -> F64? {
  count = if own is none { rising.size } else { rising.size - 1 }
  if count == 0 { return none }
  middle = [(count - 1) / 2, count / 2].sum(at => {
    if own is some(time) and rising[at] >= time { rising[at + 1] } else { rising[at] }
  })

  middle / 2.0
}

// Adds the club's row to those of each kind that it has evidence of.
pub fn RowBuilder.add_rows(self, edit rows: List<List<Row>>) {
  for boat, Seen { row, log_ratios } in @by_boat {
    sailed_to = if log_ratios.is_empty() {
      none
    } else {
      scaled_number(1000, ballot.median(log_ratios))
    }

    rows[boat].push(Row { ..row, sailed_to })
  }
}

// Sets the counted races of one kind's rows, once every club's is there.
pub fn cap(edit rows: List<Row>) {
  counted = ballot.counted_races(rows.map(row => row.races))
  for i, edit row in rows { row.counted_races = counted[i] }
}

pub fn log_ratio_to_1000(estimate: Number) -> F64 { (F64(estimate) / 1000.0).ln() }

// The number that is `log_ratio` slower than `base`, if that's on the scale. A half rounds up.
pub fn scaled_number(base: Number, log_ratio: F64) -> Number? {
  Number.of(try (F64(base) * (log_ratio + ballot.rounding_error).exp()).round().to_int())
}
