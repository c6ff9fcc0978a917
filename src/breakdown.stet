// A draft's evidence club by club, as it's saved.
import bytes
import json { Json }
import server/store
import ./by_club { Row }
import ./survey { Report }
import ./terms { Number }

// There may be four million rows, and one change can save 64 MiB. So a row has only the position of
// its club's code, and each boat's rows are kept as bytes until they're asked for.
pub type Breakdown { clubs: List<Text>, by_boat: Map<Text, List<u8>> }

pub Breakdown is store.Row
pub Breakdown is Equal

// Takes the boats that the survey was given.
pub fn Breakdown.new(boats: [(Text, Number)], report: Report) -> Breakdown {
  var by_boat = Map<Text, List<u8>>()
  for position, (code, _) in boats { by_boat[code] = bytes.encode(report.rows[position]) }

  Breakdown { clubs: report.clubs, by_boat }
}

pub data ClubRow {
  club: Text,
  races: Int,
  counted_races: Int,
  finishes: Int,
  stragglers: Int,
  sailed_to: Number?,
}

pub ClubRow is Json

// Returns a boat's rows in order of code, or none if the draft doesn't have that boat.
pub fn Breakdown.rows(self, boat: Str) -> List<ClubRow>? {
  rows = bytes.try_decode<List<Row>>(try @by_boat.get(boat)) else panic("`new` wrote these bytes")
  rows.map(row => {
    Row { club, races, counted_races, finishes, stragglers, sailed_to } = row
    ClubRow { club: @clubs[club], races, counted_races, finishes, stragglers, sailed_to }
  })
}
