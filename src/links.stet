// Which kinds have raced together, and how much.
//
// Boats and clubs are numbered here. Times are logarithms, so a ratio of times is a difference.
import ./ballot

// How long one kind took over a lap.
pub data Pace { boat: Size, log_time: F64 }

pub fn is_one_kind(paces: [Pace]) -> Bool { paces.all(pace => pace.boat == paces[0].boat) }

// One race's finishers, of which several may be of one kind.
pub data Finishers { club: Size, paces: List<Pace> }

// `typical` gives a kind's time from those of its boats.
pub fn Finishers.heat(self, typical: fn([F64]) -> F64) -> Heat {
  var by_boat = Map<Size, List<F64>>()
  for pace in @paces { by_boat.get_or_insert(pace.boat, []).push(pace.log_time) }

  Heat { club: @club, paces: by_boat.map((boat, times) => Pace { boat, log_time: typical(times) }) }
}

// A race, reduced to one pace for each kind in it.
pub data Heat { club: Size, paces: List<Pace> }

// How well raced a kind or a pair of kinds is.
pub data Support {
  clubs: Size,  // Counted only up to the quorum.
  counted_races: Int,
  races: Int,
}

// Takes how many races each club sent in.
pub fn Support.new(sent: [Size]) -> Support {
  Support {
    clubs: min(sent.size, ballot.quorum),
    counted_races: ballot.counted_races(sent).sum(),
    races: sent.sum(),
  }
}

// A key that sorts the best raced first.
pub fn Support.rank(self) -> (Int, Int, Int) { (-@clubs, -@counted_races, -@races) }

pub fn Support.is_far_below(self, best: Support) -> Bool {
  @clubs < best.clubs or 2 * @counted_races < best.counted_races
}

pub data Link {
  from: Size,
  to: Size,
  support: Support,
  only_club: Size?,  // Set if the two have met at just one club.
}

pub fn Link.new(from: Size, to: Size, met: Meetings) -> Link {
  only_club = if met.sent.size == 1 { met.last_club } else { none }
  Link { from, to, support: Support(met.sent), only_club }
}

// Returns the positions of the heats that each boat was in.
pub fn appearances(heats: [Heat], boat_count: Size) -> List<List<Size>> {
  var found = List.filled(boat_count, List<Size>())
  for position, heat in heats {
    for pace in heat.paces { found[pace.boat].push(position) }
  }

  found
}

// One boat's heats are far apart in memory. Fetching them ahead about halves a draft's time.
pub fn visit_heats(heats: [Heat], positions: [Size], visit: fn(Heat)) {
  for i, position in positions {
    if positions.get(i + 8) is some(later) { heats.prefetch(later) }
    if positions.get(i + 4) is some(soon) {
      for pace in 0..heats[soon].paces.size by 4 { heats[soon].paces.prefetch(pace) }
    }

    visit(heats[position])
  }
}

// The races that two kinds were both in.
pub type Meetings {
  pub readonly sent: List<Size> = [],  // How many each club has.
  lags: List<F64> = [],                // One for each race, club by club.
  last_club: Size? = none,
}

// A club's races have to be added one after another.
fn Meetings.add(edit self, club: Size, lag: F64) {
  if @last_club == club { @sent[@sent.size - 1] += 1 } else { @sent.push(1) }
  @lags.push(lag)
  @last_club = club
}

// Calls `visit` with each club's lags.
pub fn Meetings.visit_clubs(self, visit: fn([F64])) {
  var end = 0
  for count in @sent {
    end += count
    visit(@lags[end - count..end])
  }
}

pub fn Meetings.map_clubs<T: Plain>(self, f: fn([F64]) -> T) -> List<T> {
  var results = List<T>()
  results.reserve(@sent.size)
  @visit_clubs(lags => results.push(f(lags)))
  results
}

// Visits each pair of kinds that have met, the earlier first. A lag is how much slower the later
// was, with no handicaps.
pub fn visit_pairs(heats: [Heat], boat_count: Size, visit: fn(Size, Size, Meetings)) {
  // A large race has thousands of pairs, so only one boat's meetings are held at a time.
  var seen = List.filled(boat_count, List<(Size, F64)>()), met = Meetings {}
  var heats_of = appearances(heats, boat_count)
  for from, edit own_heats in heats_of {
    own_heats.sort_by_int(position => heats[position].club)
    visit_heats(heats, own_heats, heat => {
      own = heat.paces.first_where(pace => pace.boat == from) else panic("it was in this heat")
      for rival in heat.paces {
        if rival.boat > from {
          seen[rival.boat].push((heat.club, rival.log_time - own.log_time))
        }
      }
    })

    for to, edit races in seen {
      if races.is_empty() { continue }
      for (club, lag) in races { met.add(club, lag) }
      races.clear()
      visit(from, to, met)
      met.sent.clear()
      met.lags.clear()
      met.last_club = none
    }
  }
}

// Returns a link for each pair of kinds that have met.
pub fn between_boats(heats: [Heat], boat_count: Size) -> List<Link> {
  var links = List<Link>()
  visit_pairs(heats, boat_count, (from, to, met) => links.push(Link(from, to, met)))
  links
}

// Given each race's club, returns how many races each club has.
pub fn races_per_club(clubs: [Size]) -> Map<Size, Size> {
  var sent = Map<Size, Size>()
  for club in clubs { sent.get_or_insert(club, 0) += 1 }

  sent
}
