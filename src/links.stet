// How each pair of kinds compared when they raced together, with each club's say capped.
//
// Boats and clubs are numbered here. Times are logarithms, so a ratio of times is a difference.
import sorted

// How long one kind took over a lap.
pub data Pace { boat: Size, log_time: F64 }

// A race, reduced to one pace for each kind in it.
pub data Heat { club: Size, paces: List<Pace> }

pub data Link {
  from: Size,
  to: Size,
  gap: F64,          // How much slower `to` is than `from`.
  weight: Int,       // The number of races that count.
  only_club: Size?,  // Set if the two have met at just one club.
}

// Given how many races each club sent in, returns how many of each count. The busiest club counts
// for no more than the next busiest, and a club that's alone counts for one race.
pub fn counted_races(sent: [Size]) -> List<Size> {
  claim result.size == sent.size
  claim every i in 0..sent.size { min(sent[i], 1) <= result[i] <= sent[i] }

  // A club loses nothing unless it sent more than every other.
  claim every i in 0..sent.size {
    every j in 0..sent.size {
      if i != j { result[i] >= min(sent[i], sent[j]) }
    }
  }

  // No club outvotes the rest.
  claim every i in 0..sent.size { result[i] <= 1 or 2 * result[i] <= result.sum() }

  var counted = copy sent
  busiest = sent.find_max_by(count => count) else return counted
  counted[busiest] = 0
  next_busiest = counted.max() else panic("there's at least one club")
  counted[busiest] = min(sent[busiest], max(next_busiest, 1))
  counted
}

pub fn median(values: [F64]) -> F64 {
  (sorted.quantiles(values, [0.5]) else panic("a median needs some numbers"))[0]
}

// One race's view of a pair.
data Meeting { club: Size, gap: F64 }

// Returns a link for each pair of kinds that have met.
pub fn between_boats(heats: [Heat], boat_count: Size) -> List<Link> {
  var appearances = List.filled(boat_count, List<(Size, F64)>())
  for position, heat in heats {
    for pace in heat.paces { appearances[pace.boat].push((position, pace.log_time)) }
  }

  // A large race has thousands of pairs, so only one boat's meetings are held at a time.
  var links = List<Link>()
  for from, own_heats in appearances {
    var meetings = List.filled(boat_count, List<Meeting>())
    for (position, own_time) in own_heats {
      heat = heats[position]
      for rival in heat.paces {
        if rival.boat > from {
          meetings[rival.boat].push(Meeting { club: heat.club, gap: rival.log_time - own_time })
        }
      }
    }

    for to, met in meetings {
      if not met.is_empty() { links.push(link(from, to, met)) }
    }
  }

  links
}

// Each club votes for its median gap, once for each of its races that count, and the median wins.
fn link(from: Size, to: Size, meetings: [Meeting]) -> Link {
  var by_club = Map<Size, List<F64>>()
  for meeting in meetings { by_club.get_or_insert(meeting.club, []).push(meeting.gap) }

  clubs = by_club.values()
  var votes = List<F64>()
  for club, count in counted_races(clubs.map(gaps => gaps.size)) {
    votes.grow_by(count, median(clubs[club]))
  }

  only_club: Size? = if clubs.size == 1 { meetings[0].club } else { none }
  Link { from, to, gap: median(votes), weight: votes.size, only_club }
}
