// How each pair of kinds compared when they raced together, with each club's say capped.
//
// Boats and clubs are numbered here. Times are logarithms, so a ratio of times is a difference.
import ./ballot

// How long one kind took over a lap.
pub data Pace { boat: Size, log_time: F64 }

// A race, reduced to one pace for each kind in it.
pub data Heat { club: Size, paces: List<Pace> }

pub data Link {
  from: Size,
  to: Size,
  gap: F64,          // How much slower `to` is than `from`.
  weight: Int,       // The number of races that count.
  only_club: Size?,  // Set if the two have met at just one club.
}

// One race's view of a pair.
data Meeting { club: Size, gap: F64 }

// Returns a link for each pair of kinds that have met.
pub fn between_boats(heats: [Heat], boat_count: Size) -> List<Link> {
  var appearances = List.filled(boat_count, List<(Size, F64)>())
  for position, heat in heats {
    for pace in heat.paces { appearances[pace.boat].push((position, pace.log_time)) }
  }

  // A large race has thousands of pairs, so only one boat's meetings are held at a time.
  var links = List<Link>()
  for from, own_heats in appearances {
    var meetings = List.filled(boat_count, List<Meeting>())
    for (position, own_time) in own_heats {
      heat = heats[position]
      for rival in heat.paces {
        if rival.boat > from {
          meetings[rival.boat].push(Meeting { club: heat.club, gap: rival.log_time - own_time })
        }
      }
    }

    for to, met in meetings {
      if not met.is_empty() { links.push(link(from, to, met)) }
    }
  }

  links
}

fn link(from: Size, to: Size, meetings: [Meeting]) -> Link {
  var cast = ballot.Ballot(), sent = Map<Size, Size>()
  for meeting in meetings {
    cast.add(meeting.club, meeting.gap)
    sent.get_or_insert(meeting.club, 0) += 1
  }

  only_club: Size? = if sent.size == 1 { meetings[0].club } else { none }
  Link { from, to, gap: cast.gap(), weight: ballot.counted_races(sent.values()).sum(), only_club }
}
