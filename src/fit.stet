// Places every boat against the reference, through the chains of links between them.
import graph
import json { Json }
import ./ballot { Ballot }
import ./links { Heat, Link, Pace, Support, appearances, races_per_club, visit_heats }
import ./tethers { Tethers }

// How a boat's races connect it to the reference.
pub type Chain =
  | missing
  | one_club       // Some club's results are in every chain.
  | several_clubs  // A chain is left whichever club's results are taken away.
  | thin           // The same, but every chain has a link with too few races.

pub Chain is Json

// A link needs this many races, or the times can't say which of them had a slow boat.
pub const link_races = 3

// A link never needs more races than `min_races`, which is what a boat needs.
pub fn chains(links: [Link], boat_count: Size, reference: Size, min_races: Int) -> List<Chain> {
  var found: List<Chain> = connected(links, boat_count, reference, 1).map(is_connected => {
    if is_connected { Chain.several_clubs } else { Chain.missing }
  })

  var joined = graph.UnionFind.new(), by_club = Map<Size, List<Pair>>()
  for link in links {
    if link.only_club is some(club) {
      by_club.get_or_insert(club, []).push((link.from, link.to))
    } else {
      _ = joined.union(link.from, link.to)
    }
  }

  leave_each_out(by_club.values(), joined, reference, edit found)
  for boat, is_sound in connected(links, boat_count, reference, min(link_races, min_races)) {
    if found[boat] is :several_clubs and not is_sound { found[boat] = :thin }
  }

  found
}

type Pair = (Size, Size)

// Marks the boats that lose their chain without one of these clubs' pairs. `joined` has every other
// link. Halving the clubs lets them share the work, so that each pair is only joined log(n) times.
fn leave_each_out(
  clubs: [List<Pair>],
  take joined: graph.UnionFind,
  reference: Size,
  edit found: List<Chain>,
) {
  claim terminates

  if clubs.size <= 1 {
    for boat, edit chain in found {
      if chain is :several_clubs and joined.find(boat) != joined.find(reference) {
        chain = :one_club
      }
    }

    return
  }

  (first, second) = (clubs[..clubs.size / 2], clubs[clubs.size / 2..])

  // allow(deep-input): each call halves the clubs
  leave_each_out(first, with_pairs(copy joined, second), reference, edit found)
  leave_each_out(second, with_pairs(joined, first), reference, edit found)
}

fn with_pairs(take joined: graph.UnionFind, clubs: [List<Pair>]) -> graph.UnionFind {
  for pairs in clubs {
    for (from, to) in pairs { _ = joined.union(from, to) }
  }

  joined
}

// Marks the boats that reach the reference by links of at least this many races.
fn connected(links: [Link], boat_count: Size, reference: Size, races: Int) -> List<Bool> {
  var groups = graph.UnionFind.new()
  for link in links {
    if link.support.races >= races { _ = groups.union(link.from, link.to) }
  }

  List.filled_by(boat_count, boat => groups.find(boat) == groups.find(reference))
}

// A rough fit has stragglers in its heats. A fine one doesn't, so it can be more precise.
pub type Pass = rough | fine

// How many kinds on each side of a comparison are timed in one race. More add little but work.
const timed_kinds = 10

// Returns the logarithm of a handicap for each boat, starting from the `present` ones. Only boats
// that a chain connects are on one scale.
//
// Boats are joined into ever larger groups, the best raced links first. However many kinds it has,
// a race gives just one gap between two groups, and a club's races go to one ballot.
pub fn log_handicaps(
  pass: Pass,
  take heats: List<Heat>,
  take links: List<Link>,
  present: [F64],
  reference: Size,
) -> List<F64> {
  var fit = Fit(pass, heats, present), joiners = List<List<Size>>()
  var groups = List.filled_by(present.size, boat => List<Size>.filled(1, boat))
  var group_of: List<Size> = List.filled_by(present.size, boat => boat)
  links.sort_by(link => link.support.rank())
  for link in links {
    var larger = group_of[link.from], smaller = group_of[link.to]
    if larger == smaller { continue }
    if groups[larger].size < groups[smaller].size { swap(edit larger, edit smaller) }
    joiner = replace(edit groups[smaller], [])
    fit.align(joiner, rival => group_of[rival] == larger)

    if groups[larger].size == joiner.size { joiners.push(groups[larger]) }
    for boat in joiner { group_of[boat] = larger }
    groups[larger].extend(joiner)
    joiners.push(joiner)
  }

  // An early joiner had few rivals, so each is placed again, against all the other boats.
  for joiner in joiners {
    var is_rival = List.filled(present.size, true)
    for boat in joiner { is_rival[boat] = false }
    fit.align(joiner, rival => is_rival[rival])
  }

  if pass is :fine {
    Tethers(fit.heats, fit.supports).hold(edit fit.handicaps, reference)
  }

  for boat in 0..present.size {
    if boat != reference { fit.hold_to(reference, boat) }
  }

  fit.handicaps
}

type Fit {
  pass: Pass,
  heats: List<Heat>,  // Each has its best raced kinds first.
  heats_of: List<List<Size>>,
  supports: List<Support>,
  handicaps: List<F64>,
}

fn Fit.new(pass: Pass, take heats: List<Heat>, present: [F64]) -> Fit {
  heats_of = appearances(heats, present.size)
  supports = heats_of.map(own => Support(races_per_club(own.map(at => heats[at].club)).values()))
  for edit heat in heats {
    heat.paces.sort_by(pace => (supports[pace.boat].rank(), pace.boat))
  }

  Fit { pass, heats, heats_of, supports, handicaps: present }
}

// Moves a group's handicaps together, to where the clubs put it against its rivals.
fn Fit.align(edit self, group: [Size], is_rival: fn(Size) -> Bool) {
  cast = @compare(group, is_rival)
  gap = match @pass {
    :rough => cast.rough_gap()
    :fine => cast.gap()
  }

  for boat in group { @handicaps[boat] += gap }
}

// A club can still reach a boat by swaying its rivals. So a boat that mostly races the reference
// itself is held to what the clubs saw of those two, which no third kind can alter.
fn Fit.hold_to(edit self, reference: Size, boat: Size) {
  direct = @compare([boat], rival => rival == reference)
  if direct.has_most_of(races_per_club(@heats_of[boat].map(at => @heats[at].club))) {
    @handicaps[boat] += direct.smallest_gap()
  }
}

// Finds how much slower a group was than its rivals on corrected time, in each race that had both.
fn Fit.compare(self, group: [Size], is_rival: fn(Size) -> Bool) -> Ballot {
  var is_member = List.filled(@handicaps.size, false), sailed = Set<Size>(), cast = Ballot()
  for boat in group {
    is_member[boat] = true
    sailed.extend(@heats_of[boat])
  }

  visit_heats(@heats, sailed.keys(), heat => {
    theirs = @corrected_time(heat, is_rival) else return
    ours = @corrected_time(heat, boat => is_member[boat]) else panic("the group sailed in it")
    cast.add(heat.club, ours - theirs)
  })

  cast
}

// One time for one side of a comparison, or none if that side wasn't in the race.
fn Fit.corrected_time(self, heat: Heat, is_on_side: fn(Size) -> Bool) -> F64? {
  first = try heat.paces.find_where(pace => is_on_side(pace.boat))
  best = @supports[heat.paces[first].boat]
  var times = List<F64>()
  times.reserve(timed_kinds)
  for pace in heat.paces[first..] {
    if not is_on_side(pace.boat) { continue }

    // One club can sway a kind that's seldom raced, so that's a last resort for judging others by.
    // A rough fit can't be so choosy, or a straggler might be all that's left.
    if @pass is :fine and @supports[pace.boat].is_far_below(best) { break }
    times.push(pace.log_time - @handicaps[pace.boat])
    if times.size == timed_kinds { break }
  }

  match @pass {
    :rough => ballot.faster_middle(times)
    :fine if times.size <= 2 => times[0]  // Two kinds can't show which of them was off form.
    :fine => ballot.steady_mean(times)
  }
}
