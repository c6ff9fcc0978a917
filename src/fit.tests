import ./links { between_boats }

fn link(from: Size, to: Size, only_club: Size? = none) -> Link {
  Link { from, to, support: Support([1]), only_club }
}

test "well-raced boats still rest on one club if only it ties them to the reference" {
  bridged: List<Link> = [link(0, 1, only_club: 7), link(1, 2)]
  expect chains(bridged, 4, 0, 1) == [:several_clubs, :one_club, :one_club, :missing]
  expect chains(bridged + [link(0, 2, only_club: 7)], 3, 0, 1)[2] == :one_club
  expect chains(bridged + [link(0, 2, only_club: 8)], 3, 0, 1)[2] == :several_clubs
}

type Few = Int where 0 <= it < 6
data Drawn { from: Few, to: Few, only_club: Few? }

fn links_of(drawn: [Drawn]) -> List<Link> {
  drawn.filter(one => one.from != one.to).map(one => link(one.from, one.to, one.only_club))
}

// The boats that boat 0 reaches without one club's links, found the slow way.
fn reached_without(all: [Link], club: Int) -> Set<Int> {
  var reached = Set<Int>()
  reached.add(0)
  for _ in 0..6 {
    for one in all {
      if one.only_club is some(only) and only == club { continue }
      if reached.has(one.from) { reached.add(one.to) }
      if reached.has(one.to) { reached.add(one.from) }
    }
  }

  reached
}

test "chains match a plain search" (drawn: List<Drawn>) {
  all = links_of(drawn)
  for boat, chain in chains(all, 6, 0, 1) {
    expect (chain is not :missing) == reached_without(all, -1).has(boat)
    expect (chain is :several_clubs)
      == [0, 1, 2, 3, 4, 5].all(club => reached_without(all, club).has(boat))
  }
}

// A race in which `to` was slower than `from` by `lag`.
fn duel(club: Size, from: Size, to: Size, lag: F64) -> Heat {
  Heat { club, paces: [Pace { boat: from, log_time: 8.0 }, Pace { boat: to, log_time: 8.0 + lag }] }
}

// How much slower each boat is than boat 0.
fn fitted_gaps(pass: Pass, heats: [Heat]) -> List<F64> {
  fitted = log_handicaps(pass, heats, between_boats(heats, 6), [0.0; 6], 0)
  fitted.map(handicap => handicap - fitted[0])
}

test "gaps that agree add up along any chains" (drawn: List<(Few, Few, Few)>, truth: [i8; 6]) {
  heats = drawn
    .filter(((_, from, to)) => from != to)
    .map(((club, from, to)) => { duel(club, from, to, F64(truth[to]) - F64(truth[from])) })

  gaps = fitted_gaps(each(Pass.all), heats)
  for boat in reached_without(between_boats(heats, 6), -1) {
    expect gaps[boat] == F64(truth[boat]) - F64(truth[0])
  }
}

test "two clubs outvote a third on the gap between two groups, whichever boats they raced" {
  var heats = List<Heat>()
  for club in 0..3 {
    for boat in [0, 1, 3, 4] { heats.grow_by(9, duel(club, boat, boat + 1, 0.25)) }
  }

  odd_club = each(0..3)
  for club in 0..3 {
    heats.push(duel(club, club, club + 3, if club == odd_club { 5.0 } else { 1.0 }))
  }

  expect fitted_gaps(each(Pass.all), heats) == [0.0, 0.25, 0.5, 1.0, 1.25, 1.5]
}
