fn link(from: Size, to: Size, gap: F64 = 0.0, only_club: Size? = none) -> Link {
  Link { from, to, gap, weight: 1, only_club }
}

test "gaps add up along a chain, and an island has none" {
  gaps = gaps_to_reference([link(0, 1, 0.5), link(1, 2, 0.25), link(3, 4, 1.0)], 5, 2)
  expect gaps == [some(-0.75), some(-0.25), some(0.0), none, none]
}

test "well-raced boats still rest on one club if only it ties them to the reference" {
  bridged: List<Link> = [link(0, 1, only_club: 7), link(1, 2)]
  expect chains(bridged, 4, 0) == [:several_clubs, :one_club, :one_club, :missing]
  expect chains(bridged + [link(0, 2, only_club: 7)], 3, 0)[2] == :one_club
  expect chains(bridged + [link(0, 2, only_club: 8)], 3, 0)[2] == :several_clubs
}

type Few = Int where 0 <= it < 6
data Drawn { from: Few, to: Few, gap: i8, weight: u8, only_club: Few? }

fn links_of(drawn: [Drawn]) -> List<Link> {
  drawn.filter(one => one.from != one.to).map(one => {
    Link {
      from: one.from,
      to: one.to,
      gap: F64(one.gap),
      weight: Int(one.weight) + 1,
      only_club: one.only_club,
    }
  })
}

// The boats that boat 0 reaches without one club's links, found the slow way.
fn reached_without(all: [Link], club: Int) -> Set<Int> {
  var reached = Set<Int>()
  reached.add(0)
  for _ in 0..6 {
    for one in all {
      if one.only_club is some(only) and only == club { continue }
      if reached.has(one.from) { reached.add(one.to) }
      if reached.has(one.to) { reached.add(one.from) }
    }
  }

  reached
}

test "chains match a plain search" (drawn: List<Drawn>) {
  all = links_of(drawn)
  for boat, chain in chains(all, 6, 0) {
    expect (chain is not :missing) == reached_without(all, -1).has(boat)
    expect (chain is :several_clubs)
      == [0, 1, 2, 3, 4, 5].all(club => reached_without(all, club).has(boat))
  }
}

test "no nudge to a boat fits the links better" (drawn: List<Drawn>) {
  all = links_of(drawn)
  gaps = gaps_to_reference(all, 6, 0)
  expect gaps[0] == 0.0
  for boat, gap in gaps {
    expect (gap is not none) == reached_without(all, -1).has(boat)
    for step in [-0.01, 0.01] {
      var nudged = copy gaps
      nudged[boat] = gap.map(value => value + step)
      expect misfit(all, gaps) <= misfit(all, nudged)
    }
  }
}

fn misfit(all: [Link], gaps: [F64?]) -> F64 {
  var total = 0.0
  for one in all {
    (some(from), some(to)) = (gaps[one.from], gaps[one.to]) else continue
    total += F64(one.weight) * (to - from - one.gap).powi(2)
  }

  total
}
