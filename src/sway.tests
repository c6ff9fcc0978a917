// Scenes about the method: how far one club, one straggler or a thin link can sway a draft.
import server/scenarios { TestClient }
import ./drafts { EntryView }
import ./scenes {
  add_boat, add_club, add_club_with_secretary, by_laser, drafted, federation, last_june, log_in,
  sail_season, send_race, with_server,
}
import ./survey { Evidence }

with scenarios

// North and south each race a Laser and a Solo five times. East, west and lake have yet to race, as
// have the kinds k1 to k40. Returns the admin.
fn mixed_federation(solo_seconds: Int = 3300) -> TestClient {
  people = federation()
  for kind in 1..=40 {
    expect add_boat(people.root, "k{kind}", 1000).status() == 201
  }

  for club in ["east", "west", "lake"] { _ = add_club_with_secretary(people.root, club, club) }

  sail_season(people, 2026, [("laser", 3000), ("solo", solo_seconds)])
  people.root
}

// Sends a race of `others`, and of a Laser and the kinds `first` to `last`, which take 3000 s.
fn send_fleet(
  root: TestClient,
  club: Str,
  others: [(Str, Int)],
  first: Int,
  last: Int,
  name: Str = "Open",
) {
  codes = List.filled_by(last - first + 1, i => "k{first + i}")
  var times: List<(Str, Int)> = [("laser", 3000)]
  times.extend(others)
  for code in codes { times.push((code, 3000)) }

  expect send_race(root, club, "2026-06-01T00:00:00Z", times, name).status() == 201
}

test "one race of many kinds doesn't outvote two clubs" {
  (solo_seconds, are_raced_elsewhere) = (each(3570, 3060), each(false, true))
  with_server(() => {
    root = mixed_federation()
    send_fleet(root, "east", [("solo", solo_seconds)], 1, 20)
    if are_raced_elsewhere {
      for club in ["west", "lake"] {
        for round in 1..=5 { send_fleet(root, club, [], 1, 20, "{round}") }
      }
    }

    solo = drafted(root, "solo")
    expect solo.evidence is Evidence { races: 11, clubs: 3, estimate: some(1100), .. }
    expect solo.number == 1100 and solo.finding == :estimated
  })
}

test "one club's many races, each with another kind, don't outvote two clubs" {
  with_server(() => {
    root = mixed_federation()
    for kind in 1..=40 {
      send_fleet(root, "east", [("solo", 3570)], kind, kind, "{kind}")
    }

    solo = drafted(root, "solo")
    expect solo.evidence is Evidence { races: 50, counted_races: 15, estimate: some(1100), .. }
    expect solo.number == 1100
  })
}

test "a straggler in a race of many kinds is left out, and the good races are kept" {
  solo_seconds = each(3900, 6000)
  with_server(() => {
    root = mixed_federation()
    var others: List<(Str, Int)> = [("solo", solo_seconds)]
    others.grow_by(4, ("laser", 3000))
    send_fleet(root, "east", others, 1, 10)

    solo = drafted(root, "solo")
    expect solo.evidence is Evidence {
      races: 10,
      clubs: 2,
      stragglers: 1,
      chain: :several_clubs,
      estimate: some(1100),
      ..,
    }

    expect solo.number == 1100 and solo.finding == :estimated
    expect drafted(root, "laser").evidence.stragglers == 0
  })
}

test "a number that every club finds far wrong still moves" {
  with_server(() => {
    root = mixed_federation(solo_seconds: 4500)
    send_fleet(root, "east", [("solo", 4500)], 1, 20)

    solo = drafted(root, "solo")
    expect solo.evidence is Evidence { stragglers: 0, estimate: some(1500), .. }
    expect solo.number == 1122 and solo.finding == :limited
  })
}

// The Solo starts at 1100, and every other kind at 1000. Returns the admin.
fn chain_federation() -> TestClient {
  root = log_in("root")
  for code in ["laser", "topper", "solo", "k1", "k2", "k3", "k4", "k5"] {
    expect add_boat(root, code, if code == "solo" { 1100 } else { 1000 }).status() == 201
  }

  for club in ["north", "south", "east", "west"] { expect add_club(root, club).status() == 201 }

  root
}

fn sail(root: TestClient, club: Str, races: Int, times: [(Str, Int)]) {
  sent = root.get("/clubs/{club}/races").int_at("races.size")
  for race in sent..sent + races {
    expect send_race(root, club, last_june, times, "{race}").status() == 201
  }
}

test "a club that races neither Toppers nor Solos doesn't move them" {
  (seconds, estimate, number) = each((3300, 1100, 1100), (4500, 1500, 1122))
  with_server(() => {
    root = chain_federation()
    for club in ["north", "south"] { sail(root, club, 5, [("laser", 3000), ("topper", 3000)]) }
    sail(root, "north", 5, [("topper", 3000), ("solo", seconds), ("k1", 3000)])
    sail(root, "south", 5, [("topper", 3000), ("solo", seconds)])
    sail(root, "east", 5, [("laser", 3000), ("k1", 3240)])

    (topper, solo) = (drafted(root, "topper"), drafted(root, "solo"))
    expect topper.evidence.estimate == 1000
    expect topper.number == 1000 and topper.finding == :estimated
    expect solo.evidence.estimate == estimate and solo.evidence.stragglers == 0
    expect solo.number == number
    expect solo.finding == if number == estimate { :estimated } else { :limited }
  })
}

test "a club that races neither Toppers nor Solos doesn't get their good results thrown out" {
  with_server(() => {
    root = chain_federation()
    for club in ["north", "south"] { sail(root, club, 5, [("laser", 3000), ("topper", 3000)]) }
    sail(root, "north", 5, [("topper", 3000), ("solo", 3300), ("k3", 3000)])
    sail(root, "south", 5, [
      ("topper", 3000),
      ("solo", 3300),
      ("k2", 3000),
      ("k4", 3000),
      ("k5", 3000),
    ])
    sail(root, "east", 5, [("k1", 4500), ("k3", 3000), ("k4", 3600)])

    (topper, solo) = (drafted(root, "topper"), drafted(root, "solo"))
    expect topper.evidence is Evidence { races: 20, stragglers: 0, estimate: some(1000), .. }
    expect solo.evidence is Evidence { races: 10, stragglers: 0, estimate: some(1100), .. }
    expect solo.finding == :estimated
  })
}

test "a third club's lone straggler doesn't decide between two that don't quite agree" {
  (north, south, outcome) =
    each(([3090, 3270], 3420, (1099, 1099)), ([3450, 3450], 3810, (1209, 1122)))
  (late, rival, seconds) = each(("solo", "laser", 3000), ("laser", "solo", 3600))
  with_server(() => {
    root = chain_federation()
    for time in north { sail(root, "north", 5, [("laser", 3000), ("solo", time)]) }
    sail(root, "south", 10, [("laser", 3000), ("solo", south)])
    var expected = [late, rival].map(boat => drafted(root, boat))
    expect expected.all(entry => entry.evidence is Evidence { races: 20, stragglers: 0, .. })
    solo = drafted(root, "solo")
    expect solo.evidence.estimate == outcome.0 and solo.number == outcome.1

    sail(root, "east", 1, [(late, 6000), (rival, seconds)])
    expected[0].evidence.stragglers = 1
    expect [late, rival].map(boat => drafted(root, boat)) == expected
  })
}

// Toppers and Solos have ten races together, and have yet to meet the reference.
fn island() -> TestClient {
  root = chain_federation()
  for club in ["north", "south"] { sail(root, club, 5, [("topper", 3000), ("solo", 3300)]) }

  root
}

// Expects the Topper's and the Solo's entries to have these numbers, and returns them.
fn check_island(root: TestClient, numbers: [Int], policy: Str = by_laser) -> List<EntryView> {
  entries = ["topper", "solo"].map(boat => drafted(root, boat, policy))
  for i, entry in entries { expect entry.number == numbers[i] }

  entries
}

test "one slow boat in two races with the reference moves no number" {
  with_server(() => {
    root = island()
    sail(root, "north", 1, [("laser", 3000), ("topper", 3000)])
    sail(root, "south", 1, [("laser", 3000), ("topper", 3270)])
    for entry in check_island(root, [1000, 1100]) {
      expect entry.evidence.chain == :thin and entry.finding == :thin_chain
    }
  })
}

test "one slow boat in a loop of single races moves no number" {
  with_server(() => {
    root = island()
    sail(root, "west", 1, [("laser", 3000), ("k2", 3000), ("solo", 3300)])
    sail(root, "south", 1, [("topper", 3000), ("k2", 3000)])
    sail(root, "north", 1, [("laser", 3450), ("k1", 3000), ("topper", 3000)])
    _ = check_island(root, [1000, 1100])
  })
}

test "two races that agree show an estimate, but it takes a third or a lower min_races to move" {
  with_server(() => {
    root = island()
    for club in ["north", "south"] { sail(root, club, 1, [("laser", 3000), ("topper", 3150)]) }
    for i, entry in check_island(root, [1000, 1100]) {
      expect entry.evidence.estimate == [1050, 1155][i] and entry.finding == :thin_chain
    }

    for entry in check_island(root, [1020, 1122], `{"reference":"laser","min_races":2}`) {
      expect entry.finding == :limited
    }

    sail(root, "north", 1, [("laser", 3000), ("topper", 3150)])
    for entry in check_island(root, [1020, 1122]) {
      expect entry.finding == :limited and entry.evidence.chain == :several_clubs
    }
  })
}
