fn sailed(seconds: Seconds?, laps: Laps = 1) -> Starter {
  Starter { sail: "1", boat: "solo", seconds, laps }
}

test "a slower kind can win on corrected time" {
  scores = score([sailed(3600), sailed(4000)], [1000, 1200])
  expect scores.map(row => (row.corrected_seconds, row.place))
    == [(some(3600), some(2)), (some(3333), some(1))]
}

test "a tie shares a place, and a boat that didn't finish has none" {
  scores = score([sailed(1001), sailed(none), sailed(2001), sailed(1002)], [1000, 1000, 2000, 1000])
  expect scores.map(row => row.place) == [some(1), none, some(1), some(3)]
}

test "times are scaled to the most laps that a finisher sailed" {
  scores = score([sailed(3000, 3), sailed(2200, 2), sailed(none, 9)], [1000, 1000, 1000])
  expect scores.map(row => row.corrected_seconds) == [some(3000), some(3300), none]
}

test "a higher number never costs a boat a place" (
  fleet: List<(Seconds, Laps, Number)>,
  other: Number,
) {
  if fleet.is_empty() { return }
  starters = fleet.map(((seconds, laps, _)) => sailed(seconds, laps))
  var numbers: List<Number> = fleet.map(boat => boat.2)
  first = score(starters, numbers)[0].place else panic("it finished")
  numbers[0] = max(numbers[0], other)
  expect score(starters, numbers)[0].place is some(second) and second <= first
}

test "a fleet has bounds, and no boat twice" {
  expect is_fleet(fleet_of(500, 100))
  expect not is_fleet(fleet_of(501, 100)) and not is_fleet(fleet_of(101, 101))
  expect not is_fleet([]) and not is_fleet([sailed(1), sailed(2)])
}

test "a fleet can't have one boat twice by typing its sail in two ways" {
  again = each("gbr 512", "GBR 512 ")
  expect not is_fleet([
    Starter { ..sailed(1), sail: "GBR 512" },
    Starter { ..sailed(1), sail: again },
  ])
}

fn fleet_of(size: Size, kinds: Int) -> List<Starter> {
  List.filled_by(size, i => Starter { sail: "{i}", boat: "{i % kinds}", seconds: 1 })
}
