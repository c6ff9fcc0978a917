fn heats(count: Size, club: Size) -> List<Heat> {
  paces: List<Pace> = [Pace { boat: 1, log_time: 9.0 }, Pace { boat: 0, log_time: 8.0 }]
  List.filled(count, Heat { club, paces })
}

test "two clubs count equally, however many races one sends" {
  sent = each(4, 400)
  support = Support { clubs: 2, counted_races: 8, races: sent + 4 }
  expect between_boats(heats(sent, 0) + heats(4, 1), 3)
    == [Link { from: 0, to: 1, support, only_club: none }]
}

test "a pair that has met at one club counts for one race" {
  support = Support { clubs: 1, counted_races: 1, races: 3 }
  expect between_boats(heats(3, 7), 2) == [Link { from: 0, to: 1, support, only_club: 7 }]
}

test "three clubs rank above two, and then counted races decide, and then races" {
  sent: List<List<Size>> = [[5, 5, 5], [1, 1, 1, 1], [50, 50], [900, 2], [2, 2], [999], [1]]
  ranks = sent.map(clubs => Support(clubs).rank())
  for i in 1..ranks.size { expect ranks[i - 1] < ranks[i] }
}
