fn heats(count: Size, club: Size, gap: F64) -> List<Heat> {
  paces: List<Pace> = [Pace { boat: 1, log_time: 8.0 + gap }, Pace { boat: 0, log_time: 8.0 }]
  List.filled(count, Heat { club, paces })
}

test "two clubs have an equal say, however many races one sends" {
  expect between_boats(heats(each(4, 400), 0, 1.0) + heats(4, 1, 2.0), 3)
    == [Link { from: 0, to: 1, gap: 1.5, weight: 8, only_club: none }]
}

test "a pair that has met at one club counts for one race, by that club's median" {
  expect between_boats(heats(2, 7, 1.0) + heats(1, 7, 9.0), 2)
    == [Link { from: 0, to: 1, gap: 1.0, weight: 1, only_club: 7 }]
}
