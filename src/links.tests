fn heats(count: Size, club: Size, gap: F64) -> List<Heat> {
  paces: List<Pace> = [Pace { boat: 1, log_time: 8.0 + gap }, Pace { boat: 0, log_time: 8.0 }]
  List.filled(count, Heat { club, paces })
}

expect counted_races([3, 100, 7]) == [3, 7, 7]
expect counted_races([5, 5]) == [5, 5]
expect counted_races([100]) == [1]
expect counted_races([]).is_empty()

test "two clubs have an equal say, however many races one sends" {
  expect between_boats(heats(each(4, 400), 0, 1.0) + heats(4, 1, 2.0), 3)
    == [Link { from: 0, to: 1, gap: 1.5, weight: 8, only_club: none }]
}

test "a pair that has met at one club counts for one race, by that club's median" {
  expect between_boats(heats(2, 7, 1.0) + heats(1, 7, 9.0), 2)
    == [Link { from: 0, to: 1, gap: 1.0, weight: 1, only_club: 7 }]
}

test "one club can't move a gap outside what two others saw" (sent: [u8; 3], gaps: [i8; 3]) {
  var all = List<Heat>()
  for club in 0..3 { all += heats(Int(sent[club]) + 1, club, F64(gaps[club])) }

  gap = between_boats(all, 2)[0].gap
  expect F64(min(gaps[1], gaps[2])) <= gap <= F64(max(gaps[1], gaps[2]))
}
