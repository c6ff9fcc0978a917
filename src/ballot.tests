// Takes each club's gaps.
fn ballot_of(clubs: [List<F64>]) -> Ballot {
  var cast = Ballot()
  for club, gaps in clubs {
    for gap in gaps { cast.add(club, gap) }
  }

  cast
}

expect counted_races([3, 100, 7]) == [3, 7, 7]
expect counted_races([5, 5]) == [5, 5]
expect counted_races([100]) == [1]
expect counted_races([]).is_empty()

expect steady_mean([1.0, 2.0, 6.0]) == 3.0
expect steady_mean([1.0, 2.0, 600.0]) == 3.0
expect steady_mean([2.0, 600.0, 2.0]) == 2.0

test "two clubs have an equal say, however many races one sends" {
  expect ballot_of([List.filled(each(4, 400), 1.0), List.filled(4, 2.0)]).gap() == 1.5
}

test "a club that's alone gives its usual gap" { expect ballot_of([[1.0, 1.0, 9.0]]).gap() == 1.0 }

test "one club can't move a gap outside what two others saw" (sent: [u8; 3], gaps: [i8; 3]) {
  gap = ballot_of(List.filled_by(3, club => List.filled(Int(sent[club]) + 1, F64(gaps[club]))))
    .gap()
  expect F64(min(gaps[1], gaps[2])) <= gap <= F64(max(gaps[1], gaps[2]))
}

test "clubs that agree and have most of the counted races decide the gap" (clubs: List<(u8, i8?)>) {
  // Those with no gap of their own agree on 7.
  races = clubs.map(((sent, gap)) => List.filled(Int(sent) + 1, F64(gap else 7)))
  var lead = 0
  for club, count in counted_races(races.map(gaps => gaps.size)) {
    lead += if clubs[club].1 is none { count } else { -count }
  }

  if lead > 0 { expect ballot_of(races).gap() == 7.0 }
}

test "a straggler doesn't sway the rough gap between two clubs" {
  straggler = each(-0.5, 0.125, 0.5)
  expect ballot_of([[0.25, 0.25], [straggler]]).rough_gap() == 0.25
  expect ballot_of([[0.25], [0.25, straggler]]).rough_gap() == 0.25
  expect ballot_of([[0.0], [straggler]]).rough_gap() == 0.0
}

test "two clubs that keep disagreeing meet halfway, unless that would throw out both" {
  expect ballot_of([List.filled(400, 0.5), [0.625, 0.625]]).rough_gap() == 0.5625
  expect ballot_of([List.filled(400, 0.5), [0.25, 0.25]]).rough_gap() == 0.25
}
