const sound = Evidence { counted_races: 10, chain: :several_clubs, estimate: 1110 }

fn outcome(boat: Str, evidence: Evidence) -> (Int, Finding) {
  entry = assess(boat, 1100, evidence, Policy { reference: "laser" }, 2)
  (entry.drafted, entry.finding)
}

test "a number follows its estimate as far as the limit" {
  expect outcome("solo", sound) == (1110, :estimated)
  expect outcome("solo", Evidence { ..sound, estimate: 1122 }) == (1122, :estimated)
  expect outcome("solo", Evidence { ..sound, estimate: 1123 }) == (1122, :limited)
  expect outcome("solo", Evidence { ..sound, estimate: 100 }) == (1078, :limited)
}

test "a boat that keeps its number is told why" {
  expect outcome("laser", sound) == (1100, :reference)
  expect outcome("solo", Evidence { ..sound, counted_races: 9 }) == (1100, :too_little_evidence)
  expect outcome("solo", Evidence { ..sound, chain: :missing }) == (1100, :no_chain)
  expect outcome("solo", Evidence { ..sound, chain: :one_club }) == (1100, :rests_on_one_club)
  expect outcome("solo", Evidence { ..sound, chain: :thin }) == (1100, :thin_chain)
  expect outcome("solo", Evidence { ..sound, estimate: none }) == (1100, :off_the_scale)
}

test "of several reasons to keep a number, the first in README.md's table is given" {
  unraced = Evidence { estimate: none }
  expect outcome("laser", unraced) == (1100, :reference)
  expect outcome("solo", unraced) == (1100, :too_little_evidence)
  expect outcome("solo", Evidence { ..unraced, counted_races: 10 }) == (1100, :no_chain)
  expect outcome("solo", Evidence { ..sound, chain: :one_club, estimate: none })
    == (1100, :rests_on_one_club)
  expect outcome("solo", Evidence { ..unraced, chain: :thin }) == (1100, :too_little_evidence)
  expect outcome("solo", Evidence { ..sound, chain: :thin, estimate: none }) == (1100, :thin_chain)
}

type Clubs = Int where 1 <= it <= 2_000

test "a number takes one step at a time until its estimate, the limit or caution stops it" (
  previous: Number,
  offset: i8,
  clubs: Clubs,
  caution: Caution,
  limit: LimitPercent,
) {
  estimate = Number.of(previous + offset) else previous
  evidence = Evidence { ..sound, clubs, estimate }
  entry = assess("solo", previous, evidence, Policy { reference: "laser", caution }, limit)

  var moved = 0, stop: Finding? = none
  distance = (estimate - previous).abs()
  while stop is none {
    if moved == distance {
      stop = :estimated
    } else if (moved + 1) * 100 > previous * limit {
      stop = :limited
    } else if moved * (clubs + caution) >= distance * clubs {
      stop = :cautious
    } else {
      moved += 1
    }
  }

  expect entry.drafted == previous + moved * (estimate - previous).sign()
  expect entry.finding == stop
}
