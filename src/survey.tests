import random
import ./race { Seconds, Starter }

fn new_survey() -> Survey {
  Survey([("laser", 1000), ("solo", 1100), ("topper", 1300), ("moth", 600)])
}

fn race_of(times: [(Str, Seconds)]) -> Race {
  starters = times.map(((boat, seconds)) => Starter { sail: "1", boat, seconds })
  Race { name: "Race", started_at: Moment.epoch(), starters }
}

// Adds five such races at each of two clubs.
fn Survey.add_season(edit self, times: [(Str, Seconds)]) {
  for club in ["north", "south"] {
    for _ in 0..5 { @add(club, race_of(times)) }
  }
}

test "a boat is estimated through a chain, without meeting the reference" {
  var survey = new_survey()
  survey.add_season([("laser", 3000), ("solo", 3450)])
  survey.add_season([("solo", 2000), ("topper", 2400)])
  expect survey.evidence("laser").map(boat => boat.estimate)
    == [some(1000), some(1150), some(1380), none]
}

test "a straggler among its own kind is counted and left out" {
  var survey = new_survey()
  survey.add_season([("laser", 3000), ("solo", 3300), ("solo", each(3700, 90_000))])
  expect survey.evidence("laser")[1] == Evidence {
    races: 10,
    counted_races: 10,
    clubs: 2,
    finishes: 10,
    stragglers: 10,
    chain: :several_clubs,
    estimate: 1100,
  }
}

test "a boat that's only a little slow isn't a straggler" {
  var survey = new_survey()
  survey.add_season([("laser", 3000), ("solo", 3300), ("solo", 3600)])
  expect survey.evidence("laser")[1]
    is Evidence { finishes: 20, stragglers: 0, estimate: some(1149), .. }
}

test "a straggler that's the only one of its kind is left out too" {
  var survey = new_survey()
  survey.add_season([("laser", 3000), ("solo", 3300)])
  survey.add("east", race_of([("laser", 3000), ("solo", 5000)]))
  expect survey.evidence("laser")[1]
    is Evidence { clubs: 2, stragglers: 1, estimate: some(1100), .. }
}

test "a kind whose number is far too low isn't taken for stragglers" {
  var survey = new_survey()
  survey.add_season([("laser", 3000), ("solo", 4500)])
  expect survey.evidence("laser")[1] is Evidence { stragglers: 0, estimate: some(1500), .. }
}

test "nor is one that has no chain to the reference" {
  var survey = new_survey()
  survey.add_season([("solo", 3000), ("topper", 4000)])
  expect survey.evidence("laser")[2] is Evidence { races: 10, stragglers: 0, chain: :missing, .. }
}

test "a flood of races from one club doesn't outvote two others" {
  var survey = new_survey()
  survey.add_season([("laser", 3000), ("solo", 3300)])
  for _ in 0..500 {
    survey.add("east", race_of([("laser", 3000), ("solo", 3500)]))
  }

  expect survey.evidence("laser")[1]
    is Evidence { races: 510, counted_races: 15, estimate: some(1100), .. }
}

test "times are compared by the lap, and a boat that didn't finish makes no chain" {
  var survey = new_survey(), sailed = race_of([("laser", 3000), ("solo", 2300), ("moth", 1)])
  sailed.starters[0].laps = 3
  sailed.starters[1].laps = 2
  sailed.starters[2].seconds = none
  survey.add("north", sailed)
  survey.add_season([("moth", 2000), ("moth", 9000)])
  found = survey.evidence("laser")
  expect found[1] is Evidence { chain: :one_club, estimate: some(1150), .. }
  expect found[3] == Evidence { estimate: none }
}

test "absurd times give no estimate" {
  var survey = new_survey()
  survey.add_season([("laser", 1), ("solo", 30_000_000)])
  expect survey.evidence("laser")[1] is Evidence { chain: :several_clubs, estimate: none, .. }
}

test "a noisy season with capsizes and a biased club gives the true numbers to within 1.5%" {
  truth = [("laser", 1000), ("solo", 1140), ("topper", 1370), ("moth", 570)]
  var survey = new_survey(), rng = random.new(each(1, 2, 3, 4, 5))
  for club in 0..8 {
    for _ in 0..(if club == 0 { 1_000 } else { 60 }) {
      wind = 2.0 + 3.0 * rng.float()
      var times = List<(Str, Seconds)>()
      for (boat, number) in truth {
        bias = if club == 0 and boat == "solo" { 1.08 } else { 1.0 }
        for _ in 0..rng.below(4) {
          luck = if rng.below(8) == 0 { 1.2 + rng.float() } else { 0.96 + 0.08 * rng.float() }
          times.push(
            (boat, (F64(number) * wind * bias * luck).to_int() else panic("it's hours at most"))
          )
        }
      }

      survey.add("{club}", race_of(times))
    }
  }

  for boat, evidence in survey.evidence("laser") {
    expect evidence.estimate is some(number)
      and (number - truth[boat].1).abs() * 1000 <= truth[boat].1 * 15
  }
}
