import random
import ./race { Seconds, Starter }

fn new_survey() -> Survey {
  Survey([("laser", 1000), ("solo", 1100), ("topper", 1300), ("moth", 600)])
}

fn race_of(times: [(Str, Seconds)]) -> Race {
  starters = times.map(((boat, seconds)) => Starter { sail: "1", boat, seconds })
  Race { name: "Race", started_at: Moment.epoch(), starters }
}

fn Survey.evidence(self, reference: Str) -> List<Evidence> {
  @report(reference, fit.link_races).evidence
}

// Adds five such races at each of two clubs.
fn Survey.add_season(edit self, times: [(Str, Seconds)]) {
  for club in ["north", "south"] {
    for _ in 0..5 { @add(club, race_of(times)) }
  }
}

test "a boat is estimated through a chain, without meeting the reference" {
  var survey = new_survey()
  survey.add_season([("laser", 3000), ("solo", 3450)])
  survey.add_season([("solo", 2000), ("topper", 2400)])
  expect survey.evidence("laser").map(boat => boat.estimate)
    == [some(1000), some(1150), some(1380), none]
}

test "a straggler among its own kind is counted and left out" {
  var survey = new_survey()
  survey.add_season([("laser", 3000), ("solo", 3300), ("solo", each(3700, 90_000))])
  expect survey.evidence("laser")[1] == Evidence {
    races: 10,
    counted_races: 10,
    clubs: 2,
    finishes: 10,
    stragglers: 10,
    chain: :several_clubs,
    estimate: 1100,
  }
}

test "a boat that's only a little slow isn't a straggler" {
  var survey = new_survey()
  survey.add_season([("laser", 3000), ("solo", 3300), ("solo", 3600)])
  expect survey.evidence("laser")[1]
    is Evidence { finishes: 20, stragglers: 0, estimate: some(1149), .. }
}

test "a boat that's exactly 10% behind isn't a straggler, however long the race" {
  (tenth, extra) = (each(300..320), each(0, 1))
  var survey = new_survey()
  survey.add_season([("laser", 3000), ("solo", 10 * tenth), ("solo", 11 * tenth + extra)])
  expect survey.evidence("laser")[1].stragglers == 10 * extra
}

test "of two races that are equally far from the present numbers, the lower gap is kept" {
  var survey = Survey([("laser", 1000), ("solo", 1000)])
  fifth = each(600..620)
  survey.add("north", race_of([("laser", 5 * fifth), ("solo", 6 * fifth)]))
  survey.add("south", race_of([("laser", 3600), ("solo", 3000)]))
  expect survey.evidence("laser")[1].estimate == 833
}

test "two clubs that are exactly twice 10% apart still meet halfway" {
  var survey = new_survey()
  hundredth = each(25..45)
  for _ in 0..2 {
    survey.add("north", race_of([("laser", 3000), ("solo", 100 * hundredth)]))
    survey.add("south", race_of([("laser", 3000), ("solo", 121 * hundredth)]))
  }

  expect survey.evidence("laser")[1].races == 4
}

test "a straggler that's the only one of its kind in a race is left out" {
  var survey = new_survey()
  survey.add_season([("laser", 3000), ("solo", 3300)])
  survey.add("east", race_of([("laser", 3000), ("solo", 5000)]))
  expect survey.evidence("laser")[1]
    is Evidence { clubs: 2, stragglers: 1, estimate: some(1100), .. }
}

test "a straggler doesn't cost the only other club its races" {
  var survey = new_survey()
  for _ in 0..each(1, 10) {
    survey.add("north", race_of([("laser", 3000), ("solo", 3300)]))
  }

  survey.add("east", race_of([("laser", each(3330, 6000)), ("solo", 3300)]))
  found = survey.evidence("laser")
  expect found[0].stragglers == 1
  expect found[1] is Evidence { clubs: 1, stragglers: 0, estimate: some(1100), .. }
}

test "stragglers don't bear each other out, at several clubs or in one race" {
  var survey = new_survey()
  for _ in 0..10 {
    survey.add("north", race_of([("laser", 3000), ("solo", 3450), ("topper", 3900)]))
    survey.add("south", race_of([("laser", 3000), ("solo", 3810), ("topper", 3900)]))
  }

  var expected = survey.evidence("laser")
  for club in ["east", "west", "lake"] {
    survey.add(club, race_of([("laser", 3000), ("solo", 6000), ("topper", 9000)]))
    for kind in [1, 2] { expected[kind].stragglers += 1 }
    expect survey.evidence("laser") == expected
  }
}

test "a boat has no say once it's over 10% behind what's usual at every club" {
  (late, laser, solo) = each((1, 3000, 4192), (0, 3301, 3450))
  var survey = new_survey()
  for _ in 0..10 {
    survey.add("north", race_of([("laser", 3000), ("solo", 3450)]))
    survey.add("south", race_of([("laser", 3000), ("solo", 3810)]))
  }

  var expected = survey.evidence("laser")
  expected[late].stragglers = 1
  survey.add(each("north", "south", "east"), race_of([("laser", laser), ("solo", solo)]))
  expect survey.evidence("laser") == expected
}

test "a kind whose number is far too low isn't taken for stragglers" {
  var survey = new_survey()
  survey.add_season([("laser", 3000), ("solo", 4500)])
  expect survey.evidence("laser")[1] is Evidence { stragglers: 0, estimate: some(1500), .. }
}

test "a kind with a far wrong number and no chain to the reference isn't taken for stragglers" {
  var survey = new_survey()
  survey.add_season([("solo", 3000), ("topper", 4000)])
  expect survey.evidence("laser")[2]
    is Evidence { races: 10, stragglers: 0, chain: :missing, estimate: none, .. }
}

test "a flood of races from one club doesn't outvote two others" {
  var survey = new_survey()
  survey.add_season([("laser", 3000), ("solo", 3300)])
  for _ in 0..500 {
    survey.add("east", race_of([("laser", 3000), ("solo", 3500)]))
  }

  expect survey.evidence("laser")[1]
    is Evidence { races: 510, counted_races: 15, estimate: some(1100), .. }
}

test "one club doesn't reach a boat through the kinds that it shares with each other club" {
  var survey = new_survey()
  for _ in 0..5 {
    survey.add("north", race_of([("laser", 3000), ("solo", 3300), ("topper", 3900)]))
    survey.add("south", race_of([("laser", 3000), ("solo", 3300), ("moth", 1800)]))
    survey.add("east", race_of([("solo", 3570), ("topper", 3900), ("moth", 1800)]))
  }

  expect survey.evidence("laser")[1].estimate == 1100
}

test "one club doesn't take a boat past two others, just because they differ a little" {
  var survey = new_survey()
  for _ in 0..5 {
    survey.add("north", race_of([("laser", 3000), ("solo", 3300), ("moth", 1800)]))
    survey.add("south", race_of([("laser", 3000), ("solo", 3285), ("moth", 1800)]))
    survey.add("west", race_of([("laser", 3000), ("topper", 3900)]))
    survey.add("east", race_of([("laser", 3000), ("solo", 3570), ("moth", 1800)]))
    survey.add("east", race_of([("solo", 3570), ("topper", 3900), ("moth", 1800)]))
  }

  expect survey.evidence("laser")[1].estimate == 1100
}

test "one club doesn't get another's races thrown out, by making a kind that they share look fast" {
  var survey = new_survey()
  for _ in 0..5 {
    survey.add("north", race_of([
      ("laser", 3000),
      ("solo", 3300),
      ("topper", 3900),
      ("topper", 3900),
    ]))
    survey.add("south", race_of([("laser", 3000), ("solo", 3300)]))
    survey.add("east", race_of([("laser", 2730), ("solo", 3036), ("topper", 4251)]))
  }

  expect survey.evidence("laser")[1]
    is Evidence { clubs: 3, stragglers: 0, estimate: some(1100), .. }
}

test "one club doesn't get races thrown out for a boat that it never races" {
  var survey = new_survey()
  for _ in 0..5 {
    survey.add("north", race_of([
      ("laser", 3000),
      ("solo", 3450),
      ("topper", 3900),
      ("topper", 3900),
    ]))
    survey.add("south", race_of([("laser", 3000), ("solo", 3450)]))
    survey.add("east", race_of([("laser", 3000), ("topper", 4600), ("moth", 1800)]))
  }

  expect survey.evidence("laser")[1]
    is Evidence { counted_races: 10, chain: :several_clubs, estimate: some(1150), .. }
}

test "one race doesn't reach a boat through the other kinds on its chain" {
  var survey = new_survey()
  survey.add_season([("solo", 3300), ("topper", 3900)])
  for _ in 0..4 {
    survey.add("north", race_of([("laser", 3000), ("topper", 3900), ("moth", 1800)]))
    survey.add("south", race_of([("laser", 3000), ("topper", 3900)]))
  }

  survey.add("east", race_of([("laser", 3000), ("solo", 3570), ("moth", 1800)]))
  expect survey.evidence("laser")[1].estimate == 1100
}

test "a few races with the reference don't overrule many with another kind" {
  var survey = new_survey()
  survey.add_season([("laser", 3000), ("topper", 3900)])
  survey.add_season([("solo", 3300), ("topper", 3900)])
  for club in ["east", "west"] { survey.add(club, race_of([("laser", 3000), ("solo", 3450)])) }

  expect survey.evidence("laser")[1].estimate == 1100
}

test "times are compared by the lap, and a boat that didn't finish makes no chain" {
  var survey = new_survey(), sailed = race_of([("laser", 3000), ("solo", 2300), ("moth", 1)])
  sailed.starters[0].laps = 3
  sailed.starters[1].laps = 2
  sailed.starters[2].seconds = none
  survey.add("north", sailed)
  survey.add_season([("moth", 2000), ("moth", 9000)])
  found = survey.evidence("laser")
  expect found[1] is Evidence { chain: :one_club, estimate: some(1150), .. }
  expect found[3] == Evidence { estimate: none }
}

test "an estimate that's exactly halfway rounds up" {
  var survey = new_survey()
  below = each(1100..1120)
  survey.add_season([("laser", 2000), ("solo", 2 * below + 1)])
  expect survey.evidence("laser")[1].estimate == below + 1
}

test "absurd times give no estimate" {
  var survey = new_survey()
  survey.add_season([("laser", 1), ("solo", 30_000_000)])
  expect survey.evidence("laser")[1] is Evidence { chain: :several_clubs, estimate: none, .. }
}

test "a noisy season with capsizes and a biased club gives the true numbers to within 1.5%" {
  truth = [("laser", 1000), ("solo", 1140), ("topper", 1370), ("moth", 570)]
  var survey = new_survey(), rng = random.new(each(1, 2, 3, 4, 5))
  for club in 0..8 {
    for _ in 0..(if club == 0 { 1_000 } else { 60 }) {
      wind = 2.0 + 3.0 * rng.float()
      var times = List<(Str, Seconds)>()
      for (boat, number) in truth {
        bias = if club == 0 and boat == "solo" { 1.08 } else { 1.0 }
        for _ in 0..rng.below(4) {
          luck = if rng.below(8) == 0 { 1.2 + rng.float() } else { 0.96 + 0.08 * rng.float() }
          times.push(
            (boat, (F64(number) * wind * bias * luck).to_int() else panic("it's hours at most"))
          )
        }
      }

      survey.add("{club}", race_of(times))
    }
  }

  for boat, evidence in survey.evidence("laser") {
    expect evidence.estimate is some(number)
      and (number - truth[boat].1).abs() * 1000 <= truth[boat].1 * 15
  }
}

// The rest draw fleets from many kinds, which go by their numbers. Kind 0 is the reference, and
// kind 1, whose true number is 1100, is "my boat".
const kind_count = 27
type Kind = Int where 0 <= it < kind_count

fn true_number(kind: Kind) -> Number { 1000 + 100 * kind }

fn mixed_survey() -> Survey {
  Survey(List.filled_by(kind_count, kind => ("{kind}", true_number(kind))))
}

// Adds a race in which each boat takes the given multiple of its true time.
fn Survey.sail(edit self, club: Str, boats: [(Kind, F64)], times: Int = 1) {
  starters = boats.map(((kind, slowness)) => {
    seconds = (3.0 * F64(true_number(kind)) * slowness).round().to_int() else panic("it's finite")
    Starter { sail: "1", boat: "{kind}", seconds }
  })

  for _ in 0..times {
    @add(club, Race { name: "Race", started_at: Moment.epoch(), starters })
  }
}

fn Survey.my_estimate(self) -> Int { @evidence("0")[1].estimate else panic("my boat has a chain") }

fn on_form(kinds: [Kind]) -> List<(Kind, F64)> { kinds.map(kind => (kind, 1.0)) }

type OtherKind = Int where 2 <= it < kind_count
type Repeats = Int where 1 <= it <= 12
type Percent = Int where 30 <= it <= 300

// The same race, several times over, with every boat on form.
data Series { others: List<OtherKind>, races: Repeats }

fn Survey.sail_series(edit self, club: Str, series: Series, beside: [(Kind, F64)]) {
  var boats = copy beside
  for kind in series.others { boats.push((kind, 1.0)) }

  @sail(club, boats, series.races)
}

test "whatever one club sends, it doesn't outvote two that agree" (
  north: Series,
  south: Series,
  without_me: [Series; 3],
  east: List<(List<(Kind, Percent)>, Repeats)>,
  mine_at_east: Percent,
) {
  var survey = mixed_survey()
  survey.sail_series("north", north, on_form([0, 1]))
  survey.sail_series("south", south, on_form([0, 1]))
  for i, club in ["north", "west", "lake"] { survey.sail_series(club, without_me[i], on_form([0])) }
  for (boats, races) in east {
    var fleet: List<(Kind, F64)> = boats.map(((kind, percent)) => (kind, F64(percent) / 100.0))
    fleet.push((1, F64(mine_at_east) / 100.0))
    survey.sail("east", fleet, races)
  }

  expect survey.my_estimate() == 1100
}

test "more kinds in its races give a club no more say against one other" (
  north_races: Repeats,
  east: Series,
  are_raced_elsewhere: Bool,
) {
  var survey = mixed_survey()
  survey.sail("north", on_form([0, 1]), north_races)
  survey.sail_series("east", east, [(0, 1.0), (1, 1.08)])
  if are_raced_elsewhere {
    for club in ["west", "lake"] { survey.sail_series(club, east, on_form([0])) }
  }

  expect survey.my_estimate() == 1143  // Halfway, as when the two kinds race alone.
}

test "one straggler of any kind moves no estimate, and costs no other result" (
  season: List<(Bool, Series)>,
  open_race: List<OtherKind>,
  straggler: Kind,
  lateness: u8,
) {
  var survey = mixed_survey()
  survey.sail("north", on_form([0, 1, straggler]))
  for (is_north, series) in season {
    survey.sail_series(if is_north { "north" } else { "south" }, series, on_form([1]))
  }

  before = survey.evidence("0")
  late = (straggler, 1.11 + F64(lateness) / 100.0)
  beside = on_form([0, 1]).filter(boat => boat.0 != straggler) + [late]
  others = open_race.filter(kind => kind != straggler)
  survey.sail_series(each("east", "south"), Series { others, races: 1 }, beside)
  for kind, after in survey.evidence("0") {
    expect after.stragglers == (if kind == straggler { 1 } else { 0 })
    expect after.races >= before[kind].races
    expect after.races == 0 or after.estimate == true_number(kind)
  }
}

test "clubs that agree move my boat's estimate any distance" (
  clubs: [Series; 3],
  percent: Percent,
) {
  var survey = mixed_survey()
  for club, series in clubs {
    survey.sail_series("{club}", series, [(0, 1.0), (1, F64(percent) / 100.0)])
  }

  expect survey.my_estimate() == 11 * percent
  expect survey.evidence("0").all(kind => kind.stragglers == 0)
}

// Ordinary scatter is 3%, and one boat in twenty capsizes.
fn scattered(kinds: [Kind], edit rng: random.Rng) -> List<(Kind, F64)> {
  kinds.map(
    kind => (kind, if rng.chance(0.05) { 1.2 + rng.float() } else { 1.0 + 0.03 * rng.normal() })
  )
}

fn first_kinds(count: Size) -> List<Kind> { List.filled_by(count, kind => kind) }

test "one open race hardly moves a boat that has sixty races at three clubs" {
  var survey = mixed_survey(), rng = random.new(each(0..20))
  for race in 0..60 { survey.sail("{race % 3}", scattered([0, 1, 2], edit rng)) }

  before = survey.my_estimate()
  var open_race = scattered(first_kinds(kind_count), edit rng)
  open_race[1] = (1, 1.08)
  survey.sail("east", open_race)
  expect (survey.my_estimate() - before).abs() <= 2
}

// The mean error of the estimates in 30 simulated seasons, in percent.
fn mean_error(clubs: Int, races: Int, kinds: Size, fleet: Size) -> F64 {
  var total = 0.0, rng = random.new(1)
  for _ in 0..30 {
    var survey = mixed_survey()
    for race in 0..races {
      survey.sail("{race % clubs}", scattered(rng.sample(first_kinds(kinds), fleet), edit rng))
    }

    for kind, evidence in survey.evidence("0")[..kinds] {
      estimate = evidence.estimate else panic("every kind has a chain")
      total += (F64(estimate) / F64(true_number(kind)) - 1.0).abs()
    }
  }

  100.0 * total / F64(30 * (kinds - 1))
}

test "estimates are close to the truth in fleets of every size" {
  expect mean_error(clubs: 5, races: 300, kinds: 10, fleet: 2) < 0.94
  expect mean_error(clubs: 2, races: 80, kinds: 10, fleet: 4) < 0.82
  expect mean_error(clubs: 6, races: 240, kinds: 20, fleet: 4) < 0.76
  expect mean_error(clubs: 3, races: 60, kinds: 27, fleet: 20) < 0.68
}

fn Survey.sailed_to(self, boat: Size) -> List<Number?> {
  @report("laser", fit.link_races).rows[boat].map(row => row.sailed_to)
}

test "a kind with no estimate measures no other, and a number off the scale is left out" {
  var survey = new_survey()
  survey.add_season([("laser", 3000), ("solo", 3300), ("topper", 30_000)])
  expect survey.evidence("laser")[2].estimate is none
  expect survey.sailed_to(1) == [some(1100), some(1100)] and survey.sailed_to(2) == [none, none]

  var unchained = new_survey()
  unchained.add_season([("solo", 3000), ("topper", 4000)])
  expect unchained.sailed_to(1) == [none, none]
}

test "a kind that's off the scale overall may have sailed to a number at one club" {
  var survey = new_survey()
  survey.add_season([("laser", 3000), ("topper", 30_300)])
  survey.add("east", race_of([("laser", 3000), ("topper", 29_700)]))
  expect survey.sailed_to(2) == [some(9900), none, none]
  expect survey.sailed_to(0) == [none, none, none]
}

test "the number that a club's boats sailed to rounds a half up, however long the race" {
  var survey = new_survey()
  unit = each(1..30)
  survey.add_season([("laser", 2000 * unit), ("solo", 2201 * unit)])
  expect survey.sailed_to(1) == [some(1101), some(1101)]
}
