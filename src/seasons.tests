// Tests of the survey on generated seasons, whose good results have ordinary scatter.
import json
import random { Rng }
import server/scenarios { Reply, TestClient }
import ./breakdown { RowView, Row }
import ./draft { Draft, Policy }
import ./method { Finish, Sailed }
import ./race { Laps, Race, Seconds, Starter }
import ./scenes { add_boat, add_club, log_in, make_draft, with_server }
import ./survey { Evidence, Report, Survey }
import ./terms { Number }

data Result { kind: Int, seconds: Seconds?, laps: Laps = 1 }
data Sent { club: Int, results: List<Result> }

// `numbers` are the present ones, and `truth` is what each kind really sails to.
data Season { numbers: List<Number>, truth: List<F64>, reference: Int, races: List<Sent> = [] }

fn code(kind: Int) -> Text { "k{kind.zero_pad(2)}" }
fn club_number(club: Str) -> Int { club.to_int() else panic("a club's code is its number") }

// Each present number is out by up to `error`, as a logarithm.
fn Season.new(edit rng: Rng, kinds: Size, error: F64) -> Season {
  numbers: List<Number> = List.filled_by(kinds, _ => rng.between(600, 1600))
  truth = numbers.map(number => F64(number) * (error * (2.0 * rng.float() - 1.0)).exp())
  Season { numbers, truth, reference: 0 }
}

// A boat that takes this multiple of its kind's true time.
fn Season.result(self, kind: Int, slowness: F64, laps: Laps = 1) -> Result {
  exact = 3.0 * @truth[kind] * slowness * F64(laps)
  Result { kind, seconds: Seconds.of(exact.round().to_int() else panic("it's finite")), laps }
}

fn Sent.has(self, kind: Int) -> Bool { @results.any(result => result.kind == kind) }

fn Sent.starters(self) -> List<Starter> {
  List.filled_by(@results.size, i => {
    Result { kind, seconds, laps } = @results[i]
    Starter { sail: "{i}", boat: code(kind), seconds, laps }
  })
}

// Unless `min_races` is raised, no link is thin.
fn Season.evidence(self, min_races: Int = 1) -> List<Evidence> { @report(min_races).evidence }

fn Season.report(self, min_races: Int) -> Report {
  var survey = Survey(List.filled_by(@numbers.size, kind => (code(kind), @numbers[kind])))
  for sent in @races {
    survey.add("{sent.club}", Race {
      name: "Race",
      started_at: Moment.epoch(),
      starters: sent.starters(),
    })
  }

  survey.report(code(@reference), min_races)
}

// Returns the rows that each kind should have.
fn Season.check_method(self, found: [Evidence], min_races: Int) -> List<List<Row>> {
  sailed = @races.map(sent => Sailed {
    club: sent.club,
    finishes: sent.results.filter_map(result => {
      Finish { kind: result.kind, time: F64(try result.seconds).ln() - F64(result.laps).ln() }
    }),
  })

  method.check(found, sailed, @numbers, @reference, min_races)
}

// Low numbers are likelier, so that some kinds and clubs are much busier than others.
fn skewed(edit rng: Rng, count: Int) -> Int { min(rng.below(count), rng.below(count)) }

// Anything from a few duels to many large races, with capsizes, retirements and a biased club.
fn untidy_season(seed: Int) -> Season {
  var rng = random.new(seed)
  (kinds, clubs) = (2 + skewed(edit rng, 24), 1 + rng.below(6))
  (fleet, scatter) = (1 + skewed(edit rng, 3 * kinds), 0.01 + 0.05 * rng.float())
  var season = Season(edit rng, kinds, 0.3)
  season.reference = skewed(edit rng, kinds)
  biases = List.filled_by(kinds, _ => 0.15 * rng.normal())
  biased_club = rng.below(clubs + 1)
  for _ in 0..=skewed(edit rng, 60) {
    (club, wind) = (skewed(edit rng, clubs), rng.float())
    results = List.filled_by(2 + rng.below(fleet), _ => {
      kind = skewed(edit rng, kinds)
      var delay = scatter * rng.normal() - wind
      if club == biased_club { delay += biases[kind] }
      if rng.chance(0.05) { delay += rng.float() }
      if rng.chance(0.05) { return Result { kind, seconds: none } }
      season.result(kind, delay.exp(), 1 + rng.below(3))
    })

    season.races.push(Sent { club, results })
  }

  season
}

test "estimates, counts and rows follow the method in METHOD.md" (seed: u32) {
  for round, min_races in [1, 2, 3, 10] {
    season = untidy_season(4 * Int(seed) + round)
    Report { evidence, rows, clubs } = season.report(min_races)
    expected = season.check_method(evidence, min_races)
    for kind, own in rows {
      expect own.map(row => Row { ..row, club: club_number(clubs[row.club]) }) == expected[kind]
    }
  }
}

fn Sent.post(self, root: TestClient, name: Str, start: Str) -> Text {
  body = json.object().put("name", name).put("started_at", start).put("results", @starters())
  path = "/clubs/{@club}/races"
  "{path}/{root.post(path, body.finish()).text_at("id")}"
}

// Registers the boats and clubs, and returns the admin.
fn Season.register(self) -> TestClient {
  root = log_in("root")
  for kind, number in reverse @numbers { expect add_boat(root, code(kind), number).status() == 201 }

  for club in 0..6 { expect add_club(root, "{club}").status() == 201 }

  root
}

// Makes a draft, and expects its evidence and rows to come from just this season's races.
fn Season.check_draft(self, root: TestClient) -> Reply {
  made = make_draft(root, 2027, json.object().put("reference", code(@reference)).finish())
  found = List.filled_by(@numbers.size, kind => {
    json.decode<Evidence>(made.json_at("entries.{kind}.evidence"))
  })

  for kind, expected in @check_method(found, min_races: 10) {
    shown = root.get("/drafts/2027/evidence/{code(kind)}").json_at("clubs")
    expect expected == json.decode<List<RowView>>(shown).map(row => {
      RowView { club, races, counted_races, finishes, stragglers, sailed_to } = row
      Row { club: club_number(club), races, counted_races, finishes, stragglers, sailed_to }
    })
  }

  made
}

test "the server's draft follows the method, from just the races that count" with scenarios {
  set_time_limit(120s)
  season = untidy_season(each(0..6))
  with_server(() => {
    root = season.register()
    for i, sent in season.races {
      _ = sent.post(root, "{i}", ["2027-03-01T09:00:00Z", "2024-01-01T00:00:00Z"][i % 2])
      _ = sent.post(root, "{i}", "2023-12-31T23:59:59Z")
      expect root.delete(sent.post(root, "{i}", "2026-06-01T11:00:00Z")).status() == 204
    }

    _ = season.check_draft(root)
  })
}

// A race is given by its position in the season.
data Scope { club: Int, race: Int?, kind: Int? }

fn Scope.covers(self, race: Int, sent: Sent, result: Result) -> Bool {
  @club == sent.club and (@race else race) == race and (@kind else result.kind) == result.kind
}

test "a draft is as if the excluded results had never been sent, and counts them" with scenarios {
  set_time_limit(120s)
  seed = each(0..12)
  var season = untidy_season(seed), rng = random.new(seed), scopes = List<Scope>()
  for _ in 0..=rng.below(6) {
    race = rng.below(season.races.size)
    Sent { club, results } = season.races[race]
    scopes.push_unique(Scope {
      club,
      race: if rng.chance(0.5) { race } else { none },
      kind: if rng.chance(0.7) { results[0].kind } else { none },
    })
  }

  with_server(() => {
    root = season.register()
    paths = List.filled_by(season.races.size, i => {
      _ = season.races[i].post(root, "{i}", "2023-12-31T23:59:59Z")
      season.races[i].post(root, "{i}", "2026-06-01T11:00:00Z")
    })

    for scope in scopes {
      id = scope.race.map(race => copy paths[race].last_bytes(32))
      expect scenes.exclude(root, "{scope.club}", id, scope.kind.map(code)).status() == 201
    }

    var left = copy season, covered = List.filled(scopes.size, 0)
    for race, sent in season.races {
      left.races[race].results.retain(
        result => not scopes.any(scope => scope.covers(race, sent, result))
      )
      for i, scope in scopes {
        covered[i] += sent.results.count(
          result => result.seconds is not none and scope.covers(race, sent, result)
        )
      }
    }

    made = left.check_draft(root)
    expect List.filled_by(scopes.size, i => made.int_at("exclusions.{i}.results")) == covered
  })
}

// The rest are about the harm that the method is there to prevent, and don't depend on its steps.
// Kind 0 is the reference and kind 1 is "my boat". A good result is within 2% of its true time.
fn Season.good_race(self, edit rng: Rng, club: Int, kinds: [Int]) -> Sent {
  Sent { club, results: kinds.map(kind => @result(kind, 0.98 + 0.04 * rng.float())) }
}

// Adds `least` good races of these kinds and some others, and up to eleven more.
fn Season.sail_series(edit self, edit rng: Rng, club: Int, kinds: [Int], least: Int = 1) {
  fleet = kinds + @other_kinds(edit rng)
  for _ in 0..least + rng.below(12) { @races.push(@good_race(edit rng, club, fleet)) }
}

fn Season.other_kinds(self, edit rng: Rng) -> List<Int> {
  List.filled_by(skewed(edit rng, 2 * @numbers.size), _ => 2 + rng.below(@numbers.size - 2))
}

// The number that my boat sailed to, in a race that lists the reference and then my boat.
fn Season.sailed_to(self, sent: Sent) -> Int {
  times = sent.results.filter_map(result => result.seconds)
  (2 * @numbers[0] * times[1] + times[0]) / (2 * times[0])
}

// Clubs 0 and 1 race my boat against the reference, and club 2 sends whatever it likes.
fn check_one_against_two(seed: Int, error: F64) {
  var rng = random.new(seed)
  kinds = 3 + skewed(edit rng, 24)
  var season = Season(edit rng, kinds, error)
  for club in [0, 1] { season.sail_series(edit rng, club, [0, 1]) }
  seen = season.races.map(sent => season.sailed_to(sent)).sorted()
  for club in [0, 3, 4] {
    if rng.chance(0.5) { season.sail_series(edit rng, club, [0]) }
  }

  wildness = 0.5 * rng.float() * rng.float()
  for _ in 0..=rng.below(4) {
    var fleet = season.other_kinds(edit rng) + [1]
    if rng.chance(0.5) { fleet.push(0) }
    results = fleet.map(kind => season.result(kind, (wildness * rng.normal()).exp()))
    season.races.grow_by(1 + rng.below(30), Sent { club: 2, results })
  }

  mine = season.evidence()[1]
  expect mine.chain == :several_clubs
  expect mine.estimate is some(number) and seen[0] <= number <= seen[seen.size - 1]
}

test "one club can't take my boat beyond all that two others saw of it" (seed: u32) {
  for error in [0.0, 0.02, 0.3] { check_one_against_two(Int(seed), error) }
}

test "one club can't take my boat beyond two others in the seasons where it once did by over 2%" {
  for (seed, error) in [(844, 0.0), (8102, 0.0), (21_451, 0.02), (28_747, 0.02), (34_953, 0.3)] {
    check_one_against_two(seed, error)
  }
}

// With few kinds, club 2 often shares one with just one of the others, and so can sway it.
test "one club can't cost my boat two others' races, whether or not it races my boat itself" (
  seed: u32,
) {
  var rng = random.new(seed)
  for round in 0..60 {
    kinds = 4 + rng.below(4)
    var season = Season(edit rng, kinds, error: [0.0, 0.02, 0.3][round % 3])
    for club in [0, 1] { season.sail_series(edit rng, club, [0, 1]) }
    seen = season.races.map(sent => season.sailed_to(sent)).sorted()

    for _ in 0..=rng.below(2) {
      var fleet = season.other_kinds(edit rng) + [0]
      if rng.chance(0.2) { fleet.push(1) }
      results = fleet.map(kind => season.result(kind, (0.15 * rng.normal()).exp()))
      season.races.grow_by(1 + rng.below(12), Sent { club: 2, results })
    }

    mine = season.evidence()[1]
    expect mine.chain == :several_clubs and mine.races >= seen.size
    expect mine.estimate is some(number) and seen[0] <= number <= seen[seen.size - 1]
  }
}

// Each of `clubs` has raced the straggler's kind against the reference, in `least` races or more.
fn check_one_straggler(seed: Int, clubs: Int, least: Int, error: F64) {
  var rng = random.new(seed)
  kinds = 3 + skewed(edit rng, 24)
  var season = Season(edit rng, kinds, error)
  late = skewed(edit rng, kinds)
  for club in 0..clubs { season.sail_series(edit rng, club, [0, 1, late], least) }
  for _ in 0..rng.below(4) { season.sail_series(edit rng, rng.below(2), [1], least) }

  var open_race = season.good_race(edit rng, rng.below(4), [0, 1] + season.other_kinds(edit rng))
  if rng.chance(0.5) { open_race.results.retain(result => result.kind != late) }
  var expected = Season { ..season, races: season.races + [open_race] }.evidence()
  expect expected.all(kind => kind.stragglers == 0)
  expected[late].stragglers = 1

  open_race.results.push(season.result(late, 1.2 + 2.0 * rng.float() * rng.float()))
  season.races.push(open_race)
  expect season.evidence() == expected
}

test "one straggler leaves every estimate and count as if it had stayed ashore" (seed: u32) {
  check_one_straggler(Int(seed), clubs: 2 + Int(seed) % 2, least: 1, error: 0.3)
  check_one_straggler(Int(seed), clubs: 1, least: 2, error: 0.3)

  // With only one good race, the present numbers have to be about right, as a test below shows.
  check_one_straggler(Int(seed), clubs: 1, least: 1, error: 0.02)
}

// One to four clubs sail the same fleet, and may be 12% apart on a kind. With this much scatter,
// some of their results are near the line, and some are over it. Then any club sends one more race.
fn check_straggler_amid_scatter(edit rng: Rng) {
  (kinds, clubs) = (2 + skewed(edit rng, 5), 1 + rng.below(4))
  var season = Season(edit rng, kinds, error: 0.3)
  fleet: List<Int> = List.filled_by(kinds + skewed(edit rng, 8), boat => boat % kinds)
  (apart, scatter) = (0.12 * rng.float(), 0.04 * rng.float())
  for club in 0..clubs {
    biases = List.filled_by(kinds, _ => apart * (rng.float() - 0.5))
    for _ in 0..5 + rng.below(8) {
      results =
        fleet.map(kind => season.result(kind, (biases[kind] + scatter * rng.normal()).exp()))
      season.races.push(Sent { club, results })
    }
  }

  starters = rng.sample(fleet, fleet.size)
  results = starters[1..].map(kind => season.result(kind, 0.96 + 0.08 * rng.float()))
  season.races.push(Sent { club: rng.below(2 * clubs), results })
  var expected = season.evidence()
  expected[starters[0]].stragglers += 1

  straggler = season.result(starters[0], 1.4 + 2.0 * rng.float() * rng.float())
  season.races[season.races.size - 1].results.push(straggler)
  expect season.evidence() == expected
}

// The seeds are fixed, since enough bad luck could make a club's usual times as slow as this.
test "one straggler changes nothing among clubs that don't quite agree, and have their own" {
  var rng = random.new(each(0..8))
  for _ in 0..250 { check_straggler_amid_scatter(edit rng) }
}

test "of two lone races, either could have had the straggler, so the present numbers decide" {
  mine = each(1000, 1300)
  races = [(0, 3000), (1, 3900)].map(((club, seconds)) => Sent {
    club,
    results: [Result { kind: 0, seconds: 3000 }, Result { kind: 1, seconds }],
  })

  found = Season { numbers: [1000, mine], truth: [], reference: 0, races }.evidence()
  expect found[1].estimate == mine and found[1].chain == :one_club
}

test "clubs that agree move my boat however wrong its number is" (seed: u32) {
  var rng = random.new(seed)
  var season = Season(edit rng, 12, error: 0.5)
  for club in 0..2 + rng.below(3) { season.sail_series(edit rng, club, [0, 1]) }
  seen = season.races.map(sent => season.sailed_to(sent)).sorted()

  mine = season.evidence()[1]
  expect mine.chain == :several_clubs and mine.races == seen.size
  expect mine.estimate is some(number) and seen[0] <= number <= seen[seen.size - 1]
}

// A chain of two to seven links, each of which has a series of good races at two of clubs 0 to 3.
data Chained {
  season: Season,
  chain: List<Int>,  // From the reference to my boat.
}

// A good result is within `scatter` of its true time, and a series has `least` races or more.
fn Chained.new(edit rng: Rng, scatter: F64, least: Int) -> Chained {
  links = 2 + skewed(edit rng, 6)
  kinds = links + 2 + rng.below(6)
  var season = Season(edit rng, kinds, error: [0.0, 0.02, 0.3][rng.below(3)])
  season.truth = season.truth.map(number => number.round())  // So true times are whole seconds.
  order: List<Int> = [0] + rng.sample(List.filled_by(kinds - 1, kind => kind + 1), kinds - 1)
  clubs = List.filled_by(2 + skewed(edit rng, 3), club => club)
  for link in 0..links {
    for club in rng.sample(clubs, 2) {
      var fleet = copy order[link..link + 2]
      for _ in 0..rng.below(5) { fleet.push(order[links + 1 + rng.below(kinds - links - 1)]) }
      for _ in 0..least + rng.below(6) {
        results = fleet.map(kind => season.result(kind, 1.0 + scatter * (2.0 * rng.float() - 1.0)))
        season.races.push(Sent { club, results })
      }
    }
  }

  Chained { season, chain: order[..=links] }
}

// Club 4 sends whatever times it likes for these kinds.
fn Season.meddle(edit self, edit rng: Rng, kinds: [Int]) {
  wildness = 0.4 * rng.float()
  for _ in 0..=rng.below(6) {
    fleet = List.filled_by(2 + rng.below(5), _ => kinds[rng.below(kinds.size)])
    results = fleet.map(kind => @result(kind, (wildness * rng.normal()).exp()))
    @races.grow_by(1 + rng.below(15), Sent { club: 4, results })
  }
}

fn Season.true_estimate(self, kind: Int) -> F64 { F64(@numbers[0]) * @truth[kind] / @truth[0] }

// Scatter can put each link out by that of both its kinds, and nothing else may.
fn Season.check_estimates(self, chain: [Int], scatter: F64) {
  found = @evidence()
  for links, kind in chain {
    truth = @true_estimate(kind)
    allowed = truth * 2.0 * scatter * F64(links) + 0.500_001
    expect found[kind].chain == :several_clubs
    expect found[kind].estimate is some(number) and (F64(number) - truth).abs() <= allowed
  }
}

fn check_chain(edit rng: Rng, scatter: F64, least: Int) {
  Chained { season: honest, chain } = Chained(edit rng, scatter, least)
  var season = copy honest
  season.meddle(edit rng, List.filled_by(season.numbers.size, kind => kind))
  season.check_estimates(chain, scatter)
}

test "one club can't move a boat when two others agree on each link of its chain" (seed: u32) {
  var rng = random.new(seed)
  for _ in 0..10 { check_chain(edit rng, scatter: 0.0, least: 1) }
}

// The seeds are fixed, since enough bad luck could break this bound.
test "one club sways a boat on an agreed chain no further than the others' scatter could" {
  var rng = random.new(each(0..4))
  scatter = each(0.002, 0.01, 0.02)
  for _ in 0..100 { check_chain(edit rng, scatter, least: 4) }
}

// Club 4 races nothing on the chain but the reference, so its own races can't hide a loss.
test "one club can't get results thrown out along a chain that two others agree on" (seed: u32) {
  var rng = random.new(seed)
  for round in 0..40 {
    Chained { season: honest, chain } = Chained(edit rng, [0.0, 0.01][round % 2], least: 1)
    var season = copy honest
    kinds: List<Int> = List.filled_by(season.numbers.size, kind => kind)
    season.meddle(edit rng, kinds.filter(kind => not chain[1..].has(kind)))
    found = season.evidence()
    for kind in chain[1..] {
      sailed = honest.races.count(sent => sent.has(kind))
      expect found[kind].stragglers == 0 and found[kind].races == sailed
    }
  }
}

// Club 5's one race has my boat far out of form. A copy makes two clubs that agree exactly on that.
test "copying another club's odd race doesn't overrule a well raced chain" {
  var rng = random.new(each(0..4))
  for round in 0..100 {
    scatter = [0.0, 0.002][round % 2]
    Chained { season: honest, chain } = Chained(edit rng, scatter, least: 5)
    var season = copy honest
    mine = chain[chain.size - 1]
    results: List<Result> = [season.result(0, 1.0), season.result(mine, 1.05 + 0.3 * rng.float())]
    season.races.push(Sent { club: 5, results })
    season.races.grow_by(1 + rng.below(30), Sent { club: 4, results })
    season.check_estimates(chain, scatter)
  }
}

test "copying another club's odd race doesn't move a boat that many clubs race against many kinds" {
  var rng = random.new(each(0..10))
  var season = Season(edit rng, 41, error: 0.02)
  common: List<Int> = List.filled_by(40, kind => kind)
  for race in 0..1_000 {
    season.races.push(season.good_race(edit rng, race % 20, rng.sample(common, 4)))
  }

  results = [(0, 1.0), (40, 1.0), (1, 1.08)].map(((kind, form)) => season.result(kind, form))
  season.races.push(Sent { club: 0, results })
  before = season.evidence()[1].estimate else panic("my boat has a chain")
  season.races.push(Sent { club: 1, results })
  expect season.evidence()[1].estimate is some(after) and (after - before).abs() <= 2
}

// The kinds that the reference reaches by links of `least` races or more.
fn Season.reached(self, least: Int) -> List<Int> {
  var reached: List<Int> = [0]
  for _ in @numbers {
    for kind in 0..@numbers.size {
      own = @races.filter(sent => sent.has(kind))
      if reached.any(rival => own.count(sent => sent.has(rival)) >= least) {
        reached.push_unique(kind)
      }
    }
  }

  reached
}

// Every number but the reference's is 10% too low, and no boat is slow enough to be left out.
test "a number never moves on thin links, and one with a sound chain still does" (seed: u32) {
  var rng = random.new(seed)
  kinds: List<Int> = List.filled_by(3 + rng.below(6), kind => kind)
  var season = Season(edit rng, kinds.size, error: 0.0)
  season.truth[0] /= 1.1
  for _ in 0..2 * kinds.size {
    (club, fleet) = (rng.below(3), rng.sample(kinds, 2 + skewed(edit rng, 2)))
    for _ in 0..[1, 1, 2, 6][rng.below(4)] {
      season.races.push(season.good_race(edit rng, club, fleet))
    }
  }

  policy = Policy { reference: code(0), min_races: [1, 2, 3, 4, 10][rng.below(5)] }
  boats = kinds.map(kind => (code(kind), season.numbers[kind]))
  reached = season.reached(min(policy.min_races, 3))
  for kind, entry in Draft(
    boats,
    season.evidence(policy.min_races),
    policy,
    2,
    Moment.epoch(),
  ).entries {
    has_other_reason = entry.finding is :reference | :too_little_evidence | :rests_on_one_club
    expect (entry.number() != entry.previous) == (reached.has(kind) and not has_other_reason)
  }
}
