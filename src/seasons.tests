// Tests of the survey on generated seasons, whose good results have ordinary scatter.
import random { Rng }
import ./method { Finish, Sailed }
import ./race { Laps, Race, Seconds, Starter }
import ./survey { Evidence, Survey }
import ./terms { Number }

data Result { kind: Int, seconds: Seconds?, laps: Laps = 1 }
data Sent { club: Int, results: List<Result> }

// `numbers` are the present ones, and `truth` is what each kind really sails to.
data Season { numbers: List<Number>, truth: List<F64>, reference: Int, races: List<Sent> = [] }

fn code(kind: Int) -> Text { "k{kind.zero_pad(2)}" }

// Each present number is out by up to `error`, as a logarithm.
fn Season.new(edit rng: Rng, kinds: Size, error: F64) -> Season {
  numbers: List<Number> = List.filled_by(kinds, _ => rng.between(600, 1600))
  truth = numbers.map(number => F64(number) * (error * (2.0 * rng.float() - 1.0)).exp())
  Season { numbers, truth, reference: 0 }
}

// A boat that takes this multiple of its kind's true time.
fn Season.result(self, kind: Int, slowness: F64, laps: Laps = 1) -> Result {
  exact = 3.0 * @truth[kind] * slowness * F64(laps)
  Result { kind, seconds: Seconds.of(exact.round().to_int() else panic("it's finite")), laps }
}

fn Sent.starters(self) -> List<Starter> {
  List.filled_by(@results.size, i => {
    Result { kind, seconds, laps } = @results[i]
    Starter { sail: "{i}", boat: code(kind), seconds, laps }
  })
}

fn Season.evidence(self) -> List<Evidence> {
  var survey = Survey(List.filled_by(@numbers.size, kind => (code(kind), @numbers[kind])))
  for sent in @races {
    survey.add("{sent.club}", Race {
      name: "Race",
      started_at: Moment.epoch(),
      starters: sent.starters(),
    })
  }

  survey.evidence(code(@reference))
}

fn Season.check_method(self, found: [Evidence]) {
  sailed = @races.map(sent => Sailed {
    club: sent.club,
    finishes: sent.results.filter_map(result => {
      Finish { kind: result.kind, time: F64(try result.seconds).ln() - F64(result.laps).ln() }
    }),
  })

  method.check(found, sailed, @numbers, @reference)
}

// Low numbers are likelier, so that some kinds and clubs are much busier than others.
fn skewed(edit rng: Rng, count: Int) -> Int { min(rng.below(count), rng.below(count)) }

// Anything from a few duels to many large races, with capsizes, retirements and a biased club.
fn untidy_season(seed: Int) -> Season {
  var rng = random.new(seed)
  (kinds, clubs) = (2 + skewed(edit rng, 24), 1 + rng.below(6))
  (fleet, scatter) = (1 + skewed(edit rng, 3 * kinds), 0.01 + 0.05 * rng.float())
  var season = Season(edit rng, kinds, 0.3)
  season.reference = skewed(edit rng, kinds)
  biases = List.filled_by(kinds, _ => 0.15 * rng.normal())
  biased_club = rng.below(clubs + 1)
  for _ in 0..=skewed(edit rng, 60) {
    (club, wind) = (skewed(edit rng, clubs), rng.float())
    results = List.filled_by(2 + rng.below(fleet), _ => {
      kind = skewed(edit rng, kinds)
      var delay = scatter * rng.normal() - wind
      if club == biased_club { delay += biases[kind] }
      if rng.chance(0.05) { delay += rng.float() }
      if rng.chance(0.05) { return Result { kind, seconds: none } }
      season.result(kind, delay.exp(), 1 + rng.below(3))
    })

    season.races.push(Sent { club, results })
  }

  season
}

test "estimates and counts follow the method in README.md" (seed: u32) {
  for round in 0..4 {
    season = untidy_season(4 * Int(seed) + round)
    season.check_method(season.evidence())
  }
}
