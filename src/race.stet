// A race's results, and how they're scored.
import json { Json }
import unicode
import ./terms { Code, Name, Number }

const max_starters = 500
const max_kinds = 100

// A year is long enough for a race around the world.
pub type Seconds = Int where 1 <= it <= 366 * 86_400
pub type Laps = Int where 1 <= it <= 1_000

// One boat in one race. `seconds` is its elapsed time, or none if it didn't finish.
pub data Starter { sail: Name, boat: Code, seconds: Seconds?, laps: Laps = 1 }
pub Starter is Json

pub type Fleet = List<Starter>
  where is_fleet(it), "must have 1 to 500 boats of up to 100 kinds, with no sail twice in a kind"

fn is_fleet(starters: [Starter]) -> Bool {
  1 <= starters.size <= max_starters
    and Set.of(starters.map(starter => starter.boat)).size <= max_kinds
    and Set.of(starters.map(starter => (starter.boat, unicode.name_key(starter.sail)))).size
      == starters.size
}

pub data Race { name: Name, started_at: Moment, starters: List<Starter> }

// A boat that didn't finish has no time or place.
pub data Score { number: Number, corrected_seconds: Int?, place: Int? }
pub Score is Json

// Scores each starter by the number in the same position.
pub fn score(starters: [Starter], numbers: [Number]) -> List<Score> {
  require numbers.size == starters.size
  claim result.size == starters.size
  claim every i in 0..result.size { result[i].number == numbers[i] }
  claim has_right_times(starters, result)

  var most_laps: Laps = 1
  for done, starter in starters {
    invariant every i in 0..done { starters[i].seconds is none or starters[i].laps <= most_laps }
    invariant most_laps == 1 or any i in 0..done {
      starters[i].seconds is not none and starters[i].laps == most_laps
    }

    if starter.seconds is not none { most_laps = max(most_laps, starter.laps) }
  }

  times = List.filled_by(starters.size, i => {
    starters[i].seconds.map(
      seconds => corrected_time(seconds, starters[i].laps, most_laps, numbers[i])
    )
  })

  finishes = times.filter_map(time => time)
  List.filled_by(starters.size, i => Score {
    number: numbers[i],
    corrected_seconds: times[i],
    place: times[i].map(time => place(finishes, time)),
  })
}

// Whether each finisher's corrected time is its own, for the most laps that any finisher sailed and
// by the number beside it, to the nearest second.
pub spec fn has_right_times(starters: [Starter], scores: [Score]) -> Bool {
  scores.size == starters.size and every i, starter in starters {
    match (starter.seconds, scores[i].corrected_seconds) {
      (some(seconds), some(corrected)) => every leader in starters {
        divisor = starter.laps * scores[i].number
        if sailed_furthest(leader, starters) {
          (2 * corrected - 1) * divisor
            <= 2 * seconds * leader.laps * 1000
            < (2 * corrected + 1) * divisor
        }
      }
      (none, none) => true
      else => false
    }
  }
}

spec fn sailed_furthest(leader: Starter, starters: [Starter]) -> Bool {
  leader.seconds is not none
    and every other in starters { other.seconds is none or other.laps <= leader.laps }
}

// The time for `most_laps`, scaled by 1000 / number, to the nearest second. A half rounds up.
fn corrected_time(seconds: Seconds, laps: Laps, most_laps: Laps, number: Number) -> Int {
  claim (2 * result - 1) * (laps * number)
    <= 2 * seconds * most_laps * 1000
    < (2 * result + 1) * (laps * number)

  divisor = laps * number
  (2 * seconds * most_laps * 1000 + divisor) / (2 * divisor)
}

// Boats that tie share the better place.
fn place(finishes: [Int], time: Int) -> Int { 1 + finishes.count(other => other < time) }
