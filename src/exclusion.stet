// The committee's decision to set some of a club's results aside.
import ./race { Race, Starter }
import ./terms { Reason }

// `race` is an id and `boat` a code, and each narrows what's covered. `by` is the id of the
// committee member who made it.
pub data Exclusion { club: Text, race: Text?, boat: Text?, reason: Reason, by: Text, at: Moment }

// An exclusion as a draft found it. `results` is how many finishes it covers in the draft's
// seasons.
pub data Applied { id: Text, exclusion: Exclusion, results: Int = 0 }

spec fn Exclusion.covers(self, club: Str, race_id: Str, starter: Starter) -> Bool {
  @club == club and (@race is none or @race == race_id) and (@boat is none or @boat == starter.boat)
}

// Returns the race as if its covered results had never been sent, and counts each covered finish
// under every exclusion that covers it.
pub fn set_aside(edit applied: List<Applied>, club: Str, race_id: Str, sailed: Race) -> Race {
  claim result.starters == sailed.starters.filter(starter => {
    every one in old applied { not one.exclusion.covers(club, race_id, starter) }
  })

  claim applied.size == (old applied).size and every i, was in old applied {
    applied[i].id == was.id
      and applied[i].exclusion == was.exclusion
      and applied[i].results
        == was.results + sailed.starters.count(starter => {
          starter.seconds is not none and was.exclusion.covers(club, race_id, starter)
        })
  }

  var here = List<Size>()
  for position, edit one in applied {
    invariant every i in here { i < position }
    invariant every i in 0..position {
      here.has(i) == (old applied)[i].exclusion.has_race(club, race_id)
    }

    if not one.exclusion.has_race(club, race_id) { continue }
    here.push(position)
    one.results += sailed.starters.count(starter => {
      starter.seconds is not none and one.exclusion.has_boat(starter.boat)
    })
  }

  starters = sailed.starters.filter(starter => {
    not here.any(position => applied[position].exclusion.has_boat(starter.boat))
  })

  Race { ..sailed, starters }
}

fn Exclusion.has_race(self, club: Str, id: Str) -> Bool {
  @club == club and (@race is none or @race == id)
}

fn Exclusion.has_boat(self, code: Str) -> Bool { @boat is none or @boat == code }
