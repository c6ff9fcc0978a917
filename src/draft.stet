// A year's list before it's published, and how each number follows from its evidence.
import json { Json }
import ./history { Rating, Source }
import ./survey { Evidence }
import ./terms { Code, LimitPercent, Number, Reason, Year }

pub type Seasons = Int where 1 <= it <= 10
pub type RaceCount = Int where it >= 1

// What the committee asks of a draft.
pub data Policy {
  reference: Code,
  seasons: Seasons = 3,  // How many calendar years before the list's own the evidence goes back.
  min_races: RaceCount = 10,  // How many counted races a boat needs for its number to move.
}

pub Policy is Json

// Why a boat has its drafted number. Only the last two move it.
pub type Finding =
  | reference
  | too_little_evidence
  | no_chain
  | rests_on_one_club
  | off_the_scale
  | estimated
  | limited

pub Finding is Json

// `by` is the id of the committee member who recorded it.
pub data Override { number: Number, reason: Reason, by: Text, at: Moment }
pub Override is Json

pub data Entry {
  boat: Text,
  previous: Number,
  drafted: Number,
  finding: Finding,
  evidence: Evidence,
  override: Override? = none,
}

// Whether the finding is the real reason for the drafted number, as README.md's table words it.
spec fn Entry.has_true_finding(self, policy: Policy, limit: LimitPercent) -> Bool {
  Evidence { counted_races, chain, estimate, .. } = @evidence
  may_move =
    @boat != policy.reference and counted_races >= policy.min_races and chain is :several_clubs
  moved = (@drafted - @previous).abs()
  match @finding {
    :reference => moved == 0 and @boat == policy.reference
    :too_little_evidence => moved == 0 and counted_races < policy.min_races
    :no_chain => moved == 0 and chain is :missing
    :rests_on_one_club => moved == 0 and chain is :one_club
    :off_the_scale => moved == 0 and may_move and estimate is none
    :estimated => may_move and estimate == @drafted and moved * 100 <= @previous * limit

    // It's on its way to the estimate, and one more would break the limit.
    :limited => may_move
      and estimate is some(goal)
      and (@previous < @drafted < goal or goal < @drafted < @previous)
      and moved * 100 <= @previous * limit < (moved + 1) * 100
  }
}

// The number that goes on the list.
pub fn Entry.number(self) -> Number { @override?.number else @drafted }

pub fn Entry.rating(self, year: Year, limit: LimitPercent, takes_effect: Moment) -> Rating {
  claim result.takes_effect == takes_effect
  claim if @override is some(ruling) {
    result.number == ruling.number and result.source == :overridden(year, ruling.reason)
  } else {
    result.number == @drafted and result.source == :drafted(year, limit)
  }

  source: Source = if @override is some(ruling) {
    :overridden(year, ruling.reason)
  } else {
    :drafted(year, limit)
  }

  Rating { number: @number(), takes_effect, source }
}

pub data Draft {
  revision: Int,  // Goes up with every change, so that the committee can say what it reviewed.
  drafted_at: Moment,
  policy: Policy,
  limit_percent: LimitPercent,
  entries: List<Entry>,
}

pub fn assess(
  boat: Str,
  previous: Number,
  evidence: Evidence,
  policy: Policy,
  limit: LimitPercent,
) -> Entry {
  spec keeps_number = boat == policy.reference
    or evidence.counted_races < policy.min_races
    or evidence.chain is not :several_clubs
    or evidence.estimate is none
  claim result.boat == boat and result.previous == previous and result.evidence == evidence
  claim if keeps_number { result.drafted == previous }
  claim if not keeps_number and evidence.estimate is some(estimate) {
    result.drafted == move_toward(previous, estimate, limit)
  }

  claim (result.drafted - previous).abs() * 100 <= previous * limit
  claim result.has_true_finding(policy, limit) and result.override is none

  var drafted = previous
  finding: Finding = if reason_to_keep(boat, evidence, policy) is some(reason) {
    reason
  } else if evidence.estimate is some(estimate) {
    drafted = move_toward(previous, estimate, limit)
    if drafted == estimate { :estimated } else { :limited }
  } else {
    :off_the_scale
  }

  Entry { boat, previous, drafted, finding, evidence }
}

fn reason_to_keep(boat: Str, evidence: Evidence, policy: Policy) -> Finding? {
  if boat == policy.reference { return :reference }
  if evidence.counted_races < policy.min_races { return :too_little_evidence }
  match evidence.chain {
    :missing => :no_chain
    :one_club => :rests_on_one_club
    :several_clubs => none
  }
}

// Returns the number nearest to the estimate that the limit allows.
fn move_toward(previous: Number, estimate: Number, limit: LimitPercent) -> Number {
  claim (result - previous).abs() * 100 <= previous * limit
  claim result == estimate or ((result - previous).abs() + 1) * 100 > previous * limit

  // A number never moves against the evidence, or past it.
  claim min(previous, estimate) <= result <= max(previous, estimate)

  step = previous * limit / 100
  estimate.clamp(previous - step, previous + step)
}

pub fn Draft.entry(self, boat: Str) -> read Entry? {
  @entries.first_where(entry => entry.boat == boat)
}

// Sets or clears a boat's override. Returns false if the draft doesn't have that boat.
pub fn Draft.set_override(edit self, boat: Str, override: Override?) -> Bool {
  position = @entries.find_where(entry => entry.boat == boat) else return false
  @entries[position].override = override
  @revision += 1
  true
}

// Makes this draft the next revision of `earlier`, with the same overrides.
pub fn Draft.follow(edit self, earlier: Draft) {
  @revision = earlier.revision + 1
  for edit entry in @entries { entry.override = earlier.entry(entry.boat)?.override }
}
