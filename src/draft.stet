// A year's list before it's published, and how each number follows from its evidence.
import json { Json }
import server/store
import ./exclusion { Applied }
import ./history { Rating, Source }
import ./survey { Evidence }
import ./terms { Code, LimitPercent, Number, Reason, Year }

pub type Seasons = Int where 1 <= it <= 10
pub type RaceCount = Int where it >= 1
pub type Caution = Int where 0 <= it <= 100

// What the committee asks of a draft.
pub data Policy {
  reference: Code,
  seasons: Seasons = 3,  // How many calendar years before the list's own the evidence goes back.
  min_races: RaceCount = 10,  // How many counted races a boat needs for its number to move.
  caution: Caution = 0,  // How many clubs it takes to move a number halfway to its estimate.
}

pub Policy is Json

// Why a boat has its drafted number. Only the last three move it.
pub type Finding =
  | reference
  | too_little_evidence
  | no_chain
  | rests_on_one_club
  | thin_chain
  | off_the_scale
  | estimated
  | limited
  | cautious

pub Finding is Json

pub data Override {
  number: Number,
  reason: Reason,
  by: Text,  // The id of the committee member who recorded it.
  at: Moment,
  // How many the boat had had by then. Earlier releases didn't save it.
  corrections_and_withdrawals: Int? = none,
}

pub Override is Json { skip corrections_and_withdrawals }
pub Override is store.Row { corrections_and_withdrawals as "amendments" }

pub data Entry {
  boat: Text,
  previous: Number,
  drafted: Number,
  finding: Finding,
  evidence: Evidence,
  override: Override? = none,
}

// Whether the finding is the real reason for the drafted number, as README.md's table words it.
spec fn Entry.has_true_finding(self, policy: Policy, limit: LimitPercent) -> Bool {
  Evidence { counted_races, clubs, chain, estimate, .. } = @evidence
  may_move =
    @boat != policy.reference and counted_races >= policy.min_races and chain is :several_clubs
  moved = (@drafted - @previous).abs()
  match @finding {
    :reference => moved == 0 and @boat == policy.reference
    :too_little_evidence => moved == 0 and counted_races < policy.min_races
    :no_chain => moved == 0 and chain is :missing
    :rests_on_one_club => moved == 0 and chain is :one_club
    :thin_chain => moved == 0 and chain is :thin
    :off_the_scale => moved == 0 and may_move and estimate is none
    :estimated => may_move
      and estimate == @drafted
      and moved * 100 <= @previous * limit
      and policy.dares(moved, moved, clubs)

    // It's on its way to the estimate, and one more would break the limit.
    :limited => may_move
      and estimate is some(goal)
      and (@previous < @drafted < goal or goal < @drafted < @previous)
      and moved * 100 <= @previous * limit < (moved + 1) * 100
      and policy.dares(moved, (goal - @previous).abs(), clubs)

    // The limit would allow one more, but caution wouldn't.
    :cautious => may_move
      and estimate is some(goal)
      and (@previous < @drafted < goal or goal < @drafted < @previous)
      and (moved + 1) * 100 <= @previous * limit
      and policy.dares(moved, (goal - @previous).abs(), clubs)
      and not policy.dares(moved + 1, (goal - @previous).abs(), clubs)
  }
}

// Whether a move is at most clubs / (clubs + caution) of a distance, once that's rounded up.
spec fn Policy.dares(self, moved: Int, distance: Int, clubs: Int) -> Bool {
  @caution == 0 or (moved - 1) * (clubs + @caution) < distance * clubs
}

// The number that goes on the list.
pub fn Entry.number(self) -> Number { @override?.number else @drafted }

// Whether neither evidence nor an override lets the number move.
pub fn Entry.is_kept(self) -> Bool {
  @override is none and @finding is not :estimated | :limited | :cautious
}

pub fn Entry.rating(self, year: Year, limit: LimitPercent, takes_effect: Moment) -> Rating {
  claim result.takes_effect == takes_effect
  claim if @override is some(ruling) {
    result.number == ruling.number and result.source == :overridden(year, ruling.reason)
  } else {
    result.number == @drafted and result.source == :drafted(year, limit)
  }

  source: Source = if @override is some(ruling) {
    :overridden(year, ruling.reason)
  } else {
    :drafted(year, limit)
  }

  Rating { number: @number(), takes_effect, source }
}

// A published list holds its draft, so these claims cover lists too. Saved drafts are tested
// against them as they're read, so one can only be tightened if every old list meets it.
pub type Draft {
  // Goes up with every change, so that the committee can say what it reviewed.
  pub readonly revision: Int,
  pub readonly drafted_at: Moment,
  pub readonly policy: Policy,
  pub readonly limit_percent: LimitPercent,
  pub readonly entries: List<Entry>,
  pub readonly exclusions: List<Applied> = [],  // All that stood when it was made, oldest first.
}
  claim every entry in @entries { entry.has_true_finding(@policy, @limit_percent) }
  // allow(slow-guard): the register has at most 2,000 boats
  claim every j in 0..@entries.size {
    every i in 0..j { @entries[i].boat != @entries[j].boat }
  }

pub Draft is store.Row
pub Draft is Equal

// Takes each boat's code and present number, and its evidence in the same position.
pub fn Draft.new(
  boats: [(Text, Number)],
  evidence: [Evidence],
  policy: Policy,
  limit: LimitPercent,
  now: Moment,
  exclusions: [Applied] = [],
) -> Draft {
  require evidence.size == boats.size
  proved require every j in 0..boats.size {
    every i in 0..j { boats[i].0 != boats[j].0 }
  }

  claim result.policy == policy
    and result.limit_percent == limit
    and result.exclusions == exclusions
  claim result.entries.size == boats.size
  claim every i, entry in result.entries {
    entry.boat == boats[i].0
      and entry.previous == boats[i].1
      and entry.evidence == evidence[i]
      and entry.override is none
  }

  entries =
    List.filled_by(boats.size, i => assess(boats[i].0, boats[i].1, evidence[i], policy, limit))
  Draft { revision: 1, drafted_at: now, policy, limit_percent: limit, entries, exclusions }
}

// In any draft or list, only the committee's reason takes a number past the limit, or moves a boat
// that has too little evidence or no chain.
pub proof fn no_unexplained_move(draft: Draft, entry: Entry) {
  require draft.entries.has(entry), entry.override is none
  claim (entry.number() - entry.previous).abs() * 100 <= entry.previous * draft.limit_percent
  claim entry.number() == entry.previous
    or (entry.evidence.counted_races >= draft.policy.min_races
      and entry.evidence.chain is :several_clubs
      and entry.boat != draft.policy.reference)
}

fn assess(
  boat: Str,
  previous: Number,
  evidence: Evidence,
  policy: Policy,
  limit: LimitPercent,
) -> Entry {
  spec keeps_number = boat == policy.reference
    or evidence.counted_races < policy.min_races
    or evidence.chain is not :several_clubs
    or evidence.estimate is none
  claim result.boat == boat and result.previous == previous and result.evidence == evidence
  claim if keeps_number { result.drafted == previous }
  claim if not keeps_number and evidence.estimate is some(estimate) {
    result.drafted
      == move_toward(previous, aim(previous, estimate, evidence.clubs, policy.caution), limit)
  }

  claim (result.drafted - previous).abs() * 100 <= previous * limit
  claim result.has_true_finding(policy, limit) and result.override is none

  var drafted = previous
  finding: Finding = if reason_to_keep(boat, evidence, policy) is some(reason) {
    reason
  } else if evidence.estimate is some(estimate) {
    drafted = move_toward(previous, aim(previous, estimate, evidence.clubs, policy.caution), limit)
    if drafted == estimate {
      :estimated
    } else if (drafted - previous).abs() == largest_move(previous, limit) {
      :limited
    } else {
      :cautious
    }
  } else {
    :off_the_scale
  }

  Entry { boat, previous, drafted, finding, evidence }
}

fn reason_to_keep(boat: Str, evidence: Evidence, policy: Policy) -> Finding? {
  if boat == policy.reference { return :reference }
  if evidence.counted_races < policy.min_races { return :too_little_evidence }
  match evidence.chain {
    :missing => :no_chain
    :one_club => :rests_on_one_club
    :thin => :thin_chain
    :several_clubs => none
  }
}

// Goes clubs / (clubs + caution) of the way to the estimate, with the distance rounded up.
fn aim(previous: Number, estimate: Number, clubs: Int, caution: Caution) -> Number {
  require caution == 0 or clubs > 0
  claim if caution == 0 { result == estimate }

  // However cautious the committee is, a wrong number still moves, and never past the evidence.
  claim (result == previous) == (estimate == previous)
  claim min(previous, estimate) <= result <= max(previous, estimate)

  if caution == 0 { return estimate }
  distance = ((estimate - previous).abs() * clubs).ceil_div(clubs + caution)
  if estimate < previous { previous - distance } else { previous + distance }
}

// Returns the number nearest to the estimate that the limit allows.
fn move_toward(previous: Number, estimate: Number, limit: LimitPercent) -> Number {
  claim (result - previous).abs() * 100 <= previous * limit
  claim result == estimate or ((result - previous).abs() + 1) * 100 > previous * limit

  // A number never moves against the evidence, or past it.
  claim min(previous, estimate) <= result <= max(previous, estimate)

  step = largest_move(previous, limit)
  estimate.clamp(previous - step, previous + step)
}

fn largest_move(previous: Number, limit: LimitPercent) -> Int { previous * limit / 100 }

pub fn Draft.entry(self, boat: Str) -> read Entry? {
  @entries.first_where(entry => entry.boat == boat)
}

// Sets or clears a boat's override. Returns false if the draft doesn't have that boat.
pub fn Draft.set_override(edit self, boat: Str, override: Override?) -> Bool {
  claim result == (old @entries).any(entry => entry.boat == boat)
  claim @revision == old @revision + if result { 1 } else { 0 }
  claim @has_same_assessment(old self)
  claim every i, entry in @entries {
    entry.override == if entry.boat == boat { override } else { (old @entries)[i].override }
  }

  position = @entries.find_where(entry => entry.boat == boat) else return false
  @entries[position].override = override
  @revision += 1
  true
}

// Makes this draft the next revision of `earlier`, with the same overrides.
pub fn Draft.follow(edit self, earlier: Draft) {
  claim @revision == earlier.revision + 1
  claim @has_same_assessment(old self)
  claim every entry in @entries { entry.override == earlier.entry(entry.boat)?.override }

  @revision = earlier.revision + 1
  for edit entry in @entries { entry.override = earlier.entry(entry.boat)?.override }
}

// Whether each override has a reason that can be read, or else was already in the earlier revision.
pub fn Draft.has_readable_reasons_since(self, earlier: Draft?) -> Bool {
  @entries.all(entry => {
    ruling = entry.override else return true
    terms.is_readable(ruling.reason)
      or (earlier is some(saved) and saved.entry(entry.boat)?.override == ruling)
  })
}

// Whether the two differ in nothing but their revisions and overrides.
spec fn Draft.has_same_assessment(self, other: Draft) -> Bool {
  @drafted_at == other.drafted_at
    and @policy == other.policy
    and @limit_percent == other.limit_percent
    and @exclusions == other.exclusions
    and @entries.size == other.entries.size
    and every i, entry in @entries {
      entry == Entry { ..other.entries[i], override: entry.override }
    }
}
