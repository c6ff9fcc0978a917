// These tests break each rule in `State.rules` on purpose. The routes never do, so nothing else
// would notice if a rule were weakened or removed.
import ./draft { Override, Policy }
import ./exclusion { Applied }
import ./history { Ending }
import ./survey { Evidence }

// Returns the name of the rule that this edit breaks, if any. Only "chair" is on the committee.
fn broken_rule(user_id: Str, make_edit: fn(edit State)) -> Text? {
  broken_rule_from(sample_state(), user_id, make_edit)
}

fn broken_rule_from(before: State, user_id: Str, make_edit: fn(edit State)) -> Text? {
  role = if user_id == "chair" { access.committee_role } else { 0 }
  var after = copy before, tx = saved_state.fake_tx(user_id, now, role)
  make_edit(edit after)
  saved_state.run_rules(before, after, edit tx)
  tx.broken_rule.map(rule => "{rule}")
}

const now = Moment.from_seconds(1_000_000)
const committee_only = "only the committee changes the federation's records"

fn sample_state() -> State {
  var state = State {}
  state.boats.put("solo", new_boat())
  state.lists.put(2026, list_of(solo_draft()))
  state.secretaries.put(("ann", "north"), Appointment { at: now })
  state
}

fn new_boat() -> Boat { Boat { name: "Boat", history: History(1000) } }

test "only the committee registers a boat" {
  expect broken_rule("chair", state => state.boats.put("ok", new_boat())) is none
  expect broken_rule("ann", state => state.boats.put("ok", new_boat())) == committee_only
}

test "a secretary may leave, but can't appoint or dismiss anyone" {
  rule = "only the committee chooses secretaries"
  appointment = Appointment { at: now }
  expect broken_rule("ann", state => state.secretaries.remove(("ann", "north"))) is none
  expect broken_rule("bo", state => state.secretaries.remove(("ann", "north"))) == rule
  expect broken_rule("ann", state => state.secretaries.put(("ann", "south"), appointment)) == rule
  expect broken_rule("ann", state => state.clubs.put("south", Club { name: "S" })) == committee_only
}

test "a removed member's appointments end, and nobody else's do" {
  var state = sample_state(), tx = saved_state.fake_tx("ann", now)
  state.secretaries.put(("bo", "north"), Appointment { at: now })
  state.remove_member(edit tx, "ann")
  expect state.secretaries.all().keys() == [("bo", "north")]
}

fn race_at(started_at: Moment) -> Race { Race { name: "Race", started_at, starters: [] } }

test "a secretary changes only their own club's results" {
  sailed = race_at(Moment.epoch())
  expect broken_rule("ann", state => state.races.put(("north", "1"), sailed)) is none
  expect broken_rule("ann", state => state.races.put(("south", "1"), sailed))
    == "a secretary changes only their own club's results"
}

fn rate(edit state: State, code: Str, rating: Rating) {
  expect state.boats.update(code, boat => { expect boat.history.add(rating) })
}

const new_rig = Rating { number: 1200, takes_effect: now + 1h, source: :corrected("New rig") }

fn solo_correction(takes_effect: Moment = now + 1h) -> Correction {
  Correction {
    boat: "solo",
    number: 1200,
    reason: "New rig",
    takes_effect,
    published_at: now,
    by: "chair",
  }
}

fn correct_solo(edit state: State, takes_effect: Moment) {
  state.corrections.put((2026, "1"), solo_correction(takes_effect))
  rate(edit state, "solo", Rating { ..new_rig, takes_effect })
}

test "a boat's past numbers never change, even if the clock is set back" {
  rule = "a boat's past numbers never change"
  expect broken_rule("chair", state => correct_solo(edit state, now + 1ms)) is none
  expect broken_rule("chair", state => correct_solo(edit state, now)) == rule
  expect broken_rule("chair", state => state.boats.remove("solo")) == rule

  var raced = sample_state()
  raced.races.put(("north", "1"), race_at(now + 2h))
  raced.races.put(("north", "2"), race_at(now - 2h))
  expect broken_rule_from(raced, "chair", state => correct_solo(edit state, now + 2h)) == rule
}

// A draft that leaves the Solo's number as it was.
fn solo_draft(previous: Number = 1000, exclusions: [Applied] = []) -> Draft {
  Draft(
    [("solo", previous)],
    [Evidence { estimate: none }],
    Policy { reference: "solo" },
    2,
    now,
    exclusions,
  )
}

fn overridden(take revised: Draft, number: Number, reason: Reason = "New rig") -> Draft {
  expect revised.set_override("solo", Override { number, reason, by: "chair", at: now })
  revised
}

fn list_of(reviewed: Draft) -> PublishedList {
  PublishedList { draft: reviewed, published_at: now, takes_effect: now + 1h }
}

test "a published list is never rewritten" {
  list = list_of(solo_draft())
  expect broken_rule("ann", state => state.drafts.put(2027, list.draft)) == committee_only
  expect broken_rule("ann", state => state.lists.put(2027, list)) == committee_only

  var published = sample_state()
  published.lists.put(2027, list)
  expect broken_rule_from(published, "chair", state => state.lists.remove(2027))
    == "a published list is never rewritten"
}

fn with_draft(saved: Draft) -> State {
  var state = sample_state()
  state.drafts.put(2027, saved)
  state
}

test "a draft can't change without a new revision, or go and come back" {
  rule = "a revision only ever names one draft"
  second = overridden(solo_draft(), 1200)
  drafted = with_draft(second)
  expect broken_rule_from(
    drafted,
    "chair",
    state => state.drafts.put(2027, overridden(second, 1300)),
  ) is none
  for other in [solo_draft(), overridden(solo_draft(), 1300)] {
    expect broken_rule_from(drafted, "chair", state => state.drafts.put(2027, other)) == rule
  }

  expect broken_rule_from(drafted, "chair", state => state.drafts.remove(2027)) == rule

  var published = sample_state()
  published.lists.put(2027, list_of(second))
  expect broken_rule_from(published, "chair", state => state.drafts.put(2027, solo_draft())) == rule
}

test "a list can't differ from its year's saved draft" {
  rule = "a list is its year's saved draft"
  reviewed = overridden(solo_draft(), 1200)
  (year, listed) = each((2027, overridden(solo_draft(), 1300)), (2028, reviewed))
  expect broken_rule_from(
    with_draft(reviewed),
    "chair",
    state => state.lists.put(year, list_of(listed)),
  ) == rule
}

const unpublished = "a boat's new number is published"

// The rule that's broken if a saved draft becomes a list, and one boat gets these ratings.
fn broken_by_list(reviewed: Draft, boat: Str, ratings: [Rating]) -> Text? {
  var drafted = with_draft(reviewed)
  drafted.boats.put(boat, new_boat())
  broken_rule_from(drafted, "chair", state => {
    state.lists.put(2027, list_of(reviewed))
    for rating in ratings { rate(edit state, boat, rating) }
  })
}

const as_drafted = Rating { number: 1000, takes_effect: now + 1h, source: :drafted(2027, 2) }
const as_overridden = Rating { ..new_rig, source: :overridden(2027, "New rig") }

test "a number from a list has to be on it, with the same start and reason" {
  (reviewed, rating) =
    each((solo_draft(), as_drafted), (overridden(solo_draft(), 1200), as_overridden))
  expect broken_by_list(reviewed, "solo", [rating]) is none
  expect broken_by_list(reviewed, "moth", [rating]) == unpublished
  expect broken_rule("chair", state => rate(edit state, "solo", rating)) == unpublished
  for other in [
    Rating { ..rating, number: 1001 },
    Rating { ..rating, takes_effect: now + 2h },
    Rating { ..rating, source: :overridden(2027, "A private reason") },
    Rating { ..rating, source: :overridden(2026, "New rig") },
    Rating { ..rating, source: :drafted(2027, 20) },
  ] {
    expect broken_by_list(reviewed, "solo", [other]) == unpublished
  }
}

// The rule that's broken if the Solo's correction is filed, and one boat gets these ratings.
fn broken_by_correction(year: Int, boat: Str, ratings: [Rating]) -> Text? {
  var registered = sample_state()
  registered.boats.put(boat, new_boat())
  broken_rule_from(registered, "chair", state => {
    state.corrections.put((year, "1"), solo_correction())
    for rating in ratings { rate(edit state, boat, rating) }
  })
}

test "a corrected number has to be filed under a list, with the same start and reason" {
  expect broken_by_correction(2026, "solo", [new_rig]) is none
  expect broken_by_correction(2027, "solo", [new_rig]) == unpublished
  expect broken_by_correction(2026, "moth", [new_rig]) == unpublished
  expect broken_rule("chair", state => rate(edit state, "solo", new_rig)) == unpublished
  for other in [
    Rating { ..new_rig, number: 1201 },
    Rating { ..new_rig, takes_effect: now + 1m },
    Rating { ..new_rig, source: :corrected("A private reason") },
  ] {
    expect broken_by_correction(2026, "solo", [other, new_rig]) == unpublished
  }
}

const not_given = "what's published is what boats get"

test "a list has every boat, starts from their last numbers and gives them its own" {
  expect broken_by_list(solo_draft(), "solo", []) == not_given

  stale = solo_draft(previous: 1010)
  expect broken_by_list(stale, "solo", [Rating { ..as_drafted, number: 1010 }]) == not_given

  var larger = with_draft(solo_draft())
  larger.boats.put("moth", new_boat())
  expect broken_rule_from(larger, "chair", state => {
    state.lists.put(2027, list_of(solo_draft()))
    rate(edit state, "solo", as_drafted)
  }) == not_given
}

test "a correction that's filed has to reach its boat" {
  expect broken_by_correction(2026, "solo", []) == not_given
}

test "a published correction is never edited or removed" {
  rule = "a published list is never rewritten"
  var corrected = sample_state()
  correct_solo(edit corrected, now + 1h)
  later = solo_correction(now + 2h)
  expect broken_rule_from(corrected, "chair", state => state.corrections.put((2026, "1"), later))
    == rule
  expect broken_rule_from(corrected, "chair", state => state.corrections.remove((2026, "1")))
    == rule
  expect broken_rule("ann", state => state.corrections.put((2026, "1"), later)) == committee_only
}

fn corrected_state() -> State {
  var state = sample_state()
  correct_solo(edit state, now + 1h)
  state
}

fn mark_withdrawn(edit state: State, reason: Reason = "Wrong boat") {
  withdrawn = Withdrawal { reason, by: "chair", at: now }
  state.corrections.put((2026, "1"), Correction { ..solo_correction(), withdrawn })
}

fn end_correction(edit state: State, at: Moment = now + 1ms, reason: Reason = "Wrong boat") {
  expect state.boats.update("solo", boat => {
    expect boat.history.withdraw(1, Ending { at, reason })
  })
}

// The rule that's broken if the list shows one reason, and the correction ends for another.
fn broken_by_withdrawal(shown: Reason?, given: Reason?, at: Moment = now + 1ms) -> Text? {
  broken_rule_from(corrected_state(), "chair", state => {
    if shown is some(reason) { mark_withdrawn(edit state, reason) }
    if given is some(reason) { end_correction(edit state, at, reason) }
  })
}

test "a withdrawal is published with a reason that can be read, and reaches only later races" {
  expect broken_by_withdrawal("Slip", "Slip") is none
  expect broken_by_withdrawal("Slip", "Slip", now) == "a boat's past numbers never change"
  expect broken_by_withdrawal(none, "Slip") == unpublished
  expect broken_by_withdrawal("Slip", "A private reason") == unpublished
  expect broken_by_withdrawal("Slip", none) == not_given
  expect broken_by_withdrawal("...", "...") == "a new reason can be read"
}

test "no withdrawal makes a waiting list move a number that it keeps" {
  var listed = sample_state()
  listed.boats.put("solo", Boat { name: "Solo", history: History(1190) })
  correct_solo(edit listed, now + 1h)
  rate(edit listed, "solo", Rating { ..as_drafted, number: 1200, takes_effect: now + 2h })
  listed.lists.put(2027, PublishedList { ..list_of(solo_draft(1200)), takes_effect: now + 2h })
  (at, is_allowed) = each((now + 2h - 1ms, false), (now + 2h, true))
  broken = broken_rule_from(listed, "chair", state => {
    mark_withdrawn(edit state)
    end_correction(edit state, at)
  })

  if is_allowed {
    expect broken is none
  } else {
    expect broken == "no withdrawal makes a list move a number that it keeps"
  }
}

test "no withdrawal takes away what a waiting list was drafted from, unless it overrides the boat" {
  (listed, at) = (each(as_drafted, as_overridden), each(now + 2h - 1ms, now + 2h))
  var waiting = sample_state()
  waiting.boats.put("solo", Boat { name: "Solo", history: History(1200) })
  correct_solo(edit waiting, now + 1h)
  rate(edit waiting, "solo", Rating { ..listed, number: 1200, takes_effect: now + 2h })
  broken = broken_rule_from(waiting, "chair", state => {
    mark_withdrawn(edit state)
    end_correction(edit state, at)
  })

  if listed == as_drafted and at < now + 2h {
    expect broken == "what a waiting list was drafted from stands"
  } else {
    expect broken is none
  }
}

test "a withdrawal is never reworded, taken back or removed" {
  var withdrawn = corrected_state()
  mark_withdrawn(edit withdrawn)
  end_correction(edit withdrawn)
  change = each(0..3)
  expect broken_rule_from(withdrawn, "chair", state => match change {
    0 => mark_withdrawn(edit state, "Slip")
    1 => state.corrections.put((2026, "1"), solo_correction())
    else => state.corrections.remove((2026, "1"))
  }) == "a published list is never rewritten"
}

test "a new reason can be read, though one that's already saved may stay" {
  rule = "a new reason can be read"
  blank = overridden(solo_draft(), 1200, "\u{200b}")
  for before in [sample_state(), with_draft(solo_draft())] {
    expect broken_rule_from(before, "chair", state => state.drafts.put(2027, blank)) == rule
  }

  expect broken_rule("chair", state => {
    state.corrections.put((2026, "1"), Correction { ..solo_correction(), reason: "..." })
    rate(edit state, "solo", Rating { ..new_rig, source: :corrected("...") })
  }) == rule

  var remade = solo_draft()
  remade.follow(blank)
  expect broken_rule_from(with_draft(blank), "chair", state => state.drafts.put(2027, remade))
    is none
}

test "no race takes a club past its total, but a club that's over it can withdraw one" {
  retired = race.Starter { sail: "1", boat: "solo", seconds: none }
  one = Race { ..race_at(now), starters: [retired] }
  var full = sample_state()
  full.races.put(("north", "1"), Race {
    ..one,
    name: "Big",
    starters: List.filled(500_000, retired),
  })

  expect broken_rule_from(full, "chair", state => state.races.put(("north", "2"), one))
    == "no race takes a club past its total"
  expect broken_rule_from(full, "chair", state => state.races.put(("south", "2"), one)) is none

  for id in ["2", "3"] { full.races.put(("north", id), Race { ..one, name: id }) }
  expect broken_rule_from(full, "ann", state => state.races.remove(("north", "2"))) is none
}

const champion = Exclusion {
  club: "north",
  race: none,
  boat: "solo",
  reason: "The national champion",
  by: "chair",
  at: now,
}

test "only the committee adds or lifts an exclusion, whose reason can be read" {
  expect broken_rule("chair", state => state.exclusions.put("1", champion)) is none
  expect broken_rule("ann", state => state.exclusions.put("1", champion)) == committee_only
  blank = Exclusion { ..champion, reason: "..." }
  expect broken_rule("chair", state => state.exclusions.put("1", blank))
    == "a new reason can be read"

  var excluded = sample_state()
  excluded.exclusions.put("1", champion)
  expect broken_rule_from(excluded, "chair", state => state.exclusions.remove("1")) is none
  expect broken_rule_from(excluded, "ann", state => state.exclusions.remove("1")) == committee_only
}

// The rule that's broken if a list shows these exclusions, while just the champion's stands.
fn broken_by_showing(shown: [Applied]) -> Text? {
  reviewed = solo_draft(exclusions: shown)
  var drafted = with_draft(reviewed)
  drafted.exclusions.put("1", champion)
  broken_rule_from(drafted, "chair", state => {
    state.lists.put(2027, list_of(reviewed))
    rate(edit state, "solo", as_drafted)
  })
}

test "a new list shows each exclusion that stands, with its reason, and no other" {
  rule = "a new list shows just the exclusions that stand"
  applied = Applied { id: "1", exclusion: champion, results: 8 }
  other = Applied { ..applied, id: "2" }
  reworded = Applied { ..applied, exclusion: Exclusion { ..champion, reason: "Too good" } }
  expect broken_by_showing([applied]) is none
  expect broken_by_showing([]) == rule
  expect broken_by_showing([other]) == rule
  expect broken_by_showing([reworded]) == rule
  expect broken_by_showing([applied, other]) == rule
}

// The rule that's broken if a list has this override.
fn broken_by_override(corrected: State, at: Moment, corrections_and_withdrawals: Int?) -> Text? {
  var before = copy corrected
  var reviewed = solo_draft(before.latest_rating("solo")?.number else panic("it's registered"))
  expect reviewed.set_override("solo", Override {
    number: 1200,
    reason: "New rig",
    by: "chair",
    at,
    corrections_and_withdrawals,
  })

  before.drafts.put(2027, reviewed)
  broken_rule_from(before, "chair", state => {
    state.lists.put(2027, PublishedList { ..list_of(reviewed), takes_effect: now + 2h })
    rate(edit state, "solo", Rating { ..as_overridden, takes_effect: now + 2h })
  })
}

const stale_override = "a new list has no stale override"

test "a new list's override has to follow each of its boat's corrections and withdrawals" {
  var corrected = corrected_state()
  expect broken_by_override(corrected, now, 0) == stale_override
  expect broken_by_override(corrected, now, 1) is none
  mark_withdrawn(edit corrected)
  end_correction(edit corrected)
  expect broken_by_override(corrected, now, 1) == stale_override
  expect broken_by_override(corrected, now, 2) is none
}

test "an override that an earlier release saved goes by its time" {
  var corrected = sample_state()
  corrected.corrections.put((2026, "0"), Correction {
    ..solo_correction(),
    boat: "moth",
    published_at: now + 1h,
  })

  expect broken_by_override(corrected, now, none) is none

  correct_solo(edit corrected, now + 1h)
  expect broken_by_override(corrected, now, none) == stale_override
  expect broken_by_override(corrected, now + 1ms, none) is none

  // The last to be withdrawn needn't be the last that was made.
  withdrawn = Withdrawal { reason: "Slip", by: "chair", at: now + 1m }
  corrected.corrections.put((2025, "1"), Correction { ..solo_correction(), withdrawn })
  expect broken_by_override(corrected, now + 1m, none) == stale_override
  expect broken_by_override(corrected, now + 1m + 1ms, none) is none
}

fn breakdown_of(club: Str) -> Breakdown { Breakdown([], [club], []) }

fn redraft(edit state: State) {
  state.drafts.put(2027, overridden(solo_draft(), 1200))
  state.breakdowns.put(2027, breakdown_of("south"))
}

test "rows by club change only with their draft's revision, and never once it's published" {
  rule = "rows by club only change with an unpublished draft"
  var drafted = with_draft(solo_draft())
  drafted.breakdowns.put(2027, breakdown_of("north"))
  other = breakdown_of("south")
  expect broken_rule_from(drafted, "chair", state => redraft(edit state)) is none
  expect broken_rule_from(drafted, "ann", state => state.breakdowns.put(2027, other))
    == committee_only
  expect broken_rule_from(drafted, "chair", state => state.breakdowns.put(2027, other)) == rule
  expect broken_rule_from(drafted, "chair", state => state.breakdowns.remove(2027)) == rule

  var published = copy drafted
  published.lists.put(2027, list_of(solo_draft()))
  expect broken_rule_from(published, "chair", state => redraft(edit state)) == rule
}
