// The routes that publish lists and corrections. Only these and withdrawals change a boat's number.
import error
import json { Json }
import settings
import server/http { Created, Reply, Request, Response, Staff }
import server/saved_state { Tx }
import server/verbs { Verbs }
import ./draft { Draft }
import ./drafts { YearlyLimit }
import ./history { Rating }
import ./lists
import ./renumbering
import ./state { Correction, PublishedList, State, database }
import ./terms { Code, DateTime, LimitPercent, NewReason, Number, Year, start_of_year }

const max_corrections = 2_000  // to each list

pub fn add_routes(edit router: http.Router<Text>) {
  router.write("POST /drafts/:year/publish", publish)
  router.write("POST /corrections", correct)
}

data Approval is Json { revision: Int, takes_effect: Moment? }

fn publish(caller: Staff<Text>, request: Request, year: Year, approval: Approval) -> Response {
  claim before publish_draft(_, list_year, approved, _, _) {
    list_year == year and approved == approval
  }

  limit = settings.Given<YearlyLimit>.get().percent
  renumbering.in_turn(() => database.write(request, caller, (state, tx) => {
    publish_draft(edit state, year, approval, limit, tx.now)
    Created(lists.view(state, year)).respond()
  }))
}

fn publish_draft(
  edit state: State,
  year: Year,
  approval: Approval,
  limit: LimitPercent,
  now: Moment,
) {
  claim if succeeds {
    state.lists.row(year) is some(list)
      and (old state).drafts.row(year) == list.draft
      and list.draft.revision == approval.revision
      and (approval.takes_effect is none or approval.takes_effect == list.takes_effect)
  }

  // Whatever limit it was drafted under, only a reason takes a number past the present one.
  claim if succeeds and state.lists.row(year) is some(list) {
    every entry in list.draft.entries {
      entry.override is not none
        or (entry.number() - entry.previous).abs() * 100 <= entry.previous * limit
    }
  }

  state.check_unpublished(year)
  draft = error.found(state.drafts.get(year))
  if draft.revision != approval.revision {
    fail error.conflict("the draft has changed since that revision", code: "wrong_revision")
  }

  if draft.limit_percent > limit {
    fail error.conflict("the yearly limit has been lowered, so draft it again", code: "stale_draft")
  }

  if not state.has_exclusions_of(draft) {
    fail error.conflict("the exclusions have changed, so draft it again", code: "stale_draft")
  }

  takes_effect = choose_start(state.settled(now), approval.takes_effect, start_of_year(year))
  error.check(
    start_of_year(year) <= takes_effect < start_of_year(year + 1),
    "a list has to take effect in its own year",
    code: "bad_year",
  )
  check_follows_on(state, draft, takes_effect)
  if state.first_stale_override(draft) is some(boat) {
    // A registered boat's code is public, and has only letters, digits and hyphens.
    fail error.conflict(
      error.any_text(
        "the override of {boat} is older than a correction or a withdrawal, so set it again or clear it"
      ),
      code: "stale_override",
    )
  }

  rate_entries(edit state, draft, year, takes_effect)
  state.lists.insert(year, PublishedList { draft, published_at: now, takes_effect })
  state.drafts.remove(year)
}

data Amendment is Json { boat: Code, number: Number, reason: NewReason, takes_effect: DateTime? }

fn correct(caller: Staff<Text>, request: Request, sent: Amendment) -> Response {
  renumbering.in_turn(() => database.write(request, caller, (state, tx) => {
    Created(make_correction(edit state, edit tx, sent)).respond()
  }))
}

fn make_correction(edit state: State, edit tx: Tx, sent: Amendment) -> Correction {
  claim if succeeds {
    result.boat == sent.boat
      and result.number == sent.number
      and result.reason == sent.reason
      and (sent.takes_effect is none or sent.takes_effect == result.takes_effect)
  }

  claim if succeeds { is_filed(state, result) and is_on_each_list(state, result) }

  Amendment { boat, number, reason, .. } = sent
  error.check(state.boats.has(boat), "that boat isn't registered", code: "unknown_boat")
  takes_effect = choose_start(state.settled(tx.now), sent.takes_effect, tx.now)
  correction = Correction {
    boat,
    number,
    reason,
    takes_effect,
    published_at: tx.now,
    by: tx.user_id,
  }

  file_correction(edit state, edit tx, correction)
  rate(edit state, boat, Rating { number, takes_effect, source: :corrected(reason) })
  correction
}

// Files a correction under each list that it amends.
fn file_correction(edit state: State, edit tx: Tx, correction: Correction) {
  claim if succeeds {
    is_filed(state, correction) and is_on_each_list(state, correction)
  }

  claim every key: (Int, Text) {
    state.corrections.row(key) == (old state).corrections.row(key)
      or ((old state).corrections.row(key) is none and state.corrections.row(key) == correction)
  }

  years = lists_from(state, correction.takes_effect)
  if years.is_empty() {
    fail error.conflict("there's no list to correct", code: "no_list")
  }

  for done, year in years {
    invariant every i in 0..done {
      any id: Text { state.corrections.row((years[i], id)) == correction }
    }

    if state.corrections.count_under(year) >= max_corrections
        and (not calls_off_another(state, correction)
          or withdrew_extra(state, year, correction.boat)) {
      fail error.conflict("the list has too many corrections", code: "quota")
    }

    state.corrections.insert((year, tx.new_id()), correction)
  }
}

// Whether a correction replaces at once one that's still to come. That one would hold up the next
// list, so even a full list has room for this, which can only happen once for each boat.
fn calls_off_another(state: State, correction: Correction) -> Bool {
  correction.takes_effect == state.settled(correction.published_at) + 1ms
    and state.latest_rating(correction.boat) is some(last)
    and last.source is :corrected(_)
    and correction.takes_effect < last.takes_effect
}

// Whether a list took a boat's correction past its quota, and that's been withdrawn. The scheduled
// one is then back, and calling it off again and again would grow the list without end.
fn withdrew_extra(state: State, year: Int, boat: Str) -> Bool {
  filed = state.corrections.all().under(year).values()
  any i in max_corrections..filed.size { filed[i].boat == boat and filed[i].withdrawn is not none }
}

pub spec fn is_filed(state: State, correction: Correction) -> Bool {
  any key: (Int, Text) {
    state.corrections.row(key) == correction and state.lists.row(key.0) is not none
  }
}

// Whether a club finds the correction on every list that it could use once that has taken effect.
spec fn is_on_each_list(state: State, correction: Correction) -> Bool {
  every year: Int {
    if lasts_past(state, year, correction.takes_effect) {
      any id: Text { state.corrections.row((year, id)) == correction }
    }
  }
}

// Whether a year has a list, and no later one has replaced it by that moment.
spec fn lasts_past(state: State, year: Int, moment: Moment) -> Bool {
  state.lists.row(year) is not none and every later: Int {
    if later > year and state.lists.row(later) is some(list) { moment < list.takes_effect }
  }
}

// The years of the list that's in force at a moment, and of any published to follow it.
fn lists_from(state: State, moment: Moment) -> List<Int> {
  claim every year in result { state.lists.row(year) is not none }
  claim every year: Int {
    if lasts_past(state, year, moment) { result.has(year) }
  }

  var years = List<Int>()
  for row in state.lists.all().reversed() {
    years.push(row.key())
    if row.value().takes_effect <= moment { break }
  }

  years
}

// Returns when new numbers take effect: as asked, or else at the usual time or as soon after as can
// be.
pub fn choose_start(settled: Moment, asked: Moment?, usual: Moment) -> Moment {
  claim fails == ((asked else (settled + 1ms)) <= settled)
  claim if succeeds { settled < result and (asked is none or asked == result) }

  start = asked else max(usual, settled + 1ms)
  if start <= settled {
    fail error.conflict("numbers can only take effect in the future", code: "backdated")
  }

  start
}

// Checks that the draft was measured against the very numbers that it would replace.
fn check_follows_on(state: State, draft: Draft, takes_effect: Moment) {
  stale = error.conflict(
    "the boats or their numbers have changed, so draft it again",
    code: "stale_draft",
  )
  if draft.entries.size != state.boats.size() { fail stale }
  for entry in draft.entries {
    last = state.latest_rating(entry.boat) else panic("no boat is removed")
    if last.number != entry.previous { fail stale }
    if takes_effect <= last.takes_effect {
      fail error.conflict(
        "a list has to take effect after all that's already published",
        code: "too_early",
      )
    }
  }
}

fn rate_entries(edit state: State, draft: Draft, year: Year, takes_effect: Moment) {
  spec limit = draft.limit_percent
  claim if succeeds {
    every entry in draft.entries {
      was_rated(old state, state, entry.boat, entry.rating(year, limit, takes_effect))
    }
  }

  claim every code: Text {
    state.boats.row(code) == (old state).boats.row(code)
      or draft.entries.any(entry => entry.boat == code)
  }

  for done, entry in draft.entries {
    invariant every i in 0..done {
      was_rated(
        old state,
        state,
        draft.entries[i].boat,
        draft.entries[i].rating(year, limit, takes_effect),
      )
    }

    invariant every code: Text {
      state.boats.row(code) == (old state).boats.row(code)
        or any i in 0..done { draft.entries[i].boat == code }
    }

    rate(edit state, entry.boat, entry.rating(year, draft.limit_percent, takes_effect))
  }
}

// Whether a boat's history has gained this rating, and no other.
spec fn was_rated(before: State, after: State, code: Str, rating: Rating) -> Bool {
  before.boats.row(code) is some(earlier)
    and after.boats.row(code) is some(later)
    and later.history.ratings == earlier.history.ratings + [rating]
    and later.history.latest() == rating
    and rating.ending is none
}

fn rate(edit state: State, code: Str, rating: Rating) {
  claim if succeeds { was_rated(old state, state, code, rating) }

  var boat = state.boats.get(code) else panic("only a registered boat is rated")
  if not boat.history.add(rating) {
    panic("a number with no reason was checked against the last")
  }

  state.boats.put(code, boat)
}
