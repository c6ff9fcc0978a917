// The routes by which the committee makes a year's draft and reviews it.
import error
import json { Json }
import settings
import time
import server/http { Request, Response, Staff }
import server/verbs { Verbs }
import ./breakdown { Breakdown }
import ./draft { Draft, Entry, Finding, Override, Policy }
import ./exclusion { Applied, set_aside }
import ./exclusions { ExclusionView }
import ./state { State, database }
import ./survey { Evidence, Survey }
import ./terms { LimitPercent, NewReason, Number, Year, start_of_year }

// The operator's setting, which main provides.
pub data YearlyLimit { percent: LimitPercent }

pub fn add_routes(edit router: http.Router<Text>) {
  // This reads several seasons of every club's results.
  router.with(http.Options { time_limit: 5m, cpu: 60s, memory: 1 << 30 }, group => {
    group.write("PUT /drafts/:year", make)
  })

  router.read("GET /drafts/:year", show)
  router.write("PUT /drafts/:year/overrides/:boat", set_override)
  router.write("DELETE /drafts/:year/overrides/:boat", clear_override)
}

pub data EntryView is Json {
  boat: Text,
  number: Number,
  previous: Number,
  drafted: Number,
  finding: Finding,
  evidence: Evidence,
  override: Override?,
}

pub spec fn EntryView.shows(self, entry: Entry) -> Bool {
  EntryView { boat, number, previous, drafted, finding, evidence, override } = self
  entry == Entry { boat, previous, drafted, finding, evidence, override }
    and number == if override is some(ruling) { ruling.number } else { drafted }
}

pub fn entry_view(entry: Entry) -> EntryView {
  claim result.shows(entry)

  Entry { boat, previous, drafted, finding, evidence, override } = entry
  EntryView { boat, number: entry.number(), previous, drafted, finding, evidence, override }
}

data DraftView is Json {
  year: Year,
  revision: Int,
  drafted_at: Moment,
  policy: Policy,
  limit_percent: Int,
  entries: List<EntryView>,
  exclusions: List<ExclusionView>,
}

fn view(year: Year, shown: Draft) -> DraftView {
  Draft { revision, drafted_at, policy, limit_percent, entries, .. } = shown
  DraftView {
    year,
    revision,
    drafted_at,
    policy,
    limit_percent,
    entries: entries.map(entry_view),
    exclusions: shown.exclusions.map(exclusions.applied_view),
  }
}

fn show(_: Staff<Text>, request: Request, year: Year) -> DraftView {
  database.read(request, state => view(year, error.found(state.drafts.get(year))))
}

// The estimate is too slow to make inside a change, so a draft is of the results at one moment just
// before it's saved. One that was saved meanwhile may have newer results, so it isn't replaced.
fn make(caller: Staff<Text>, request: Request, year: Year, policy: Policy) -> Response {
  (now, limit) = (Clock.now(), settings.Given<YearlyLimit>.get().percent)
  ((fresh, breakdown), replaces) = database.read(request, state => {
    this_year = time.date(now).year
    error.check(
      this_year <= year <= this_year + 1,
      "a draft is for this year or the next",
      code: "bad_year",
    )
    error.check(
      state.boats.has(policy.reference),
      "the reference isn't registered",
      code: "unknown_boat",
    )
    (assess_boats(state, year, policy, limit, now), state.drafts.get(year)?.drafted_at)
  })

  database.write(request, caller, (state, _) => {
    state.check_unpublished(year)
    saved = state.drafts.get(year)
    if saved?.drafted_at != replaces {
      fail error.conflict(
        "another draft was saved while this one was being made",
        code: "overtaken",
      )
    }

    var made = copy fresh
    if saved is some(earlier) { made.follow(earlier) }
    state.drafts.put(year, made)
    state.breakdowns.put(year, breakdown)
    http.json_of(200, view(year, made))
  })
}

// This lets the change that saves a draft prove that it adds no reason.
type FreshDraft = Draft where it.entries.all(entry => entry.override is none)

fn assess_boats(
  state: State,
  year: Year,
  policy: Policy,
  limit: LimitPercent,
  now: Moment,
) -> (FreshDraft, Breakdown) {
  boats: List<(Text, Number)> =
    state.boats.all().to_list().map(((code, boat)) => (code, boat.history.latest().number))
  var results = Survey(boats)
  var applied = state.exclusions.all().to_list().map(((id, exclusion)) => Applied { id, exclusion })
  for row in state.races.all_by(it => it.start).from(start_of_year(year - policy.seasons)) {
    (club, id) = row.key()
    results.add(club, set_aside(edit applied, club, id, row.value()))
  }

  report = results.report(policy.reference, policy.min_races)
  (
    Draft(boats, report.evidence, policy, limit, now, applied),
    Breakdown(boats, report.clubs, report.rows),
  )
}

data Ruling is Json { number: Number, reason: NewReason }
data Revised is Json { revision: Int }

fn set_override(
  caller: Staff<Text>,
  request: Request,
  year: Year,
  boat: Str,
  ruling: Ruling,
) -> Response {
  database.write(request, caller, (state, tx) => {
    override = Override {
      number: ruling.number,
      reason: ruling.reason,
      by: tx.user_id,
      at: tx.now,
      corrections_and_withdrawals: state.corrections_and_withdrawals(boat),
    }

    revise(edit state, year, boat, override)
  })
}

fn clear_override(caller: Staff<Text>, request: Request, year: Year, boat: Str) -> Response {
  database.write(request, caller, (state, _) => revise(edit state, year, boat, none))
}

fn revise(edit state: State, year: Year, boat: Str, override: Override?) -> Response {
  var revised = error.found(state.drafts.get(year))
  if not revised.set_override(boat, override) { fail error.not_found("the draft has no such boat") }
  state.drafts.put(year, revised)
  http.json_of(200, Revised { revision: revised.revision })
}
