// The route by which the committee publishes a draft as its year's list.
import error
import json { Json }
import settings
import server/http { Created, Reply, Request, Response, Staff }
import server/verbs { Verbs }
import ./draft { Draft }
import ./drafts { YearlyLimit }
import ./lists
import ./renumbering { choose_start, rate, was_rated }
import ./state { PublishedList, State, database }
import ./terms { LimitPercent, Year, start_of_year }

pub fn add_routes(edit router: http.Router<Text>) {
  router.write("POST /drafts/:year/publish", publish)
}

pub data Approval is Json { revision: Int, takes_effect: Moment? }

fn publish(caller: Staff<Text>, request: Request, year: Year, approval: Approval) -> Response {
  claim before publish_draft(_, list_year, approved, _, _) {
    list_year == year and approved == approval
  }

  limit = settings.Given<YearlyLimit>.get().percent
  renumbering.in_turn(() => database.write(request, caller, (state, tx) => {
    publish_draft(edit state, year, approval, limit, tx.now)
    Created(lists.view(state, year)).respond()
  }))
}

pub fn publish_draft(
  edit state: State,
  year: Year,
  approval: Approval,
  limit: LimitPercent,
  now: Moment,
) {
  claim if succeeds {
    state.lists.row(year) is some(list)
      and (old state).drafts.row(year) == list.draft
      and list.draft.revision == approval.revision
      and (approval.takes_effect is none or approval.takes_effect == list.takes_effect)
  }

  // Whatever limit it was drafted under, only a reason takes a number past the present one.
  claim if succeeds and state.lists.row(year) is some(list) {
    every entry in list.draft.entries {
      entry.override is not none
        or (entry.number() - entry.previous).abs() * 100 <= entry.previous * limit
    }
  }

  state.check_unpublished(year)
  draft = error.found(state.drafts.get(year))
  if draft.revision != approval.revision {
    fail error.conflict("the draft has changed since that revision", code: "wrong_revision")
  }

  if draft.limit_percent > limit {
    fail error.conflict("the yearly limit has been lowered, so draft it again", code: "stale_draft")
  }

  if not state.has_exclusions_of(draft) {
    fail error.conflict("the exclusions have changed, so draft it again", code: "stale_draft")
  }

  takes_effect = choose_start(state.settled(now), approval.takes_effect, start_of_year(year))
  error.check(
    start_of_year(year) <= takes_effect < start_of_year(year + 1),
    "a list has to take effect in its own year",
    code: "bad_year",
  )
  check_follows_on(state, draft, takes_effect)
  if state.first_stale_override(draft) is some(boat) {
    // A registered boat's code is public, and has only letters, digits and hyphens.
    fail error.conflict(
      error.any_text(
        "the override of {boat} is older than a correction or a withdrawal, so set it again or clear it"
      ),
      code: "stale_override",
    )
  }

  rate_entries(edit state, draft, year, takes_effect)
  state.lists.insert(year, PublishedList { draft, published_at: now, takes_effect })
  state.drafts.remove(year)
}

// Checks that the draft was measured against the very numbers that it would replace.
fn check_follows_on(state: State, draft: Draft, takes_effect: Moment) {
  stale = error.conflict(
    "the boats or their numbers have changed, so draft it again",
    code: "stale_draft",
  )
  if draft.entries.size != state.boats.size() { fail stale }
  for entry in draft.entries {
    last = state.latest_rating(entry.boat) else panic("no boat is removed")
    if last.number != entry.previous { fail stale }
    if takes_effect <= last.takes_effect {
      fail error.conflict(
        "a list has to take effect after all that's already published",
        code: "too_early",
      )
    }
  }
}

fn rate_entries(edit state: State, draft: Draft, year: Year, takes_effect: Moment) {
  spec limit = draft.limit_percent
  claim if succeeds {
    every entry in draft.entries {
      was_rated(old state, state, entry.boat, entry.rating(year, limit, takes_effect))
    }
  }

  claim every code: Text {
    state.boats.row(code) == (old state).boats.row(code)
      or draft.entries.any(entry => entry.boat == code)
  }

  for done, entry in draft.entries {
    invariant every i in 0..done {
      was_rated(
        old state,
        state,
        draft.entries[i].boat,
        draft.entries[i].rating(year, limit, takes_effect),
      )
    }

    invariant every code: Text {
      state.boats.row(code) == (old state).boats.row(code)
        or any i in 0..done { draft.entries[i].boat == code }
    }

    rate(edit state, entry.boat, entry.rating(year, draft.limit_percent, takes_effect))
  }
}
