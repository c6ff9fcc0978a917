// The rules that every change to the stored data has to pass. `State.rules` names them, and each
// then has a function of its own, in the same order.
//
// A change that breaks one saves nothing, and the log names the first that it broke. Each
// `proved require` has `stet prove` show that no route can break the rule above it.
part of state

pub State is saved_state.Stored {
  keeps_members = true

  fn rules(before: State, after: State, edit tx: Tx) {
    // Who may change what.
    var kept = tx.keeps_rule(
      "only the committee changes the federation's records",
      only_committee_changes_records(before, after, tx),
    )
    proved require kept

    kept = tx.keeps_rule(
      "only the committee chooses secretaries",
      only_committee_appoints(before, after, tx),
    )
    proved require kept

    kept = tx.keeps_rule(
      "a secretary changes only their own club's results",
      secretaries_keep_to_own_club(before, after, tx),
    )
    proved require kept

    // Races and drafts.
    kept =
      tx.keeps_rule("no race takes a club past its total", clubs_stay_within_total(before, after))
    proved require kept

    kept =
      tx.keeps_rule("a revision only ever names one draft", revision_names_one_draft(before, after))
    proved require kept

    kept = tx.keeps_rule(
      "rows by club only change with an unpublished draft",
      breakdown_changes_with_draft(before, after),
    )
    proved require kept

    // Lists.
    kept =
      tx.keeps_rule("a published list is never rewritten", lists_are_never_rewritten(before, after))
    proved require kept

    kept = tx.keeps_rule("a list is its year's saved draft", list_is_saved_draft(before, after))
    proved require kept

    kept = tx.keeps_rule(
      "a new list shows just the exclusions that stand",
      list_shows_standing_exclusions(before, after),
    )
    proved require kept

    kept =
      tx.keeps_rule("a new list has no stale override", list_has_no_stale_override(before, after))
    proved require kept

    // Boats' numbers.
    kept = tx.keeps_rule(
      "a boat's past numbers never change",
      past_numbers_never_change(before, after, tx),
    )
    proved require kept

    kept =
      tx.keeps_rule("a boat's new number is published", new_numbers_are_published(before, after))
    proved require kept

    kept = tx.keeps_rule(
      "what's published is what boats get",
      boats_get_what_is_published(before, after),
    )
    proved require kept

    // Withdrawals.
    kept = tx.keeps_rule(
      "no withdrawal makes a list move a number that it keeps",
      withdrawals_move_no_kept_number(before, after),
    )
    proved require kept

    kept = tx.keeps_rule(
      "what a waiting list was drafted from stands",
      waiting_lists_keep_their_basis(before, after),
    )
    proved require kept

    // Reasons.
    kept = tx.keeps_rule("a new reason can be read", new_reasons_can_be_read(before, after))
    proved require kept
  }
}

// The records are every table but the secretaries and the races, which have the next two rules.
fn only_committee_changes_records(before: State, after: State, tx: Tx) -> Bool {
  // A new table won't compile until it's listed here.
  State {
    boats,
    clubs,
    drafts,
    lists,
    corrections,
    exclusions,
    breakdowns,
    secretaries: _,
    races: _,
  } = after

  is_committee(tx)
    or (boats.all_changes(before.boats, (_, _, _) => false)
      and clubs.all_changes(before.clubs, (_, _, _) => false)
      and drafts.all_changes(before.drafts, (_, _, _) => false)
      and lists.all_changes(before.lists, (_, _, _) => false)
      and corrections.all_changes(before.corrections, (_, _, _) => false)
      and exclusions.all_changes(before.exclusions, (_, _, _) => false)
      and breakdowns.all_changes(before.breakdowns, (_, _, _) => false))
}

// Only the committee chooses secretaries. Anyone else can only give up their own posts.
fn only_committee_appoints(before: State, after: State, tx: Tx) -> Bool {
  is_committee(tx) or after.secretaries.all_changes(before.secretaries, ((member, _), _, new) => {
    new is none and member == tx.user_id
  })
}

// Only the committee and a club's secretaries change its races.
fn secretaries_keep_to_own_club(before: State, after: State, tx: Tx) -> Bool {
  is_committee(tx) or after.races.all_changes(before.races, ((club, _), _, _) => {
    before.secretaries.has((tx.user_id, club))
  })
}

fn is_committee(tx: Tx) -> Bool { tx.role >= access.committee_role }

// No race takes a club past its total of results. A club that an earlier release let past it can
// still withdraw races.
fn clubs_stay_within_total(before: State, after: State) -> Bool {
  after.races.all_changes(before.races, ((club, _), _, row) => {
    row is none or after.results_held(club) <= max_club_results
  })
}

// Every change to a draft raises its revision. A draft only goes once its list is published, since
// one that came back could reuse a revision.
fn revision_names_one_draft(before: State, after: State) -> Bool {
  after.drafts.all_changes(before.drafts, (year, was, now_is) => match (was, now_is) {
    (some(earlier), some(later)) => later.revision > earlier.revision
    (none, some(_)) => not after.lists.has(year)
    (_, none) => after.lists.has(year)
  })
}

// A year's breakdown only changes along with its draft, and never once its list is published.
fn breakdown_changes_with_draft(before: State, after: State) -> Bool {
  after.breakdowns.all_changes(before.breakdowns, (year, _, _) => {
    not after.lists.has(year)
      and after.drafts.get(year)?.revision != before.drafts.get(year)?.revision
  })
}

// No list or correction is edited or removed, except that a correction may be marked as withdrawn.
fn lists_are_never_rewritten(before: State, after: State) -> Bool {
  after.lists.all_old_rows(before.lists, _ => false)
    and after.corrections.all_changes(before.corrections, (_, was, now_is) => {
      now_is is some(later) and (was is none or was == Correction { ..later, withdrawn: none })
    })
}

// A new list holds its year's draft, just as that was saved.
fn list_is_saved_draft(before: State, after: State) -> Bool {
  after.lists.all_changes(before.lists, (year, _, list) => list?.draft == before.drafts.get(year))
}

// A new list shows every exclusion that stands, and no other.
fn list_shows_standing_exclusions(before: State, after: State) -> Bool {
  after.lists.all_changes(before.lists, (_, _, row) => {
    row is some(list) and before.has_exclusions_of(list.draft)
  })
}

// A new list has no override from before its boat's last correction or withdrawal.
fn list_has_no_stale_override(before: State, after: State) -> Bool {
  after.lists.all_changes(before.lists, (_, _, row) => {
    row is some(list) and before.first_stale_override(list.draft) is none
  })
}

// No boat is removed, and a history only gains what takes effect in the future.
// `history.the_past_stands` shows that this leaves every earlier race its numbers.
fn past_numbers_never_change(before: State, after: State, tx: Tx) -> Bool {
  settled = before.settled(tx.now)
  after.boats.all_changes(before.boats, (_, was, now_is) => match (was, now_is) {
    (some(earlier), some(later)) => later.history.only_adds_after(earlier.history, settled)
    (none, some(added)) => added.history.ratings.size == 1
    (_, none) => false
  })
}

// Apart from its starting number, whatever a boat gets is in a list or a correction.
fn new_numbers_are_published(before: State, after: State) -> Bool {
  after.boats.all_changes(before.boats, (code, was, now_is) => match (was, now_is) {
    (some(earlier), some(later)) => {
      every i, rating in later.history.ratings {
        earlier.history.ratings.get(i) == rating or after.has_published(code, rating)
      }
    }
    (none, some(added)) => added.history.latest().source is :provisional
    (_, none) => true
  })
}

// Whether clubs can fetch a list or a correction that shows this rating's number, start and reason.
fn State.has_published(self, boat: Str, rating: Rating) -> Bool {
  claim every key: (Int, Text) {
    if @corrections.row(key) is some(filed)
        and filed.shows(boat, rating)
        and @lists.row(key.0) is not none {
      result
    }
  }

  match rating.source {
    :provisional => false
    :drafted(year, _) | :overridden(year, _) =>
      @lists.read(year, list => list.shows(boat, rating)) == true
    :corrected(_) => @corrections.all()
      .to_list()
      .any((((year, _), correction)) => { correction.shows(boat, rating) and @lists.has(year) })
  }
}

// This doesn't call `Entry.rating`, or a slip there would change the rule along with the code.
fn PublishedList.shows(self, boat: Str, rating: Rating) -> Bool {
  @takes_effect == rating.takes_effect and @draft.entries.any(entry => {
    entry.boat == boat and match rating.source {
      :drafted(_, limit) =>
        entry.override is none and entry.drafted == rating.number and limit == @draft.limit_percent
      :overridden(_, reason) => entry.override is some(ruling)
        and ruling.number == rating.number
        and ruling.reason == reason
      :provisional | :corrected(_) => false
    }
  })
}

// Each new list, correction or withdrawal reaches its boats.
fn boats_get_what_is_published(before: State, after: State) -> Bool {
  after.lists.all_changes(before.lists, (_, _, row) => {
    row is some(list) and list.moves_boats(before, after)
  })
    and after.corrections.all_changes(before.corrections, (_, was, row) => {
      correction = row else return false
      if was is not none { return correction.has_just_ended(before, after) }
      after.latest_rating(correction.boat) is some(rating)
        and correction.shows(correction.boat, rating)
    })
}

// Whether every boat goes from its entry's `previous` to its listed number as the list takes
// effect.
fn PublishedList.moves_boats(self, before: State, after: State) -> Bool {
  @draft.entries.size == before.boats.size() and @draft.entries.all(entry => {
    before.latest_rating(entry.boat) is some(last)
      and after.latest_rating(entry.boat) is some(next)
      and last.number == entry.previous
      and last.takes_effect < @takes_effect
      and next.number == entry.number()
      and next.takes_effect == @takes_effect
  })
}

// Whether it was its boat's last correction to stand, and has now ended for the reason it shows.
fn Correction.has_just_ended(self, before: State, after: State) -> Bool {
  before.boats.get(@boat) is some(earlier)
    and after.boats.get(@boat) is some(later)
    and earlier.history.last_correction() is some(position)
    and later.history.ratings.get(position) is some(rating)
    and @shows(@boat, rating)
}

// After a withdrawal, a waiting list still finds the boat at any number that it's meant to keep.
fn withdrawals_move_no_kept_number(before: State, after: State) -> Bool {
  all_new_endings(before, after, (code, history, _, at) => {
    after.kept_numbers_stay(code, history, at)
  })
}

// No correction ends while a list that was drafted from it is still to take effect.
fn waiting_lists_keep_their_basis(before: State, after: State) -> Bool {
  all_new_endings(before, after, (_, history, position, at) => {
    not history.is_relied_on(position, at)
  })
}

// Tests each correction that the change ends. `holds` is given the boat's code and new history, the
// correction's position in that, and when it ends.
fn all_new_endings(
  before: State,
  after: State,
  holds: fn(Str, History, Size, Moment) -> Bool,
) -> Bool {
  after.boats.all_changes(before.boats, (code, was, now_is) => {
    (some(earlier), some(later)) = (was, now_is) else return true
    every i, rating in later.history.ratings {
      if rating.ending is some(ending) and earlier.history.ratings.get(i) != rating {
        holds(code, later.history, i, ending.at)
      } else {
        true
      }
    }
  })
}

// Each new correction, withdrawal, override or exclusion has a reason that can be read.
fn new_reasons_can_be_read(before: State, after: State) -> Bool {
  after.corrections.all_changes(before.corrections, (_, _, row) => {
    correction = row else return true
    is_readable(correction.withdrawn?.reason else correction.reason)
  })
    and after.drafts.all_changes(before.drafts, (_, earlier, row) => {
      if row is some(later) { later.has_readable_reasons_since(earlier) } else { true }
    })
    and after.exclusions.all_changes(before.exclusions, (_, _, row) => {
      if row is some(standing) { is_readable(standing.reason) } else { true }
    })
}
