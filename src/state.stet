// The stored data, and the rules that every change to it has to pass.
import error
import json { Json }
import time
import unicode
import server/saved_state { Tx }
import server/store
import ./access
import ./breakdown { Breakdown }
import ./draft { Draft }
import ./exclusion { Exclusion }
import ./history { History, Rating }
import ./race { Race, Score }
import ./terms { Name, Number, Reason, is_readable }

// Over all years. Each boat in each race is one, whether or not it finished.
pub const max_club_results = 500_000

// A kind of boat.
pub data Boat { name: Name, history: History }

pub data Club { name: Name }
pub data Appointment { at: Moment }

pub data PublishedList { draft: Draft, published_at: Moment, takes_effect: Moment }

// In both of these, `by` is the id of the committee member who made it.
pub data Withdrawal { reason: Reason, by: Text, at: Moment }

pub data Correction {
  boat: Text,
  number: Number,
  reason: Reason,
  takes_effect: Moment,
  published_at: Moment,
  by: Text,
  withdrawn: Withdrawal? = none,
}

pub Correction is Json

pub data RaceIndexes {
  start: store.Index<Moment>,
  season: store.Index<(Text, Int)>,             // club and year
  identity: store.Index<(Text, Moment, Text)>,  // club, start and name
  results: store.Index<Text>,                   // how many each club holds
}

pub RaceIndexes is store.Indexes<(Text, Text), Race> {
  fn add_keys(edit self, key: (Text, Text), sailed: Race) {
    @start.add(sailed.started_at)
    @season.add((key.0, time.date(sailed.started_at).year))
    @identity.add_unique((key.0, sailed.started_at, unicode.name_key(sailed.name)))
    @results.add_amount(key.0, sailed.starters.size)
  }
}

// By club, race and boat. No id or code is empty, so "" stands for all of them.
pub data ExclusionIndexes { scope: store.Index<(Text, Text, Text)> }

pub ExclusionIndexes is store.Indexes<Text, Exclusion> {
  fn add_keys(edit self, _id: Text, standing: Exclusion) {
    @scope.add_unique((standing.club, standing.race else "", standing.boat else ""))
  }
}

pub type State {
  pub boats: store.Table<Text, Boat> = store.Table(),                       // by code
  pub clubs: store.Table<Text, Club> = store.Table(),                       // by code
  pub secretaries: store.Table<(Text, Text), Appointment> = store.Table(),  // by member and club
  // By club and id.
  pub races: store.Table<(Text, Text), Race, store.InMemory, RaceIndexes> = store.Table(),
  pub drafts: store.Table<Int, Draft> = store.Table(),         // by year
  pub lists: store.Table<Int, PublishedList> = store.Table(),  // by year
  // By the year of each list that it amends, and id.
  pub corrections: store.Table<(Int, Text), Correction> = store.Table(),
  // Those that stand, by id, which puts the oldest first.
  pub exclusions: store.Table<Text, Exclusion, store.InMemory, ExclusionIndexes> = store.Table(),
  // By year. Each is of that year's draft, and then of its list. It's kept apart from them so that
  // an override doesn't save it again, and a public read doesn't load it.
  pub breakdowns: store.Table<Int, Breakdown> = store.Table(),
}

pub State is store.Tables

pub const database = saved_state.Database<State>.new()

// Scores a race by the numbers that applied when it started.
pub fn State.score(self, sailed: Race) -> List<Score> {
  claim result.size == sailed.starters.size
  claim race.has_right_times(sailed.starters, result)
  claim every i in 0..result.size {
    @boats.row(sailed.starters[i].boat) is some(boat)
      and result[i].number == boat.history.at(sailed.started_at).number
  }

  numbers: List<Number> = sailed.starters.map(starter => {
    @boats.read(starter.boat, boat => boat.history.at(sailed.started_at).number)
      else panic("a race's boats are registered, and no boat is removed")
  })

  race.score(sailed.starters, numbers)
}

// A boat's last rating to be published and not withdrawn, or none if it isn't registered.
pub fn State.latest_rating(self, code: Str) -> Rating? {
  @boats.read(code, boat => boat.history.latest())
}

pub fn State.amendments(self, code: Str) -> Int? {
  @boats.read(code, boat => boat.history.amendments())
}

// The first boat in a draft that has had a correction made or withdrawn since its override was set.
pub fn State.first_stale_override(self, made: Draft) -> Text? {
  amended_at = @last_amended()
  made.entries.first_where(entry => {
    ruling = entry.override else return false
    if ruling.amendments is not none { return ruling.amendments != @amendments(entry.boat) }

    // An earlier release's override only has its time, and in a tie it may have come first.
    amended_at.get(entry.boat) is some(last) and ruling.at <= last
  })?.boat
}

// When each boat last had a correction made or withdrawn.
fn State.last_amended(self) -> Map<Text, Moment> {
  var found = Map<Text, Moment>()
  for row in @corrections.all() {
    filed = row.value()
    at = max(filed.published_at, filed.withdrawn?.at else filed.published_at)
    edit last = found.get_or_insert(filed.boat, at)
    last = max(last, at)
  }

  found
}

// The moment up to which numbers can no longer change. That's now, unless the clock has been set
// back to before a recorded race.
pub fn State.settled(self, now: Moment) -> Moment {
  claim result >= now

  latest = @races.all_by(it => it.start).reversed().limit(1).values()
  if latest.first() is some(sailed) { max(now, sailed.started_at) } else { now }
}

pub fn State.results_held(self, club: Text) -> Size { @races.sum_by(it => it.results, club) }

// Whether the exclusions that stand are exactly those that a draft shows.
pub fn State.has_exclusions_of(self, made: Draft) -> Bool {
  claim if result {
    made.exclusions.size == @exclusions.size()
      and every applied in made.exclusions { @exclusions.row(applied.id) == applied.exclusion }
  }

  claim every id: Text {
    if result and @exclusions.row(id) is not none {
      made.exclusions.any(applied => applied.id == id)
    }
  }

  standing = @exclusions.all().to_list()
  standing.size == made.exclusions.size and every i, applied in made.exclusions {
    standing[i].0 == applied.id and standing[i].1 == applied.exclusion
  }
}

// Whether each list that takes effect after `moment`, and keeps the boat's number, would find it at
// that number, unless a later correction has replaced its entry.
pub fn State.kept_numbers_stay(self, code: Str, history: History, moment: Moment) -> Bool {
  @lists.all().keys().all(year => {
    @lists.read(year, list => list.takes_effect <= moment or not list.moves_kept(code, history))
      == true
  })
}

fn PublishedList.moves_kept(self, code: Str, history: History) -> Bool {
  @draft.entry(code) is some(entry)
    and entry.is_kept()
    and history.at(@takes_effect).source is :drafted(_, _)
    and entry.number() != history.at(@takes_effect - 1us).number
}

// Lists are published once each, and in order.
pub fn State.check_unpublished(self, year: Int) {
  if @lists.has(year) or @lists.all().after(year).count() > 0 {
    fail error.conflict("that year's list, or a later one, is published", code: "already_published")
  }
}

// Ends a removed member's appointments. The library calls it as that member.
pub fn State.remove_member(edit self, edit tx: Tx, _member_id: Str) {
  _ = @secretaries.remove_range(:under(tx.user_id))
}

pub State is saved_state.Stored {
  keeps_members = true

  fn rules(before: State, after: State, edit tx: Tx) {
    // A new table won't compile until it's listed here.
    State { boats, clubs, secretaries, races, drafts, lists, corrections, exclusions, breakdowns } =
      after
    is_committee = tx.role >= access.committee_role

    same_records = boats.all_changes(before.boats, (_, _, _) => false)
      and clubs.all_changes(before.clubs, (_, _, _) => false)
      and drafts.all_changes(before.drafts, (_, _, _) => false)
      and lists.all_changes(before.lists, (_, _, _) => false)
      and corrections.all_changes(before.corrections, (_, _, _) => false)
      and exclusions.all_changes(before.exclusions, (_, _, _) => false)
      and breakdowns.all_changes(before.breakdowns, (_, _, _) => false)
    kept_same_records = tx.keeps_rule(
      "only the committee changes the federation's records",
      is_committee or same_records,
    )
    proved require kept_same_records

    only_leaves = secretaries.all_changes(before.secretaries, ((member, _), _, new) => {
      new is none and member == tx.user_id
    })

    kept_only_leaves =
      tx.keeps_rule("only the committee chooses secretaries", is_committee or only_leaves)
    proved require kept_only_leaves

    by_own_club = races.all_changes(before.races, ((club, _), _, _) => {
      before.secretaries.has((tx.user_id, club))
    })

    kept_by_own_club = tx.keeps_rule(
      "a secretary changes only their own club's results",
      is_committee or by_own_club,
    )
    proved require kept_by_own_club

    // A club that an earlier release let past the total can still withdraw races.
    within_total = races.all_changes(before.races, ((club, _), _, row) => {
      row is none or after.results_held(club) <= max_club_results
    })

    kept_within_total = tx.keeps_rule("no race takes a club past its total", within_total)
    proved require kept_within_total

    // `history.the_past_stands` shows that this leaves every earlier race its numbers.
    settled = before.settled(tx.now)
    past_stands = boats.all_changes(before.boats, (_, was, now_is) => match (was, now_is) {
      (some(earlier), some(later)) => later.history.only_adds_after(earlier.history, settled)
      (none, some(added)) => added.history.ratings.size == 1
      (_, none) => false
    })

    kept_past_stands = tx.keeps_rule("a boat's past numbers never change", past_stands)
    proved require kept_past_stands

    only_grows = lists.all_old_rows(before.lists, _ => false)
      and corrections.all_changes(before.corrections, (_, was, now_is) => {
        now_is is some(later) and (was is none or was == Correction { ..later, withdrawn: none })
      })

    kept_only_grows = tx.keeps_rule("a published list is never rewritten", only_grows)
    proved require kept_only_grows

    // A draft that came back after it was removed could reuse a revision.
    revision_rises = drafts.all_changes(before.drafts, (year, was, now_is) => match (was, now_is) {
      (some(earlier), some(later)) => later.revision > earlier.revision
      (none, some(_)) => not lists.has(year)
      (_, none) => lists.has(year)
    })

    kept_revision_rises = tx.keeps_rule("a revision only ever names one draft", revision_rises)
    proved require kept_revision_rises

    with_draft = breakdowns.all_changes(before.breakdowns, (year, _, _) => {
      not lists.has(year) and drafts.get(year)?.revision != before.drafts.get(year)?.revision
    })

    kept_with_draft =
      tx.keeps_rule("rows by club only change with an unpublished draft", with_draft)
    proved require kept_with_draft

    was_drafted =
      lists.all_changes(before.lists, (year, _, list) => { list?.draft == before.drafts.get(year) })

    kept_was_drafted = tx.keeps_rule("a list is its year's saved draft", was_drafted)
    proved require kept_was_drafted

    is_published = boats.all_changes(before.boats, (code, was, now_is) => match (was, now_is) {
      (some(earlier), some(later)) => {
        every i, rating in later.history.ratings {
          earlier.history.ratings.get(i) == rating or after.has_published(code, rating)
        }
      }
      (none, some(added)) => added.history.latest().source is :provisional
      (_, none) => true
    })

    kept_is_published = tx.keeps_rule("a boat's new number is published", is_published)
    proved require kept_is_published

    lists_apply = lists.all_changes(before.lists, (_, _, row) => {
      row is some(list) and list.moves_boats(before, after)
    })

    corrections_apply = corrections.all_changes(before.corrections, (_, was, row) => {
      correction = row else return false
      if was is not none { return correction.has_just_ended(before, after) }
      after.latest_rating(correction.boat) is some(rating)
        and correction.shows(correction.boat, rating)
    })

    kept_applies =
      tx.keeps_rule("what's published is what boats get", lists_apply and corrections_apply)
    proved require kept_applies

    stay_kept = boats.all_changes(before.boats, (code, was, now_is) => {
      (some(earlier), some(later)) = (was, now_is) else return true
      every i, rating in later.history.ratings {
        if rating.ending is some(ending) and earlier.history.ratings.get(i) != rating {
          after.kept_numbers_stay(code, later.history, ending.at)
        } else {
          true
        }
      }
    })

    kept_stay_kept =
      tx.keeps_rule("no withdrawal makes a list move a number that it keeps", stay_kept)
    proved require kept_stay_kept

    bases_stand = boats.all_changes(before.boats, (_, was, now_is) => {
      (some(earlier), some(later)) = (was, now_is) else return true
      every i, rating in later.history.ratings {
        if rating.ending is some(ending) and earlier.history.ratings.get(i) != rating {
          not later.history.is_relied_on(i, ending.at)
        } else {
          true
        }
      }
    })

    kept_bases_stand = tx.keeps_rule("what a waiting list was drafted from stands", bases_stand)
    proved require kept_bases_stand

    shows_exclusions = lists.all_changes(before.lists, (_, _, row) => {
      row is some(list) and before.has_exclusions_of(list.draft)
    })

    kept_shows_exclusions =
      tx.keeps_rule("a new list shows just the exclusions that stand", shows_exclusions)
    proved require kept_shows_exclusions

    none_stale = lists.all_changes(before.lists, (_, _, row) => {
      row is some(list) and before.first_stale_override(list.draft) is none
    })

    kept_none_stale = tx.keeps_rule("a new list has no stale override", none_stale)
    proved require kept_none_stale

    can_be_read = corrections.all_changes(before.corrections, (_, _, row) => {
      correction = row else return true
      is_readable(correction.withdrawn?.reason else correction.reason)
    })
      and drafts.all_changes(before.drafts, (_, earlier, row) => {
        if row is some(later) { later.has_readable_reasons_since(earlier) } else { true }
      })
      and exclusions.all_changes(before.exclusions, (_, _, row) => {
        if row is some(standing) { is_readable(standing.reason) } else { true }
      })

    kept_can_be_read = tx.keeps_rule("a new reason can be read", can_be_read)
    proved require kept_can_be_read
  }
}

// Whether clubs can fetch a list or a correction that shows this rating's number, start and reason.
fn State.has_published(self, boat: Str, rating: Rating) -> Bool {
  claim every key: (Int, Text) {
    if @corrections.row(key) is some(filed)
        and filed.shows(boat, rating)
        and @lists.row(key.0) is not none {
      result
    }
  }

  match rating.source {
    :provisional => false
    :drafted(year, _) | :overridden(year, _) =>
      @lists.read(year, list => list.shows(boat, rating)) == true
    :corrected(_) => @corrections.all()
      .to_list()
      .any((((year, _), correction)) => { correction.shows(boat, rating) and @lists.has(year) })
  }
}

// This doesn't call `Entry.rating`, or a slip there would change the rule along with the code.
fn PublishedList.shows(self, boat: Str, rating: Rating) -> Bool {
  @takes_effect == rating.takes_effect and @draft.entries.any(entry => {
    entry.boat == boat and match rating.source {
      :drafted(_, limit) =>
        entry.override is none and entry.drafted == rating.number and limit == @draft.limit_percent
      :overridden(_, reason) => entry.override is some(ruling)
        and ruling.number == rating.number
        and ruling.reason == reason
      :provisional | :corrected(_) => false
    }
  })
}

// Whether every boat goes from its entry's `previous` to its listed number as the list takes
// effect.
fn PublishedList.moves_boats(self, before: State, after: State) -> Bool {
  @draft.entries.size == before.boats.size() and @draft.entries.all(entry => {
    before.latest_rating(entry.boat) is some(last)
      and after.latest_rating(entry.boat) is some(next)
      and last.number == entry.previous
      and last.takes_effect < @takes_effect
      and next.number == entry.number()
      and next.takes_effect == @takes_effect
  })
}

// Whether it was its boat's last correction to stand, and has now ended for the reason it shows.
fn Correction.has_just_ended(self, before: State, after: State) -> Bool {
  before.boats.get(@boat) is some(earlier)
    and after.boats.get(@boat) is some(later)
    and earlier.history.last_correction() is some(position)
    and later.history.ratings.get(position) is some(rating)
    and @shows(@boat, rating)
}

pub fn Correction.shows(self, boat: Str, rating: Rating) -> Bool {
  @boat == boat
    and @withdrawn?.reason == rating.ending?.reason
    and rating.as_published()
      == Rating { number: @number, takes_effect: @takes_effect, source: :corrected(@reason) }
}
