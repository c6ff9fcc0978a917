// The stored data. rules.stet has the rules that every change to it has to pass.
part rules

import error
import json { Json }
import time
import unicode
import server/saved_state { Tx }
import server/store
import ./access
import ./breakdown { Breakdown }
import ./draft { Draft }
import ./exclusion { Exclusion }
import ./history { History, Rating }
import ./race { Race, Score }
import ./terms { Name, Number, Reason, is_readable }

// Over all years. Each boat in each race is one, whether or not it finished.
pub const max_club_results = 500_000

// A kind of boat.
pub data Boat { name: Name, history: History }

pub data Club { name: Name }
pub data Appointment { at: Moment }

pub data PublishedList { draft: Draft, published_at: Moment, takes_effect: Moment }

// In both of these, `by` is the id of the committee member who made it.
pub data Withdrawal { reason: Reason, by: Text, at: Moment }

pub data Correction {
  boat: Text,
  number: Number,
  reason: Reason,
  takes_effect: Moment,
  published_at: Moment,
  by: Text,
  withdrawn: Withdrawal? = none,
}

pub Correction is Json

pub data RaceIndexes {
  start: store.Index<Moment>,
  season: store.Index<(Text, Int)>,             // club and year
  identity: store.Index<(Text, Moment, Text)>,  // club, start and name
  results: store.Index<Text>,                   // how many each club holds
}

pub RaceIndexes is store.Indexes<(Text, Text), Race> {
  fn add_keys(edit self, key: (Text, Text), sailed: Race) {
    @start.add(sailed.started_at)
    @season.add((key.0, time.date(sailed.started_at).year))
    @identity.add_unique((key.0, sailed.started_at, unicode.name_key(sailed.name)))
    @results.add_amount(key.0, sailed.starters.size)
  }
}

// By club, race and boat. No id or code is empty, so "" stands for all of them.
pub data ExclusionIndexes { scope: store.Index<(Text, Text, Text)> }

pub ExclusionIndexes is store.Indexes<Text, Exclusion> {
  fn add_keys(edit self, _id: Text, standing: Exclusion) {
    @scope.add_unique((standing.club, standing.race else "", standing.boat else ""))
  }
}

pub type State {
  pub boats: store.Table<Text, Boat> = store.Table(),                       // by code
  pub clubs: store.Table<Text, Club> = store.Table(),                       // by code
  pub secretaries: store.Table<(Text, Text), Appointment> = store.Table(),  // by member and club
  // By club and id.
  pub races: store.Table<(Text, Text), Race, store.InMemory, RaceIndexes> = store.Table(),
  pub drafts: store.Table<Int, Draft> = store.Table(),         // by year
  pub lists: store.Table<Int, PublishedList> = store.Table(),  // by year
  // By the year of each list that it amends, and id.
  pub corrections: store.Table<(Int, Text), Correction> = store.Table(),
  // Those that stand, by id, which puts the oldest first.
  pub exclusions: store.Table<Text, Exclusion, store.InMemory, ExclusionIndexes> = store.Table(),
  // By year. Each is of that year's draft, and then of its list. It's kept apart from them so that
  // an override doesn't save it again, and a public read doesn't load it.
  pub breakdowns: store.Table<Int, Breakdown> = store.Table(),
}

pub State is store.Tables

pub const database = saved_state.Database<State>.new()

// Scores a race by the numbers that applied when it started.
pub fn State.score(self, sailed: Race) -> List<Score> {
  claim result.size == sailed.starters.size
  claim race.has_right_times(sailed.starters, result)
  claim every i in 0..result.size {
    @boats.row(sailed.starters[i].boat) is some(boat)
      and result[i].number == boat.history.at(sailed.started_at).number
  }

  numbers: List<Number> = sailed.starters.map(starter => {
    @boats.read(starter.boat, boat => boat.history.at(sailed.started_at).number)
      else panic("a race's boats are registered, and no boat is removed")
  })

  race.score(sailed.starters, numbers)
}

// A boat's last rating to be published and not withdrawn, or none if it isn't registered.
pub fn State.latest_rating(self, code: Str) -> Rating? {
  @boats.read(code, boat => boat.history.latest())
}

pub fn State.corrections_and_withdrawals(self, code: Str) -> Int? {
  @boats.read(code, boat => boat.history.corrections_and_withdrawals())
}

// Whether a published list shows this correction.
pub spec fn State.has_filed(self, correction: Correction) -> Bool {
  any key: (Int, Text) {
    @corrections.row(key) == correction and @lists.row(key.0) is not none
  }
}

// The first boat in a draft that has had a correction made or withdrawn since its override was set.
pub fn State.first_stale_override(self, made: Draft) -> Text? {
  last_times = @last_corrected_or_withdrawn()
  made.entries.first_where(entry => {
    ruling = entry.override else return false
    if ruling.corrections_and_withdrawals is not none {
      return ruling.corrections_and_withdrawals != @corrections_and_withdrawals(entry.boat)
    }

    // An earlier release's override only has its time, and in a tie it may have come first.
    last_times.get(entry.boat) is some(last) and ruling.at <= last
  })?.boat
}

// When each boat last had a correction made or withdrawn.
fn State.last_corrected_or_withdrawn(self) -> Map<Text, Moment> {
  var found = Map<Text, Moment>()
  for row in @corrections.all() {
    filed = row.value()
    at = max(filed.published_at, filed.withdrawn?.at else filed.published_at)
    edit last = found.get_or_insert(filed.boat, at)
    last = max(last, at)
  }

  found
}

// The moment up to which numbers can no longer change. That's now, unless the clock has been set
// back to before a recorded race.
pub fn State.settled(self, now: Moment) -> Moment {
  claim result >= now

  latest = @races.all_by(it => it.start).reversed().limit(1).values()
  if latest.first() is some(sailed) { max(now, sailed.started_at) } else { now }
}

pub fn State.results_held(self, club: Text) -> Size { @races.sum_by(it => it.results, club) }

// Whether the exclusions that stand are exactly those that a draft shows.
pub fn State.has_exclusions_of(self, made: Draft) -> Bool {
  claim if result {
    made.exclusions.size == @exclusions.size()
      and every applied in made.exclusions { @exclusions.row(applied.id) == applied.exclusion }
  }

  claim every id: Text {
    if result and @exclusions.row(id) is not none {
      made.exclusions.any(applied => applied.id == id)
    }
  }

  standing = @exclusions.all().to_list()
  standing.size == made.exclusions.size and every i, applied in made.exclusions {
    standing[i].0 == applied.id and standing[i].1 == applied.exclusion
  }
}

// Whether each list that takes effect after `moment`, and keeps the boat's number, would find it at
// that number, unless a later correction has replaced its entry.
pub fn State.kept_numbers_stay(self, code: Str, history: History, moment: Moment) -> Bool {
  @lists.all().keys().all(year => {
    @lists.read(year, list => list.takes_effect <= moment or not list.moves_kept(code, history))
      == true
  })
}

fn PublishedList.moves_kept(self, code: Str, history: History) -> Bool {
  @draft.entry(code) is some(entry)
    and entry.is_kept()
    and history.at(@takes_effect).source is :drafted(_, _)
    and entry.number() != history.at(@takes_effect - 1us).number
}

// Lists are published once each, and in order.
pub fn State.check_unpublished(self, year: Int) {
  if @lists.has(year) or @lists.all().after(year).count() > 0 {
    fail error.conflict("that year's list, or a later one, is published", code: "already_published")
  }
}

// Ends a removed member's appointments. The library calls it as that member.
pub fn State.remove_member(edit self, edit tx: Tx, _member_id: Str) {
  _ = @secretaries.remove_range(:under(tx.user_id))
}

pub fn Correction.shows(self, boat: Str, rating: Rating) -> Bool {
  @boat == boat
    and @withdrawn?.reason == rating.ending?.reason
    and rating.as_published()
      == Rating { number: @number, takes_effect: @takes_effect, source: :corrected(@reason) }
}
