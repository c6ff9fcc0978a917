// Every number that a boat has been given, and which of them applies at each moment.
import server/store
import ./terms { LimitPercent, Number, Reason, Year }

pub type Source =
  | provisional                               // The number that the boat was registered with.
  | drafted(year: Year, limit: LimitPercent)  // A yearly list's number, as the service drafted it.
  | overridden(year: Year, reason: Reason)    // A yearly list's number, as the committee set it.
  | corrected(reason: Reason)

// When a withdrawn correction stops applying, and why.
pub data Ending { at: Moment, reason: Reason }

pub data Rating { number: Number, takes_effect: Moment, source: Source, ending: Ending? = none }

pub fn Rating.as_published(self) -> Rating { Rating { ..self, ending: none } }

// Whether it has taken effect by `moment`, and hasn't ended.
fn Rating.covers(self, moment: Moment) -> Bool {
  @takes_effect <= moment and not (@ending is some(ending) and ending.at <= moment)
}

spec fn Rating.is_standing_correction(self) -> Bool { @source is :corrected(_) and @ending is none }

// Whether `next` may be published straight after `last`. A drafted number has to take effect after
// the one that it was measured against, or sailors would see it replace some other number.
fn may_follow(last: Rating, next: Rating) -> Bool {
  match next.source {
    :provisional => false
    :drafted(_, limit) => last.takes_effect < next.takes_effect
      and (next.number - last.number).abs() * 100 <= last.number * limit
    :overridden(_, _) | :corrected(_) => true
  }
}

// Whether a drafted number may follow the one that sailors see it replace. If that one is
// withdrawn, the withdrawal is the reason for the change.
fn is_explained(earlier: [Rating], next: Rating) -> Bool {
  if next.source is not :drafted(_, _) { return next.source is not :provisional }
  replaced = earlier.get(position_at(earlier, next.takes_effect - 1us)) else return false
  replaced.ending is not none or may_follow(replaced, next)
}

// The ratings are in the order that they were published, which needn't be the order that they take
// effect.
pub type History { pub readonly ratings: List<Rating> }
  claim @ratings.size >= 1
  claim @ratings[0].ending is none
  claim every i in 1..@ratings.size { is_explained(@ratings[..i], @ratings[i]) }

pub History is store.Row
pub History is Equal

pub fn History.new(starting_number: Number) -> History {
  first = Rating { number: starting_number, takes_effect: Moment.epoch(), source: :provisional }
  History { ratings: [first] }
}

// The last rating to be published and not withdrawn, even if it hasn't taken effect yet.
pub fn History.latest(self) -> Rating {
  @ratings[@ratings.find_last_where(rating => rating.ending is none) else 0]
}

// Of the ratings that cover `moment`, the last to be published applies.
pub fn History.at(self, moment: Moment) -> Rating {
  @ratings[position_at(@ratings, moment)].as_published()
}

// The withdrawal, if any, that gave the boat the rating that it has at `moment`.
pub fn History.restored_by(self, moment: Moment) -> Ending? {
  position = position_at(@ratings, moment)
  endings: List<Ending> = @ratings[position + 1..].filter_map(later => {
    ending = try later.ending
    start = max(later.takes_effect, @ratings[position].takes_effect)
    if start < ending.at <= moment { ending } else { none }
  })

  // In a tie, the earliest correction was the last to be withdrawn.
  endings.max_by(ending => ending.at)
}

fn position_at(ratings: [Rating], moment: Moment) -> Size {
  claim result == 0 or (result < ratings.size and ratings[result].covers(moment))
  claim every later in result + 1..ratings.size { not ratings[later].covers(moment) }

  // The starting number covers all the time before the others.
  ratings.find_last_where(rating => rating.covers(moment)) else 0
}

// Returns false, and changes nothing, if the rating would break the yearly limit.
pub fn History.add(edit self, rating: Rating) -> Bool {
  require rating.ending is none
  claim result == may_follow((old self).latest(), rating)
  claim @ratings == if result { old @ratings + [rating] } else { old @ratings }
  claim if result { @latest() == rating }

  if not may_follow(@latest(), rating) { return false }
  @ratings.push(rating)
  true
}

// The position of the last correction to be published and not withdrawn.
pub fn History.last_correction(self) -> Size? {
  claim if result is some(position) {
    position < @ratings.size and @ratings[position].is_standing_correction()
  }

  claim every later in (result else -1) + 1..@ratings.size {
    not @ratings[later].is_standing_correction()
  }

  @ratings.find_last_where(rating => rating.source is :corrected(_) and rating.ending is none)
}

// How many times a correction has been made or withdrawn.
pub fn History.corrections_and_withdrawals(self) -> Int {
  @ratings.count(rating => rating.source is :corrected(_))
    + @ratings.count(rating => rating.ending is not none)
}

// Whether a list that was published after a rating, and doesn't override the boat, is still to take
// effect at `moment`.
pub fn History.is_relied_on(self, position: Size, moment: Moment) -> Bool {
  any later in position + 1..@ratings.size {
    @ratings[later].source is :drafted(_, _) and moment < @ratings[later].takes_effect
  }
}

// Ends a correction. Returns false, and changes nothing, if a list that's still to come would then
// break the yearly limit.
pub fn History.withdraw(edit self, position: Size, ending: Ending) -> Bool {
  require 0 < position < @ratings.size
  claim @ratings.size == old @ratings.size

  // Only a waiting list that was drafted from the correction can be in the way. This covers what
  // earlier releases saved too, since a history is tested against the type's claims as it's read.
  claim if (old @ratings)[position].ending is none
      and not (old self).is_relied_on(position, ending.at) {
    result
  }

  claim every i, rating in old @ratings {
    @ratings[i] == if result and i == position { Rating { ..rating, ending } } else { rating }
  }

  var ratings = copy @ratings
  ratings[position].ending = ending
  if not every i in 1..ratings.size { is_explained(ratings[..i], ratings[i]) } { return false }
  @ratings = ratings
  true
}

// Whether this history is `earlier` with nothing added but ratings and endings that take effect
// after `settled`.
pub fn History.only_adds_after(self, earlier: History, settled: Moment) -> Bool {
  kept = earlier.ratings.size
  kept <= @ratings.size
    and every i in 0..kept {
      @ratings[i] == earlier.ratings[i]
        or (@ratings[i].as_published() == earlier.ratings[i]
          and @ratings[i].ending is some(ending)
          and settled < ending.at)
    }
    and every i in kept..@ratings.size { settled < @ratings[i].takes_effect }
}

pub proof fn the_past_stands(earlier: History, later: History, settled: Moment, race: Moment) {
  require later.only_adds_after(earlier, settled), race <= settled
  claim later.at(race) == earlier.at(race)
}

// Once a correction has ended, the boat has just the ratings that it would have had without it.
pub proof fn goes_back(history: History, without: History, position: Size, moment: Moment) {
  require position < history.ratings.size
  require history.ratings[position].ending is some(ending) and ending.at <= moment
  require without.ratings == history.ratings[..position] + history.ratings[position + 1..]
  claim history.at(moment) == without.at(moment)
  claim history.latest() == without.latest()
}

// Whenever sailors see a number change, the old one is withdrawn with a reason, or the new one has
// a reason or is within the limit, however lists, corrections and withdrawals were interleaved.
// Nothing takes effect between `before` and `after`.
pub proof fn no_unexplained_jump(history: History, before: Moment, after: Moment) {
  require before < after
  require every rating in history.ratings { not (before < rating.takes_effect < after) }

  spec is_withdrawn = history.ratings[position_at(history.ratings, before)].ending is some(ending)
    and not ending.reason.is_empty()
  claim history.at(after) == history.at(before) or is_withdrawn or match history.at(after).source {
    :provisional => false
    :drafted(_, limit) => history.at(before).number * (100 - limit)
      <= history.at(after).number * 100
      <= history.at(before).number * (100 + limit)
    :overridden(_, reason) | :corrected(reason) => not reason.is_empty()
  }
}
