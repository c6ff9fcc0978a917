// Every number that a boat has been given, and which of them applies at each moment.
import server/store
import ./terms { LimitPercent, Number, Reason, Year }

pub type Source =
  | provisional                               // The number that the boat was registered with.
  | drafted(year: Year, limit: LimitPercent)  // A yearly list's number, as the service drafted it.
  | overridden(year: Year, reason: Reason)    // A yearly list's number, as the committee set it.
  | corrected(reason: Reason)

pub data Rating { number: Number, takes_effect: Moment, source: Source }

// Whether `next` may be published straight after `last`. A drafted number has to take effect after
// the one that it was measured against, or sailors would see it replace some other number.
fn may_follow(last: Rating, next: Rating) -> Bool {
  match next.source {
    :provisional => false
    :drafted(_, limit) => last.takes_effect < next.takes_effect
      and (next.number - last.number).abs() * 100 <= last.number * limit
    :overridden(_, _) | :corrected(_) => true
  }
}

// The ratings are in the order that they were published, which needn't be the order that they take
// effect.
pub type History { pub readonly ratings: List<Rating> }
  claim @ratings.size >= 1
  claim every i in 1..@ratings.size { may_follow(@ratings[i - 1], @ratings[i]) }

pub History is store.Row
pub History is Equal

pub fn History.new(starting_number: Number) -> History {
  first = Rating { number: starting_number, takes_effect: Moment.epoch(), source: :provisional }
  History { ratings: [first] }
}

// The last rating to be published, even if it hasn't taken effect yet.
pub fn History.latest(self) -> Rating { @ratings[@ratings.size - 1] }

// Of the ratings that have taken effect by `moment`, the last to be published applies.
pub fn History.at(self, moment: Moment) -> Rating { @ratings[@position_at(moment)] }

fn History.position_at(self, moment: Moment) -> Size {
  claim result < @ratings.size
  claim result == 0 or @ratings[result].takes_effect <= moment
  claim every later in result + 1..@ratings.size { moment < @ratings[later].takes_effect }

  // The starting number covers all the time before the others.
  @ratings.find_last_where(rating => rating.takes_effect <= moment) else 0
}

// Returns false, and changes nothing, if the rating would break the yearly limit.
pub fn History.add(edit self, rating: Rating) -> Bool {
  claim result == may_follow((old self).latest(), rating)
  claim @ratings == if result { old @ratings + [rating] } else { old @ratings }

  if not may_follow(@latest(), rating) { return false }
  @ratings.push(rating)
  true
}

// Whether this history is `earlier` with nothing added but ratings that take effect after
// `settled`.
pub fn History.only_adds_after(self, earlier: History, settled: Moment) -> Bool {
  kept = earlier.ratings.size
  kept <= @ratings.size
    and every i in 0..kept { @ratings[i] == earlier.ratings[i] }
    and every i in kept..@ratings.size { settled < @ratings[i].takes_effect }
}

pub proof fn the_past_stands(earlier: History, later: History, settled: Moment, race: Moment) {
  require later.only_adds_after(earlier, settled), race <= settled
  claim later.at(race) == earlier.at(race)
}

// Whenever sailors see a number change, it has a reason or it's within the limit, however lists and
// corrections were interleaved. Nothing takes effect between `before` and `after`.
pub proof fn no_unexplained_jump(history: History, before: Moment, after: Moment) {
  require before < after
  require every rating in history.ratings { not (before < rating.takes_effect < after) }
  claim history.at(after) == history.at(before) or match history.at(after).source {
    :provisional => false
    :drafted(_, limit) => history.at(before).number * (100 - limit)
      <= history.at(after).number * 100
      <= history.at(before).number * (100 + limit)
    :overridden(_, reason) | :corrected(reason) => not reason.is_empty()
  }
}
