// How the clubs decide a gap, with each club's say capped. A gap is how much slower some boats were
// than others on corrected time, as a logarithm. The cap and the averages here also serve for lags,
// which compare two kinds' own times.
import sorted/numbers
import ./stragglers

// It takes this many clubs for any one of them to be outvoted.
pub const quorum = 3

// Logarithms this close are equal. Whole seconds can tie exactly, and rounding mustn't decide a
// tie.
pub const rounding_error = 1e-12

// The gaps that each club saw, one for each of its races.
pub type Ballot { by_club: Map<Size, List<F64>> = Map() }

pub fn Ballot.new() -> Ballot { Ballot {} }

pub fn Ballot.add(edit self, club: Size, gap: F64) { @by_club.get_or_insert(club, []).push(gap) }

// One club's worth of votes is dropped from each end, so that no club can take the gap outside
// what the others saw. Two clubs have no middle, and meet halfway.
pub fn Ballot.gap(self) -> F64 {
  votes = @votes()
  if @by_club.size < quorum { return median(votes) }
  dropped = @counts().max() else panic("there are three clubs")
  steady_mean(votes.sorted_by(vote => vote)[dropped..votes.size - dropped])
}

// The gap to judge stragglers by, while they're still in the races. Three clubs outvote one. With
// fewer, a club's lone straggler would take the gap halfway, and make the good races look wrong.
pub fn Ballot.rough_gap(self) -> F64 {
  if @by_club.size >= quorum { return @gap() }
  var offered = List<F64>()
  for _, gaps in @by_club {
    (lower, upper) = middle_two(gaps)
    offered.push(lower)
    if gaps.size > 1 { offered.push(upper) }
  }

  // Two races can't say which had the straggler, and halfway between two distant gaps would make
  // stragglers of both. Then the handicaps as they stand decide.
  (low, high) = middle_two(offered)
  if offered.size == 2 or exceeds(high - low, 2.0 * stragglers.margin) {
    return if exceeds(low.abs(), high.abs()) { high } else { low }
  }

  (low + high) / 2.0
}

// The gap nearest to 0 that's between the lowest vote and the highest, and isn't wild.
pub fn Ballot.smallest_gap(self) -> F64 {
  votes = @votes().sorted_by(vote => vote)
  (middle, reach) = ordinary_spread(votes)
  nearest = 0.0.clamp(max(votes[0], middle - reach), min(votes[votes.size - 1], middle + reach))
  if @by_club.size < quorum { return nearest }

  // The outermost vote is one club's, so the gap only goes as far as a second club bears out.
  ranges = @by_club.map((_, gaps) => likely_range(gaps))
  lows = ranges.map(range => range.0).sorted_by(low => low)
  highs = ranges.map(range => range.1).sorted_by(high => high)
  nearest.clamp(lows[1], highs[highs.size - 2])
}

// The gaps or lags that one club's races bear out: its vote, give or take what chance could
// explain.
pub fn likely_range(values: [F64]) -> (F64, F64) {
  if values.size == 1 { return (values[0], values[0]) }
  (vote, rising) = (steady_mean(values), values.sorted_by(value => value))
  margin = ordinary_spread(values).1 / 2.0 / F64(values.size).sqrt()
  (max(vote - margin, rising[0]), min(vote + margin, rising[values.size - 1]))
}

// Whether this has several clubs, and most of a boat's counted races, given all each club sent.
pub fn Ballot.has_most_of(self, sent: Map<Size, Size>) -> Bool {
  counted = counted_races(sent.values())
  var here = 0
  for i, club in sent.keys() {
    if @by_club.get(club) is some(gaps) { here += min(gaps.size, counted[i]) }
  }

  @by_club.size > 1 and 2 * here > counted.sum()
}

// Whether this has several clubs, and none finds a gap of more than `tolerance` either way.
pub fn Ballot.agrees_within(self, tolerance: F64) -> Bool {
  @by_club.size > 1 and @by_club.all((_, gaps) => not exceeds(steady_mean(gaps).abs(), tolerance))
}

fn Ballot.counts(self) -> List<Size> { counted_races(@by_club.map((_, gaps) => gaps.size)) }

// Each club votes for its usual gap, once for each of its races that count.
fn Ballot.votes(self) -> List<F64> {
  votes_for(@by_club.map((_, gaps) => steady_mean(gaps)), @by_club.map((_, gaps) => gaps.size))
}

// Repeats each club's value for each of its races that count, given how many it sent in.
pub fn votes_for(values: [F64], sent: [Size]) -> List<F64> {
  if sent.all(count => count == 1) { return copy values }
  var votes = List<F64>()
  votes.reserve(sent.sum())
  for club, count in counted_races(sent) { votes.grow_by(count, values[club]) }

  votes
}

// Given how many races each club sent in, returns how many of each count. The busiest club counts
// for no more than the next busiest, and a club that's alone counts for one race.
pub fn counted_races(sent: [Size]) -> List<Size> {
  claim result.size == sent.size
  claim every i in 0..sent.size { min(sent[i], 1) <= result[i] <= sent[i] }

  // A club loses nothing unless it sent more than every other.
  claim every i in 0..sent.size {
    every j in 0..sent.size {
      if i != j { result[i] >= min(sent[i], sent[j]) }
    }
  }

  // No club outvotes the rest.
  claim every i in 0..sent.size { result[i] <= 1 or 2 * result[i] <= result.sum() }

  var counted = copy sent
  busiest = sent.find_max_by(count => count) else return counted
  counted[busiest] = 0
  next_busiest = counted.max() else panic("there's at least one club")
  counted[busiest] = min(sent[busiest], max(next_busiest, 1))
  counted
}

pub fn exceeds(value: F64, limit: F64) -> Bool { value > limit + rounding_error }

pub fn median(values: [F64]) -> F64 { halfway(middle_two(values)) }

pub fn median_of_sorted(rising: [F64]) -> F64 { halfway(middle_two_of_sorted(rising)) }

fn halfway(ends: (F64, F64)) -> F64 { (ends.0 + ends.1) / 2.0 }

// The mean, once any wild values are pulled in. Like a median, it's exact if most of the values
// agree, but it varies less under ordinary scatter.
pub fn steady_mean(values: [F64]) -> F64 {
  if values.size == 1 { return values[0] }
  (middle, reach) = ordinary_spread(values)
  middle + values.sum(value => (value - middle).clamp(-reach, reach)) / F64(values.size)
}

// Returns the median, and how far from it a value can be without being wild.
fn ordinary_spread(values: [F64]) -> (F64, F64) {
  middle = median(values)
  (middle, 4.0 * median(values.map(value => (value - middle).abs())))
}

// The middle time, or the faster of the middle two, so that one straggler of two can't sway it.
pub fn faster_middle(times: [F64]) -> F64 { middle_two(times).0 }

// Of an odd number of values, these are the same one.
pub fn middle_two(values: [F64]) -> (F64, F64) {
  if values.size == 1 { return (values[0], values[0]) }
  var rising = copy values
  numbers.sort_floats(edit rising)
  middle_two_of_sorted(rising)
}

fn middle_two_of_sorted(rising: [F64]) -> (F64, F64) {
  (rising[(rising.size - 1) / 2], rising[rising.size / 2])
}
