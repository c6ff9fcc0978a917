// The method in METHOD.md, step by step and with no regard for speed. It shares no code with the
// survey that it checks, and has to change whenever that page does.
import ./breakdown { Row }
import ./fit { Chain }
import ./survey { Evidence }
import ./terms { Number }

// Kinds are numbered in the order of their codes. A time is the logarithm of a lap's.
pub data Finish { kind: Int, time: F64 }
pub data Sailed { club: Int, finishes: List<Finish> }

fn Sailed.kinds(self) -> List<Int> { Set.of(@finishes.map(finish => finish.kind)).keys() }
fn Sailed.has(self, kind: Int) -> Bool { @finishes.any(finish => finish.kind == kind) }

fn rising(values: [F64]) -> List<F64> { values.sorted_by(value => value) }
fn faster_middle(values: [F64]) -> F64 { rising(values)[(values.size - 1) / 2] }
fn slower_middle(values: [F64]) -> F64 { rising(values)[values.size / 2] }
fn median(values: [F64]) -> F64 { (faster_middle(values) + slower_middle(values)) / 2.0 }

fn reach(values: [F64]) -> F64 {
  middle = median(values)
  4.0 * median(values.map(value => (value - middle).abs()))
}

fn pulled_in(values: [F64]) -> List<F64> {
  (middle, limit) = (median(values), reach(values))
  values.map(value => value.clamp(middle - limit, middle + limit))
}

fn steady_mean(values: [F64]) -> F64 { pulled_in(values).sum() / F64(values.size) }

fn clubs_of(races: [Sailed]) -> List<Int> { Set.of(races.map(race => race.club)).keys() }
fn sent_by(races: [Sailed], club: Int) -> Int { races.count(race => race.club == club) }

fn counted_for(races: [Sailed], club: Int) -> Int {
  others = clubs_of(races).filter(other => other != club)
  min(sent_by(races, club), others.map(other => sent_by(races, other)).max() else 1)
}

fn counted(races: [Sailed]) -> Int { clubs_of(races).sum(club => counted_for(races, club)) }

fn with_all(races: [Sailed], kinds: [Int]) -> List<Sailed> {
  races.filter(race => kinds.all(kind => race.has(kind)))
}

// The better raced kind, or pair of kinds, has the lower rank.
fn rank(races: [Sailed], kinds: [Int]) -> Rank {
  own = with_all(races, kinds)
  (-min(clubs_of(own).size, 3), -counted(own), -own.size, copy kinds)
}

type Rank = (Int, Int, Int, List<Int>)

data Fit { races: List<Sailed>, is_rough: Bool, ranks: List<Rank>, handicaps: List<F64> }

fn fit(races: [Sailed], numbers: [Number], reference: Int, is_rough: Bool) -> Fit {
  kinds: List<Int> = List.filled_by(numbers.size, kind => kind)
  ranks = kinds.map(kind => rank(races, [kind]))
  var fitted = Fit { races, is_rough, ranks, handicaps: numbers.map(number => F64(number).ln()) }
  for group in fitted.join_groups(kinds) {
    fitted.add_gap(group, kinds.filter(kind => not group.has(kind)))
  }

  if not is_rough { fitted.hold_to_chains(kinds, reference) }
  for kind in kinds {
    if kind != reference { fitted.hold(kind, reference) }
  }

  fitted
}

// Step 1. Returns the groups that step 2 goes through.
fn Fit.join_groups(edit self, kinds: [Int]) -> List<List<Int>> {
  pairs = kinds
    .flat_map(first => kinds.map(later => (first, later)))
    .filter(((first, later)) => first < later and not with_all(@races, [first, later]).is_empty())
    .sorted_by(((first, later)) => rank(@races, [first, later]))
  var group_of = kinds.map(kind => List.filled(1, kind)), again = List<List<Int>>()
  for (first, later) in pairs {
    var larger = copy group_of[first], smaller = copy group_of[later]
    if larger.has(later) { continue }
    if smaller.size > larger.size { swap(edit larger, edit smaller) }
    @add_gap(smaller, larger)
    if larger.size == smaller.size { again.push(larger) }
    again.push(smaller)
    for kind in larger + smaller { group_of[kind] = larger + smaller }
  }

  again
}

data Tether { from: Int, to: Int, lag: F64, slack: F64, backing: Int, is_firm: Bool }

fn tether(races: [Sailed], from: Int, to: Int) -> Tether? {
  met = with_all(races, [from, to])
  clubs = clubs_of(met)
  if from == to or clubs.size < 2 { return none }
  lags = clubs.map(club => {
    met
      .filter(race => race.club == club)
      .map(race => median(race.times_of(to)) - median(race.times_of(from)))
  })

  var votes = List<F64>(), distance_votes = List<F64>(), backed = List<Sailed>()
  for i, club in clubs { votes.grow_by(counted_for(met, club), steady_mean(lags[i])) }

  lag = median(votes)
  distances = lags.map(own => rising(range(own).map(end => (end - lag).abs()))[1])
  for i, club in clubs { distance_votes.grow_by(counted_for(met, club), distances[i]) }

  slack = slower_middle(distance_votes)
  for i, club in clubs {
    if not is_more(distances[i], slack) { backed.extend(met.filter(race => race.club == club)) }
  }

  spreads = lags.map(own => rising(own)[own.size - 1] - rising(own)[0])
  is_firm =
    clubs_of(backed).size >= 3 or spreads.count(spread => not is_more(slack, 3.0 * spread)) >= 2
  Tether { from, to, lag, slack, backing: counted(backed), is_firm }
}

fn loosened_tethers(races: [Sailed], kinds: [Int], to: Int) -> List<Tether> {
  own = with_all(races, [to])
  tethers = kinds.filter_map(from => tether(own, from, to))
  firm = tethers.filter(one => one.is_firm).sorted_by(one => (one.backing, one.slack))
  scatter = firm.last()?.slack else 0.0
  tethers.map(one => {
    backing = F64(one.backing)
    doubt = 2.0 / backing * min(F64(counted(own)) / backing, F64(tethers.size))
    Tether { ..one, slack: one.slack + max(doubt.powi(2) - 1.0, 0.0) * max(one.slack, scatter) }
  })
}

// Returns each kind's shortest chain, which is empty if it has none.
fn shortest_chains(
  tethers: [Tether],
  kinds: [Int],
  reference: Int,
  length: fn(Tether) -> F64,
) -> List<List<Tether>> {
  var lengths = kinds.map(kind => if kind == reference { 0.0 } else { F64.infinity() })
  var last = List<Tether?>.filled(kinds.size, none)
  for _ in kinds {
    for one in tethers {
      total = lengths[one.from] + max((1e6 * length(one)).round(), 1.0)
      wins_tie = last[one.to] is some(other) and total == lengths[one.to] and one.from < other.from
      if total < lengths[one.to] or wins_tie {
        lengths[one.to] = total
        last[one.to] = one
      }
    }
  }

  kinds.map(kind => {
    var steps = List<Tether>()
    while last[steps.first()?.from else kind] is some(one) { steps.insert(0, one) }

    steps
  })
}

// Step 3.
fn Fit.hold_to_chains(edit self, kinds: [Int], reference: Int) {
  tethers = kinds.flat_map(kind => loosened_tethers(@races, kinds, kind))
  tightest = shortest_chains(tethers, kinds, reference, one => one.slack)
  for steps in tightest.sorted_by(steps => steps.size) { @hold_by(steps.last_items(1)) }

  firm = tethers.filter(one => one.is_firm)
  for steps in shortest_chains(firm, kinds, reference, one => 1.0 / F64(one.backing).powi(2)) {
    @hold_by(steps)
  }
}

fn Fit.hold_by(edit self, steps: [Tether]) {
  if steps.is_empty() { return }
  kind = steps[steps.size - 1].to
  error = @handicaps[kind] - @handicaps[steps[0].from] - steps.sum(one => one.lag)
  slack = steps.sum(one => one.slack)
  if error > slack { @handicaps[kind] -= error - slack }
  if error < -slack { @handicaps[kind] -= error + slack }
}

// Step 4.
fn Fit.hold(edit self, kind: Int, reference: Int) {
  (own, direct) = (with_all(@races, [kind]), with_all(@races, [kind, reference]))
  share = clubs_of(direct).sum(club => min(sent_by(direct, club), counted_for(own, club)))
  if clubs_of(direct).size < 2 or 2 * share <= counted(own) { return }
  votes = rising(pulled_in(@votes(direct, [kind], [reference])))
  if votes.all(vote => vote > 0.0) { @handicaps[kind] += votes[0] }
  if votes.all(vote => vote < 0.0) { @handicaps[kind] += votes[votes.size - 1] }
  if clubs_of(direct).size < 3 { return }

  ranges = clubs_of(direct).map(club => range(@gaps_at(direct, club, [kind], [reference])))
  low = rising(ranges.map(ends => ends[0]))[1]
  high = rising(ranges.map(ends => ends[1])).reversed()[1]
  if low > 0.0 { @handicaps[kind] += low }
  if high < 0.0 { @handicaps[kind] += high }
}

fn range(gaps: [F64]) -> List<F64> {
  margin = reach(gaps) / (2.0 * F64(gaps.size).sqrt())
  (lowest, highest) = (rising(gaps)[0], rising(gaps)[gaps.size - 1])
  [-margin, margin].map(step => (steady_mean(gaps) + step).clamp(lowest, highest))
}

fn Fit.add_gap(edit self, side: [Int], other: [Int]) {
  gap = @gap(side, other)
  for kind in side { @handicaps[kind] += gap }
}

fn Fit.gap(self, side: [Int], other: [Int]) -> F64 {
  met = @races.filter(
    race => side.any(kind => race.has(kind)) and other.any(kind => race.has(kind))
  )
  (clubs, votes) = (clubs_of(met), rising(@votes(met, side, other)))
  if clubs.size > 2 {
    dropped = clubs.map(club => counted_for(met, club)).max() else panic("there are clubs")
    return steady_mean(votes[dropped..votes.size - dropped])
  }

  if not @is_rough { return median(votes) }
  var offers = List<F64>()
  for club in clubs {
    gaps = @gaps_at(met, club, side, other)
    if gaps.size == 1 {
      offers.extend(gaps)
    } else {
      offers.extend([faster_middle(gaps), slower_middle(gaps)])
    }
  }

  (lower, higher) = (faster_middle(offers), slower_middle(offers))
  if offers.size != 2 and not is_more(higher - lower, 2.0 * 1.1.ln()) { return median(offers) }
  if is_more(lower.abs(), higher.abs()) { higher } else { lower }
}

// Two values that differ only by rounding are a tie.
fn is_more(value: F64, other: F64) -> Bool { value - other > 1e-12 }

fn Fit.votes(self, met: [Sailed], side: [Int], other: [Int]) -> List<F64> {
  clubs_of(met).flat_map(club => {
    List.filled(counted_for(met, club), steady_mean(@gaps_at(met, club, side, other)))
  })
}

fn Fit.gaps_at(self, met: [Sailed], club: Int, side: [Int], other: [Int]) -> List<F64> {
  met
    .filter(race => race.club == club)
    .map(race => @side_time(race, side) - @side_time(race, other))
}

fn Fit.side_time(self, race: Sailed, side: [Int]) -> F64 {
  kinds = side.filter(kind => race.has(kind)).sorted_by(kind => @ranks[kind])
  var times = List<F64>()
  for kind in kinds.first_items(10) {
    // A rank's counts are negated.
    (own, first) = (@ranks[kind], @ranks[kinds[0]])
    if not @is_rough and (-own.0 < -first.0 or 2 * -own.1 < -first.1) { break }
    boats = race.finishes.filter(finish => finish.kind == kind).map(finish => finish.time)
    times.push((if @is_rough { faster_middle(boats) } else { median(boats) }) - @handicaps[kind])
  }

  if @is_rough {
    faster_middle(times)
  } else if times.size == 2 {
    times[0]
  } else {
    steady_mean(times)
  }
}

fn Fit.is_settled(self, kind: Int, reference: Int) -> Bool {
  if kind == reference or clubs_of(with_all(@races, [kind])).size >= 3 { return true }
  direct = with_all(@races, [kind, reference])
  clubs_of(direct).size == 2
    and @votes(direct, [kind], [reference]).all(vote => not is_more(vote.abs(), 1.1.ln() / 2.0))
}

fn Sailed.times_of(self, kind: Int) -> List<F64> {
  @finishes.filter(finish => finish.kind == kind).map(finish => finish.time)
}

fn core(values: [F64]) -> List<F64> {
  var left = rising(values)
  while left.size > 2 {
    middle = median(left)
    (below, above) = (middle - left[0], left[left.size - 1] - middle)
    if not is_more(below, 1.1.ln()) and not is_more(above, 1.1.ln()) { break }
    if not is_more(below, above) { _ = left.pop() }
    if not is_more(above, below) { _ = left.remove(0) }
  }

  left
}

fn usual_value(values: [F64]) -> F64? {
  left = core(values)
  if left.size > 2 or (left.size == 2 and not is_more(left[1] - left[0], 1.1.ln())) {
    median(left)
  } else {
    none
  }
}

fn Sailed.usual_time(self, kind: Int) -> F64 {
  usual_value(@times_of(kind)) else core(@times_of(kind))[0]
}

// Returns a kind's highest usual lag behind a rival, and whether their votes have a usual value.
fn leeway(races: [Sailed], kind: Int, rival: Int) -> (F64, Bool)? {
  if kind == rival { return none }
  met = with_all(races, [kind, rival])
  lags = clubs_of(met).map(club => {
    at_club(met, club).map(race => race.usual_time(kind) - race.usual_time(rival))
  })

  var voters = List<(F64, Int)>(), votes = List<F64>()
  for own in lags {
    if usual_value(own) is some(lag) {
      voters.push((lag, core(own).size))
    } else {
      for lag in core(own) { voters.push((lag, 1)) }
    }
  }

  cap = voters.map(voter => voter.1).sorted().reversed().get(1) else 1
  for (lag, count) in voters { votes.grow_by(min(count, cap), lag) }
  usual = (lags + [votes]).filter_map(values => usual_value(values))
  (try rising(usual).last(), usual_value(votes) is not none)
}

// Takes the suspect's leeway against each kind.
fn is_plain_straggler(suspect: Finish, race: Sailed, leeways: [(F64, Bool)?]) -> Bool {
  for needs_agreement in [true, false] {
    times: List<F64> = race.finishes.filter_map(rival => {
      (lag, is_agreed) = try leeways[rival.kind]
      if is_agreed or not needs_agreement { rival.time + lag } else { none }
    })

    if times.is_empty() { continue }
    return is_more(suspect.time - faster_middle(times + race.times_of(suspect.kind)), 1.1.ln())
  }

  false
}

fn without_plain_stragglers(races: [Sailed], kinds: Size) -> List<Sailed> {
  leeways = List.filled_by(kinds, kind => {
    own = with_all(races, [kind])
    List.filled_by(kinds, rival => leeway(own, kind, rival))
  })

  races.map(race => {
    var left = copy race
    loop {
      finishes =
        left.finishes.filter(finish => not is_plain_straggler(finish, left, leeways[finish.kind]))
      if finishes.size == left.finishes.size { return left }
      left.finishes = finishes
    }
  })
}

// Returns a kind's allowance against a rival, if the rival is a witness for it.
fn allowance(races: [Sailed], kind: Int, rival: Int) -> F64? {
  met = with_all(races, [kind, rival])
  clubs = clubs_of(met)
  if kind == rival or clubs.size < 2 { return none }
  offers: List<List<F64>> = clubs.map(club => {
    lags = met
      .filter(race => race.club == club)
      .map(race => faster_middle(race.times_of(kind)) - faster_middle(race.times_of(rival)))
    [faster_middle(lags), slower_middle(lags)]
  })

  usual = median(offers.flat_map(offer => offer))
  var votes = List<F64>()
  for i, club in clubs {
    votes.grow_by(counted_for(met, club), usual.clamp(offers[i][0], offers[i][1]))
  }

  if is_more(slower_middle(votes) - faster_middle(votes), 1.1.ln()) { return none }
  slower_middle(votes)
}

fn is_cleared(suspect: Finish, race: Sailed, races: [Sailed]) -> Bool {
  var times = List<F64>()
  for rival in race.kinds() {
    allowed = allowance(races, suspect.kind, rival) else continue
    times.extend(race.times_of(rival).map(time => time + allowed))
  }

  not times.is_empty()
    and not is_more(suspect.time - faster_middle(times + race.times_of(suspect.kind)), 1.1.ln())
}

fn without_stragglers(race: Sailed, races: [Sailed], rough: [F64], is_settled: [Bool]) -> Sailed {
  var middle = faster_middle(race.finishes.map(finish => finish.time - rough[finish.kind]))
  settled = race.finishes.filter(finish => is_settled[finish.kind])
  if settled.size >= 2 {
    middle = max(middle, faster_middle(settled.map(finish => finish.time - rough[finish.kind])))
  }

  finishes = race.finishes.filter(finish => {
    not is_more(finish.time - rough[finish.kind] - middle, 1.1.ln())
      or is_cleared(finish, race, races)
  })

  Sailed { ..race, finishes }
}

fn is_chained(races: [Sailed], kind: Int, reference: Int) -> Bool {
  var reached: List<Int> = [reference], done = 0
  while done < reached.size {
    for race in with_all(races, [reached[done]]) {
      for finish in race.finishes { reached.push_unique(finish.kind) }
    }

    if reached.has(kind) { return true }
    done += 1
  }

  false
}

fn has_sound_chain(races: [Sailed], kind: Int, reference: Int, least: Int) -> Bool {
  var reached: List<Int> = [reference], done = 0
  while done < reached.size and not reached.has(kind) {
    rivals = with_all(races, [reached[done]]).flat_map(race => race.kinds())
    for rival in Set.of(rivals) {
      if rivals.count(other => other == rival) >= least { reached.push_unique(rival) }
    }

    done += 1
  }

  reached.has(kind)
}

fn chain(races: [Sailed], kind: Int, reference: Int, min_races: Int) -> Chain {
  if not is_chained(races, kind, reference) { return :missing }
  for club in clubs_of(races) {
    if not is_chained(races.filter(race => race.club != club), kind, reference) { return :one_club }
  }

  if has_sound_chain(races, kind, reference, min(min_races, 3)) { :several_clubs } else { :thin }
}

fn finishes_of(races: [Sailed], kind: Int) -> Int {
  races.sum(race => race.finishes.count(finish => finish.kind == kind))
}

// Expects `found` to be each kind's evidence from these races. Returns each kind's rows.
pub fn check(
  found: [Evidence],
  sent: [Sailed],
  numbers: [Number],
  reference: Int,
  min_races: Int,
) -> List<List<Row>> {
  mixed = sent.filter(race => race.kinds().size > 1)
  screened = without_plain_stragglers(mixed, numbers.size)
  judged = screened.filter(race => race.kinds().size > 1)
  rough = fit(judged, numbers, reference, is_rough: true)
  is_settled = List.filled_by(numbers.size, kind => rough.is_settled(kind, reference))
  kept = judged.map(race => without_stragglers(race, judged, rough.handicaps, is_settled))
    + screened.filter(race => race.kinds().size <= 1)
  used = kept.filter(race => race.kinds().size > 1)
  handicaps = fit(used, numbers, reference, is_rough: false).handicaps
  expect found.size == numbers.size
  for kind, evidence in found {
    own = with_all(used, [kind])
    exact = F64(numbers[reference]) * (handicaps[kind] - handicaps[reference]).exp()
    expect evidence == Evidence {
      races: own.size,
      counted_races: counted(own),
      clubs: clubs_of(own).size,
      finishes: finishes_of(used, kind),
      stragglers: finishes_of(mixed, kind) - finishes_of(kept, kind),
      chain: chain(used, kind, reference, min_races),
      estimate: if is_chained(used, kind, reference) { nearest(exact) } else { none },
    }
  }

  List.filled_by(numbers.size, kind => clubs_of(sent).sorted().filter_map(club => {
    own = at_club(with_all(used, [kind]), club)
    stragglers = finishes_of(at_club(mixed, club), kind) - finishes_of(at_club(kept, club), kind)
    if own.is_empty() and stragglers == 0 { return none }
    Row {
      club,
      races: own.size,
      counted_races: counted_for(with_all(used, [kind]), club),
      finishes: finishes_of(own, kind),
      stragglers,
      sailed_to: sailed_to(own, kind, found),
    }
  }))
}

fn at_club(races: [Sailed], club: Int) -> List<Sailed> { races.filter(race => race.club == club) }

fn sailed_to(races: [Sailed], kind: Int, found: [Evidence]) -> Number? {
  logarithms = races.filter_map(race => {
    others = race.kinds().filter(other => other != kind).filter_map(other => {
      median(race.times_of(other)) - F64(try found[other].estimate).ln()
    })

    if others.is_empty() { none } else { median(race.times_of(kind)) - median(others) }
  })

  if logarithms.is_empty() { none } else { nearest(median(logarithms).exp()) }
}

fn nearest(exact: F64) -> Number? {
  below = exact.floor()
  Number.of(
    try (if is_more((below + 0.5).ln(), exact.ln()) { below } else { below + 1.0 }).to_int()
  )
}
