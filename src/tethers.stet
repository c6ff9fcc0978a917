// Holds each boat to what the clubs agree on, link by link along a chain from the reference.
//
// One club can sway a fit through the kinds that it shares with one other. A tether comes from two
// kinds' own times, and always has room for what a second club saw.
import ./ballot { exceeds, votes_for }
import ./links { Heat, Meetings, Support }

// Clubs with most of the votes find `to` slower than `from` by `lag`, give or take `slack`.
data Tether {
  from: Size,
  to: Size,
  lag: F64,
  slack: F64,
  backing: Int,   // Those clubs' races, capped as if no other club had any.
  is_firm: Bool,  // Whether the slack is ordinary scatter, and not just two clubs that disagree.
}

fn Tether.new(from: Size, to: Size, met: Meetings) -> Tether {
  lag = ballot.median(votes_for(met.map_clubs(lags => ballot.steady_mean(lags)), met.sent))
  distances = met.map_clubs(lags => {
    (low, high) = ballot.likely_range(lags)
    max(lag - low, high - lag)
  })

  slack = ballot.middle_two(votes_for(distances, met.sent)).1
  var backers = List<Size>()
  for club, distance in distances {
    if not exceeds(distance, slack) { backers.push(met.sent[club]) }
  }

  is_firm = backers.size >= ballot.quorum
    or met.map_clubs(lags => spread(lags)).count(own => not exceeds(slack, 3.0 * own)) >= 2
  Tether { from, to, lag, slack, backing: ballot.counted_races(backers).sum(), is_firm }
}

fn spread(lags: [F64]) -> F64 {
  rising = lags.sorted_by(lag => lag)
  rising[lags.size - 1] - rising[0]
}

fn Tether.leading_from(self, boat: Size) -> Tether {
  if @from == boat { self } else { Tether { ..self, from: @to, to: @from, lag: -@lag } }
}

// Its length in the search for the best raced chain, which only uses firm tethers.
fn Tether.weakness(self) -> F64? {
  if @is_firm { 1.0 / F64(@backing * @backing) } else { none }
}

// All the evidence on one kind, which a tether that leads to it is weighed against.
data Kind {
  counted_races: Int,
  tethers: List<Size> = [],  // Positions in `Tethers.all`.
  scatter: F64 = 0.0,        // The slack of its best backed firm tether.
}

// Among a kind's many races and rivals, a few races will agree by chance, or because one club
// copied another's. Those mustn't overrule the rest. The formula was chosen on simulated seasons.
fn Kind.loosen(self, edit tether: Tether) {
  backing = F64(tether.backing)
  doubt = 2.0 * min(F64(@counted_races) / backing, F64(@tethers.size)) / backing
  if doubt > 1.0 {
    tether.slack += (doubt * doubt - 1.0) * max(tether.slack, @scatter)
  }
}

pub type Tethers { all: List<Tether>, kinds: List<Kind> }

// Takes how well raced each kind is.
pub fn Tethers.new(heats: [Heat], supports: [Support]) -> Tethers {
  var all = List<Tether>()
  var kinds = supports.map(support => Kind { counted_races: support.counted_races })
  links.visit_pairs(heats, supports.size, (from, to, met) => {
    if met.sent.size < 2 { return }
    for boat in [from, to] { kinds[boat].tethers.push(all.size) }
    all.push(Tether(from, to, met))
  })

  for edit kind in kinds {
    firm = kind.tethers.map(position => all[position]).filter(tether => tether.is_firm)
    if firm.max_by(tether => (tether.backing, tether.slack)) is some(best) {
      kind.scatter = best.slack
    }
  }

  Tethers { all, kinds }
}

pub fn Tethers.hold(self, edit handicaps: [F64], reference: Size) {
  // No club can make a boat's tightest chain slacker than one that two other clubs agree on.
  for step in @shortest_chains(reference, tether => tether.slack) {
    handicaps[step.to] = pulled_in(handicaps[step.to], handicaps[step.from] + step.lag, step.slack)
  }

  // A few odd races can make a tighter one, so the best raced chain has the last word. It's taken
  // whole, or a boat that's loosely held could move one further on that's already right.
  var goals = copy handicaps, slacks = List.filled(handicaps.size, 0.0)
  for step in @shortest_chains(reference, tether => tether.weakness()) {
    goals[step.to] = goals[step.from] + step.lag
    slacks[step.to] = slacks[step.from] + step.slack
    handicaps[step.to] = pulled_in(handicaps[step.to], goals[step.to], slacks[step.to])
  }
}

fn pulled_in(handicap: F64, goal: F64, slack: F64) -> F64 {
  handicap.clamp(goal - slack, goal + slack)
}

// A chain from the reference, of which only the last tether is kept.
data Route { length: Int, last: Tether }

// Returns the last tether of each boat's shortest chain, leading to that boat, with the nearest
// boats first. A tether that has no length isn't used. This is Dijkstra's algorithm, written out
// because METHOD.md has to say how ties go.
fn Tethers.shortest_chains(self, reference: Size, length_of: fn(Tether) -> F64?) -> List<Tether> {
  var steps = List<Tether>(), routes = Map<Size, Route>()
  var is_reached = List.filled(@kinds.size, false), boat = reference, length = 0
  loop {
    is_reached[boat] = true
    for position in @kinds[boat].tethers {
      var last = @all[position].leading_from(boat)
      if is_reached[last.to] { continue }
      @kinds[last.to].loosen(edit last)
      route = Route { length: length + millionths(length_of(last) else continue), last }
      edit best = routes.get_or_insert(last.to, route)
      if (route.length, boat) < (best.length, best.last.from) { best = route }
    }

    nearest = routes.values().min_by(route => route.length) else return steps
    steps.push(nearest.last)
    boat = nearest.last.to
    length = nearest.length
    _ = routes.swap_remove(boat)
  }
}

// Lengths are whole, so that rounding can't decide a tie, and never 0, so that ties can't loop.
fn millionths(length: F64) -> Int {
  max(1, (length * 1e6).round().to_int() else panic("times and kinds are bounded"))
}
