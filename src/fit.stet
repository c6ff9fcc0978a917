// Places every boat against the reference, through the chains of links between them.
import graph
import json { Json }
import ./links { Link }

// How a boat's races connect it to the reference.
pub type Chain =
  | missing
  | one_club       // Some club's results are in every chain.
  | several_clubs  // A chain is left whichever club's results are taken away.

pub Chain is Json

pub fn chains(links: [Link], boat_count: Size, reference: Size) -> List<Chain> {
  var found: List<Chain> = connected(links, boat_count, reference).map(is_connected => {
    if is_connected { Chain.several_clubs } else { Chain.missing }
  })

  var joined = graph.UnionFind.new(), by_club = Map<Size, List<Pair>>()
  for link in links {
    if link.only_club is some(club) {
      by_club.get_or_insert(club, []).push((link.from, link.to))
    } else {
      _ = joined.union(link.from, link.to)
    }
  }

  leave_each_out(by_club.values(), joined, reference, edit found)
  found
}

type Pair = (Size, Size)

// Marks the boats that lose their chain without one of these clubs' pairs. `joined` has every other
// link. Halving the clubs lets them share the work, so that each pair is only joined log(n) times.
fn leave_each_out(
  clubs: [List<Pair>],
  take joined: graph.UnionFind,
  reference: Size,
  edit found: List<Chain>,
) {
  claim terminates

  if clubs.size <= 1 {
    for boat, edit chain in found {
      if chain is :several_clubs and joined.find(boat) != joined.find(reference) {
        chain = :one_club
      }
    }

    return
  }

  (first, second) = (clubs[..clubs.size / 2], clubs[clubs.size / 2..])

  // allow(deep-input): each call halves the clubs
  leave_each_out(first, with_pairs(copy joined, second), reference, edit found)
  leave_each_out(second, with_pairs(joined, first), reference, edit found)
}

fn with_pairs(take joined: graph.UnionFind, clubs: [List<Pair>]) -> graph.UnionFind {
  for pairs in clubs {
    for (from, to) in pairs { _ = joined.union(from, to) }
  }

  joined
}

// Labels each boat with one boat of its island, which is all those that chains connect it to.
fn islands(links: [Link], boat_count: Size) -> List<Size> {
  var groups = graph.UnionFind.new()
  for link in links { _ = groups.union(link.from, link.to) }

  List.filled_by(boat_count, boat => groups.find(boat))
}

fn connected(links: [Link], boat_count: Size, reference: Size) -> List<Bool> {
  labels = islands(links, boat_count)
  labels.map(label => label == labels[reference])
}

// Returns how much slower each boat is than the reference, as a logarithm, or none if no chain
// connects them.
pub fn gaps_to_reference(links: [Link], boat_count: Size, reference: Size) -> List<F64?> {
  (fitted, is_connected) =
    (log_handicaps(links, boat_count), connected(links, boat_count, reference))
  List.filled_by(boat_count, boat => {
    if is_connected[boat] { some(fitted[boat] - fitted[reference]) } else { none }
  })
}

// The weighted least-squares fit to the links. Only boats that a chain connects are on one scale.
pub fn log_handicaps(links: [Link], boat_count: Size) -> List<F64> {
  // A boat's equation says that it's at the weighted mean of where its links put it.
  var matrix = List.filled(boat_count, List.filled(boat_count, 0.0))
  var totals = List.filled(boat_count, 0.0)
  for link in links {
    weight = F64(link.weight)
    for (boat, rival, gap) in [(link.to, link.from, link.gap), (link.from, link.to, -link.gap)] {
      matrix[boat][boat] += weight
      matrix[boat][rival] -= weight
      totals[boat] += weight * gap
    }
  }

  // Pinning one boat of each island to 0 leaves exactly one solution.
  for boat, label in islands(links, boat_count) {
    if boat == label {
      matrix[boat] = List.filled_by(boat_count, other => if other == boat { 1.0 } else { 0.0 })
      totals[boat] = 0.0
    }
  }

  solve(matrix, totals)
}

// Gaussian elimination. The matrix is diagonally dominant, so it needs no pivoting.
fn solve(take matrix: List<List<F64>>, take values: List<F64>) -> List<F64> {
  size = values.size
  for pivot in 0..size {
    pivot_row = copy matrix[pivot]
    for below in pivot + 1..size {
      edit row = matrix[below]
      factor = row[pivot] / pivot_row[pivot]
      if factor == 0.0 { continue }
      for column in pivot..size { row[column] -= factor * pivot_row[column] }
      values[below] -= factor * values[pivot]
    }
  }

  for pivot in reverse 0..size {
    for column in pivot + 1..size { values[pivot] -= matrix[pivot][column] * values[column] }
    values[pivot] /= matrix[pivot][pivot]
  }

  values
}
