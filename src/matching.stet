// Finds the likeliest pairs of estimates and tracks, among those that choices.stet allows.
import graph
import ./estimate { Estimate, Misfit }
import ./track { Track }
import ./tuning { Tuning }

// What it costs to leave an estimate unpaired. Each pair within the gate costs less.
const unpaired_cost = 1_000_000

// This outweighs all the other costs of a report together.
const unpreferred_cost = 1000 * unpaired_cost

// Pairs are made in rounds, each among the estimates and tracks that the earlier ones left.
pub type Round =
  | copies    // a copy of the map, and a track that it's a copy of
  | ordinary  // any pair that isn't in another round
  | spares    // a repeat whose ball is listed more than once, and a track that's left over

// An estimate and a track that may be paired, by their places in a group.
data Candidate { i: Size, j: Size, misfit: Misfit }

pub spec fn is_one_to_one(pairs: [Size?]) -> Bool {
  every i in 0..pairs.size {
    every j in 0..i { pairs[i] is none or pairs[i] != pairs[j] }
  }
}

// Returns the position of each estimate's track, if it has one. `rounds` has a row for each
// estimate and a column for each track, with the round in which that pair may be made, if any. Each
// round makes the likeliest pairs in which no track is used twice, but a pair that `is_preferred`
// comes before a likelier one that isn't.
pub fn pair_up(
  estimates: [Estimate],
  tracks: [Track],
  tuning: Tuning,
  rounds: [List<Round?>],
  is_preferred: fn(Size, Size) -> Bool,
) -> List<Size?> {
  proved require rounds.size == estimates.size and every row in rounds { row.size == tracks.size }

  claim result.size == estimates.size
  claim is_one_to_one(result)
  claim every row, pair in result {
    if pair is some(column) { column < tracks.size and rounds[row][column] is not none }
  }

  // An estimate isn't left out while a track that it could have is free.
  claim every row, pair in result {
    every column, round in rounds[row] {
      if pair is none and round is not none { result.has(column) }
    }
  }

  // A copy only gives way to another copy.
  claim every row, pair in result {
    every column, round in rounds[row] {
      if round == :copies {
        (pair is some(own) and rounds[row][own] == :copies)
          or any other, taken in result { taken == column and rounds[other][column] == :copies }
      }
    }
  }

  var pairs: List<Size?> = List.filled(estimates.size, none)
  for round in Round.all {
    if not rounds.any(row => row.has(round)) { continue }  // Most reports need just one.
    taken = Set.of(pairs)
    is_free = List.filled_by(tracks.size, column => not taken.has(column))
    is_open = List.filled_by(estimates.size, row => List.filled_by(tracks.size, column => {
      rounds[row][column] == round and pairs[row] is none and is_free[column]
    }))

    for group in linked_groups(is_open, tracks.size) {
      for (row, column) in group.likeliest_pairs(is_open, estimates, tracks, tuning, is_preferred) {
        pairs[row] = column
      }
    }
  }

  check_pairs(pairs, rounds, tracks.size)
  pairs
}

// Some estimates and tracks, by their positions.
data Group { rows: List<Size> = [], columns: List<Size> = [] }

// Splits them wherever no open pair links them. Each group is solved alone, since whatever the
// solver is given sets its scale of costs and settles its ties.
fn linked_groups(is_open: [List<Bool>], track_count: Size) -> List<Group> {
  var links = graph.UnionFind()  // The tracks come first, and then the estimates.
  for row, columns in is_open {
    for column, is_linked in columns {
      if is_linked { _ = links.union(column, track_count + row) }
    }
  }

  var groups = Map<Size, Group>()
  for at, label in links.labels(track_count + is_open.size) {
    edit group = groups.get_or_insert(label, Group {})
    if at < track_count { group.columns.push(at) } else { group.rows.push(at - track_count) }
  }

  groups.values()
}

fn Group.likeliest_pairs(
  self,
  is_open: [List<Bool>],
  estimates: [Estimate],
  tracks: [Track],
  tuning: Tuning,
  is_preferred: fn(Size, Size) -> Bool,
) -> List<(Size, Size)> {
  var candidates = List<Candidate>()
  for i, row in @rows {
    for j, column in @columns {
      if not is_open[row][column] { continue }
      misfit = estimates[row].misfit(tracks[column].estimate, tuning)
      candidates.push(Candidate { i, j, misfit })
    }
  }

  // The costs run from the sharpest pair in one spot to the vaguest at the gate's edge.
  vagueness = candidates.map(pair => pair.misfit.vagueness)
  best = vagueness.min() else return []
  worst = (vagueness.max() else return []) + tuning.gate * tuning.gate

  var costs = List.filled(@rows.size * @columns.size, u32(unpaired_cost + unpreferred_cost))
  for Candidate { i, j, misfit } in candidates {
    share = (misfit.total - best) / (worst - best)
    cost =
      (share * F64(unpaired_cost - 1)).to_int() else panic("beliefs in range have finite costs")
    costs[i * @columns.size + j] =
      u32(if is_preferred(@rows[i], @columns[j]) { cost } else { cost + unpreferred_cost })
  }

  // The solver pairs all that it can, so drop its pairs that aren't open.
  var pairs = List<(Size, Size)>()
  for i, proposed in graph.min_cost_assignment(@rows.size, @columns.size, costs) {
    if proposed is some(j) and is_open[@rows[i]][@columns[j]] {
      pairs.push((@rows[i], @columns[j]))
    }
  }

  pairs
}

// The solver makes no claims about its answer, so this panics unless it's sound.
fn check_pairs(pairs: [Size?], rounds: [List<Round?>], track_count: Size) {
  proved require rounds.size == pairs.size and every row in rounds { row.size == track_count }

  claim is_one_to_one(pairs)
  claim every row, pair in pairs {
    if pair is some(column) { column < track_count and rounds[row][column] is not none }
  }

  claim every row, pair in pairs {
    every column, round in rounds[row] {
      round is none
        or (pair is some(own) and is_made_by(rounds[row][own], round))
        or any other, taken in pairs {
          taken == column and is_made_by(rounds[other][column], round)
        }
    }
  }

  var takers: List<Size?> = List.filled(track_count, none)
  for row, pair in pairs {
    invariant every done in 0..row {
      if pairs[done] is some(column) {
        column < track_count and takers[column] == done and rounds[done][column] is not none
      }
    }

    invariant every column, taker in takers {
      if taker is some(done) { done < row and pairs[done] == column }
    }

    column = pair else continue
    if takers[column] is not none { panic("the solver uses each column once") }
    if rounds[row][column] is none { panic("only open pairs are kept") }
    takers[column] = row
  }

  is_complete = every row, pair in pairs {
    every column, round in rounds[row] {
      round is none
        or (pair is some(own) and is_made_by(rounds[row][own], round))
        or (takers[column] is some(other) and is_made_by(rounds[other][column], round))
    }
  }

  if not is_complete { panic("the solver pairs all that it can") }
}

// Whether a pair of this round is made by the end of `latest`.
fn is_made_by(round: Round?, latest: Round?) -> Bool {
  round is some(own) and latest is some(due) and Int(own) <= Int(due)
}
