// Decides which track each estimate in a report is about.
import graph
import ./estimate { Estimate }
import ./track { Track }
import ./tuning { Tuning }

// What it costs to leave an estimate unpaired. Each pair within the gate costs less.
const unpaired_cost = 1_000_000

// This outweighs all the other costs of a report together.
const unrelated_cost = 1000 * unpaired_cost

// An estimate and a track within the gate. The sum of the two numbers is twice the pair's negative
// log likelihood. Without `vagueness`, a stale track would seem nearest to everything.
data Candidate { row: Size, column: Size, squared_distance: F64, vagueness: F64 }

pub spec fn is_one_to_one(pairs: [Size?]) -> Bool {
  every i in 0..pairs.size {
    every j in 0..i { pairs[i] is none or pairs[i] != pairs[j] }
  }
}

// Returns the position of each estimate's track, if it has one. It solves the whole report at once,
// for the likeliest pairs in which no track is used twice. A pair that `is_related` by its history
// comes before one that's only near. A pair that `is_barred` is left out. One that `skips_gate`
// counts as no further than the gate's edge.
pub fn pair_up(
  estimates: [Estimate],
  tracks: [Track],
  tuning: Tuning,
  is_related: fn(Size, Size) -> Bool,
  is_barred: pure fn(Size, Size) -> Bool,
  skips_gate: pure fn(Size, Size) -> Bool,
) -> List<Size?> {
  claim result.size == estimates.size
  claim is_one_to_one(result)
  claim every row, pair in result {
    if pair is some(column) {
      column < tracks.size
        and (estimates[row].is_near(tracks[column].estimate, tuning) or skips_gate(row, column))
        and not is_barred(row, column)
    }
  }

  // An estimate isn't left out while a track that it could have is free.
  claim every row, pair in result {
    every column in 0..tracks.size {
      if pair is none
          and (estimates[row].is_near(tracks[column].estimate, tuning) or skips_gate(row, column))
          and not is_barred(row, column) {
        result.has(column)
      }
    }
  }

  candidates = find_candidates(estimates, tracks, tuning, is_barred, skips_gate)
  unpaired: List<Size?> = List.filled(estimates.size, none)
  best = candidates.map(pair => pair.vagueness).min() else return unpaired
  worst =
    candidates.map(pair => pair.vagueness + tuning.gate * tuning.gate).max() else return unpaired

  var costs = List.filled(estimates.size * tracks.size, u32(unpaired_cost + unrelated_cost))
  for Candidate { row, column, squared_distance, vagueness } in candidates {
    share = (squared_distance + vagueness - best) / (worst - best)
    cost =
      (share * F64(unpaired_cost - 1)).to_int() else panic("beliefs in range have finite costs")
    costs[row * tracks.size + column] =
      u32(if is_related(row, column) { cost } else { cost + unrelated_cost })
  }

  // The solver pairs all that it can, so drop its pairs that are barred or outside the gate.
  var pairs = List<Size?>()
  for row, proposed in graph.min_cost_assignment(estimates.size, tracks.size, costs) {
    if proposed is some(column)
        and (estimates[row].is_near(tracks[column].estimate, tuning) or skips_gate(row, column))
        and not is_barred(row, column) {
      if pairs.has(Int(column)) { panic("the solver uses each column once") }
      pairs.push(Int(column))
    } else {
      pairs.push(none)
    }
  }

  taken = Set.of(pairs)
  if candidates.any(pair => pairs[pair.row] is none and not taken.has(pair.column)) {
    panic("the solver pairs all that it can")
  }

  pairs
}

fn find_candidates(
  estimates: [Estimate],
  tracks: [Track],
  tuning: Tuning,
  is_barred: pure fn(Size, Size) -> Bool,
  skips_gate: pure fn(Size, Size) -> Bool,
) -> List<Candidate> {
  claim every row, estimate in estimates {
    every column, track in tracks {
      if (estimate.is_near(track.estimate, tuning) or skips_gate(row, column))
          and not is_barred(row, column) {
        any pair in result { pair.row == row and pair.column == column }
      }
    }
  }

  var candidates = List<Candidate>()
  for row, estimate in estimates {
    invariant every done in 0..row {
      every column, track in tracks {
        if (estimates[done].is_near(track.estimate, tuning) or skips_gate(done, column))
            and not is_barred(done, column) {
          any pair in candidates { pair.row == done and pair.column == column }
        }
      }
    }

    spec earlier = candidates
    for column, track in tracks {
      invariant candidates.size >= earlier.size
        and every at, pair in earlier { identical(candidates[at], pair) }
      invariant every done in 0..column {
        if (estimate.is_near(tracks[done].estimate, tuning) or skips_gate(row, done))
            and not is_barred(row, done) {
          any pair in candidates { pair.row == row and pair.column == done }
        }
      }

      is_in_reach = estimate.is_near(track.estimate, tuning) or skips_gate(row, column)
      if not is_in_reach or is_barred(row, column) { continue }
      gap = estimate.minus(track.estimate, tuning)
      candidates.push(Candidate {
        row,
        column,
        squared_distance: min(gap.squared_deviations(), tuning.gate * tuning.gate),
        vagueness: gap.covariance.determinant().ln(),
      })
    }
  }

  candidates
}
