// A slow model of the proposal, which tries every run of counts. It works in whole stitches, at
// four to the inch, and shares no code with the proposal or its claims.
import ./pattern { Fabric }

// The target band runs from `low` to `high`, and `stitches` is the designer's count.
pub data ModelSize { body: Int, low: Int, high: Int, stitches: Int }

// How far a count is from the target band, or zero if it fits.
pub fn ModelSize.distance(self, count: Int) -> Int { max(@low - count, 0) + max(count - @high, 0) }

pub fn model_proposal(sizes: [ModelSize], fabric: Fabric, sample: Int? = none) -> List<Int> {
  runs = model_runs(sizes, fabric)
  with_sample = runs.filter(run => sample is some(at) and run[at] == sizes[at].stitches)
  if not with_sample.is_empty() {
    best = model_best(sizes, fabric, with_sample)
    if model_edge_fits_no_worse(sizes, fabric, sample, best) { return best }
  }

  model_best(sizes, fabric, runs)
}

// Every run of counts that keeps rules 1 to 3.
pub fn model_runs(sizes: [ModelSize], fabric: Fabric) -> List<List<Int>> {
  counts = model_counts(sizes, fabric.repeat, fabric.other_edges + [fabric.edge])
  var runs: List<List<Int>> = [[]]
  for at in 0..sizes.size {
    allowed = counts.filter(count => model_allows(sizes, counts, at, count))
    var longer = List<List<Int>>()
    for run in runs {
      for count in allowed {
        if run.all(earlier => earlier <= count) { longer.push(run + [count]) }
      }
    }

    runs = longer
  }

  runs
}

// The counts that have one of these edges, smallest first, to beyond the highest band.
pub fn model_counts(sizes: [ModelSize], repeat: Int, edges: [pattern.Edge]) -> List<Int> {
  highest = sizes.map(size => size.high).max() else panic("there's a size")
  edges
    .flat_map(
      edge => List.filled_by(highest / repeat + 1, repeats => (repeats + 1) * repeat + edge)
    )
    .sorted()
}

// Rule 3 of NOTES.md, for one size's count.
fn model_allows(sizes: [ModelSize], counts: [Int], at: Int, count: Int) -> Bool {
  candidates = model_candidates(sizes[at], counts)
  needed = sizes[..at].map(smaller => model_candidates(smaller, counts)[0]).max() else 0
  if candidates.all(candidate => candidate < needed) {
    count == needed
  } else {
    candidates.has(count)
  }
}

// The counts that fit a size, or if none does, the nearest on either side.
pub fn model_candidates(size: ModelSize, counts: [Int]) -> List<Int> {
  fitting = counts.filter(count => size.low <= count <= size.high)
  if not fitting.is_empty() { return fitting }
  below = counts.filter(count => count < size.low)
  above = counts.filter(count => count > size.high)
  below.last_items(1) + above[..1]
}

// A tie goes to the roomier count, starting from the largest size.
fn model_best(sizes: [ModelSize], fabric: Fabric, runs: [List<Int>]) -> List<Int> {
  interrupted = model_counts(sizes, fabric.repeat, fabric.other_edges)
  best = runs.min_by(run => {
    ModelCost { outside, uneven, between, changed, off_center } = model_cost(sizes, run)
    var new_edges = 0
    for at, count in run {
      if count != sizes[at].stitches and interrupted.has(count) { new_edges += 1 }
    }

    (
      (outside, uneven, new_edges, between, changed, off_center),
      run.reversed().map(count => -count),
    )
  }) else panic("some run keeps the rules")

  written = sizes.map(size => size.stitches)
  is_improved = not runs.has(written) or model_faults(sizes, best) < model_faults(sizes, written)
  if is_improved { best } else { written }
}

data ModelCost { outside: Int, uneven: Int, between: Int, changed: Int, off_center: Int }

fn model_cost(sizes: [ModelSize], counts: [Int]) -> ModelCost {
  var outside = 0, uneven = 0, between = 0, changed = 0, off_center = 0
  for at, size in sizes {
    count = counts[at]
    outside += size.distance(count)
    off_center += (2 * count - size.low - size.high).abs()
    if count != size.stitches { changed += 1 }
    if at == 0 { continue }

    before = sizes[at - 1]
    intended = F64(size.low + size.high - before.low - before.high) / 2.0
    error = (F64(count - counts[at - 1]) - intended).abs()
    if error * 3.0 > intended.abs() and error > 2.0 { uneven += 1 }
    largest_before = counts[at - 1] - (before.low - before.body)
    between += max(count - (size.high - size.body) - largest_before, 0)
  }

  ModelCost { outside, uneven, between, changed, off_center }
}

// The distance outside the bands, the uneven jumps, and the width of the uncovered bodies. It tries
// the body in the middle of each stitch, against every size.
pub fn model_faults(sizes: [ModelSize], counts: [Int]) -> (Int, Int, Int) {
  bodies = sizes.map(size => size.body).sorted()
  var uncovered = 0
  for body in bodies[0]..bodies[bodies.size - 1] {
    var is_served = false
    for at, size in sizes {
      if size.low - size.body < counts[at] - body <= size.high - size.body { is_served = true }
    }

    if not is_served { uncovered += 1 }
  }

  cost = model_cost(sizes, counts)
  (cost.outside, cost.uneven, uncovered)
}

// Rule 8 of NOTES.md. Only the sample's own edge is taken away, since trying every edge at every
// depth is too slow.
fn model_edge_fits_no_worse(sizes: [ModelSize], fabric: Fabric, sample: Int?, run: [Int]) -> Bool {
  if not (sizes.map(size => size.low).is_sorted() and sizes.map(size => size.high).is_sorted()) {
    return true
  }

  edge = fabric.other_edges.first_where(
    other => sample is some(at) and (run[at] - other) % fabric.repeat == 0
  ) else return true
  before = model_proposal(sizes, without_edge(fabric, edge), sample)
  for at, size in sizes {
    if size.distance(run[at]) > size.distance(before[at]) { return false }
  }

  true
}

pub fn without_edge(fabric: Fabric, edge: pattern.Edge) -> Fabric {
  Fabric { ..fabric, other_edges: fabric.other_edges.filter(other => other != edge) }
}
