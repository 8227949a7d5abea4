import ./pattern { Sizes }
import ./fixtures { cables, lace, plain, sized }

fn proposed(fabric: Fabric, sizes: Sizes, sample: Int? = none) -> List<Int> {
  propose(Part { kind: :chest, fabric, sizes, sample }).counts
}

test "counts with nothing wrong are kept" {
  expect proposed(plain, [sized(30, 2, 6, 32), sized(34, 2, 6, 36), sized(38, 2, 6, 40)])
    == [32, 36, 40]
}

test "counts with nothing wrong are kept, when a third size serves the bodies between two" {
  // Only the largest size serves the bodies between 36 and 38 inches.
  sizes: Sizes = [
    sized(30, 0, 2, 31),
    sized(33, 0, 3.5, 34),
    sized(36, 0, 2, 36),
    sized(38, 2.5, 3, 41),
    sized(40, 4, 11, 46),
  ]
  expect proposed(plain, sizes) == [31, 34, 36, 41, 46]
}

test "a count that fits but breaks the repeat moves toward the band's middle" {
  expect proposed(cables, [sized(36, 1, 5, 201)]) == [194]
}

test "counts that all fit are changed to even out a jump" {
  expect proposed(plain, [sized(30, 2, 6, 34), sized(34, 2, 6, 36), sized(38, 2, 6, 42)])
    == [34, 38, 42]
}

test "where none fits, the nearer count is proposed, and the roomier of two as near" {
  expect proposed(cables, [sized(36, 1.3, 2.5)]) == [186]
  expect proposed(cables, [sized(36, 1.5, 2.7)]) == [194]
  expect proposed(cables, [sized(36, 1.5, 2.5)]) == [194]
  expect proposed(cables, [sized(1, 0, 0)]) == [10]
}

test "a size whose band lies below a smaller size's is left roomy" {
  expect proposed(plain, [sized(40, 0, 2, 42), sized(30, 0, 2, 31), sized(44, 0, 2, 45)])
    == [40, 40, 44]
}

test "a size that nothing fits takes the farther count, if that lets the next size fit" {
  expect proposed(plain, [sized(10, 0.6, 0.9), sized(10, 0, 0.9)]) == [10, 10]
}

test "a size that can fit does, even if missing would bring a smaller size nearer its band" {
  fabric = Fabric { gauge: 1, repeat: 3, edge: 1 }
  expect proposed(fabric, [sized(10, -2, -1), sized(15, 3, 3), sized(9, 4, 9)]) == [7, 16, 16]
}

test "a smaller size takes its tight candidate, if that lets a larger size fit" {
  // 94 and 94 would be 1.25 inches outside the bands in place of 2, but the larger wouldn't fit.
  fabric = Fabric { gauge: 4, repeat: 10, edge: 4 }
  expect proposed(fabric, [sized(19.75, 3.25, 3.25), sized(20.25, -0.5, 2.5)]) == [84, 84]
}

test "a size is never taken below its candidates, however many larger sizes that would help" {
  expect proposed(plain, [sized(40.5, 0, 0), sized(30.5, 0, 0), sized(30.5, 0, 0)]) == [40, 40, 40]
}

test "a size is never taken above its candidates, however many smaller sizes that would help" {
  expect proposed(plain, [sized(10.9, 0, 0), sized(10.9, 0, 0), sized(9.9, 0, 0)]) == [10, 10, 10]
}

test "a size takes another edge to fit, or to come nearer its band" {
  expect proposed(lace, [sized(12, 0, 1, 44), sized(17, 0, 0.25, 64)]) == [50, 70]
}

test "a size takes another edge to even out a jump" {
  fabric = Fabric { gauge: 4, repeat: 8, edge: 0, other_edges: [4] }
  expect proposed(fabric, [sized(10, 1, 2, 48), sized(11, 1, 2, 48), sized(12, 1, 2, 56)])
    == [48, 52, 56]
}

test "a size doesn't take another edge just to narrow a gap, but keeps one that was written" {
  fabric = Fabric { gauge: 4, repeat: 16, edge: 0, other_edges: [4, 8, 12] }
  expect proposed(fabric, [sized(32, 2, 5, 144), sized(36, 2, 5, 160), sized(39, 2, 5, 177)])
    == [144, 160, 176]
  expect proposed(fabric, [sized(32, 2, 5, 148), sized(36, 2, 5, 160), sized(39, 2, 5, 177)])
    == [148, 160, 176]
}

test "the sample keeps its count, and the other sizes are graded around it" {
  sizes: Sizes = [sized(30, 2, 6, 34), sized(34, 2, 6, 36), sized(38, 2, 6, 42)]
  expect proposed(plain, sizes) == [34, 38, 42]
  expect proposed(plain, sizes, sample: 1) == [33, 36, 40]
}

test "the sample keeps the farther of its two nearest counts, and its neighbors stay in order" {
  expect proposed(plain, [sized(10.1, 0, 0, 11), sized(10.2, 0, 0, 10)], sample: 0) == [11, 11]
  expect proposed(plain, [sized(10.8, 0, 0, 11), sized(10.9, 0, 0, 10)], sample: 1) == [10, 10]
}

test "a sample that breaks the repeat isn't kept" {
  expect proposed(cables, [sized(36, 1, 5, 201)], sample: 0) == [194]
}

test "a sample that misses a band that it could fit isn't kept" {
  expect proposed(plain, [sized(30, 2, 4, each(31, 35))], sample: 0) == [33]
}

test "a sample isn't kept if another size would have to shrink, or miss a band that it could fit" {
  sizes: Sizes = [sized(30, 0, 6, 35), sized(30, 0, 6, 31), sized(30, 2, 2, 32)]
  expect proposed(plain, sizes, sample: 0) == proposed(plain, sizes)
  expect proposed(plain, [sized(34, 0, 0, 34), sized(30, 0, 6, 33)], sample: 1) == [34, 34]
}

test "allowing the sample's edge doesn't leave it farther from its band" {
  usual = Fabric { gauge: 4, repeat: 20, edge: 0 }
  wider = Fabric { ..usual, other_edges: [10] }
  sample = sized(24, 1.5, 2, 110)
  expect proposed(usual, [sample], sample: 0) == [100]
  expect proposed(wider, [sample], sample: 0) == [100]

  // Rule 8 isn't at stake if the count is as near as any, has the usual edge, or the bands go down.
  expect proposed(wider, [sized(24, 2, 2.5, 110)], sample: 0) == [110]
  expect proposed(wider, [sized(24, 3, 3.25, 100)], sample: 0) == [100]
  expect proposed(wider, [sample, sized(24, 1, 4, 110)], sample: 0) == [110, 110]
}

// The model works in whole stitches, at four to the inch, and tries every run of counts.
type Small = Int where 0 <= it <= 7
type SmallRepeat = Int where 2 <= it <= 5
data Drawn { body: Small, least_ease: Small, band_width: Small, stitches: Small }
type FewSizes = List<Drawn> where 1 <= it.size <= 4
data ModelSize { body: Int, low: Int, high: Int, stitches: Int }

fn model_cost(sizes: [ModelSize], counts: [Int]) -> (Int, Int, Int, Int, Int) {
  var outside = 0, uneven = 0, between = 0, changed = 0, off_center = 0
  for at, size in sizes {
    count = counts[at]
    outside += max(size.low - count, 0) + max(count - size.high, 0)
    off_center += (2 * count - size.low - size.high).abs()
    if count != size.stitches { changed += 1 }
    if at == 0 { continue }

    before = sizes[at - 1]
    intended = F64(size.low + size.high - before.low - before.high) / 2.0
    error = (F64(count - counts[at - 1]) - intended).abs()
    if error * 3.0 > intended.abs() and error > 2.0 { uneven += 1 }
    largest_before = counts[at - 1] - (before.low - before.body)
    between += max(count - (size.high - size.body) - largest_before, 0)
  }

  (outside, uneven, between, changed, off_center)
}

// The distance outside the bands, the uneven jumps, and the width of the uncovered bodies. It tries
// the body in the middle of each stitch, against every size.
fn model_faults(sizes: [ModelSize], counts: [Int]) -> (Int, Int, Int) {
  bodies = sizes.map(size => size.body).sorted()
  var uncovered = 0
  for body in bodies[0]..bodies[bodies.size - 1] {
    var is_served = false
    for at, size in sizes {
      if size.low - size.body < counts[at] - body <= size.high - size.body { is_served = true }
    }

    if not is_served { uncovered += 1 }
  }

  cost = model_cost(sizes, counts)
  (cost.0, cost.1, uncovered)
}

// The counts that fit a size, or if none does, the nearest on either side.
fn model_candidates(size: ModelSize, counts: [Int]) -> List<Int> {
  fitting = counts.filter(count => size.low <= count <= size.high)
  if not fitting.is_empty() { return fitting }
  below = counts.filter(count => count < size.low)
  above = counts.filter(count => count > size.high)
  below.last_items(1) + above[..1]
}

// Rule 3 of NOTES.md, for one size's count.
fn model_allows(sizes: [ModelSize], counts: [Int], at: Int, count: Int) -> Bool {
  candidates = model_candidates(sizes[at], counts)
  needed = sizes[..at].map(smaller => model_candidates(smaller, counts)[0]).max() else 0
  if candidates.all(candidate => candidate < needed) {
    count == needed
  } else {
    candidates.has(count)
  }
}

// The counts that have one of these edges, smallest first, to beyond the highest band.
fn model_counts(sizes: [ModelSize], repeat: Int, edges: [pattern.Edge]) -> List<Int> {
  highest = sizes.map(size => size.high).max() else panic("there's a size")
  edges
    .flat_map(
      edge => List.filled_by(highest / repeat + 1, repeats => (repeats + 1) * repeat + edge)
    )
    .sorted()
}

// Every run of counts that keeps rules 1 to 3.
fn model_runs(sizes: [ModelSize], fabric: Fabric) -> List<List<Int>> {
  counts = model_counts(sizes, fabric.repeat, fabric.other_edges + [fabric.edge])
  var runs: List<List<Int>> = [[]]
  for at in 0..sizes.size {
    allowed = counts.filter(count => model_allows(sizes, counts, at, count))
    var longer = List<List<Int>>()
    for run in runs {
      for count in allowed {
        if run.all(earlier => earlier <= count) { longer.push(run + [count]) }
      }
    }

    runs = longer
  }

  runs
}

// A tie goes to the roomier count, starting from the largest size.
fn model_best(sizes: [ModelSize], fabric: Fabric, runs: [List<Int>]) -> List<Int> {
  interrupted = model_counts(sizes, fabric.repeat, fabric.other_edges)
  best = runs.min_by(run => {
    (outside, uneven, between, changed, off_center) = model_cost(sizes, run)
    var new_edges = 0
    for at, count in run {
      if count != sizes[at].stitches and interrupted.has(count) { new_edges += 1 }
    }

    (
      (outside, uneven, new_edges, between, changed, off_center),
      run.reversed().map(count => -count),
    )
  }) else panic("some run keeps the rules")

  written = sizes.map(size => size.stitches)
  is_improved = not runs.has(written) or model_faults(sizes, best) < model_faults(sizes, written)
  if is_improved { best } else { written }
}

fn model_proposal(sizes: [ModelSize], fabric: Fabric, sample: Int? = none) -> List<Int> {
  runs = model_runs(sizes, fabric)
  with_sample = runs.filter(run => sample is some(at) and run[at] == sizes[at].stitches)
  if not with_sample.is_empty() {
    best = model_best(sizes, fabric, with_sample)
    if model_edge_fits_no_worse(sizes, fabric, sample, best) { return best }
  }

  model_best(sizes, fabric, runs)
}

// Only the sample's own edge is taken away, since trying every edge at every depth is too slow.
fn model_edge_fits_no_worse(sizes: [ModelSize], fabric: Fabric, sample: Int?, run: [Int]) -> Bool {
  if not (sizes.map(size => size.low).is_sorted() and sizes.map(size => size.high).is_sorted()) {
    return true
  }

  edge = fabric.other_edges.first_where(
    other => sample is some(at) and (run[at] - other) % fabric.repeat == 0
  ) else return true
  before = model_proposal(sizes, without_edge(fabric, edge), sample)
  for at, size in sizes {
    if model_cost([size], [run[at]]).0 > model_cost([size], [before[at]]).0 { return false }
  }

  true
}

fn real_proposal(model: [ModelSize], fabric: Fabric, sample: Int? = none) -> List<Int> {
  sizes = model.map(
    size => sized(
      quarters(size.body),
      quarters(size.low - size.body),
      quarters(size.high - size.body),
      size.stitches,
    )
  )
  proposed(fabric, sizes, sample)
}

fn model_sizes(drawn: [Drawn], is_rising: Bool) -> List<ModelSize> {
  var model = List<ModelSize>()
  for at, each in drawn {
    body = 8 + each.body + if is_rising { 4 * at } else { 0 }
    low = body + each.least_ease - 3
    model.push(ModelSize { body, low, high: low + each.band_width, stitches: body + each.stitches })
  }

  model
}

test "the proposal is the best run of counts that keeps the rules" (
  drawn: FewSizes,
  repeat: SmallRepeat,
  edge: Small,
  is_rising: Bool,
) {
  fabric = Fabric { gauge: 4, repeat, edge }
  model = model_sizes(drawn, is_rising)
  expect real_proposal(model, fabric) == model_proposal(model, fabric)
}

test "counts that keep the rules are only changed for the better" (
  drawn: FewSizes,
  repeat: SmallRepeat,
  edge: Small,
  is_rising: Bool,
) {
  fabric = Fabric { gauge: 4, repeat, edge }
  sizes = model_sizes(drawn, is_rising)
  for written in model_runs(sizes, fabric) {
    model = List.filled_by(sizes.size, at => ModelSize { ..sizes[at], stitches: written[at] })
    offered = real_proposal(model, fabric)
    if offered != written {
      expect model_faults(model, offered) < model_faults(model, written)
    }

    expect offered == model_proposal(model, fabric)
  }
}

// Generated sizes seldom have narrow bands that fall, which is where rule 3 matters.
test "the proposal is the best run for every three bands across three repeats" {
  fabric = each(
    Fabric { gauge: 4, repeat: 4, edge: 1 },
    Fabric { gauge: 4, repeat: 5, edge: 1, other_edges: [0] },
  )
  var choices = List<ModelSize>()
  for low in 4..=13 {
    for width in [0, 4] {
      choices.push(ModelSize { body: 8, low, high: low + width, stitches: 9 })
    }
  }

  for small in choices {
    for medium in choices {
      for large in choices {
        model = [small, medium, large]
        expect (model, real_proposal(model, fabric)) == (model, model_proposal(model, fabric))
      }
    }
  }
}

// Each of `others` that's true allows one of the edges from `narrowest` up, within one repeat.
data DrawnFabric { repeat: Small, narrowest: Small, usual: Small, others: [Bool; 9] }

fn DrawnFabric.fabric(self) -> Fabric {
  repeat = 2 + @repeat
  edge = @narrowest + @usual % repeat
  var other_edges = List<pattern.Edge>()
  for at in 0..repeat {
    if @others[at] and @narrowest + at != edge { other_edges.push(@narrowest + at) }
  }

  Fabric { gauge: 4, repeat, edge, other_edges }
}

test "with other edges, the proposal is the best run, whether or not the counts keep the rules" (
  drawn: FewSizes,
  drawn_fabric: DrawnFabric,
  is_rising: Bool,
  pick: u16,
) {
  fabric = drawn_fabric.fabric()
  sizes = model_sizes(drawn, is_rising)
  expect real_proposal(sizes, fabric) == model_proposal(sizes, fabric)

  runs = model_runs(sizes, fabric)
  written = runs[Int(pick) % runs.size]
  model = List.filled_by(sizes.size, at => ModelSize { ..sizes[at], stitches: written[at] })
  expect real_proposal(model, fabric) == model_proposal(model, fabric)
}

test "with a sample, the proposal is the best run that has its count, if there's one" (
  drawn: FewSizes,
  drawn_fabric: DrawnFabric,
  is_rising: Bool,
  pick: u16,
) {
  fabric = drawn_fabric.fabric()
  sizes = model_sizes(drawn, is_rising)
  runs = model_runs(sizes, fabric)
  written = runs[Int(pick) % runs.size]
  all_good = List.filled_by(sizes.size, at => ModelSize { ..sizes[at], stitches: written[at] })
  for sample in 0..sizes.size {
    var sample_good = copy sizes
    sample_good[sample] = all_good[sample]
    for model in [sizes, sample_good, all_good] {
      expect real_proposal(model, fabric, sample) == model_proposal(model, fabric, sample)
    }
  }
}

// Generated samples are seldom the farther of two nearest counts, or in another size's way.
test "the proposal is the best run for every sample among three narrow bands" {
  fabric = Fabric { gauge: 4, repeat: 7, edge: 1, other_edges: [4] }
  sample = each(0..3)
  stitches = each(8, 9, 11, 15, 18)
  var choices = List<ModelSize>()
  for (low, high) in [(9, 9), (10, 10), (8, 11), (12, 12), (12, 14), (14, 14), (11, 18), (16, 16)] {
    choices.push(ModelSize { body: 8, low, high, stitches })
  }

  for small in choices {
    for medium in choices {
      for large in choices {
        model = [small, medium, large]
        expect (model, real_proposal(model, fabric, sample))
          == (model, model_proposal(model, fabric, sample))
      }
    }
  }
}

type ManySizes = List<Drawn> where 1 <= it.size <= 12

test "if the bands never go down, one more edge leaves no size farther from its band" (
  drawn: ManySizes,
  drawn_fabric: DrawnFabric,
) {
  var model = List<ModelSize>(), low = 4, high = 4
  for each in drawn {
    low += each.body
    high = max(high, low + each.band_width / 2)
    model.push(ModelSize {
      body: low + 3 - each.least_ease % 4,
      low,
      high,
      stitches: low + each.stitches,
    })
  }

  fabric = drawn_fabric.fabric()
  expect_no_edge_fits_worse(model, fabric, none)

  counts = model_counts(model, fabric.repeat, fabric.edges())
  for sample in 0..model.size {
    for stitches in model_candidates(model[sample], counts) + [model[sample].stitches] {
      model[sample].stitches = stitches
      expect_no_edge_fits_worse(model, fabric, sample)
    }
  }
}

fn expect_no_edge_fits_worse(model: [ModelSize], fabric: Fabric, sample: Int?) {
  after = real_proposal(model, fabric, sample)
  for edge in fabric.other_edges {
    before = real_proposal(model, without_edge(fabric, edge), sample)
    for at, size in model {
      expect model_cost([size], [after[at]]).0 <= model_cost([size], [before[at]]).0
    }
  }
}

fn without_edge(fabric: Fabric, edge: pattern.Edge) -> Fabric {
  Fabric { ..fabric, other_edges: fabric.other_edges.filter(other => other != edge) }
}

fn quarters(count: Int) -> pattern.Inches { pattern.Inches.units(250 * count) }
