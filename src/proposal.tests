import ./fixtures { cables, lace, plain, sized }
import ./model { ModelSize, model_candidates, model_counts, model_faults, model_proposal }
import ./model { model_runs, without_edge }
import ./model_inputs { DrawnFabric, FewSizes, ManySizes, Small, SmallRepeat, every_three_sizes }
import ./model_inputs { model_sizes, never_falling_sizes, written_as }
import ./pattern { Sizes }

fn proposed(fabric: Fabric, sizes: Sizes, sample: Int? = none) -> List<Int> {
  propose(Part { kind: :chest, fabric, sizes, sample }).counts
}

test "counts with nothing wrong are kept" {
  expect proposed(plain, [sized(30, 2, 6, 32), sized(34, 2, 6, 36), sized(38, 2, 6, 40)])
    == [32, 36, 40]
}

test "counts with nothing wrong are kept, when a third size serves the bodies between two" {
  // Only the largest size serves the bodies between 36 and 38 inches.
  sizes: Sizes = [
    sized(30, 0, 2, 31),
    sized(33, 0, 3.5, 34),
    sized(36, 0, 2, 36),
    sized(38, 2.5, 3, 41),
    sized(40, 4, 11, 46),
  ]
  expect proposed(plain, sizes) == [31, 34, 36, 41, 46]
}

test "a count that fits but breaks the repeat moves toward the band's middle" {
  expect proposed(cables, [sized(36, 1, 5, 201)]) == [194]
}

test "counts that all fit are changed to even out a jump" {
  expect proposed(plain, [sized(30, 2, 6, 34), sized(34, 2, 6, 36), sized(38, 2, 6, 42)])
    == [34, 38, 42]
}

test "where none fits, the nearer count is proposed, and the roomier of two as near" {
  expect proposed(cables, [sized(36, 1.3, 2.5)]) == [186]
  expect proposed(cables, [sized(36, 1.5, 2.7)]) == [194]
  expect proposed(cables, [sized(36, 1.5, 2.5)]) == [194]
  expect proposed(cables, [sized(1, 0, 0)]) == [10]
}

test "a size whose band lies below a smaller size's is left roomy" {
  expect proposed(plain, [sized(40, 0, 2, 42), sized(30, 0, 2, 31), sized(44, 0, 2, 45)])
    == [40, 40, 44]
}

test "a size that nothing fits takes the farther count, if that lets the next size fit" {
  expect proposed(plain, [sized(10, 0.6, 0.9), sized(10, 0, 0.9)]) == [10, 10]
}

test "a size that can fit does, even if missing would bring a smaller size nearer its band" {
  fabric = Fabric { gauge: 1, repeat: 3, edge: 1 }
  expect proposed(fabric, [sized(10, -2, -1), sized(15, 3, 3), sized(9, 4, 9)]) == [7, 16, 16]
}

test "a smaller size takes its tight candidate, if that lets a larger size fit" {
  // 94 and 94 would be 1.25 inches outside the bands in place of 2, but the larger wouldn't fit.
  fabric = Fabric { gauge: 4, repeat: 10, edge: 4 }
  expect proposed(fabric, [sized(19.75, 3.25, 3.25), sized(20.25, -0.5, 2.5)]) == [84, 84]
}

test "a size is never taken below its candidates, however many larger sizes that would help" {
  expect proposed(plain, [sized(40.5, 0, 0), sized(30.5, 0, 0), sized(30.5, 0, 0)]) == [40, 40, 40]
}

test "a size is never taken above its candidates, however many smaller sizes that would help" {
  expect proposed(plain, [sized(10.9, 0, 0), sized(10.9, 0, 0), sized(9.9, 0, 0)]) == [10, 10, 10]
}

test "a size takes another edge to fit, or to come nearer its band" {
  expect proposed(lace, [sized(12, 0, 1, 44), sized(17, 0, 0.25, 64)]) == [50, 70]
}

test "a size takes another edge to even out a jump" {
  fabric = Fabric { gauge: 4, repeat: 8, edge: 0, other_edges: [4] }
  expect proposed(fabric, [sized(10, 1, 2, 48), sized(11, 1, 2, 48), sized(12, 1, 2, 56)])
    == [48, 52, 56]
}

test "a size doesn't take another edge just to narrow a gap, but keeps one that was written" {
  fabric = Fabric { gauge: 4, repeat: 16, edge: 0, other_edges: [4, 8, 12] }
  expect proposed(fabric, [sized(32, 2, 5, 144), sized(36, 2, 5, 160), sized(39, 2, 5, 177)])
    == [144, 160, 176]
  expect proposed(fabric, [sized(32, 2, 5, 148), sized(36, 2, 5, 160), sized(39, 2, 5, 177)])
    == [148, 160, 176]
}

test "the sample keeps its count, and the other sizes are graded around it" {
  sizes: Sizes = [sized(30, 2, 6, 34), sized(34, 2, 6, 36), sized(38, 2, 6, 42)]
  expect proposed(plain, sizes) == [34, 38, 42]
  expect proposed(plain, sizes, sample: 1) == [33, 36, 40]
}

test "the sample keeps the farther of its two nearest counts, and its neighbors stay in order" {
  expect proposed(plain, [sized(10.1, 0, 0, 11), sized(10.2, 0, 0, 10)], sample: 0) == [11, 11]
  expect proposed(plain, [sized(10.8, 0, 0, 11), sized(10.9, 0, 0, 10)], sample: 1) == [10, 10]
}

test "a sample that breaks the repeat isn't kept" {
  expect proposed(cables, [sized(36, 1, 5, 201)], sample: 0) == [194]
}

test "a sample that misses a band that it could fit isn't kept" {
  expect proposed(plain, [sized(30, 2, 4, each(31, 35))], sample: 0) == [33]
}

test "a sample isn't kept if another size would have to shrink, or miss a band that it could fit" {
  sizes: Sizes = [sized(30, 0, 6, 35), sized(30, 0, 6, 31), sized(30, 2, 2, 32)]
  expect proposed(plain, sizes, sample: 0) == proposed(plain, sizes)
  expect proposed(plain, [sized(34, 0, 0, 34), sized(30, 0, 6, 33)], sample: 1) == [34, 34]
}

test "allowing the sample's edge doesn't leave it farther from its band" {
  usual = Fabric { gauge: 4, repeat: 20, edge: 0 }
  wider = Fabric { ..usual, other_edges: [10] }
  sample = sized(24, 1.5, 2, 110)
  expect proposed(usual, [sample], sample: 0) == [100]
  expect proposed(wider, [sample], sample: 0) == [100]

  // Rule 8 isn't at stake if the count is as near as any, has the usual edge, or the bands go down.
  expect proposed(wider, [sized(24, 2, 2.5, 110)], sample: 0) == [110]
  expect proposed(wider, [sized(24, 3, 3.25, 100)], sample: 0) == [100]
  expect proposed(wider, [sample, sized(24, 1, 4, 110)], sample: 0) == [110, 110]
}

// The rest of the tests use the slow model, whose stitches are quarters of an inch.

fn quarters(count: Int) -> pattern.Inches { pattern.Inches.units(250 * count) }

fn real_proposal(sizes: [ModelSize], fabric: Fabric, sample: Int? = none) -> List<Int> {
  in_inches = sizes.map(
    size => sized(
      quarters(size.body),
      quarters(size.low - size.body),
      quarters(size.high - size.body),
      size.stitches,
    )
  )
  proposed(fabric, in_inches, sample)
}

fn expect_same_as_model(sizes: [ModelSize], fabric: Fabric, sample: Int? = none) {
  expect (sizes, real_proposal(sizes, fabric, sample))
    == (sizes, model_proposal(sizes, fabric, sample))
}

test "the proposal is the best run of counts that keeps the rules" (
  drawn: FewSizes,
  repeat: SmallRepeat,
  edge: Small,
  is_rising: Bool,
) {
  expect_same_as_model(model_sizes(drawn, is_rising), Fabric { gauge: 4, repeat, edge })
}

test "counts that keep the rules are only changed for the better" (
  drawn: FewSizes,
  repeat: SmallRepeat,
  edge: Small,
  is_rising: Bool,
) {
  fabric = Fabric { gauge: 4, repeat, edge }
  drawn_sizes = model_sizes(drawn, is_rising)
  for written in model_runs(drawn_sizes, fabric) {
    sizes = written_as(drawn_sizes, written)
    offered = real_proposal(sizes, fabric)
    if offered != written {
      expect model_faults(sizes, offered) < model_faults(sizes, written)
    }

    expect offered == model_proposal(sizes, fabric)
  }
}

// Generated sizes seldom have narrow bands that fall, which is where rule 3 matters.
test "the proposal is the best run for every three bands across three repeats" {
  fabric = each(
    Fabric { gauge: 4, repeat: 4, edge: 1 },
    Fabric { gauge: 4, repeat: 5, edge: 1, other_edges: [0] },
  )
  var bands = List<(Int, Int)>()
  for low in 4..=13 { bands += [(low, low), (low, low + 4)] }
  for sizes in every_three_sizes(bands, 9) { expect_same_as_model(sizes, fabric) }
}

test "with other edges, the proposal is the best run, whether or not the counts keep the rules" (
  drawn: FewSizes,
  drawn_fabric: DrawnFabric,
  is_rising: Bool,
  pick: u16,
) {
  fabric = drawn_fabric.fabric()
  sizes = model_sizes(drawn, is_rising)
  expect_same_as_model(sizes, fabric)

  runs = model_runs(sizes, fabric)
  expect_same_as_model(written_as(sizes, runs[Int(pick) % runs.size]), fabric)
}

test "with a sample, the proposal is the best run that has its count, if there's one" (
  drawn: FewSizes,
  drawn_fabric: DrawnFabric,
  is_rising: Bool,
  pick: u16,
) {
  fabric = drawn_fabric.fabric()
  sizes = model_sizes(drawn, is_rising)
  runs = model_runs(sizes, fabric)
  all_good = written_as(sizes, runs[Int(pick) % runs.size])
  for sample in 0..sizes.size {
    var sample_good = copy sizes
    sample_good[sample] = all_good[sample]
    for written in [sizes, sample_good, all_good] { expect_same_as_model(written, fabric, sample) }
  }
}

// Generated samples are seldom the farther of two nearest counts, or in another size's way.
test "the proposal is the best run for every sample among three narrow bands" {
  fabric = Fabric { gauge: 4, repeat: 7, edge: 1, other_edges: [4] }
  sample = each(0..3)
  stitches = each(8, 9, 11, 15, 18)
  bands = [(9, 9), (10, 10), (8, 11), (12, 12), (12, 14), (14, 14), (11, 18), (16, 16)]
  for sizes in every_three_sizes(bands, stitches) { expect_same_as_model(sizes, fabric, sample) }
}

fn expect_no_edge_fits_worse(sizes: [ModelSize], fabric: Fabric, sample: Int?) {
  after = real_proposal(sizes, fabric, sample)
  for edge in fabric.other_edges {
    before = real_proposal(sizes, without_edge(fabric, edge), sample)
    for at, size in sizes { expect size.distance(after[at]) <= size.distance(before[at]) }
  }
}

test "if the bands never go down, one more edge leaves no size farther from its band" (
  drawn: ManySizes,
  drawn_fabric: DrawnFabric,
) {
  var sizes = never_falling_sizes(drawn)
  fabric = drawn_fabric.fabric()
  expect_no_edge_fits_worse(sizes, fabric, none)

  counts = model_counts(sizes, fabric.repeat, fabric.edges())
  for sample in 0..sizes.size {
    for stitches in model_candidates(sizes[sample], counts) + [sizes[sample].stitches] {
      sizes[sample].stitches = stitches
      expect_no_edge_fits_worse(sizes, fabric, sample)
    }
  }
}
