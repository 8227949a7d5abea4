// Compares the designer's counts with those that the search found.
part of proposal

// What the chart shows to be wrong with a run of counts, worst first. The search can't use this,
// since it only sees two sizes at a time, and a third may serve the bodies between them.
data Faults { outside_bands: Length, uneven_jumps: Int, uncovered: Length }

Faults is Ordered

fn faults(part: Part, counts: [Int]) -> Faults {
  require counts.size == part.sizes.size
  claim result.outside_bands == total_distance(part, counts, counts.size)
  claim result.outside_bands >= 0 and result.uneven_jumps >= 0 and result.uncovered >= 0
  claim if has_nothing_wrong(part, counts) {
    result == Faults { outside_bands: 0, uneven_jumps: 0, uncovered: 0 }
  }

  var outside_bands = 0, uneven_jumps = 0
  for at, count in counts {
    outside_bands += fit.miss(part.fabric, part.sizes[at], count).abs()
    if at > 0 and jumps.jump_to(part, counts, at).is_uneven { uneven_jumps += 1 }
  }

  Faults { outside_bands, uneven_jumps, uncovered: coverage.uncovered_width(part, counts) }
}
