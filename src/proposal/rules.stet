// The rules that a proposal keeps, as the terms of its claims. Nothing here runs.
part of proposal

// Which counts may be offered.

// A size's candidates are the counts that fit it, or if none does, the nearest on either side. A
// tight count is one of them only if every larger count is loose, and the other way around.
spec fn is_below_candidates(fabric: Fabric, size: GarmentSize, count: Int) -> Bool {
  is_tight(fabric, size, count) and any more: Int {
    is_whole_repeats(fabric, more) and more > count and not is_loose(fabric, size, more)
  }
}

spec fn is_above_candidates(fabric: Fabric, size: GarmentSize, count: Int) -> Bool {
  is_loose(fabric, size, count) and any fewer: Int {
    is_whole_repeats(fabric, fewer) and fewer < count and not is_tight(fabric, size, fewer)
  }
}

spec fn is_below_a_smaller_size(part: Part, before: Int, count: Int) -> Bool {
  any at, size in part.sizes {
    at < before and is_below_candidates(part.fabric, size, count)
  }
}

// Rule 3 of NOTES.md, for one size's count.
spec fn is_allowed(part: Part, at: Int, count: Int) -> Bool {
  size = part.sizes.get(at) else return false
  not is_below_candidates(part.fabric, size, count)
    and not is_below_a_smaller_size(part, at, count)
    and if is_above_candidates(part.fabric, size, count) {
      every fewer: Int {
        if is_whole_repeats(part.fabric, fewer) and fewer < count {
          is_below_a_smaller_size(part, at, fewer)
        }
      }
    }
}

// Rules 1 to 3 of NOTES.md.
spec fn keeps_rules(part: Part, counts: [Int]) -> Bool {
  counts.size == part.sizes.size
    and (every count in counts { is_whole_repeats(part.fabric, count) })
    and (every at in 1..counts.size { counts[at - 1] <= counts[at] })
    and every at, count in counts { is_allowed(part, at, count) }
}

// When the sample has to keep its count.

spec fn has_sample(part: Part, counts: [Int]) -> Bool {
  part.sample is some(at) and counts.get(at) == Int(part.sizes[at].stitches)
}

// Neither end of the target band ever goes down as the sizes go up.
spec fn bands_never_fall(part: Part) -> Bool {
  every at in 1..part.sizes.size {
    smaller = part.sizes[at - 1]
    larger = part.sizes[at]
    smaller.body.units + smaller.least_ease.units <= larger.body.units + larger.least_ease.units
      and smaller.body.units + smaller.most_ease.units <= larger.body.units + larger.most_ease.units
  }
}

// The sample's count has another edge, and some count is nearer its band. If it were kept, allowing
// that edge would have made the fit worse, which mustn't happen while the bands never fall.
spec fn is_sample_barred_by_its_edge(part: Part) -> Bool {
  at = part.sample else return false
  size = part.sizes[at]
  bands_never_fall(part)
    and fit.has_nearer(part.fabric, size, size.stitches)
    and not fit.has_edge(part.fabric, size.stitches, part.fabric.edge)
}

spec fn must_keep_sample(part: Part) -> Bool {
  opaque
  not is_sample_barred_by_its_edge(part)
    and any counts: List<Int> { keeps_rules(part, counts) and has_sample(part, counts) }
}

spec fn is_kept(part: Part, at: Int) -> Bool { part.sample == at and must_keep_sample(part) }

spec fn could_be_proposed(part: Part, counts: [Int]) -> Bool {
  keeps_rules(part, counts) and if must_keep_sample(part) { has_sample(part, counts) }
}

spec fn is_sample_a_candidate(part: Part) -> Bool {
  at = part.sample else return false
  size = part.sizes[at]
  is_whole_repeats(part.fabric, size.stitches)
    and not is_below_candidates(part.fabric, size, size.stitches)
    and not is_above_candidates(part.fabric, size, size.stitches)
}

// This is the first reason that applies to the sample, and what it tells the designer is true.
pub spec fn NotKept.describes(self, part: Part) -> Bool {
  at = part.sample else return false
  size = part.sizes[at]
  (self == :breaks_repeat) == not is_whole_repeats(part.fabric, size.stitches)
    and (self == :out_of_order)
      == (is_sample_a_candidate(part) and not is_sample_barred_by_its_edge(part))
    and (if self == :fits_worse { fit.has_nearer(part.fabric, size, size.stitches) })
    and if self == :out_of_order {
      every counts: List<Int> { not (keeps_rules(part, counts) and has_sample(part, counts)) }
    }
}

// How near the bands the counts have to be.

// How far the smallest `sizes` sizes are outside their bands, in all.
spec fn total_distance(part: Part, counts: [Int], sizes: Int) -> Int {
  if sizes <= 0 { return 0 }
  size = part.sizes.get(sizes - 1) else return 0
  count = counts.get(sizes - 1) else return 0
  total_distance(part, counts, sizes - 1) + distance(part.fabric, size, count)
}

// No run of counts that keeps the rules, and any sample that must be kept, is nearer the bands.
spec fn is_nearest_run(part: Part, counts: [Int]) -> Bool {
  every others: List<Int> {
    if could_be_proposed(part, others) {
      total_distance(part, counts, counts.size) <= total_distance(part, others, others.size)
    }
  }
}

// What the wearer can rely on, however candidates are defined. If some count fits a size, the
// proposed one is never too tight. It fits too, unless every count that does would be too tight for
// a smaller size.
spec fn fits_if_it_can(part: Part, at: Int, proposed: Int) -> Bool {
  size = part.sizes.get(at) else return false
  every count: Int {
    if is_whole_repeats(part.fabric, count) and fits(part.fabric, size, count) {
      not is_tight(part.fabric, size, proposed)
        and if is_big_enough(part, at, count) { fits(part.fabric, size, proposed) }
    }
  }
}

spec fn is_big_enough(part: Part, before: Int, count: Int) -> Bool {
  every at, size in part.sizes {
    if at < before { not is_tight(part.fabric, size, count) }
  }
}

// Any count that's nearer this size's band would be out of order with a neighbor's. So a size that
// no count fits has the nearer of the two, unless the order of sizes needs another.
spec fn is_as_near_as_order_allows(part: Part, counts: [Int], at: Int) -> Bool {
  size = part.sizes.get(at) else return false
  proposed = counts.get(at) else return false
  every count: Int {
    if is_whole_repeats(part.fabric, count)
        and distance(part.fabric, size, count) < distance(part.fabric, size, proposed) {
      count < (counts.get(at - 1) else count) or count > (counts.get(at + 1) else count)
    }
  }
}

// Only the sample keeps a size from a nearer count, and only from one that's nearer for it too.
spec fn is_nearest_for_each_size(part: Part, counts: [Int]) -> Bool {
  counts.size == part.sizes.size and every at, size in part.sizes {
    every count: Int {
      if is_nearer(part.fabric, size, count, counts[at]) { is_blocked_by_sample(part, at, count) }
    }
  }
}

spec fn is_nearer(fabric: Fabric, size: GarmentSize, count: Int, other: Int) -> Bool {
  is_whole_repeats(fabric, count) and distance(fabric, size, count) < distance(fabric, size, other)
}

spec fn is_blocked_by_sample(part: Part, at: Int, count: Int) -> Bool {
  sample = part.sample else return false
  size = part.sizes[sample]
  must_keep_sample(part)
    and is_nearer(part.fabric, size, count, size.stitches)
    and if count > size.stitches { at <= sample } else { at >= sample }
}

// When the designer's counts need no correction.

// The chart would mark no broken repeat, miss, uneven jump or uncovered body.
spec fn has_nothing_wrong(part: Part, counts: [Int]) -> Bool {
  counts.size == part.sizes.size
    and (every at, count in counts {
      is_whole_repeats(part.fabric, count) and fits(part.fabric, part.sizes[at], count)
    })
    and (every at in 1..counts.size { not jumps.jump_to(part, counts, at).is_uneven })
    and coverage.uncovered(part, counts).is_empty()
}
