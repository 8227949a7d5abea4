// Chooses a corrected count for every size of a part.
//
// Each size gets a window of acceptable counts, and the windows alone keep the rules.
// A search then finds the cheapest way up through them. Its costs only decide among acceptable
// counts. The distance outside the bands is proved to come first, and the rest can be changed
// freely. The designer keeps her own counts unless what the search finds has fewer faults.
//
// A sample only narrows the windows, so keeping it can't break the rules that they keep.
part proofs/proposal

import ./coverage
import ./fit { Length, distance, fits, is_loose, is_tight, is_whole_repeats }
import ./jumps
import ./pattern { Fabric, GarmentSize, Part }

// The counts of whole repeats from `least` to `most`, with both ends included.
data Window { least: Int, most: Int } where least <= most

// Costs are compared field by field, so each only breaks ties in those above it.
data Cost {
  outside_bands: Length = 0,
  uneven_jumps: Int = 0,
  new_edges: Int = 0,  // Changed counts that have another edge than the usual one.
  between_sizes: Length = 0,
  changed_counts: Int = 0,
  off_center: Length = 0,
}

Cost is Ordered

fn Cost.plus(self, other: Cost) -> Cost {
  Cost {
    outside_bands: @outside_bands + other.outside_bands,
    uneven_jumps: @uneven_jumps + other.uneven_jumps,
    new_edges: @new_edges + other.new_edges,
    between_sizes: @between_sizes + other.between_sizes,
    changed_counts: @changed_counts + other.changed_counts,
    off_center: @off_center + other.off_center,
  }
}

// A size's candidates are the counts that fit it, or if none does, the nearest on either side. A
// tight count is one of them only if every larger count is loose, and the other way around.
spec fn is_below_candidates(fabric: Fabric, size: GarmentSize, count: Int) -> Bool {
  is_tight(fabric, size, count) and any more: Int {
    is_whole_repeats(fabric, more) and more > count and not is_loose(fabric, size, more)
  }
}

spec fn is_above_candidates(fabric: Fabric, size: GarmentSize, count: Int) -> Bool {
  is_loose(fabric, size, count) and any fewer: Int {
    is_whole_repeats(fabric, fewer) and fewer < count and not is_tight(fabric, size, fewer)
  }
}

spec fn is_below_a_smaller_size(part: Part, before: Int, count: Int) -> Bool {
  any at, size in part.sizes {
    at < before and is_below_candidates(part.fabric, size, count)
  }
}

// Rule 3 of NOTES.md, for one size's count.
spec fn is_allowed(part: Part, at: Int, count: Int) -> Bool {
  size = part.sizes.get(at) else return false
  not is_below_candidates(part.fabric, size, count)
    and not is_below_a_smaller_size(part, at, count)
    and if is_above_candidates(part.fabric, size, count) {
      every fewer: Int {
        if is_whole_repeats(part.fabric, fewer) and fewer < count {
          is_below_a_smaller_size(part, at, fewer)
        }
      }
    }
}

// Rules 1 to 3 of NOTES.md.
spec fn keeps_rules(part: Part, counts: [Int]) -> Bool {
  counts.size == part.sizes.size
    and (every count in counts { is_whole_repeats(part.fabric, count) })
    and (every at in 1..counts.size { counts[at - 1] <= counts[at] })
    and every at, count in counts { is_allowed(part, at, count) }
}

spec fn has_sample(part: Part, counts: [Int]) -> Bool {
  part.sample is some(at) and counts.get(at) == Int(part.sizes[at].stitches)
}

// The sample's count has another edge, and could only be kept by breaking rule 8.
spec fn is_barred_by_rule_8(part: Part) -> Bool {
  at = part.sample else return false
  size = part.sizes[at]
  bands_never_fall(part)
    and fit.has_nearer(part.fabric, size, size.stitches)
    and not fit.has_edge(part.fabric, size.stitches, part.fabric.edge)
}

spec fn must_keep_sample(part: Part) -> Bool {
  opaque
  not is_barred_by_rule_8(part)
    and any counts: List<Int> { keeps_rules(part, counts) and has_sample(part, counts) }
}

spec fn could_be_proposed(part: Part, counts: [Int]) -> Bool {
  keeps_rules(part, counts) and if must_keep_sample(part) { has_sample(part, counts) }
}

spec fn is_sample_a_candidate(part: Part) -> Bool {
  at = part.sample else return false
  size = part.sizes[at]
  is_whole_repeats(part.fabric, size.stitches)
    and not is_below_candidates(part.fabric, size, size.stitches)
    and not is_above_candidates(part.fabric, size, size.stitches)
}

spec fn is_kept(part: Part, at: Int) -> Bool { part.sample == at and must_keep_sample(part) }

// How far the smallest `sizes` sizes are outside their bands, in all.
spec fn total_distance(part: Part, counts: [Int], sizes: Int) -> Int {
  if sizes <= 0 { return 0 }
  size = part.sizes.get(sizes - 1) else return 0
  count = counts.get(sizes - 1) else return 0
  total_distance(part, counts, sizes - 1) + distance(part.fabric, size, count)
}

// No run of counts that keeps the rules, and any sample that must be kept, is nearer the bands.
spec fn is_nearest_run(part: Part, counts: [Int]) -> Bool {
  every others: List<Int> {
    if could_be_proposed(part, others) {
      total_distance(part, counts, counts.size) <= total_distance(part, others, others.size)
    }
  }
}

pub fn propose(part: Part) -> List<Int> {
  claim keeps_rules(part, result)
  claim has_sample(part, result) == must_keep_sample(part) by {
    if bands_never_fall(part) { rising_bands_get_nearest_counts(part, result) }
  }

  claim if bands_never_fall(part)
      and is_sample_a_candidate(part)
      and not is_barred_by_rule_8(part) {
    has_sample(part, result)
  }

  claim is_nearest_run(part, result)
  claim every at, count in result { fits_if_it_can(part, at, count) }
  claim every at in 0..result.size {
    is_kept(part, at) or is_as_near_as_order_allows(part, result, at)
  } by {
    nearest_run_has_nearest_counts(part, result, at)
  }

  claim if bands_never_fall(part) { is_nearest_for_each_size(part, result) } by {
    // Rule 8 rests on this.
    rising_bands_get_nearest_counts(part, result)
  }

  claim if has_nothing_wrong(part, part.written_counts()) { result == part.written_counts() }
  claim if keeps_rules(part, part.written_counts()) and result != part.written_counts() {
    faults(part, result) < faults(part, part.written_counts())
  }

  windows = windows_for(part)
  proof rising_bands_leave_room(part, windows)
  found = search(part, around_sample(part, windows))
  written = part.written_counts()
  prove if has_nothing_wrong(part, written) { keeps_rules(part, written) } by {
    nothing_wrong_keeps_rules(part, written)
  }

  is_as_good =
    is_in_windows(part, windows, written) and faults(part, written) <= faults(part, found)
  if is_as_good { written } else { found }
}

// Rule 8 of NOTES.md, for any number of added edges.
pub proof fn more_edges_never_fit_worse(part: Part, wider: Part) {
  require bands_never_fall(part), wider.sizes == part.sizes, wider.sample == part.sample
  require wider.fabric.gauge == part.fabric.gauge, wider.fabric.repeat == part.fabric.repeat
  require wider.fabric.edge == part.fabric.edge
  require every edge in part.fabric.other_edges { wider.fabric.other_edges.has(edge) }
  claim if propose(part) returns narrow_counts {
    if propose(wider) returns wide_counts {
      every at, size in part.sizes {
        distance(wider.fabric, size, wide_counts[at])
          <= distance(part.fabric, size, narrow_counts[at])
      }
    }
  }

  if propose(part) returns narrow_counts {
    if propose(wider) returns wide_counts {
      sample_never_blocks_fewer_edges(part, wider, narrow_counts)
      prove every at, size in wider.sizes {
        not is_nearer(wider.fabric, size, narrow_counts[at], wide_counts[at])
      }
    }
  }
}

fn search(part: Part, windows: [Window]) -> List<Int> {
  proved require are_search_windows_of(part, windows)
  claim could_be_proposed(part, result)
  claim is_nearest_run(part, result)

  rows = running_costs(part, windows)
  chosen = cheapest_run(part, rows)
  counts = chosen.map(choice => choice.count)
  proof search_finds_nearest(part, windows, rows, chosen, counts)
  counts
}

// Whether the counts are in order, and each is one that its window has.
fn is_in_windows(part: Part, windows: [Window], counts: [Int]) -> Bool {
  proved require are_windows_of(part, windows) and counts.size == windows.size
  claim result == keeps_rules(part, counts)

  for at, count in counts {
    if not fit.is_in_pattern(part.fabric, count) { return false }
    if not windows[at].least <= count <= windows[at].most { return false }
    if at > 0 and count < counts[at - 1] { return false }
  }

  true
}

// What the chart shows to be wrong with a run of counts, worst first. The search can't use this,
// since it only sees two sizes at a time, and a third may serve the bodies between them.
data Faults { outside_bands: Length, uneven_jumps: Int, uncovered: Length }

Faults is Ordered

fn faults(part: Part, counts: [Int]) -> Faults {
  require counts.size == part.sizes.size
  claim result.outside_bands == total_distance(part, counts, counts.size)
  claim result.outside_bands >= 0 and result.uneven_jumps >= 0 and result.uncovered >= 0
  claim if has_nothing_wrong(part, counts) {
    result == Faults { outside_bands: 0, uneven_jumps: 0, uncovered: 0 }
  }

  var outside_bands = 0, uneven_jumps = 0
  for at, count in counts {
    outside_bands += fit.miss(part.fabric, part.sizes[at], count).abs()
    if at > 0 and jumps.jump_to(part, counts, at).is_uneven { uneven_jumps += 1 }
  }

  Faults { outside_bands, uneven_jumps, uncovered: coverage.uncovered_width(part, counts) }
}

// What the wearer can rely on, however candidates are defined. If some count fits a size, the
// proposed one is never too tight. It fits too, unless every count that does would be too tight for
// a smaller size.
spec fn fits_if_it_can(part: Part, at: Int, proposed: Int) -> Bool {
  size = part.sizes.get(at) else return false
  every count: Int {
    if is_whole_repeats(part.fabric, count) and fits(part.fabric, size, count) {
      not is_tight(part.fabric, size, proposed)
        and if is_big_enough(part, at, count) { fits(part.fabric, size, proposed) }
    }
  }
}

spec fn is_big_enough(part: Part, before: Int, count: Int) -> Bool {
  every at, size in part.sizes {
    if at < before { not is_tight(part.fabric, size, count) }
  }
}

// Any count that's nearer this size's band would be out of order with a neighbor's. So a size that
// no count fits has the nearer of the two, unless the order of sizes needs another.
spec fn is_as_near_as_order_allows(part: Part, counts: [Int], at: Int) -> Bool {
  size = part.sizes.get(at) else return false
  proposed = counts.get(at) else return false
  every count: Int {
    if is_whole_repeats(part.fabric, count)
        and distance(part.fabric, size, count) < distance(part.fabric, size, proposed) {
      count < (counts.get(at - 1) else count) or count > (counts.get(at + 1) else count)
    }
  }
}

// Neither end of the target band ever goes down as the sizes go up.
spec fn bands_never_fall(part: Part) -> Bool {
  every at in 1..part.sizes.size {
    smaller = part.sizes[at - 1]
    larger = part.sizes[at]
    smaller.body.units + smaller.least_ease.units <= larger.body.units + larger.least_ease.units
      and smaller.body.units + smaller.most_ease.units <= larger.body.units + larger.most_ease.units
  }
}

// Only the sample keeps a size from a nearer count, and only from one that's nearer for it too.
spec fn is_nearest_for_each_size(part: Part, counts: [Int]) -> Bool {
  counts.size == part.sizes.size and every at, size in part.sizes {
    every count: Int {
      if is_nearer(part.fabric, size, count, counts[at]) { is_blocked_by_sample(part, at, count) }
    }
  }
}

spec fn is_nearer(fabric: Fabric, size: GarmentSize, count: Int, other: Int) -> Bool {
  is_whole_repeats(fabric, count) and distance(fabric, size, count) < distance(fabric, size, other)
}

spec fn is_blocked_by_sample(part: Part, at: Int, count: Int) -> Bool {
  sample = part.sample else return false
  size = part.sizes[sample]
  must_keep_sample(part)
    and is_nearer(part.fabric, size, count, size.stitches)
    and if count > size.stitches { at <= sample } else { at >= sample }
}

// The chart would mark no broken repeat, miss, uneven jump or uncovered body.
spec fn has_nothing_wrong(part: Part, counts: [Int]) -> Bool {
  counts.size == part.sizes.size
    and (every at, count in counts {
      is_whole_repeats(part.fabric, count) and fits(part.fabric, part.sizes[at], count)
    })
    and (every at in 1..counts.size { not jumps.jump_to(part, counts, at).is_uneven })
    and coverage.uncovered(part, counts).is_empty()
}

// A size's candidates.
fn own_window(fabric: Fabric, size: GarmentSize) -> Window {
  claim holds_candidates(fabric, size, result)

  least = fit.least_not_tight(fabric, size)
  most = fit.most_not_loose(fabric, size) else least
  Window { least: min(least, most), most: max(least, most) }
}

// Raises each size's own window as far as is needed to start no lower than the one before it.
fn windows_for(part: Part) -> List<Window> {
  claim are_windows_of(part, result)

  var windows = List<Window>(), floor = fit.round_up(part.fabric, 0)
  for done, size in part.sizes {
    invariant if done > 0 { floor == windows[done - 1].least }

    // The floor is the highest of the smaller sizes' least candidates.
    invariant is_floor(part, done, floor)

    own = own_window(part.fabric, size)
    floor = max(floor, own.least)
    windows.push(Window { least: floor, most: max(floor, own.most) })
  }

  windows
}

// Leaves the sample only its written count, and the larger sizes none below that. If it can't be
// kept, the windows stay as they are.
fn around_sample(part: Part, windows: [Window]) -> List<Window> {
  proved require are_windows_of(part, windows)
  claim are_search_windows_of(part, result)

  sample = part.sample else return windows
  if not can_keep(part, windows, sample) { return windows }

  kept = Int(part.sizes[sample].stitches)
  List.filled_by(windows.size, at => {
    window = windows[at]
    Window {
      least: if at >= sample { max(window.least, kept) } else { window.least },
      most: if at == sample { kept } else { window.most },
    }
  })
}

// The smaller sizes need no test, since their windows start no higher than the sample's.
fn can_keep(part: Part, windows: [Window], sample: Int) -> Bool {
  proved require are_windows_of(part, windows) and part.sample == sample
  claim result == must_keep_sample(part) by { windows_decide_sample(part, windows, sample) }

  count = Int(part.sizes[sample].stitches)
  fit.is_in_pattern(part.fabric, count)
    and windows[sample].least <= count
    and windows[sample..].all(window => count <= window.most)
    and not would_break_rule_8(part, sample)
}

pub type NotKept = breaks_repeat | fits_worse | out_of_order

// The first reason that applies to a sample whose count `propose` has changed.
pub fn why_not_kept(part: Part, sample: Int) -> NotKept {
  proved require part.sample == sample
  spec size = part.sizes[sample]
  claim (result == :breaks_repeat) == not is_whole_repeats(part.fabric, size.stitches)
  claim (result == :out_of_order) == (is_sample_a_candidate(part) and not is_barred_by_rule_8(part))

  // What the designer is told is true.
  claim if result == :fits_worse { fit.has_nearer(part.fabric, size, size.stitches) }
  claim if result == :out_of_order
      and propose(part) returns proposed
      and not has_sample(part, proposed) {
    every counts: List<Int> { not (keeps_rules(part, counts) and has_sample(part, counts)) }
  }

  knitted = part.sizes[sample]
  if not fit.is_in_pattern(part.fabric, knitted.stitches) { return :breaks_repeat }
  candidates = own_window(part.fabric, knitted)
  is_candidate = candidates.least <= knitted.stitches <= candidates.most
  if not is_candidate or would_break_rule_8(part, sample) { :fits_worse } else { :out_of_order }
}

// Without its other edge, this count would break the repeat and the size would get a nearer one.
// So if it were kept, allowing that edge would have left the size farther from its band.
fn would_break_rule_8(part: Part, sample: Int) -> Bool {
  proved require part.sample == sample
  claim if is_whole_repeats(part.fabric, part.sizes[sample].stitches) {
    result == is_barred_by_rule_8(part)
  }

  knitted = part.sizes[sample]
  not has_usual_edge(part.fabric, knitted.stitches)
    and fit.can_be_nearer(part.fabric, knitted, knitted.stitches)
    and part.sizes.map(size => size.body + size.least_ease).is_sorted()
    and part.sizes.map(size => size.body + size.most_ease).is_sorted()
}

fn has_usual_edge(fabric: Fabric, count: Int) -> Bool {
  claim if is_whole_repeats(fabric, count) { result == fit.has_edge(fabric, count, fabric.edge) }

  (count - fabric.edge) % fabric.repeat == 0
}

// The counts in a window, smallest first.
fn counts_in(fabric: Fabric, window: Window) -> List<Int> {
  claim lists_window(fabric, window, result)

  var counts = List<Int>(), count = fit.round_up(fabric, window.least)
  while count <= window.most {
    counts.push(count)
    count = fit.round_up(fabric, count + 1)
  }

  counts
}

// A count for one size, and the least that this size and all the smaller ones then cost together.
data Choice { count: Int, cost: Cost }

// Picks the largest size's count first, and then each smaller size's to suit the one above it.
fn cheapest_run(part: Part, rows: [List<Choice>]) -> List<Choice> {
  proved require rows.size == part.sizes.size
  proved require every row in rows { is_rising(row) }
  claim result.size == rows.size
  claim every at, row in rows { is_cheapest(row, result.get(at + 1)?.count, result[at]) }

  var chosen = List.filled(rows.size, Choice { count: 0, cost: Cost {} })
  for at in reverse 0..rows.size {
    chosen[at] = cheapest_under(part, at, rows[at], chosen.get(at + 1)?.count)
  }

  chosen
}

// A row for each size, with a choice for each count in its window.
fn running_costs(part: Part, windows: [Window]) -> List<List<Choice>> {
  proved require windows.size == part.sizes.size
  claim is_table(part, windows, result, windows.size)

  var rows = List<List<Choice>>()
  for at, window in windows {
    var row = List<Choice>()
    for count in counts_in(part.fabric, window) {
      smaller = if at == 0 {
        Cost {}
      } else {
        cheapest_under(part, at - 1, rows[at - 1], count).cost
      }

      row.push(Choice { count, cost: smaller.plus(size_cost(part.fabric, part.sizes[at], count)) })
    }

    rows.push(row)
  }

  rows
}

// The best count for one size, given that of the next size up if there is one. Its cost includes
// the step to that size. A tie goes to the roomier count.
fn cheapest_under(part: Part, at: Int, row: [Choice], next: Int?) -> Choice {
  proved require is_rising(row)
  claim is_cheapest(row, next, result)

  var best: Choice? = none
  for choice in row {
    if next is some(limit) and choice.count > limit { break }
    step = if next is some(larger) { step_cost(part, at, choice.count, larger) } else { Cost {} }
    cost = choice.cost.plus(step)
    if best is some(so_far) and so_far.cost < cost { continue }
    best = Choice { count: choice.count, cost }
  }

  best else panic("a window has a choice that's no larger than the next size's")
}

fn size_cost(fabric: Fabric, size: GarmentSize, count: Int) -> Cost {
  is_changed = count != size.stitches
  Cost {
    outside_bands: fit.miss(fabric, size, count).abs(),
    new_edges: if is_changed and not has_usual_edge(fabric, count) { 1 } else { 0 },
    changed_counts: if is_changed { 1 } else { 0 },
    off_center: (2 * fit.finished(count) - jumps.twice_middle(fabric, size)).abs(),
  }
}

fn step_cost(part: Part, at: Int, from_count: Int, to_count: Int) -> Cost {
  smaller = part.sizes[at]
  larger = part.sizes[at + 1]
  jump = jumps.jump(part.fabric, smaller, from_count, larger, to_count)
  gap = coverage.bodies_served(part.fabric, larger, to_count).low
    - coverage.bodies_served(part.fabric, smaller, from_count).high
  Cost { uneven_jumps: if jump.is_uneven { 1 } else { 0 }, between_sizes: max(gap, 0) }
}
