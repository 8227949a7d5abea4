// Chooses a corrected count for every size of a part.
//
// Each size gets a window of acceptable numbers of repeats, and the windows alone keep the rules.
// A search then finds the cheapest way up through them. Its costs only decide among acceptable
// counts, so they can be changed freely.
import ./coverage
import ./fit { Length, fits, is_tight, is_whole_repeats, stitches_in }
import ./jumps
import ./pattern { Fabric, GarmentSize, Part }

// Numbers of repeats, with both ends included.
data Window { fewest: Int, most: Int } where 1 <= fewest <= most

// Costs are compared field by field, so each only breaks ties in those above it.
data Cost {
  outside_bands: Length = 0,
  uneven_jumps: Int = 0,
  between_sizes: Length = 0,
  changed_counts: Int = 0,
  off_center: Length = 0,
}

Cost is Ordered

fn Cost.plus(self, other: Cost) -> Cost {
  Cost {
    outside_bands: @outside_bands + other.outside_bands,
    uneven_jumps: @uneven_jumps + other.uneven_jumps,
    between_sizes: @between_sizes + other.between_sizes,
    changed_counts: @changed_counts + other.changed_counts,
    off_center: @off_center + other.off_center,
  }
}

pub fn propose(part: Part) -> List<Int> {
  claim result.size == part.sizes.size
  claim every count in result { is_whole_repeats(part.fabric, count) }
  claim every at in 1..result.size { result[at - 1] <= result[at] }

  // If some count fits a size, the proposed one is never too tight. It fits too, unless every count
  // that does would be too tight for a smaller size.
  claim every at in 0..result.size {
    every repeats: Int {
      count = stitches_in(part.fabric, repeats)
      if repeats >= 1 and fits(part.fabric, part.sizes[at], count) {
        not is_tight(part.fabric, part.sizes[at], result[at])
          and if is_big_enough(part, at, count) { fits(part.fabric, part.sizes[at], result[at]) }
      }
    }
  }

  cheapest_repeats(part, windows_for(part)).map(repeats => fit.count_of(part.fabric, repeats))
}

spec fn is_big_enough(part: Part, before: Int, count: Int) -> Bool {
  every at, size in part.sizes {
    if at < before { not is_tight(part.fabric, size, count) }
  }
}

// The repeats that fit a size, or if none do, the nearest on either side.
fn own_window(fabric: Fabric, size: GarmentSize) -> Window {
  fewest = fit.fewest_repeats(fabric, size)
  most = fit.most_repeats(fabric, size)
  if fewest <= most {
    Window { fewest, most }
  } else {
    Window { fewest: max(most, 1), most: fewest }
  }
}

// Raises each size's own window as far as is needed to start no lower than the one before it.
fn windows_for(part: Part) -> List<Window> {
  claim result.size == part.sizes.size
  claim every at in 1..result.size { result[at - 1].fewest <= result[at].fewest }
  claim every at, window in result { is_raised(part, at, window) }

  var windows = List<Window>(), floor = 1
  for done, size in part.sizes {
    invariant if done > 0 { floor == windows[done - 1].fewest }
    invariant is_needed_floor(part, done, floor)

    own = own_window(part.fabric, size)
    floor = max(floor, own.fewest)
    windows.push(Window { fewest: floor, most: max(floor, own.most) })
  }

  windows
}

// Any fewer repeats than `floor` would be too tight for one of the sizes before this one.
spec fn is_needed_floor(part: Part, before: Int, floor: Int) -> Bool {
  every repeats: Int {
    if 1 <= repeats < floor {
      not is_big_enough(part, before, stitches_in(part.fabric, repeats))
    }
  }
}

spec fn is_raised(part: Part, at: Int, window: Window) -> Bool {
  size = part.sizes.get(at) else return false
  fewest = stitches_in(part.fabric, window.fewest)
  most = stitches_in(part.fabric, window.most)
  every repeats: Int {
    count = stitches_in(part.fabric, repeats)
    if repeats >= 1 and fits(part.fabric, size, count) {
      not is_tight(part.fabric, size, fewest)
        and if is_big_enough(part, at, count) { fits(part.fabric, size, most) }
    }
  }
}

// Picks the largest size's repeats first, and then each smaller size's to suit the one above it.
fn cheapest_repeats(part: Part, windows: [Window]) -> List<Int> {
  proved require windows.size == part.sizes.size
  proved require every at in 1..windows.size { windows[at - 1].fewest <= windows[at].fewest }
  claim result.size == windows.size
  claim every at, window in windows { window.fewest <= result[at] <= window.most }
  claim every at in 1..result.size { result[at - 1] <= result[at] }

  costs = running_costs(part, windows)
  var chosen = List.filled(windows.size, 0)
  for at in reverse 0..windows.size {
    chosen[at] = cheapest_under(part, at, windows[at], costs[at], chosen.get(at + 1)).repeats
  }

  chosen
}

// For each size, and each number of repeats in its window, the least that this size and all the
// smaller ones can cost together.
fn running_costs(part: Part, windows: [Window]) -> List<List<Cost>> {
  var costs = List<List<Cost>>()
  for at, window in windows {
    var row = List<Cost>()
    for repeats in window.fewest..=window.most {
      smaller = if at == 0 {
        Cost {}
      } else {
        cheapest_under(part, at - 1, windows[at - 1], costs[at - 1], repeats).cost
      }

      row.push(smaller.plus(size_cost(part.fabric, part.sizes[at], repeats)))
    }

    costs.push(row)
  }

  costs
}

data Choice { repeats: Int, cost: Cost }

// The best repeats for one size, given those of the next size up if there is one. A tie goes to the
// roomier count.
fn cheapest_under(part: Part, at: Int, window: Window, costs: [Cost], next: Int?) -> Choice {
  require if next is some(limit) { window.fewest <= limit }
  claim window.fewest <= result.repeats <= window.most
  claim if next is some(limit) { result.repeats <= limit }

  most = min(window.most, next else window.most)
  var best: Choice? = none
  for repeats in window.fewest..=most {
    step = if next is some(larger) { step_cost(part, at, repeats, larger) } else { Cost {} }
    cost = costs[repeats - window.fewest].plus(step)
    if best is some(choice) and choice.cost < cost { continue }
    best = Choice { repeats, cost }
  }

  best else panic("a window has a choice that's no larger than the next size's")
}

fn size_cost(fabric: Fabric, size: GarmentSize, repeats: Int) -> Cost {
  count = fit.count_of(fabric, repeats)
  Cost {
    outside_bands: fit.miss(fabric, size, count).abs(),
    changed_counts: if count == size.stitches { 0 } else { 1 },
    off_center: (2 * fit.finished(count) - jumps.twice_middle(fabric, size)).abs(),
  }
}

fn step_cost(part: Part, at: Int, repeats: Int, next_repeats: Int) -> Cost {
  smaller = part.sizes[at]
  larger = part.sizes[at + 1]
  from_count = fit.count_of(part.fabric, repeats)
  to_count = fit.count_of(part.fabric, next_repeats)
  jump = jumps.jump(part.fabric, smaller, from_count, larger, to_count)
  gap = coverage.bodies_served(part.fabric, larger, to_count).low
    - coverage.bodies_served(part.fabric, smaller, from_count).high
  Cost { uneven_jumps: if jump.is_uneven { 1 } else { 0 }, between_sizes: max(gap, 0) }
}
