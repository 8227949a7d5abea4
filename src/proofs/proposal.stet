// Why the proposal keeps its claims.
part of proposal

spec fn holds_candidates(fabric: Fabric, size: GarmentSize, window: Window) -> Bool {
  every repeats: Int {
    count = stitches_in(fabric, repeats)
    if repeats >= 1 {
      is_below_candidates(fabric, size, count) == (repeats < window.fewest)
        and is_above_candidates(fabric, size, count) == (repeats > window.most)
    }
  }
}

// `floor` is the fewest repeats that aren't below the candidates of any size before this one.
spec fn is_floor(part: Part, before: Int, floor: Int) -> Bool {
  floor >= 1 and every repeats: Int {
    if repeats >= 1 {
      is_below_a_smaller_size(part, before, stitches_in(part.fabric, repeats)) == (repeats < floor)
    }
  }
}

// The window has every count that rule 3 allows this size, and no other.
spec fn is_window_of(part: Part, at: Int, window: Window) -> Bool {
  opaque
  every repeats: Int {
    if repeats >= 1 {
      is_allowed(part, at, stitches_in(part.fabric, repeats))
        == (window.fewest <= repeats <= window.most)
    }
  }
}

spec fn are_windows_of(part: Part, windows: [Window]) -> Bool {
  windows.size == part.sizes.size
    and (every at in 1..windows.size { windows[at - 1].fewest <= windows[at].fewest })
    and every at, window in windows { is_window_of(part, at, window) }
}

proof fn raising_is_right(part: Part, at: Int, floor: Int, own: Window) {
  require 0 <= at < part.sizes.size
  require is_floor(part, at, floor), holds_candidates(part.fabric, part.sizes[at], own)

  spec raised = max(floor, own.fewest)
  claim is_floor(part, at + 1, raised)
  claim every window: Window {
    if window.fewest == raised and window.most == max(raised, own.most) {
      is_window_of(part, at, window)
    }
  }
}

// The distance that a row of the search's table has for this many repeats.
spec fn outside(window: Window, row: [Cost], repeats: Int) -> Int {
  cost = row.get(repeats - window.fewest) else return 0
  cost.outside_bands
}

// Of the repeats in the window that are no more than `next`, `chosen` has the least distance.
spec fn is_least(window: Window, row: [Cost], next: Int?, chosen: Int) -> Bool {
  window.fewest <= chosen <= window.most
    and chosen <= (next else chosen)
    and every other in window.fewest..window.most + 1 {
      if other <= (next else other) { outside(window, row, chosen) <= outside(window, row, other) }
    }
}

// An entry is its own size's distance, plus the least entry that it can follow in the row before.
spec fn is_entry(
  part: Part,
  windows: [Window],
  costs: [List<Cost>],
  at: Int,
  repeats: Int,
  entry: Int,
) -> Bool {
  size = part.sizes.get(at) else return false
  own = distance(part.fabric, size, stitches_in(part.fabric, repeats))
  if at == 0 { return entry == own }
  window = windows.get(at - 1) else return false
  row = costs.get(at - 1) else return false
  any smaller: Int {
    is_least(window, row, repeats, smaller) and entry == own + outside(window, row, smaller)
  }
}

spec fn is_table(part: Part, windows: [Window], costs: [List<Cost>], rows: Int) -> Bool {
  costs.size == rows and rows <= windows.size and every at in 0..rows {
    every repeats in windows[at].fewest..windows[at].most + 1 {
      is_entry(part, windows, costs, at, repeats, outside(windows[at], costs[at], repeats))
    }
  }
}

spec fn repeats_in(fabric: Fabric, count: Int) -> Int { (count - fabric.edge) / fabric.repeat }

// No run that keeps the rules is nearer the bands than the table says, up to any size.
proof fn table_is_a_bound(
  part: Part,
  windows: [Window],
  costs: [List<Cost>],
  others: [Int],
  at: Int,
) {
  require windows.size == part.sizes.size, 0 <= at < windows.size
  require every index, window in windows { is_window_of(part, index, window) }
  require is_table(part, windows, costs, windows.size), keeps_rules(part, others)

  spec repeats = repeats_in(part.fabric, others[at])
  claim windows[at].fewest <= repeats <= windows[at].most
  claim outside(windows[at], costs[at], repeats) <= total_distance(part, others, at + 1)

  decreases at

  prove repeats >= 1 and others[at] == stitches_in(part.fabric, repeats)
  if at > 0 { table_is_a_bound(part, windows, costs, others, at - 1) }
}

// The chosen run is just as near as the table says, up to any size.
proof fn table_is_met(
  part: Part,
  windows: [Window],
  costs: [List<Cost>],
  chosen: [Int],
  counts: [Int],
  at: Int,
) {
  require windows.size == chosen.size == counts.size == part.sizes.size, 0 <= at < windows.size
  require is_table(part, windows, costs, windows.size)
  require every index, window in windows {
    is_least(window, costs[index], chosen.get(index + 1), chosen[index])
  }

  require every index, count in counts { count == stitches_in(part.fabric, chosen[index]) }
  claim outside(windows[at], costs[at], chosen[at]) == total_distance(part, counts, at + 1)
  decreases at

  if at > 0 { table_is_met(part, windows, costs, chosen, counts, at - 1) }
}

proof fn search_finds_nearest(
  part: Part,
  windows: [Window],
  costs: [List<Cost>],
  chosen: [Int],
  counts: [Int],
) {
  require windows.size == chosen.size == counts.size == part.sizes.size
  require every at, window in windows { is_window_of(part, at, window) }
  require is_table(part, windows, costs, windows.size)
  require every at, window in windows {
    is_least(window, costs[at], chosen.get(at + 1), chosen[at])
  }

  require every at, count in counts { count == stitches_in(part.fabric, chosen[at]) }
  claim is_nearest_run(part, counts)

  spec last = windows.size - 1
  table_is_met(part, windows, costs, chosen, counts, last)
  prove every others: List<Int> {
    if keeps_rules(part, others) {
      total_distance(part, counts, counts.size) <= total_distance(part, others, others.size)
    }
  } by {
    table_is_a_bound(part, windows, costs, others, last)
  }
}

proof fn total_follows_one_change(part: Part, counts: [Int], at: Int, count: Int, sizes: Int) {
  require 0 <= at < counts.size, sizes <= counts.size == part.sizes.size

  spec change =
    distance(part.fabric, part.sizes[at], count) - distance(part.fabric, part.sizes[at], counts[at])
  claim total_distance(part, counts.with_item_at(at, count), sizes)
    == total_distance(part, counts, sizes) + if at < sizes { change } else { 0 }

  decreases sizes

  if sizes > 0 { total_follows_one_change(part, counts, at, count, sizes - 1) }
}

proof fn one_repeat_apart(fabric: Fabric, fewer: Int, more: Int) {
  require is_whole_repeats(fabric, fewer), is_whole_repeats(fabric, more), fewer < more
  claim fewer + fabric.repeat <= more
  claim is_whole_repeats(fabric, fewer + fabric.repeat)
    and is_whole_repeats(fabric, more - fabric.repeat)
}

// If a nearer count were in order, one repeat toward it would keep the rules, and be nearer too.
proof fn a_step_is_nearer(part: Part, counts: [Int], at: Int, count: Int) {
  require keeps_rules(part, counts), 0 <= at < counts.size, is_whole_repeats(part.fabric, count)
  require (counts.get(at - 1) else count) <= count <= (counts.get(at + 1) else count)

  spec size = part.sizes[at]

  require distance(part.fabric, size, count) < distance(part.fabric, size, counts[at])

  spec step = counts[at] + if count < counts[at] { -part.fabric.repeat } else { part.fabric.repeat }
  claim keeps_rules(part, counts.with_item_at(at, step))
  claim total_distance(part, counts.with_item_at(at, step), counts.size)
    < total_distance(part, counts, counts.size)

  one_repeat_apart(part.fabric, min(count, counts[at]), max(count, counts[at]))
  total_follows_one_change(part, counts, at, step, counts.size)
  prove if at > 0 { is_allowed(part, at - 1, counts[at - 1]) }
  prove not is_below_a_smaller_size(part, at, step)
}

proof fn nearest_run_has_nearest_counts(part: Part, counts: [Int], at: Int) {
  require keeps_rules(part, counts), is_nearest_run(part, counts), 0 <= at < counts.size
  claim is_as_near_as_order_allows(part, counts, at)

  spec size = part.sizes[at]
  prove every count: Int {
    if is_whole_repeats(part.fabric, count)
        and (counts.get(at - 1) else count) <= count <= (counts.get(at + 1) else count) {
      distance(part.fabric, size, count) >= distance(part.fabric, size, counts[at])
    }
  } by {
    if distance(part.fabric, size, count) < distance(part.fabric, size, counts[at]) {
      a_step_is_nearer(part, counts, at, count)
    }
  }
}

proof fn order_carries_down(counts: [Int], at: Int) {
  require 0 <= at < counts.size
  require every index in 1..counts.size { counts[index - 1] <= counts[index] }
  claim every smaller in 0..at { counts[smaller] <= counts[at] }
  decreases at

  if at > 0 { order_carries_down(counts, at - 1) }
}

// A jump that shrinks is uneven, so the counts are in order, and none is tight for a smaller size.
proof fn nothing_wrong_keeps_rules(part: Part, counts: [Int]) {
  require has_nothing_wrong(part, counts)
  claim keeps_rules(part, counts)

  prove every at, count in counts { is_allowed(part, at, count) } by {
    order_carries_down(counts, at)
  }
}
