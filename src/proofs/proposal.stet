// Why the proposal keeps its claims.
part of proposal

spec fn holds_candidates(fabric: Fabric, size: GarmentSize, window: Window) -> Bool {
  is_whole_repeats(fabric, window.least) and every count: Int {
    if is_whole_repeats(fabric, count) {
      is_below_candidates(fabric, size, count) == (count < window.least)
        and is_above_candidates(fabric, size, count) == (count > window.most)
    }
  }
}

// `floor` is the least count that isn't below the candidates of any size before this one.
spec fn is_floor(part: Part, before: Int, floor: Int) -> Bool {
  is_whole_repeats(part.fabric, floor) and every count: Int {
    if is_whole_repeats(part.fabric, count) {
      is_below_a_smaller_size(part, before, count) == (count < floor)
    }
  }
}

// The window has every count that rule 3 allows this size, and no other.
spec fn is_window_of(part: Part, at: Int, window: Window) -> Bool {
  opaque
  every count: Int {
    if is_whole_repeats(part.fabric, count) {
      is_allowed(part, at, count) == (window.least <= count <= window.most)
    }
  }
}

spec fn are_windows_of(part: Part, windows: [Window]) -> Bool {
  windows.size == part.sizes.size
    and (every at in 1..windows.size { windows[at - 1].least <= windows[at].least })
    and (every window in windows { is_whole_repeats(part.fabric, window.least) })
    and every at, window in windows { is_window_of(part, at, window) }
}

spec fn is_run_through(fabric: Fabric, windows: [Window], counts: [Int]) -> Bool {
  counts.size == windows.size
    and (every count in counts { is_whole_repeats(fabric, count) })
    and (every at in 1..counts.size { counts[at - 1] <= counts[at] })
    and every at, count in counts { windows[at].least <= count <= windows[at].most }
}

// The runs through these windows are just those that could be proposed.
spec fn are_search_windows_of(part: Part, windows: [Window]) -> Bool {
  windows.size == part.sizes.size and every counts: List<Int> {
    is_run_through(part.fabric, windows, counts) == could_be_proposed(part, counts)
  }
}

spec fn has_room_for(fabric: Fabric, windows: [Window], sample: Int, count: Int) -> Bool {
  0 <= sample < windows.size
    and is_whole_repeats(fabric, count)
    and windows[sample].least <= count
    and every at in sample..windows.size { count <= windows[at].most }
}

// If the windows have room for the sample, the least counts around it are a run that has it.
proof fn windows_decide_sample(part: Part, windows: [Window], sample: Int) {
  require are_windows_of(part, windows), part.sample == sample

  spec kept = Int(part.sizes[sample].stitches)
  claim must_keep_sample(part)
    == (has_room_for(part.fabric, windows, sample, kept) and not is_sample_barred_by_its_edge(part))

  if has_room_for(part.fabric, windows, sample, kept) {
    spec run = range_list(0, windows.size)
      .map(at => if at < sample { windows[at].least } else { max(windows[at].least, kept) })
    prove keeps_rules(part, run) and has_sample(part, run)
  }
}

spec fn lists_window(fabric: Fabric, window: Window, counts: [Int]) -> Bool {
  (every at in 0..counts.size {
    every later in at..counts.size { counts[at] <= counts[later] }
  })
    and every count: Int {
      counts.has(count)
        == (is_whole_repeats(fabric, count) and window.least <= count <= window.most)
    }
}

spec fn is_rising(row: [Choice]) -> Bool {
  every at in 0..row.size {
    every later in at..row.size { row[at].count <= row[later].count }
  }
}

// Of the choices in the row whose counts are no more than `next`, none has less distance.
spec fn is_least(row: [Choice], next: Int?, chosen: Choice) -> Bool {
  chosen.count <= (next else chosen.count) and every other in row {
    if other.count <= (next else other.count) {
      chosen.cost.outside_bands <= other.cost.outside_bands
    }
  }
}

// The same, of a choice that has the count and the distance of one in the row.
spec fn is_cheapest(row: [Choice], next: Int?, chosen: Choice) -> Bool {
  is_least(row, next, chosen) and any entry in row {
    entry.count == chosen.count and entry.cost.outside_bands == chosen.cost.outside_bands
  }
}

// An entry is its own size's distance, plus the least entry that it can follow in the row before.
spec fn is_entry(part: Part, rows: [List<Choice>], at: Int, entry: Choice) -> Bool {
  size = part.sizes.get(at) else return false
  own = distance(part.fabric, size, entry.count)
  if at == 0 { return entry.cost.outside_bands == own }
  row = rows.get(at - 1) else return false
  any smaller in row {
    is_least(row, entry.count, smaller)
      and entry.cost.outside_bands == own + smaller.cost.outside_bands
  }
}

// The row has a choice for each count in the window, and no other.
spec fn is_row_of(fabric: Fabric, window: Window, row: [Choice]) -> Bool {
  is_rising(row) and every count: Int {
    (any entry in row { entry.count == count })
      == (is_whole_repeats(fabric, count) and window.least <= count <= window.most)
  }
}

spec fn is_table(part: Part, windows: [Window], rows: [List<Choice>], done: Int) -> Bool {
  rows.size == done and done <= windows.size and every at in 0..done {
    is_row_of(part.fabric, windows[at], rows[at])
      and every entry in rows[at] { is_entry(part, rows, at, entry) }
  }
}

// No run through the windows is nearer the bands than the table says, up to any size.
proof fn table_is_a_bound(
  part: Part,
  windows: [Window],
  rows: [List<Choice>],
  others: [Int],
  at: Int,
) {
  require windows.size == part.sizes.size, 0 <= at < windows.size
  require is_table(part, windows, rows, windows.size), is_run_through(part.fabric, windows, others)
  claim any entry in rows[at] {
    entry.count == others[at] and entry.cost.outside_bands <= total_distance(part, others, at + 1)
  }

  decreases at

  if at > 0 { table_is_a_bound(part, windows, rows, others, at - 1) }
}

// The chosen run is just as near as the table says, up to any size.
proof fn table_is_met(
  part: Part,
  windows: [Window],
  rows: [List<Choice>],
  chosen: [Choice],
  counts: [Int],
  at: Int,
) {
  require windows.size == chosen.size == counts.size == part.sizes.size, 0 <= at < windows.size
  require is_table(part, windows, rows, windows.size)
  require every index, row in rows {
    is_cheapest(row, chosen.get(index + 1)?.count, chosen[index])
  }

  require every index, count in counts { count == chosen[index].count }
  claim chosen[at].cost.outside_bands == total_distance(part, counts, at + 1)
  decreases at

  if at > 0 { table_is_met(part, windows, rows, chosen, counts, at - 1) }
}

proof fn search_finds_nearest(
  part: Part,
  windows: [Window],
  rows: [List<Choice>],
  chosen: [Choice],
  counts: [Int],
) {
  require windows.size == chosen.size == counts.size == part.sizes.size
  require are_search_windows_of(part, windows)
  require is_table(part, windows, rows, windows.size)
  require every at, row in rows { is_cheapest(row, chosen.get(at + 1)?.count, chosen[at]) }
  require every at, count in counts { count == chosen[at].count }
  claim could_be_proposed(part, counts), is_nearest_run(part, counts)

  prove is_run_through(part.fabric, windows, counts)

  spec last = windows.size - 1
  table_is_met(part, windows, rows, chosen, counts, last)
  prove every others: List<Int> {
    if could_be_proposed(part, others) {
      total_distance(part, counts, counts.size) <= total_distance(part, others, others.size)
    }
  } by {
    table_is_a_bound(part, windows, rows, others, last)
  }
}

proof fn total_follows_one_change(part: Part, counts: [Int], at: Int, count: Int, sizes: Int) {
  require 0 <= at < counts.size, sizes <= counts.size == part.sizes.size

  spec change =
    distance(part.fabric, part.sizes[at], count) - distance(part.fabric, part.sizes[at], counts[at])
  claim total_distance(part, counts.with_item_at(at, count), sizes)
    == total_distance(part, counts, sizes) + if at < sizes { change } else { 0 }

  decreases sizes

  if sizes > 0 { total_follows_one_change(part, counts, at, count, sizes - 1) }
}

// If a nearer count were in order, it or one between the two would keep the rules, and be nearer
// too.
proof fn a_step_is_nearer(part: Part, counts: [Int], at: Int, count: Int) {
  require could_be_proposed(part, counts), 0 <= at < counts.size, not is_kept(part, at)
  require is_whole_repeats(part.fabric, count)
  require (counts.get(at - 1) else count) <= count <= (counts.get(at + 1) else count)

  spec size = part.sizes[at]

  require distance(part.fabric, size, count) < distance(part.fabric, size, counts[at])

  claim not is_nearest_run(part, counts)

  decreases max(count - counts[at], counts[at] - count)

  if is_allowed(part, at, count) {
    total_follows_one_change(part, counts, at, count, counts.size)
  } else {
    prove not is_below_a_smaller_size(part, at, count)
    prove every step: Int {
      if is_whole_repeats(part.fabric, step)
          and min(count, counts[at]) < step < max(count, counts[at])
          and distance(part.fabric, size, step) < distance(part.fabric, size, counts[at]) {
        not is_nearest_run(part, counts)
      }
    } by {
      a_step_is_nearer(part, counts, at, step)
    }
  }
}

proof fn nearest_run_has_nearest_counts(part: Part, counts: [Int], at: Int) {
  require could_be_proposed(part, counts), is_nearest_run(part, counts), 0 <= at < counts.size
  claim is_kept(part, at) or is_as_near_as_order_allows(part, counts, at)

  spec size = part.sizes[at]
  prove every count: Int {
    if is_whole_repeats(part.fabric, count)
        and not is_kept(part, at)
        and (counts.get(at - 1) else count) <= count <= (counts.get(at + 1) else count) {
      distance(part.fabric, size, count) >= distance(part.fabric, size, counts[at])
    }
  } by {
    if distance(part.fabric, size, count) < distance(part.fabric, size, counts[at]) {
      a_step_is_nearer(part, counts, at, count)
    }
  }
}

// Only a neighbor with the same count could keep a size from a nearer one. If the bands never fall,
// that count would be nearer for the neighbor too, and so on to the sample, or to the last size,
// which has none.
proof fn only_the_sample_blocks(part: Part, counts: [Int], at: Int, count: Int) {
  require bands_never_fall(part), could_be_proposed(part, counts), 0 <= at < counts.size
  require every index in 0..counts.size {
    is_kept(part, index) or is_as_near_as_order_allows(part, counts, index)
  }

  claim if is_nearer(part.fabric, part.sizes[at], count, counts[at]) {
    is_blocked_by_sample(part, at, count)
      and part.sample is some(sample)
      and counts[sample] == counts[at]
  }

  decreases if count > counts[at] { counts.size - at } else { at }

  spec neighbor = if count > counts[at] { at + 1 } else { at - 1 }
  if counts.get(neighbor) == counts[at] { only_the_sample_blocks(part, counts, neighbor, count) }
}

proof fn rising_bands_get_nearest_counts(part: Part, counts: [Int]) {
  require bands_never_fall(part), could_be_proposed(part, counts), is_nearest_run(part, counts)
  claim is_nearest_for_each_size(part, counts)

  prove every at in 0..counts.size {
    is_kept(part, at) or is_as_near_as_order_allows(part, counts, at)
  } by {
    nearest_run_has_nearest_counts(part, counts, at)
  }

  prove every at, size in part.sizes {
    every count: Int {
      if is_nearer(part.fabric, size, count, counts[at]) { is_blocked_by_sample(part, at, count) }
    }
  } by {
    only_the_sample_blocks(part, counts, at, count)
  }
}

// A run that's in order and has the sample's count is on the right side of it at every size.
proof fn run_is_never_blocked(part: Part, counts: [Int], sample: Int) {
  require part.sample == sample, has_sample(part, counts)
  require every at in 1..counts.size { counts[at - 1] <= counts[at] }
  claim every at, count in counts { not is_blocked_by_sample(part, at, count) }
}

proof fn bands_rise_between(part: Part, smaller: Int, larger: Int) {
  require bands_never_fall(part), 0 <= smaller <= larger < part.sizes.size
  claim every count: Int {
    (if is_tight(part.fabric, part.sizes[smaller], count) {
      is_tight(part.fabric, part.sizes[larger], count)
    })
      and if is_loose(part.fabric, part.sizes[larger], count) {
        is_loose(part.fabric, part.sizes[smaller], count)
      }
  }

  decreases larger

  if smaller < larger { bands_rise_between(part, smaller, larger - 1) }
}

// If the bands never fall, rule 3 allows a size its candidates and nothing else.
proof fn rising_bands_allow_candidates(part: Part, at: Int, count: Int) {
  require bands_never_fall(part), 0 <= at < part.sizes.size

  spec size = part.sizes[at]
  claim is_allowed(part, at, count)
    == not (is_below_candidates(part.fabric, size, count)
      or is_above_candidates(part.fabric, size, count))

  prove every smaller in 0..at {
    every other: Int {
      if is_below_candidates(part.fabric, part.sizes[smaller], other) {
        is_below_candidates(part.fabric, size, other)
      }
    }
  } by {
    bands_rise_between(part, smaller, at)
  }
}

proof fn kept_sample_is_a_candidate(part: Part, sample: Int) {
  require bands_never_fall(part), must_keep_sample(part), part.sample == sample
  claim is_sample_a_candidate(part) and not is_sample_barred_by_its_edge(part)

  rising_bands_allow_candidates(part, sample, part.sizes[sample].stitches)
}

// A candidate of the sample's isn't above a larger size's candidates, so that size can follow it.
proof fn rising_bands_leave_room(part: Part, windows: [Window]) {
  require are_windows_of(part, windows)
  claim if bands_never_fall(part)
      and is_sample_a_candidate(part)
      and not is_sample_barred_by_its_edge(part) {
    must_keep_sample(part)
  }

  if part.sample is some(sample) and bands_never_fall(part) and is_sample_a_candidate(part) {
    spec kept = Int(part.sizes[sample].stitches)
    prove every at in sample..windows.size { kept <= windows[at].most } by {
      bands_rise_between(part, sample, at)
      rising_bands_allow_candidates(part, at, kept)
      rising_bands_allow_candidates(part, at, windows[at].least)
    }

    windows_decide_sample(part, windows, sample)
  }
}

// A sample that blocks a nearer count has the usual edge, so it's kept with fewer edges too.
proof fn sample_never_blocks_fewer_edges(part: Part, wider: Part, counts: [Int]) {
  require bands_never_fall(wider), wider.sizes == part.sizes, wider.sample == part.sample
  require wider.fabric.gauge == part.fabric.gauge, wider.fabric.repeat == part.fabric.repeat
  require wider.fabric.edge == part.fabric.edge
  require every count: Int {
    if is_whole_repeats(part.fabric, count) { is_whole_repeats(wider.fabric, count) }
  }

  require keeps_rules(part, counts)
  require if is_sample_a_candidate(part) and not is_sample_barred_by_its_edge(part) {
    has_sample(part, counts)
  }

  claim every at, count in counts { not is_blocked_by_sample(wider, at, count) }

  if part.sample is some(sample) and must_keep_sample(wider) {
    spec size = part.sizes[sample]
    if fit.has_nearer(wider.fabric, size, size.stitches) {
      kept_sample_is_a_candidate(wider, sample)
      prove fit.has_edge(part.fabric, size.stitches, part.fabric.edge)
      run_is_never_blocked(wider, counts, sample)
    }
  }
}

// A jump that shrinks is uneven, so the counts are in order, and none is tight for a smaller size.
proof fn nothing_wrong_keeps_rules(part: Part, counts: [Int]) {
  require has_nothing_wrong(part, counts)
  claim keeps_rules(part, counts)
}
