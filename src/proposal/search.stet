// Finds the cheapest way up through the windows. The costs only decide among acceptable counts. The
// distance outside the bands is proved to come first, and the rest can be changed freely.
part of proposal

// Costs are compared field by field, so each only breaks ties in those above it.
data Cost {
  outside_bands: Length = 0,
  uneven_jumps: Int = 0,
  new_edges: Int = 0,  // Changed counts that have another edge than the usual one.
  between_sizes: Length = 0,
  changed_counts: Int = 0,
  off_center: Length = 0,
}

Cost is Ordered

fn Cost.plus(self, other: Cost) -> Cost {
  Cost {
    outside_bands: @outside_bands + other.outside_bands,
    uneven_jumps: @uneven_jumps + other.uneven_jumps,
    new_edges: @new_edges + other.new_edges,
    between_sizes: @between_sizes + other.between_sizes,
    changed_counts: @changed_counts + other.changed_counts,
    off_center: @off_center + other.off_center,
  }
}

// A count for one size, and the least that this size and all the smaller ones then cost together.
data Choice { count: Int, cost: Cost }

fn search(part: Part, windows: [Window]) -> List<Int> {
  proved require are_search_windows_of(part, windows)
  claim could_be_proposed(part, result)
  claim is_nearest_run(part, result)

  rows = running_costs(part, windows)
  chosen = cheapest_run(part, rows)
  counts = chosen.map(choice => choice.count)
  proof search_finds_nearest(part, windows, rows, chosen, counts)
  counts
}

// A row for each size, with a choice for each count in its window.
fn running_costs(part: Part, windows: [Window]) -> List<List<Choice>> {
  proved require windows.size == part.sizes.size
  claim is_table(part, windows, result, windows.size)

  var rows = List<List<Choice>>()
  for at, window in windows {
    var row = List<Choice>()
    for count in counts_in(part.fabric, window) {
      smaller = if at == 0 {
        Cost {}
      } else {
        cheapest_under(part, at - 1, rows[at - 1], count).cost
      }

      row.push(Choice { count, cost: smaller.plus(size_cost(part.fabric, part.sizes[at], count)) })
    }

    rows.push(row)
  }

  rows
}

// Picks the largest size's count first, and then each smaller size's to suit the one above it.
fn cheapest_run(part: Part, rows: [List<Choice>]) -> List<Choice> {
  proved require rows.size == part.sizes.size
  proved require every row in rows { is_rising(row) }
  claim result.size == rows.size
  claim every at, row in rows { is_cheapest(row, result.get(at + 1)?.count, result[at]) }

  var chosen = List.filled(rows.size, Choice { count: 0, cost: Cost {} })
  for at in reverse 0..rows.size {
    chosen[at] = cheapest_under(part, at, rows[at], chosen.get(at + 1)?.count)
  }

  chosen
}

// The best count for one size, given that of the next size up if there is one. Its cost includes
// the step to that size. A tie goes to the roomier count.
fn cheapest_under(part: Part, at: Int, row: [Choice], next: Int?) -> Choice {
  proved require is_rising(row)
  claim is_cheapest(row, next, result)

  var best: Choice? = none
  for choice in row {
    if next is some(limit) and choice.count > limit { break }
    step = if next is some(larger) { step_cost(part, at, choice.count, larger) } else { Cost {} }
    cost = choice.cost.plus(step)
    if best is some(so_far) and so_far.cost < cost { continue }
    best = Choice { count: choice.count, cost }
  }

  best else panic("a window has a choice that's no larger than the next size's")
}

fn size_cost(fabric: Fabric, size: GarmentSize, count: Int) -> Cost {
  is_changed = count != size.stitches
  Cost {
    outside_bands: fit.miss(fabric, size, count).abs(),
    new_edges: if is_changed and not fit.has_usual_edge(fabric, count) { 1 } else { 0 },
    changed_counts: if is_changed { 1 } else { 0 },
    off_center: (2 * fit.finished(count) - jumps.twice_middle(fabric, size)).abs(),
  }
}

fn step_cost(part: Part, at: Int, from_count: Int, to_count: Int) -> Cost {
  smaller = part.sizes[at]
  larger = part.sizes[at + 1]
  jump = jumps.jump(part.fabric, smaller, from_count, larger, to_count)
  gap = coverage.bodies_served(part.fabric, larger, to_count).low
    - coverage.bodies_served(part.fabric, smaller, from_count).high
  Cost { uneven_jumps: if jump.is_uneven { 1 } else { 0 }, between_sizes: max(gap, 0) }
}
