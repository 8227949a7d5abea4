// Why the proposal keeps its claims.
part of proposal

spec fn holds_candidates(fabric: Fabric, size: GarmentSize, window: Window) -> Bool {
  every repeats: Int {
    count = stitches_in(fabric, repeats)
    if repeats >= 1 {
      is_below_candidates(fabric, size, count) == (repeats < window.fewest)
        and is_above_candidates(fabric, size, count) == (repeats > window.most)
    }
  }
}

// `floor` is the fewest repeats that aren't below the candidates of any size before this one.
spec fn is_floor(part: Part, before: Int, floor: Int) -> Bool {
  floor >= 1 and every repeats: Int {
    if repeats >= 1 {
      is_below_a_smaller_size(part, before, stitches_in(part.fabric, repeats)) == (repeats < floor)
    }
  }
}

// The window has every count that rule 3 allows this size, and no other.
spec fn is_window_of(part: Part, at: Int, window: Window) -> Bool {
  opaque
  every repeats: Int {
    if repeats >= 1 {
      is_allowed(part, at, stitches_in(part.fabric, repeats))
        == (window.fewest <= repeats <= window.most)
    }
  }
}

proof fn raising_is_right(part: Part, at: Int, floor: Int, own: Window) {
  require 0 <= at < part.sizes.size
  require is_floor(part, at, floor), holds_candidates(part.fabric, part.sizes[at], own)

  spec raised = max(floor, own.fewest)
  claim is_floor(part, at + 1, raised)
  claim every window: Window {
    if window.fewest == raised and window.most == max(raised, own.most) {
      is_window_of(part, at, window)
    }
  }

  prove every repeats: Int {
    if repeats >= 1 {
      is_allowed(part, at, stitches_in(part.fabric, repeats))
        == (raised <= repeats <= max(raised, own.most))
    }
  } by {
    prove stitches_in(part.fabric, repeats) - part.fabric.repeat
      == stitches_in(part.fabric, repeats - 1)
  }
}

proof fn windows_keep_rules(part: Part, windows: [Window], chosen: [Int], counts: [Int]) {
  require windows.size == chosen.size == counts.size == part.sizes.size
  require every at, window in windows { is_window_of(part, at, window) }
  require every at, window in windows { window.fewest <= chosen[at] <= window.most }
  require every at in 1..chosen.size { chosen[at - 1] <= chosen[at] }
  require every at, count in counts { count == stitches_in(part.fabric, chosen[at]) }
  claim keeps_rules(part, counts)
}

proof fn allowed_fits_if_it_can(part: Part, at: Int, count: Int) {
  require is_allowed(part, at, count), is_whole_repeats(part.fabric, count)
  claim fits_if_it_can(part, at, count)
}
