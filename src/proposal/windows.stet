// The counts that each size may be offered. Any run through these windows that's in order keeps
// rules 1 to 3 of NOTES.md, and no other run does.
part of proposal

// The counts of whole repeats from `least` to `most`, with both ends included.
data Window { least: Int, most: Int } where least <= most

// Raises each size's own window as far as is needed to start no lower than the one before it.
fn windows_for(part: Part) -> List<Window> {
  claim are_windows_of(part, result)

  var windows = List<Window>(), floor = fit.round_up(part.fabric, 0)
  for done, size in part.sizes {
    invariant if done > 0 { floor == windows[done - 1].least }

    // The floor is the highest of the smaller sizes' least candidates.
    invariant is_floor(part, done, floor)

    own = own_window(part.fabric, size)
    floor = max(floor, own.least)
    windows.push(Window { least: floor, most: max(floor, own.most) })
  }

  windows
}

// A size's candidates.
fn own_window(fabric: Fabric, size: GarmentSize) -> Window {
  claim holds_candidates(fabric, size, result)

  least = fit.least_not_tight(fabric, size)
  most = fit.most_not_loose(fabric, size) else least
  Window { least: min(least, most), most: max(least, most) }
}

// The counts in a window, smallest first.
fn counts_in(fabric: Fabric, window: Window) -> List<Int> {
  claim lists_window(fabric, window, result)

  var counts = List<Int>(), count = fit.round_up(fabric, window.least)
  while count <= window.most {
    counts.push(count)
    count = fit.round_up(fabric, count + 1)
  }

  counts
}

// Whether the counts are in order, and each is one that its window has.
fn is_in_windows(part: Part, windows: [Window], counts: [Int]) -> Bool {
  proved require are_windows_of(part, windows) and counts.size == windows.size
  claim result == keeps_rules(part, counts)

  for at, count in counts {
    if not fit.is_in_pattern(part.fabric, count) { return false }
    if not windows[at].least <= count <= windows[at].most { return false }
    if at > 0 and count < counts[at - 1] { return false }
  }

  true
}
