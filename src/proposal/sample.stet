// Whether the sample keeps its count. Keeping it only narrows the windows, so that can't break the
// rules that they keep.
part of proposal

// Leaves the sample only its written count, and the larger sizes none below that. If it can't be
// kept, the windows stay as they are.
fn around_sample(part: Part, windows: [Window]) -> List<Window> {
  proved require are_windows_of(part, windows)
  claim are_search_windows_of(part, result)

  sample = part.sample else return windows
  if not can_keep(part, windows, sample) { return windows }

  kept = Int(part.sizes[sample].stitches)
  List.filled_by(windows.size, at => {
    window = windows[at]
    Window {
      least: if at >= sample { max(window.least, kept) } else { window.least },
      most: if at == sample { kept } else { window.most },
    }
  })
}

// The smaller sizes need no test, since their windows start no higher than the sample's.
fn can_keep(part: Part, windows: [Window], sample: Int) -> Bool {
  proved require are_windows_of(part, windows) and part.sample == sample
  claim result == must_keep_sample(part) by { windows_decide_sample(part, windows, sample) }

  count = Int(part.sizes[sample].stitches)
  fit.is_in_pattern(part.fabric, count)
    and windows[sample].least <= count
    and windows[sample..].all(window => count <= window.most)
    and not would_edge_worsen_fit(part, sample)
}

pub type NotKept = breaks_repeat | fits_worse | out_of_order

// The first reason that applies to a sample whose count `propose` has changed.
pub fn why_not_kept(part: Part, sample: Int) -> NotKept {
  proved require part.sample == sample
  spec size = part.sizes[sample]
  claim (result == :breaks_repeat) == not is_whole_repeats(part.fabric, size.stitches)
  claim (result == :out_of_order)
    == (is_sample_a_candidate(part) and not is_sample_barred_by_its_edge(part))

  // What the designer is told is true.
  claim if result == :fits_worse { fit.has_nearer(part.fabric, size, size.stitches) }
  claim if result == :out_of_order
      and propose(part) returns proposed
      and not has_sample(part, proposed) {
    every counts: List<Int> { not (keeps_rules(part, counts) and has_sample(part, counts)) }
  }

  knitted = part.sizes[sample]
  if not fit.is_in_pattern(part.fabric, knitted.stitches) { return :breaks_repeat }
  candidates = own_window(part.fabric, knitted)
  is_candidate = candidates.least <= knitted.stitches <= candidates.most
  if not is_candidate or would_edge_worsen_fit(part, sample) { :fits_worse } else { :out_of_order }
}

// Without its other edge, this count would break the repeat and the size would get a nearer one.
// So if it were kept, allowing that edge would have left the size farther from its band.
fn would_edge_worsen_fit(part: Part, sample: Int) -> Bool {
  proved require part.sample == sample
  claim if is_whole_repeats(part.fabric, part.sizes[sample].stitches) {
    result == is_sample_barred_by_its_edge(part)
  }

  knitted = part.sizes[sample]
  not fit.has_usual_edge(part.fabric, knitted.stitches)
    and fit.can_be_nearer(part.fabric, knitted, knitted.stitches)
    and part.sizes.map(size => size.body + size.least_ease).is_sorted()
    and part.sizes.map(size => size.body + size.most_ease).is_sorted()
}
