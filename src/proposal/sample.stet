// Whether the sample keeps its count, and why not. Keeping it only narrows the windows, so that
// can't break the rules that they keep.
part of proposal

pub type NotKept = breaks_repeat | fits_worse | out_of_order

// Returns the first reason that applies, or none if the sample is kept or the part has no sample.
fn why_not_kept(part: Part, windows: [Window]) -> NotKept? {
  proved require are_windows_of(part, windows)
  claim (result is none) == (part.sample is none or must_keep_sample(part))
  claim if result is some(reason) { reason.describes(part) }

  sample = part.sample else return none
  proof windows_decide_sample(part, windows, sample)
  knitted = part.sizes[sample]
  count = Int(knitted.stitches)
  if not fit.is_in_pattern(part.fabric, count) { return :breaks_repeat }
  if would_edge_worsen_fit(part, sample) { return :fits_worse }

  // The smaller sizes need no test, since their windows start no higher than the sample's.
  has_room =
    windows[sample].least <= count and windows[sample..].all(window => count <= window.most)
  if has_room { return none }

  candidates = own_window(part.fabric, knitted)
  if candidates.least <= count <= candidates.most { :out_of_order } else { :fits_worse }
}

// Without its other edge, this count would break the repeat and the size would get a nearer one.
// So if it were kept, allowing that edge would have left the size farther from its band.
fn would_edge_worsen_fit(part: Part, sample: Int) -> Bool {
  proved require part.sample == sample
  claim if is_whole_repeats(part.fabric, part.sizes[sample].stitches) {
    result == is_sample_barred_by_its_edge(part)
  }

  knitted = part.sizes[sample]
  not fit.has_usual_edge(part.fabric, knitted.stitches)
    and fit.can_be_nearer(part.fabric, knitted, knitted.stitches)
    and part.sizes.map(size => size.body + size.least_ease).is_sorted()
    and part.sizes.map(size => size.body + size.most_ease).is_sorted()
}

// Leaves a sample that's kept only its written count, and the larger sizes none below that.
fn around_sample(part: Part, windows: [Window]) -> List<Window> {
  proved require are_windows_of(part, windows) and (part.sample is none or must_keep_sample(part))
  claim are_search_windows_of(part, result)

  sample = part.sample else return windows
  kept = Int(part.sizes[sample].stitches)
  List.filled_by(windows.size, at => {
    window = windows[at]
    Window {
      least: if at >= sample { max(window.least, kept) } else { window.least },
      most: if at == sample { kept } else { window.most },
    }
  })
}
