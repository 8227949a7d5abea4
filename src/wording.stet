// The numbers and phrases that the chart and the text report share.
import ./fit { Length, Nearest, Span }
import ./pattern { Fabric, Part }
import ./proposal { NotKept }
import ./review { Graded, Grading, Review }

type Hundredths = Decimal(2)

pub fn inches(fabric: Fabric, length: Length) -> Text {
  Hundredths.units(length).div(10 * fabric.gauge.units, :half_up).text()
}

// The size of a miss or a gap, which is never given as zero.
fn amount(fabric: Fabric, length: Length) -> Text {
  rounded = inches(fabric, length)
  if rounded == "0.00" { "<0.01" } else { rounded }
}

pub fn signed_inches(fabric: Fabric, length: Length) -> Text {
  (if length < 0 { "-" } else { "+" }) + inches(fabric, length.abs())
}

pub fn span(fabric: Fabric, range: Span) -> Text {
  low = inches(fabric, range.low)
  high = inches(fabric, range.high)
  if low == high { low } else { "{low}–{high}" }
}

pub fn verdict(fabric: Fabric, graded: Graded) -> Text {
  claim (result == "fits") == (graded.miss == 0)
  claim result.ends_with(" tight") == (graded.miss < 0)
  claim result.ends_with(" loose") == (graded.miss > 0)

  if graded.miss == 0 { return "fits" }
  "{amount(fabric, graded.miss.abs())} {if graded.miss < 0 { "tight" } else { "loose" }}"
}

// Says how the part is knitted, and its desired ease.
pub fn setup(part: Part) -> Text {
  fabric = part.fabric
  edge: Text = if fabric.edge == 0 { "" } else { " + {fabric.edge}" }
  first = part.sizes[0]
  is_one_ease = part.sizes.all(
    size => size.least_ease == first.least_ease and size.most_ease == first.most_ease
  )
  least = first.least_ease.text().without_trailing_zeros()
  most = first.most_ease.text().without_trailing_zeros()
  ease: Text = if not is_one_ease {
    "ease varies by size"
  } else if least == most {
    "{least} in of ease"
  } else {
    "{least} to {most} in of ease"
  }

  gauge = fabric.gauge.text().without_trailing_zeros()
  spacing: Text = if fabric.other_edges.is_empty() {
    ", so steps of {inches(fabric, fit.finished(fabric.repeat))} in"
  } else {
    " (or + {fabric.other_edges.map(other => "{other}").join(", ")})"
  }

  "{gauge} sts per inch; multiple of {fabric.repeat}{edge}{spacing}; {ease}"
}

pub fn tally(fabric: Fabric, grading: Grading) -> Text {
  fitting = grading.sizes.size - grading.misses()
  jumps = grading.uneven_jumps().with_noun("uneven jump", "uneven jumps")
  width = grading.gaps.sum(gap => gap.high - gap.low)
  gaps: Text = if grading.gaps.is_empty() {
    "no gaps"
  } else {
    "{grading.gaps.size.with_noun("gap", "gaps")} ({amount(fabric, width)} in)"
  }

  "{fitting} of {grading.sizes.size} fit, {jumps}, {gaps}"
}

// A number for each size as a pattern prints them, such as "170 (186, 202)".
fn size_list(numbers: [Int]) -> Text {
  words = numbers.map(number => "{number}")
  if words.size == 1 { words[0] } else { "{words[0]} ({words[1..].join(", ")})" }
}

pub fn count_line(grading: Grading) -> Text { size_list(grading.sizes.map(size => size.count)) }

pub fn repeat_line(review: Review) -> Text {
  size_list(review.makeups.map(makeup => makeup.repeats))
}

pub fn edge_line(review: Review) -> Text {
  size_list(review.makeups.map(makeup => Int(makeup.edge)))
}

pub fn gap_line(fabric: Fabric, grading: Grading) -> Text {
  if grading.gaps.is_empty() { return "none" }
  grading.gaps.map(gap => span(fabric, gap)).join(", ")
}

const kept_as_sample = "Kept as the sample."
const left_roomy = "Left roomy, so as not to shrink."
const left_tight = "Left tight, so as not to outgrow the next size."

// What the numbers in a size's row don't say by themselves.
pub fn notes(review: Review, at: Int) -> List<Text> {
  require 0 <= at < review.part.sizes.size
  claim result.any(line => line.starts_with("No count fits")) == (review.nearest[at] is not none)
  spec stitches = review.part.sizes[at].stitches
  spec is_broken = not fit.is_whole_repeats(review.part.fabric, stitches)
  claim result.has("{stitches} breaks the repeat.") == (is_broken and review.part.sample != at)
  claim result.has("Sample not kept: {stitches} breaks the repeat.")
    == (is_broken and review.part.sample == at)

  // Rule 9 of NOTES.md.
  spec offered = review.proposed.sizes[at]
  spec is_kept = review.part.sample == at and offered.count == stitches
  claim result.has(kept_as_sample) == is_kept

  spec is_changed_sample = review.part.sample == at and offered.count != stitches
  claim result.any(line => line.starts_with("Sample not kept")) == is_changed_sample
  claim if is_changed_sample {
    review.not_kept is some(reason) and result.has(not_kept(reason, stitches))
  }

  // Whenever some count is nearer the band than the proposed one, the row says why it wasn't used.
  spec could_be_nearer = fit.has_nearer(review.part.fabric, review.part.sizes[at], offered.count)
  claim result.has(left_roomy) == (could_be_nearer and not is_kept and offered.miss > 0)
  claim result.has(left_tight) == (could_be_nearer and not is_kept and offered.miss < 0)

  // The last note gives the proposed count's edge, exactly when that isn't the usual one.
  spec its_edge = review.makeups[at].edge
  claim (result.last() == "{offered.count} has an edge of {its_edge}.")
    == (its_edge != review.part.fabric.edge)

  fabric = review.part.fabric
  written = review.written.sizes[at]
  proposed = review.proposed.sizes[at]
  is_sample = review.part.sample == at
  is_changed = proposed.count != written.count

  var lines = List<Text>()
  if review.nearest[at] is some(counts) { lines.push(no_fit(fabric, counts)) }
  if is_sample and review.not_kept is some(reason) { lines.push(not_kept(reason, written.count)) }

  if is_sample and not is_changed {
    lines.push(kept_as_sample)
  } else if fit.can_be_nearer(fabric, review.part.sizes[at], proposed.count) {
    lines.push(if proposed.miss > 0 { left_roomy } else { left_tight })
  }

  if is_changed and not is_sample {
    if not written.is_in_pattern {
      lines.push("{written.count} breaks the repeat.")
    } else if written.miss == 0 and proposed.miss == 0 {
      lines.push("{written.count} fits, but {proposed.count} suits the other sizes better.")
    }
  }

  edge = review.makeups[at].edge
  if edge != fabric.edge { lines.push("{proposed.count} has an edge of {edge}.") }
  lines
}

fn not_kept(reason: NotKept, count: Int) -> Text {
  match reason {
    :breaks_repeat => "Sample not kept: {count} breaks the repeat."
    :fits_worse => "Sample not kept: another count fits better than {count}."
    :out_of_order => "Sample not kept: {count} would put the sizes out of order."
  }
}

fn no_fit(fabric: Fabric, nearest: Nearest) -> Text {
  above = measured(fabric, nearest.above)
  below = nearest.below else return "No count fits: nearest {above}, none smaller."
  "No count fits: nearest {measured(fabric, below)} and {above}."
}

fn measured(fabric: Fabric, count: Int) -> Text {
  "{count} ({inches(fabric, fit.finished(count))})"
}
