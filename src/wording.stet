// The numbers and phrases that the chart and the text report share.
part proofs/wording

import ./fit { Length, Nearest, Span }
import ./pattern { Fabric, Part }
import ./proposal { NotKept }
import ./review { Graded, Grading, Note, Review }

type Hundredths = Decimal(2)

pub fn inches(fabric: Fabric, length: Length) -> Text {
  Hundredths.units(length).div(10 * fabric.gauge.units, :half_up).text()
}

// The size of a miss or a gap, which is never given as zero.
fn amount(fabric: Fabric, length: Length) -> Text {
  rounded = inches(fabric, length)
  if rounded == "0.00" { "<0.01" } else { rounded }
}

pub fn signed_inches(fabric: Fabric, length: Length) -> Text {
  (if length < 0 { "-" } else { "+" }) + inches(fabric, length.abs())
}

pub fn span(fabric: Fabric, range: Span) -> Text {
  low = inches(fabric, range.low)
  high = inches(fabric, range.high)
  if low == high { low } else { "{low}–{high}" }
}

pub fn verdict(fabric: Fabric, graded: Graded) -> Text {
  claim (result == "fits") == (graded.miss == 0)
  claim result.ends_with(" tight") == (graded.miss < 0)
  claim result.ends_with(" loose") == (graded.miss > 0)

  if graded.miss == 0 { return "fits" }
  "{amount(fabric, graded.miss.abs())} {if graded.miss < 0 { "tight" } else { "loose" }}"
}

// Says how the part is knitted, and its desired ease.
pub fn setup(part: Part) -> Text {
  fabric = part.fabric
  edge: Text = if fabric.edge == 0 { "" } else { " + {fabric.edge}" }
  first = part.sizes[0]
  is_one_ease = part.sizes.all(
    size => size.least_ease == first.least_ease and size.most_ease == first.most_ease
  )
  least = first.least_ease.text().without_trailing_zeros()
  most = first.most_ease.text().without_trailing_zeros()
  ease: Text = if not is_one_ease {
    "ease varies by size"
  } else if least == most {
    "{least} in of ease"
  } else {
    "{least} to {most} in of ease"
  }

  gauge = fabric.gauge.text().without_trailing_zeros()
  spacing: Text = if fabric.other_edges.is_empty() {
    ", so steps of {inches(fabric, fit.finished(fabric.repeat))} in"
  } else {
    " (or + {fabric.other_edges.map(other => "{other}").join(", ")})"
  }

  "{gauge} sts per inch; multiple of {fabric.repeat}{edge}{spacing}; {ease}"
}

pub fn tally(fabric: Fabric, grading: Grading) -> Text {
  fitting = grading.sizes.size - grading.misses()
  jumps = grading.uneven_jumps().with_noun("uneven jump", "uneven jumps")
  width = grading.gaps.sum(gap => gap.high - gap.low)
  gaps: Text = if grading.gaps.is_empty() {
    "no gaps"
  } else {
    "{grading.gaps.size.with_noun("gap", "gaps")} ({amount(fabric, width)} in)"
  }

  "{fitting} of {grading.sizes.size} fit, {jumps}, {gaps}"
}

// A number for each size as a pattern prints them, such as "170 (186, 202)".
fn size_list(numbers: [Int]) -> Text {
  words = numbers.map(number => "{number}")
  if words.size == 1 { words[0] } else { "{words[0]} ({words[1..].join(", ")})" }
}

pub fn count_line(grading: Grading) -> Text { size_list(grading.sizes.map(size => size.count)) }

pub fn repeat_line(review: Review) -> Text {
  size_list(review.makeups.map(makeup => makeup.repeats))
}

pub fn edge_line(review: Review) -> Text {
  size_list(review.makeups.map(makeup => Int(makeup.edge)))
}

pub fn gap_line(fabric: Fabric, grading: Grading) -> Text {
  if grading.gaps.is_empty() { return "none" }
  grading.gaps.map(gap => span(fabric, gap)).join(", ")
}

const kept_as_sample = "Kept as the sample."
const left_roomy = "Left roomy, so as not to shrink."
const left_tight = "Left tight, so as not to outgrow the next size."

// The words for each of a row's notes.
pub fn notes(review: Review, at: Int) -> List<Text> {
  require 0 <= at < review.part.sizes.size
  claim result.any(line => line.starts_with("No count fits")) == (review.nearest[at] is not none)
  spec stitches = review.part.sizes[at].stitches
  spec is_broken = not fit.is_whole_repeats(review.part.fabric, stitches)
  claim result.has("{stitches} breaks the repeat.") == (is_broken and review.part.sample != at)
  claim result.has("Sample not kept: {stitches} breaks the repeat.")
    == (is_broken and review.part.sample == at)

  // Rule 9 of NOTES.md.
  spec offered = review.proposed.sizes[at]
  spec is_kept = review.part.sample == at and offered.count == stitches
  claim result.has(kept_as_sample) == is_kept

  spec is_changed_sample = review.part.sample == at and offered.count != stitches
  claim result.any(line => line.starts_with("Sample not kept")) == is_changed_sample
  claim if is_changed_sample {
    review.not_kept is some(reason) and result.has(not_kept(reason, stitches))
  }

  // Whenever some count is nearer the band than the proposed one, the row says why it wasn't used.
  spec could_be_nearer = fit.has_nearer(review.part.fabric, review.part.sizes[at], offered.count)
  claim result.has(left_roomy) == (could_be_nearer and not is_kept and offered.miss > 0)
  claim result.has(left_tight) == (could_be_nearer and not is_kept and offered.miss < 0)

  // The last note gives the proposed count's edge, exactly when that isn't the usual one.
  spec its_edge = review.makeups[at].edge
  claim (result.last() == "{offered.count} has an edge of {its_edge}.")
    == (its_edge != review.part.fabric.edge)

  found = review.notes(at)
  proof notes_follow_findings(review, at, found)
  found.map(each => note(review.part.fabric, each))
}

// The claims, which those of `notes` rest on, say that no note's words can be taken for another's.
pub fn note(fabric: Fabric, found: Note) -> Text {
  claim result.starts_with("No count fits") == (found is :no_count_fits(_))
  claim result.starts_with("Sample not kept") == (found is :sample_not_kept(_, _))
  claim (result == kept_as_sample) == (found is :sample_kept)
  claim (result == left_roomy) == (found is :left_roomy)
  claim (result == left_tight) == (found is :left_tight)
  claim if found is :breaks_repeat(count) { result == "{count} breaks the repeat." }
  claim if found is :sample_not_kept(count, reason) { result == not_kept(reason, count) }
  claim if found is :other_edge(count, edge) { result == "{count} has an edge of {edge}." }
  claim every count: pattern.Count {
    if result == "{count} breaks the repeat." { found is :breaks_repeat(_) }
  }

  claim every count: pattern.Count {
    if result == "Sample not kept: {count} breaks the repeat." {
      found is :sample_not_kept(_, :breaks_repeat)
    }
  }

  claim every count: Int, edge: pattern.Edge {
    if result == "{count} has an edge of {edge}." { found is :other_edge(_, _) }
  }

  match found {
    :no_count_fits(nearest) => no_fit(fabric, nearest)
    :sample_kept => kept_as_sample
    :sample_not_kept(written, reason) => not_kept(reason, written)
    :left_roomy => left_roomy
    :left_tight => left_tight
    :breaks_repeat(written) => "{written} breaks the repeat."
    :changed_though_it_fits(written, proposed) =>
      "{written} fits, but {proposed} suits the other sizes better."
    :other_edge(proposed, edge) => "{proposed} has an edge of {edge}."
  }
}

fn not_kept(reason: NotKept, count: Int) -> Text {
  match reason {
    :breaks_repeat => "Sample not kept: {count} breaks the repeat."
    :fits_worse => "Sample not kept: another count fits better than {count}."
    :out_of_order => "Sample not kept: {count} would put the sizes out of order."
  }
}

fn no_fit(fabric: Fabric, nearest: Nearest) -> Text {
  above = measured(fabric, nearest.above)
  below = nearest.below else return "No count fits: nearest {above}, none smaller."
  "No count fits: nearest {measured(fabric, below)} and {above}."
}

fn measured(fabric: Fabric, count: Int) -> Text {
  "{count} ({inches(fabric, fit.finished(count))})"
}
