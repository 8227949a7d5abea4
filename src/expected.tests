// Generated parts, and what the table and the chart should say of them. A Review is proved, so
// this starts from one, but shares no code with the modules that put it in words.
import ./fit { Length }
import ./pattern { Fabric, GarmentSize, Inches, Part, PerInch }
import ./review { Graded, Grading, Review }

// A generated size, whose measurements are offsets in thousandths of an inch.
pub data SizeInThousandths { body: u16, least_ease: u16, band_width: u16, stitches: u8 }
pub type DrawnSizes = List<SizeInThousandths> where 1 <= it.size <= 6

pub data DrawnPart {
  gauge: u16,
  repeat: u8,
  edge: u8,
  other_edges: u16?,
  sizes: DrawnSizes,
  sample: u8?,
}

// The part is small enough for a quick search, with counts close enough to fit, miss and shrink.
pub fn DrawnPart.part(self) -> Part {
  repeat = 1 + Int(@repeat) % 12
  edge = Int(@edge) % 5

  // Each bit allows one edge, from 2 below the usual one if the repeat has room for that.
  narrowest = max(edge - min(2, repeat - 1), 0)
  var other_edges = List<pattern.Edge>()
  for at in 0..repeat {
    if @other_edges is some(bits) and ((Int(bits) >> at) & 1) == 1 and narrowest + at != edge {
      other_edges.push(narrowest + at)
    }
  }

  fabric = Fabric { gauge: PerInch.units(2000 + Int(@gauge) % 9000), repeat, edge, other_edges }

  var sizes = List<GarmentSize>()
  for at, size in @sizes {
    body = 10_000 + 2000 * at + Int(size.body) % 12_000
    least = Int(size.least_ease) % 4000 - 1000
    sizes.push(GarmentSize {
      name: "Size{at}",
      body: Inches.units(body),
      least_ease: Inches.units(least),
      most_ease: Inches.units(least + Int(size.band_width) % 3000),
      stitches: (body + least) * fabric.gauge.units / 1_000_000 - 4 + Int(size.stitches) % 16,
    })
  }

  Part { kind: :chest, fabric, sizes, sample: @sample.map(pick => Int(pick) % @sizes.size) }
}

// To the nearest hundredth, with a half going up.
fn rounded(numerator: Int, per_inch: Int) -> Text {
  hundredths = (200 * numerator + per_inch) / (2 * per_inch)
  "{hundredths / 100}.{(hundredths % 100).zero_pad(2)}"
}

pub fn given_text(inches: Inches) -> Text { rounded(inches.units, 1000) }

fn length_text(fabric: Fabric, length: Length) -> Text {
  rounded(length, 1000 * fabric.gauge.units)
}

fn count_text(fabric: Fabric, count: Int) -> Text { rounded(1000 * count, fabric.gauge.units) }

pub fn range_text(low: Str, high: Str) -> Text {
  if low == high { low } else { "{low}–{high}" }
}

pub data Cells { count: Text, inches: Text, jump: Text?, is_uneven: Bool, verdict: Text }

pub fn cells_of(fabric: Fabric, grading: Grading, at: Int) -> Cells {
  graded = grading.sizes[at]
  jump: Text? = if at == 0 {
    none
  } else {
    growth = graded.count - grading.sizes[at - 1].count
    "{if growth < 0 { "-" } else { "+" }}{count_text(fabric, growth.abs())}"
  }

  Cells {
    count: "{graded.count}",
    inches: count_text(fabric, graded.count),
    jump,
    is_uneven: is_uneven(graded),
    verdict: verdict_text(fabric, graded.miss),
  }
}

fn is_uneven(graded: Graded) -> Bool { graded.jump?.is_uneven else false }

fn amount_text(fabric: Fabric, length: Length) -> Text {
  if length < 5 * fabric.gauge.units { "<0.01" } else { length_text(fabric, length) }
}

fn verdict_text(fabric: Fabric, miss: Length) -> Text {
  amount = amount_text(fabric, miss.abs())
  if miss < 0 { "{amount} tight" } else if miss > 0 { "{amount} loose" } else { "fits" }
}

pub fn notes_of(review: Review, at: Int) -> List<Text> {
  fabric = review.part.fabric
  written = review.written.sizes[at]
  proposed = review.proposed.sizes[at]
  var notes = List<Text>()
  if review.nearest[at] is some(nearest) {
    below = nearest.below else panic("a drawn band is above one repeat")
    sides = [below, nearest.above].map(count => "{count} ({count_text(fabric, count)})")
    notes.push("No count fits: nearest {sides.join(" and ")}.")
  }

  // A drawn band is well below 600 stitches.
  counts = (fabric.other_edges + [fabric.edge]).flat_map(
    edge => List.filled_by(600, repeats => (repeats + 1) * fabric.repeat + edge)
  )
  size = review.part.sizes[at]
  is_lost_sample = review.part.sample == at and proposed.count != size.stitches
  if is_lost_sample {
    notes.push("Sample not kept: {reason_text(review.part, size, counts)}.")
  }

  if review.part.sample == at and proposed.count == size.stitches {
    notes.push("Kept as the sample.")
  } else if counts.any(count => fit.miss(fabric, size, count).abs() < proposed.miss.abs()) {
    why = if proposed.miss > 0 {
      "roomy, so as not to shrink"
    } else {
      "tight, so as not to outgrow the next size"
    }

    notes.push("Left {why}.")
  }

  if not is_lost_sample and not written.is_in_pattern {
    notes.push("{written.count} breaks the repeat.")
  }

  both_fit = written.miss == 0 and proposed.miss == 0
  if not is_lost_sample and written.is_in_pattern and both_fit and written.count != proposed.count {
    notes.push("{written.count} fits, but {proposed.count} suits the other sizes better.")
  }

  edge = repeats_and_edge(fabric, proposed.count).1
  if edge != fabric.edge { notes.push("{proposed.count} has an edge of {edge}.") }
  notes
}

// Why this size, the sample, wasn't kept. `counts` are all that keep the pattern.
fn reason_text(part: Part, size: GarmentSize, counts: [Int]) -> Text {
  mine = Int(size.stitches)
  if not counts.has(mine) { return "{mine} breaks the repeat" }

  my_miss = fit.miss(part.fabric, size, mine)
  nearer = counts
    .map(count => fit.miss(part.fabric, size, count))
    .filter(miss => miss.abs() < my_miss.abs())
  is_candidate = nearer.all(miss => miss.sign() == -my_miss.sign())
  is_passed_over = not nearer.is_empty()
    and repeats_and_edge(part.fabric, mine).1 != part.fabric.edge
    and part.sizes.map(each => each.body + each.least_ease).is_sorted()
    and part.sizes.map(each => each.body + each.most_ease).is_sorted()
  if not is_candidate or is_passed_over { return "another count fits better than {mine}" }
  "{mine} would put the sizes out of order"
}

// Takes off one repeat at a time, until an allowed edge is left.
fn repeats_and_edge(fabric: Fabric, count: Int) -> (Int, Int) {
  for repeats in 1..=count {
    left = count - repeats * fabric.repeat
    if left == fabric.edge or fabric.other_edges.any(edge => edge == left) {
      return (repeats, left)
    }
  }

  panic("a proposed count has an allowed edge")
}

pub fn tally_text(fabric: Fabric, grading: Grading) -> Text {
  fitting = grading.sizes.count(graded => graded.miss == 0)
  uneven = grading.sizes.count(graded => is_uneven(graded))
  width = amount_text(fabric, grading.gaps.sum(gap => gap.high - gap.low))
  gaps: Text = match grading.gaps.size {
    0 => "no gaps"
    1 => "1 gap ({width} in)"
    else => "{grading.gaps.size} gaps ({width} in)"
  }

  "{fitting} of {grading.sizes.size} fit, {uneven} uneven jump{if uneven == 1 { "" } else { "s" }}, {gaps}"
}

pub fn gaps_text(fabric: Fabric, grading: Grading) -> Text {
  gaps =
    grading.gaps.map(gap => range_text(length_text(fabric, gap.low), length_text(fabric, gap.high)))
  if gaps.is_empty() { "none" } else { gaps.join(", ") }
}

fn list_text(numbers: [Int]) -> Text {
  words = numbers.map(number => "{number}")
  words[0] + if words.size == 1 { "" } else { " ({words[1..].join(", ")})" }
}

pub fn counts_text(grading: Grading) -> Text {
  list_text(grading.sizes.map(graded => graded.count))
}

// The lists of repeats and of edges.
pub fn makeup_texts(fabric: Fabric, grading: Grading) -> (Text, Text) {
  makeups = grading.sizes.map(graded => repeats_and_edge(fabric, graded.count))
  (list_text(makeups.map(makeup => makeup.0)), list_text(makeups.map(makeup => makeup.1)))
}
