// Draws one part: a row of dots for each size, on an axis of inches.
import ./coverage
import ./figures { Figures }
import ./fit { Length, Nearest }
import ./review { Grading, Note, Review }
import ./scale { Scale }
import ./svg { Canvas }
import ./wording

// Where the columns begin and end, which is the same in every panel.
pub data Layout { left: F64, plot_left: F64, plot_right: F64, right: F64 }

const row_height = 28.0
const note_height = 17.0
const summary_height = 20.0

// Even a line of digits this long ends before the heading "As written", which stands beside it.
const setup_columns = 105

type Panel { review: read Review, layout: Layout, scale: Scale }

// Returns where the panel ends.
pub fn draw(edit canvas: Canvas, review: Review, layout: Layout, top: F64) -> F64 {
  panel = Panel { review, layout, scale: scale_for(review, layout) }
  canvas.text("heading", layout.left, top + 10.0, review.part.kind.title)
  setup = svg.wrap(wording.setup(review.part), setup_columns)
  for line, words in setup {
    canvas.text("quiet", layout.plot_left, top + 10.0 + note_height * F64(line), words)
  }

  first_row = top + 50.0 + note_height * F64(setup.size - 1)
  notes = List.filled_by(review.part.sizes.size, at => review.notes(at))
  var edges: List<F64> = [first_row]
  for at, row_notes in notes {
    edges.push(edges[at] + row_height + note_height * F64(row_notes.size))
  }

  panel.draw_grid(edit canvas, edges)
  numbers = Figures(review, layout.plot_right)
  numbers.draw_headings(edit canvas, first_row - 11.0)
  for at in 0..review.part.sizes.size {
    y = edges[at] + row_height / 2.0
    panel.draw_row(edit canvas, at, y)
    numbers.draw_row(edit canvas, at, y)
    panel.draw_notes(edit canvas, notes[at], numbers.written_left() + 16.0, y)
  }

  bottom = edges[edges.size - 1]
  panel.draw_coverage(edit canvas, "As written", review.written, bottom + 18.0)
  panel.draw_coverage(edit canvas, "Proposed", review.proposed, bottom + 40.0)
  numbers.draw_tallies(edit canvas, bottom + 18.0)
  panel.draw_summary(edit canvas, bottom + 68.0)
}

fn in_inches(review: Review, length: Length) -> F64 {
  F64(length) / F64(fit.length_of(review.part.fabric, 1))
}

fn Panel.x(self, length: Length) -> F64 { @scale.x(in_inches(@review, length)) }

fn scale_for(review: Review, layout: Layout) -> Scale {
  fabric = review.part.fabric
  var shown = List<Length>()
  for at, size in review.part.sizes {
    band = fit.target_band(fabric, size)
    shown.extend([fit.length_of(fabric, size.body), band.low, band.high])
    shown.push(fit.finished(review.written.sizes[at].count))
    shown.push(fit.finished(review.proposed.sizes[at].count))
    if review.nearest[at] is some(nearest) {
      shown.push(fit.finished(nearest.above))
      if nearest.below is some(below) { shown.push(fit.finished(below)) }
    }
  }

  lowest = shown.min() else panic("a part has a size")
  highest = shown.max() else panic("a part has a size")
  Scale(in_inches(review, lowest), in_inches(review, highest), layout.plot_left, layout.plot_right)
}

// `edges` has the top of each row, and then the bottom of the last.
fn Panel.draw_grid(self, edit canvas: Canvas, edges: [F64]) {
  for at in 1..edges.size - 1 by 2 {
    middle = (edges[at] + edges[at + 1]) / 2.0
    canvas.bar("stripe", @layout.left, @layout.right, middle, edges[at + 1] - edges[at])
  }

  top = edges[0]
  bottom = edges[edges.size - 1]
  for (x, label) in @scale.ticks() {
    canvas.line("grid", (x, top), (x, bottom))
    canvas.text("small quiet middle", x, top - 11.0, label)
  }

  canvas.text("small quiet", @layout.left + 6.0, top - 11.0, "Size")
  for y in [top, bottom] { canvas.line("rule", (@layout.left, y), (@layout.right, y)) }
}

fn Panel.draw_row(self, edit canvas: Canvas, at: Int, y: F64) {
  fabric = @review.part.fabric
  size = @review.part.sizes[at]
  written = @review.written.sizes[at]
  band = fit.target_band(fabric, size)
  body_x = @x(fit.length_of(fabric, size.body))
  written_x = @x(fit.finished(written.count))

  canvas.text(
    if written.miss == 0 { "strong" } else { "strong bad" },
    @layout.left + 6.0,
    y,
    size.name,
  )
  canvas.bar("band", @x(band.low), @x(band.high), y, 20.0)
  if @review.nearest[at] is some(nearest) { @draw_nearest(edit canvas, nearest, y) }
  canvas.line("link", (body_x, y), (written_x, y))
  canvas.dot("body", body_x, y)
  canvas.dot(if written.miss == 0 { "good" } else { "bad" }, written_x, y)
  canvas.diamond("proposed", @x(fit.finished(@review.proposed.sizes[at].count)), y)
}

// Each note has a line of its own, below the row's middle at `y`.
fn Panel.draw_notes(self, edit canvas: Canvas, notes: [Note], x: F64, y: F64) {
  for line, note in notes {
    class = if note is :no_count_fits(_) { "small strong bad" } else { "small quiet" }
    canvas.text(class, x, y + note_height * F64(line + 1), wording.note(@review.part.fabric, note))
  }
}

// The labels go on the line that the row's note has made room for, and point away from each other.
fn Panel.draw_nearest(self, edit canvas: Canvas, nearest: Nearest, y: F64) {
  if nearest.below is some(below) {
    x = @x(fit.finished(below))
    canvas.line("nearest", (x, y - 11.0), (x, y + 24.0))
    canvas.text("small strong bad end", x - 5.0, y + note_height + 1.0, "{below} sts")
  }

  x = @x(fit.finished(nearest.above))
  canvas.line("nearest", (x, y - 11.0), (x, y + 24.0))
  canvas.text("small strong bad", x + 5.0, y + note_height + 1.0, "{nearest.above} sts")
}

// A strip along the axis from the smallest body to the largest, with its gaps marked.
fn Panel.draw_coverage(self, edit canvas: Canvas, label: Str, grading: Grading, y: F64) {
  range = coverage.body_range(@review.part)
  canvas.text("small quiet", @layout.left + 6.0, y, label)
  canvas.bar("covered", @x(range.low), @x(range.high), y, 8.0)
  for gap in grading.gaps { canvas.bar("gap", @x(gap.low), @x(gap.high), y, 16.0) }
}

// Returns where the last line is.
fn Panel.draw_summary(self, edit canvas: Canvas, top: F64) -> F64 {
  fabric = @review.part.fabric
  var entries: List<(Text, Text, Text)> = [
    ("Uncovered bodies, as written", "summary", wording.gap_line(fabric, @review.written)),
    ("Uncovered bodies, proposed", "summary", wording.gap_line(fabric, @review.proposed)),
    ("Proposed counts", "summary strong changed", wording.count_line(@review.proposed)),
  ]
  if not fabric.other_edges.is_empty() {
    entries.push(("Proposed repeats", "summary strong changed", wording.repeat_line(@review)))
    entries.push(("Proposed edges", "summary strong changed", wording.edge_line(@review)))
  }

  var y = top - summary_height
  for (label, class, sentence) in entries {
    canvas.text("quiet", @layout.left + 6.0, y + summary_height, label)
    for line in svg.wrap(sentence, 170) {
      y += summary_height
      canvas.text(class, @layout.left + 190.0, y, line)
    }
  }

  y
}
