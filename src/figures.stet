// Draws the columns of numbers beside a panel's dots: one block for the counts as written, and one
// for the proposed counts.
import ./fit { Length }
import ./review { Graded, Review }
import ./svg { Canvas }
import ./wording

const body_width = 76.0
const block_width = 330.0
pub const width = body_width + 2.0 * block_width

// Places within a block.
const count_end = 40.0
const inches_end = 94.0
const verdict_start = 108.0
const jump_end = 244.0
const bars_start = 252.0
const bars_width = 58.0

// All of a part's jump bars share a scale, from `least_jump` to `most_jump`.
pub type Figures { review: read Review, left: F64, least_jump: Length, most_jump: Length }

pub fn Figures.new(review: Review, left: F64) -> Figures {
  var least_jump = 0, most_jump = 1
  for graded in review.written.sizes + review.proposed.sizes {
    jump = graded.jump else continue
    least_jump = min(least_jump, min(jump.actual, jump.intended))
    most_jump = max(most_jump, max(jump.actual, jump.intended))
  }

  Figures { review, left, least_jump, most_jump }
}

pub fn Figures.written_left(self) -> F64 { @left + body_width }

fn Figures.proposed_left(self) -> F64 { @written_left() + block_width }

pub fn Figures.draw_headings(self, edit canvas: Canvas, y: F64) {
  canvas.text("small quiet end", @written_left() - 22.0, y, "Body")
  canvas.text("strong", @written_left() + 16.0, y - 22.0, "As written")
  canvas.text("strong changed", @proposed_left() + 16.0, y - 22.0, "Proposed")
  for x in [@written_left(), @proposed_left()] {
    canvas.text("small quiet end", x + count_end, y, "Sts")
    canvas.text("small quiet end", x + inches_end, y, "Inches")
    canvas.text("small quiet", x + verdict_start, y, "Fit")
    canvas.text("small quiet end", x + jump_end, y, "Jump")
  }
}

pub fn Figures.draw_tallies(self, edit canvas: Canvas, y: F64) {
  fabric = @review.part.fabric
  canvas.text("small strong", @written_left() + 16.0, y, wording.tally(fabric, @review.written))
  canvas.text(
    "small strong changed",
    @proposed_left() + 16.0,
    y,
    wording.tally(fabric, @review.proposed),
  )
}

pub fn Figures.draw_row(self, edit canvas: Canvas, at: Int, y: F64) {
  fabric = @review.part.fabric
  body = wording.inches(fabric, fit.length_of(fabric, @review.part.sizes[at].body))
  canvas.text("quiet end", @written_left() - 22.0, y, body)

  written = @review.written.sizes[at]
  proposed = @review.proposed.sizes[at]
  written_class = if written.is_in_pattern { "end" } else { "strong bad end" }
  proposed_class = if proposed.count == written.count { "end" } else { "strong changed end" }
  @draw_block(edit canvas, written, written_class, @written_left(), y)
  @draw_block(edit canvas, proposed, proposed_class, @proposed_left(), y)
}

fn Figures.draw_block(self, edit canvas: Canvas, graded: Graded, count_class: Str, x: F64, y: F64) {
  fabric = @review.part.fabric
  canvas.text(count_class, x + count_end, y, "{graded.count}")
  canvas.text("end", x + inches_end, y, wording.inches(fabric, fit.finished(graded.count)))
  verdict_class = if graded.miss == 0 { "quiet" } else { "strong bad" }
  canvas.text(verdict_class, x + verdict_start, y, wording.verdict(fabric, graded))

  jump = graded.jump else return
  jump_class = if jump.is_uneven { "strong warning end" } else { "end" }
  canvas.text(jump_class, x + jump_end, y, wording.signed_inches(fabric, jump.actual))
  bar_class = if jump.is_uneven { "uneven" } else { "even" }
  canvas.bar(bar_class, x + @bar_x(0), x + @bar_x(jump.actual), y, 10.0)
  intended_x = x + @bar_x(jump.intended)
  canvas.line("intended", (intended_x, y - 8.0), (intended_x, y + 8.0))
}

fn Figures.bar_x(self, jump: Length) -> F64 {
  bars_start + bars_width * F64(jump - @least_jump) / F64(@most_jump - @least_jump)
}
