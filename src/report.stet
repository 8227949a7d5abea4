// The findings as plain text.
import printf
import unicode
import ./fit
import ./pattern { Pattern }
import ./review { Graded, Review }
import ./wording

// A saved table is recognized by this second line, so after a change --out would refuse older ones.
pub const legend = "Measurements are in inches, and ! marks an uneven jump."

pub fn write(sweater: Pattern) -> Text {
  var out = "{printf.replace_control_chars(sweater.title)}\n"
  out.add("{legend}\n")
  for part in sweater.parts { out.add("\n{part_report(Review(part))}") }
  out
}

fn part_report(review: Review) -> Text {
  part = review.part
  fabric = part.fabric
  var rows: List<List<Text>> = [
    [
      "Size", "Body", "Target", "Written", "Inches", "Jump", "Fit", "Proposed", "Inches", "Jump",
      "Fit",
    ],
  ]
  for at, size in part.sizes {
    var row: List<Text> = [
      size.name,
      wording.inches(fabric, fit.length_of(fabric, size.body)),
      wording.span(fabric, fit.target_band(fabric, size)),
    ]
    row += cells(fabric, review.written.sizes[at])
    row += cells(fabric, review.proposed.sizes[at])
    notes = wording.notes(review, at)
    if not notes.is_empty() { row.push(notes.join(" ")) }
    rows.push(row)
  }

  columns = unicode.format_table(rows, [
    :left,
    :right,
    :right,
    :right,
    :right,
    :left,
    :left,
    :right,
    :right,
  ])
  makeup_lines: Text = if fabric.other_edges.is_empty() {
    ""
  } else {
    "  Repeats: {wording.repeat_line(review)}\n  Edges: {wording.edge_line(review)}\n"
  }

  """
    {part.kind.title}: {wording.setup(part)}
    {columns}Written: {wording.tally(fabric, review.written)}
      Uncovered bodies: {wording.gap_line(fabric, review.written)}
    Proposed: {wording.tally(fabric, review.proposed)}
      Uncovered bodies: {wording.gap_line(fabric, review.proposed)}
      Counts: {wording.count_line(review.proposed)}
    {makeup_lines}
    """
}

fn cells(fabric: pattern.Fabric, graded: Graded) -> List<Text> {
  jump = graded.jump.map(
    step => wording.signed_inches(fabric, step.actual) + if step.is_uneven { "!" } else { "" }
  )
  [
    "{graded.count}",
    wording.inches(fabric, fit.finished(graded.count)),
    jump else "",
    wording.verdict(fabric, graded),
  ]
}
