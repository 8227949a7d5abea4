import ./expected { Cells, DrawnPart, cells_of, given_text }
import ./fixtures

fn row_words(cells: Cells) -> Text {
  jump: Text = if cells.jump is some(jump) {
    " {jump}{if cells.is_uneven { "!" } else { "" }}"
  } else {
    ""
  }

  "{cells.count} {cells.inches}{jump} {cells.verdict}"
}

test "the table says what the review found, on each size's own row" (drawn: DrawnPart) {
  part = drawn.part()
  fabric = part.fabric
  review = Review(part)

  var lines = List<Text>()
  for at, size in part.sizes {
    band = expected.range_text(
      given_text(size.body + size.least_ease),
      given_text(size.body + size.most_ease),
    )
    written = row_words(cells_of(fabric, review.written, at))
    proposed = row_words(cells_of(fabric, review.proposed, at))
    row: List<Text> = [size.name, given_text(size.body), band, written, proposed]
    lines.push((row + expected.notes_of(review, at)).join(" "))
  }

  for (label, grading) in [("Written", review.written), ("Proposed", review.proposed)] {
    lines.push("{label}: {expected.tally_text(fabric, grading)}")
    lines.push("Uncovered bodies: {expected.gaps_text(fabric, grading)}")
  }

  lines.push("Counts: {expected.counts_text(review.proposed)}")
  if not fabric.other_edges.is_empty() {
    (repeats, edges) = expected.makeup_texts(fabric, review.proposed)
    lines += ["Repeats: {repeats}", "Edges: {edges}"]
  }

  // The headings and the spacing are in test/expected/small.txt.
  table_text = write(Pattern { title: "Any", parts: [part] })
  expect table_text.lines()[5..].map(line => line.words().list().join(" ")) == lines
}

test "a title or a name can't send commands to the terminal" {
  size = pattern.GarmentSize { ..fixtures.sized(30, 2, 4), name: "M\u{1B}[2J" }
  part = pattern.Part { kind: :neck, fabric: fixtures.plain, sizes: [size] }
  expect not write(Pattern { title: "Knit\u{1B}[2J", parts: [part] }).contains("\u{1B}")
}
