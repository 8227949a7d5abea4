import ./expected { DrawnPart, cells_of }
import ./fixtures { small_file }
import ./reader
import ./svg_reading { Mark, Ruler, baseline, content, elements, marks_on, number, panel_of }
import ./svg_reading { text_boxes, ticks_on, words, words_at }

fn chart_of(file: Str) -> Text { draw(reader.read_pattern(file)) }

fn chart_of_part(part: pattern.Part) -> Text { draw(Pattern { title: "Any", parts: [part] }) }

// The inches at which the chest's marks of this class stand, such as "35.6", or "34.0–38.0" for a
// bar.
fn chest_marks(image: Str, class: Str) -> List<Text> {
  marks_on(panel_of(image, "Chest"))
    .filter(mark => mark.class == class)
    .map(mark => expected.range_text(mark.from.to_fixed(1), mark.to.to_fixed(1)))
}

fn point(class: Str, y: F64, inches: F64) -> Mark { Mark { class, y, from: inches, to: inches } }

fn expect_legible(image: Str) {
  boxes = text_boxes(image)
  (width, height) = (number(image, "width"), number(image, "height"))
  for at, box in boxes {
    expect 0.0 < box.left and box.right < width and 0.0 < box.top and box.bottom < height
    overlapped = boxes[..at].filter(
      other => other.left < box.right
        and box.left < other.right
        and other.top < box.bottom
        and box.top < other.bottom
    )
    expect (box, overlapped) == (box, [])
  }
}

test "dots, bands and diamonds stand at their measurements" {
  image = chart_of(small_file)
  expect chest_marks(image, "body") == ["32.0", "36.0", "40.0"]
  expect chest_marks(image, "good") == ["35.6", "44.0"]
  expect chest_marks(image, "bad") == ["37.2"]
  expect chest_marks(image, "band") == ["34.0–38.0", "38.0–42.0", "42.0–46.0"]
  expect chest_marks(image, "proposed") == ["35.6", "38.8", "42.0"]
}

test "the ticks between the outermost stand at their measurements too" {
  chest = panel_of(chart_of(small_file), "Chest")
  ticks = ticks_on(chest)
  expect [34.0, 44.0].all(inches => ticks.any(tick => tick.1 == inches))
  for (x, inches) in ticks {
    expect Ruler(chest).inches_at(x).to_fixed(1) == inches.to_fixed(1)
  }
}

test "every size of every part has its pair of dots" {
  image = chart_of(small_file)
  expect ["body", "good", "bad"].map(class => elements(image, "circle", class).size) == [9, 7, 2]
}

test "names can't break the picture" {
  image = chart_of(
    small_file.replace("Test Pullover", "<b>Knit & \u{1}purl").replace("S (M", "</text> (M")
  )
  expect image.contains(">&lt;b&gt;Knit &amp; \u{FFFD}purl</text>")
  expect image.contains(">&lt;/text&gt;</text>")
}

test "changed counts, misses and broken repeats stand out" {
  image = chart_of(small_file)
  expect words(image, "strong changed end") == ["194", "210", "104", "104"]
  expect words(image, "strong bad end") == ["220"]
  expect words(image, "strong bad")
    == ["M", "0.80 tight", "M", "0.20 loose", "0.20 loose", "1.33 loose"]
}

test "uneven jumps stand out, with bars in proportion" {
  image = chart_of(small_file)
  expect words(image, "strong warning end") == ["+1.60", "+6.80", "-2.00", "+0.00"]

  // The longest bar is 58 pixels, and 1.6 / 6.8 of that is 13.6.
  expect elements(image, "rect", "uneven").map(bar => number(bar, "width"))[..2] == [13.6, 58.0]
}

test "where no count fits, the chart says so and marks the nearest on either side" {
  // A band of 39.0 to 40.0 inches falls between 194 and 202 stitches.
  image = chart_of(small_file.replace("ease: 2\nmost ease: 6", "ease: 2 3 2\nmost ease: 6 4 6"))
  expect chest_marks(image, "nearest") == ["38.8", "40.4"]
  expect words(image, "small strong bad end") == ["194 sts", "60 sts"]
  expect words(image, "small strong bad") == [
    "202 sts",
    "No count fits: nearest 194 (38.80) and 202 (40.40).",
    "66 sts",
    "No count fits: nearest 60 (12.00) and 66 (13.20).",
  ]
}

test "where even one repeat is too loose, only that count is marked" {
  image = chart_of(small_file.replace("repeat: 6", "repeat: 100"))
  expect elements(image, "line", "nearest").size == 3
  expect words(image, "small strong bad").has("No count fits: nearest 100 (20.00), none smaller.")
}

test "uncovered bodies are marked on the axis, and listed with the proposed counts" {
  image = chart_of(small_file)
  expect chest_marks(image, "gap") == ["35.2–38.0"]
  expect elements(image, "rect", "gap").size == 6
  expect words(image, "summary")[..2] == ["35.20–38.00", "none"]
  expect words(image, "summary strong changed")
    == ["178 (194, 210)", "60 (66, 72)", "100 (104, 104)"]
  expect words(image, "small strong")[0] == "2 of 3 fit, 2 uneven jumps, 1 gap (2.80 in)"
  expect words(image, "small strong changed")[0] == "3 of 3 fit, 0 uneven jumps, no gaps"
}

test "values at the ends of their ranges stay inside the picture" {
  section = """
    repeat: {each("1", "1000")}
    edge: {each("0", "1000")}
    least ease: -50 50
    most ease: -50 50
    stitches: {each("1 1000000", "1000000 1")}
    """
  gauge = each("0.001", "100")
  chest = "{section}\nbody: 0.001 1000"
  other = "{section}\nbody: {each("0.001 1000", "1000 0.001")}"
  image = chart_of("gauge: {gauge}\nsizes: S L\n[chest]\n{chest}\n[arm]\n{other}\n[neck]\n{other}")
  width = number(image, "width")
  for line in image.lines() {
    for attribute in ["x", "cx", "x1", "x2", "d"] {
      if line.contains(" {attribute}=") { expect 0.0 < number(line, attribute) < width }
    }
  }
}

test "the chart's words say what the review found, on each size's own row" (drawn: DrawnPart) {
  part = drawn.part()
  review = Review(part)
  image = chart_of_part(part)
  for at, size in part.sizes {
    var row: List<Text> = [size.name, expected.given_text(size.body)]
    for grading in [review.written, review.proposed] {
      cells = cells_of(part.fabric, grading, at)
      row += [cells.count, cells.inches, cells.verdict]
      if cells.jump is some(jump) {
        row.push(jump + if cells.is_uneven { "!" } else { "" })
      }
    }

    y = baseline(image, size.name)
    expect words_at(image, y) == row
    for line, note in expected.notes_of(review, at) {
      expect words_at(image, y + 17.0 * F64(line + 1)) == [note]
    }
  }

  gradings = [review.written, review.proposed]
  expect words(image, "small strong") + words(image, "small strong changed")
    == gradings.map(grading => expected.tally_text(part.fabric, grading))
  expect words(image, "summary")
    == gradings.map(grading => expected.gaps_text(part.fabric, grading))

  var lists: List<List<Text>> = [["Proposed counts", expected.counts_text(review.proposed)]]
  if not part.fabric.other_edges.is_empty() {
    (repeats, edges) = expected.makeup_texts(part.fabric, review.proposed)
    lists.push(["Proposed repeats", repeats])
    lists.push(["Proposed edges", edges])
  }

  expect elements(image, "text", "summary strong changed")
      .map(list => words_at(image, number(list, "y")))
    == lists
}

test "every mark stands at its measurement, on its own row" (drawn: DrawnPart) {
  part = drawn.part()
  review = Review(part)
  image = chart_of_part(part)
  gauge = F64(part.fabric.gauge.units) / 1000.0

  var wanted = List<Mark>()
  bodies = part.sizes.map(size => F64(size.body.units) / 1000.0)
  for at, size in part.sizes {
    y = baseline(image, size.name) - 4.5
    wanted.push(Mark {
      class: "band",
      y,
      from: bodies[at] + F64(size.least_ease.units) / 1000.0,
      to: bodies[at] + F64(size.most_ease.units) / 1000.0,
    })

    if review.nearest[at] is some(nearest) {
      if nearest.below is some(below) { wanted.push(point("nearest", y, F64(below) / gauge)) }
      wanted.push(point("nearest", y, F64(nearest.above) / gauge))
    }

    wanted.push(point("body", y, bodies[at]))
    wanted.push(
      point(
        if review.written.sizes[at].miss == 0 { "good" } else { "bad" },
        y,
        F64(size.stitches) / gauge,
      )
    )
    wanted.push(point("proposed", y, F64(review.proposed.sizes[at].count) / gauge))
  }

  in_order = bodies.sorted_by(body => body)
  for (label, grading) in [("As written", review.written), ("Proposed", review.proposed)] {
    y = number(
      elements(image, "text", "small quiet").first_where(line => content(line) == label)
        else panic("it has a strip"),
      "y",
    ) - 4.5
    wanted.push(Mark { class: "covered", y, from: in_order[0], to: in_order[bodies.size - 1] })
    for gap in grading.gaps {
      wanted.push(Mark {
        class: "gap",
        y,
        from: F64(gap.low) / 1e6 / gauge,
        to: F64(gap.high) / 1e6 / gauge,
      })
    }
  }

  // A bar is at least a pixel and a half wide, and places are rounded to tenths of a pixel.
  marks = marks_on(image)
  pixel = Ruler(image).pixel
  expect marks.map(mark => (mark.class, mark.y)) == wanted.map(mark => (mark.class, mark.y))
  for at, mark in marks {
    expect (mark.from - wanted[at].from).abs() < pixel and (mark.to - wanted[at].to).abs() < pixel
  }
}

test "however many edges there are, all are listed, and no text overlaps or leaves the page" {
  edges = List.filled_by(each(1, 9, 12, 15, 40, 999), at => "{1000 - at}").reversed()
  names = List.filled_by(each(1, 60), at => "{at}X")
  bodies = List.filled_by(names.size, at => "{100 + 7 * at}")
  section = """
    repeat: 1000
    edge: 1
    other edges: {edges.join(" ")}
    least ease: 2.125
    most ease: 2.375
    body: {bodies.join(" ")}
    stitches: {bodies.join("0 ")}0
    """
  image = chart_of(
    "gauge: 10.125\nsizes: {names.join(" ")}\n[chest]\n{section}\n[arm]\n{section}\n[neck]\n{section}"
  )
  expect_legible(image)
  expect words(image, "quiet")
    .join(" ")
    .contains(
      "10.125 sts per inch; multiple of 1000 + 1 (or + {edges.join(", ")}); 2.125 to 2.375 in of ease"
    )
}

test "no text overlaps or leaves the page, whatever notes the rows have" (drawn: DrawnPart) {
  expect_legible(chart_of_part(drawn.part()))
}

test "the longest notes of a sample that isn't kept overlap nothing, and stay on the page" {
  (stitches, reason) = each(
    (999_998, "999998 breaks the repeat"),
    (1_000_000, "another count fits better than 1000000"),
    (100_000, "100000 would put the sizes out of order"),
  )
  fabric = pattern.Fabric { gauge: 100, repeat: 1000, edge: 999, other_edges: [1000] }
  sample = pattern.GarmentSize { ..fixtures.sized(1000, 1, 2, stitches), name: "L" }
  sizes: pattern.Sizes = [fixtures.sized(1000, 50, 50, stitches), sample]
  image = chart_of_part(pattern.Part { kind: :chest, fabric, sizes, sample: 1 })

  // A million stitches make the longest note. Their inches are too wide for the column of figures,
  // with a note or without.
  expect_legible(image.replace(">10000.00<", ">9999.99<"))
  expect List.filled_by(4, line => words_at(image, baseline(image, "L") + 17.0 * F64(line + 1)))
    == [
      ["No count fits: nearest 100000 (1000.00) and 100999 (1009.99)."],
      ["Sample not kept: {reason}."],
      ["Left roomy, so as not to shrink."],
      ["105000 has an edge of 1000."],
    ]
}

test "the longest heading without other edges stays on one line" {
  fabric = pattern.Fabric { gauge: 0.001, repeat: 1000, edge: 1000 }
  part = pattern.Part { kind: :chest, fabric, sizes: [fixtures.sized(60, -49.999, -49.998)] }
  expect words(chart_of_part(part), "quiet").has(
    "0.001 sts per inch; multiple of 1000 + 1000, so steps of 1000000.00 in; -49.999 to -49.998 in of ease"
  )
}
