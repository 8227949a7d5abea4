import ./fixtures { cables, lace, plain, sized }
import ./pattern { Sizes }

fn reviewed(fabric: Fabric, sizes: Sizes, sample: Int? = none) -> Review {
  Review(Part { kind: :arm, fabric, sizes, sample })
}

test "lengths are rounded to hundredths of an inch" {
  fabric = Fabric { ..plain, gauge: 6 }
  expect inches(fabric, fit.finished(100)) == "16.67"
  expect signed_inches(fabric, fit.finished(-2)) == "-0.33"
  expect signed_inches(fabric, 0) == "+0.00"
}

test "a miss too small to print is still a miss" {
  review = reviewed(plain, [sized(10.001, 0, 1, 10), sized(10, 0, 1, 11), sized(10, 0, 1, 12)])
  expect review.written.sizes.map(size => verdict(plain, size))
    == ["<0.01 tight", "fits", "1.00 loose"]
}

test "a gap too narrow to print is still a gap" {
  // Sixteen stitches to three inches, as nearly as a gauge can be written.
  fabric = Fabric { gauge: 5.333, repeat: 16, edge: 0 }
  review = reviewed(fabric, [sized(30, 2, 5, 176), sized(33, 2, 5, 192)])
  expect tally(fabric, review.written) == "2 of 2 fit, 0 uneven jumps, 1 gap (<0.01 in)"
}

// Up to two hundredths of an inch.
type Thousandths = Int where 1 <= it <= 20

test "no miss or gap is given as zero, however small" (fabric: Fabric, thousandths: Thousandths) {
  length = thousandths * fabric.gauge.units
  amount: Text = if thousandths < 5 { "<0.01" } else { "0.0{(thousandths + 5) / 10}" }
  graded = Graded { count: 1, miss: length, is_in_pattern: true, jump: none }
  expect verdict(fabric, graded) == "{amount} loose"
  expect verdict(fabric, Graded { ..graded, miss: -length }) == "{amount} tight"
  expect tally(fabric, Grading { sizes: [graded], gaps: [Span { low: 0, high: length }] })
    == "0 of 1 fit, 0 uneven jumps, 1 gap ({amount} in)"
}

test "a size that no count fits says so, with the nearest counts" {
  review = reviewed(cables, [sized(1, 0, 0, 10), sized(36, 1.5, 2.5, 190)])
  expect notes(review, 0) == ["No count fits: nearest 10 (2.00), none smaller."]
  expect notes(review, 1)
    == ["No count fits: nearest 186 (37.20) and 194 (38.80).", "190 breaks the repeat."]
}

test "a size that's held up by a smaller one says so" {
  review = reviewed(plain, [sized(40, 0, 0, 40), sized(30, 0, 0, 30), sized(30.5, 0, 0, 30)])
  expect notes(review, 0).is_empty()
  expect notes(review, 1) == ["Left roomy, so as not to shrink."]
  expect notes(review, 2)
    == ["No count fits: nearest 30 (30.00) and 31 (31.00).", "Left roomy, so as not to shrink."]
}

test "a size that gets the farther of its two nearest counts says why" {
  held_down = reviewed(plain, [sized(10.9, 0, 0, 11), sized(10, 0, 0.5, 10)])
  expect count_line(held_down.proposed) == "10 (10)"
  expect notes(held_down, 0) == [
    "No count fits: nearest 10 (10.00) and 11 (11.00).",
    "Left tight, so as not to outgrow the next size.",
  ]

  held_up = reviewed(plain, [sized(11, 0, 0, 11), sized(10.1, 0, 0, 10)])
  expect count_line(held_up.proposed) == "11 (11)"
  expect notes(held_up, 1)
    == ["No count fits: nearest 10 (10.00) and 11 (11.00).", "Left roomy, so as not to shrink."]
}

test "a good count that's changed says why" {
  review = reviewed(plain, [sized(30, 2, 6, 34), sized(34, 2, 6, 36), sized(38, 2, 6, 42)])
  expect notes(review, 1) == ["36 fits, but 38 suits the other sizes better."]
  expect tally(plain, review.written) == "3 of 3 fit, 2 uneven jumps, 1 gap (2.00 in)"
  expect gap_line(plain, review.written) == "34.00–36.00"
  expect count_line(review.proposed) == "34 (38, 42)"
}

test "round numbers keep their zeros" {
  review = reviewed(Fabric { ..cables, gauge: 10 }, [sized(30, 0, 10, 354)])
  expect setup(review.part)
    == "10 sts per inch; multiple of 8 + 2, so steps of 0.80 in; 0 to 10 in of ease"
  expect count_line(review.proposed) == "354"
}

test "one ease is given as one number" {
  expect setup(reviewed(plain, [sized(30, 2.5, 2.5), sized(34, 2.5, 2.5)]).part)
    == "1 sts per inch; multiple of 1, so steps of 1.00 in; 2.5 in of ease"
}

test "other edges are listed in place of the size of a step" {
  expect setup(reviewed(lace, [sized(30, 2, 4)]).part)
    == "4 sts per inch; multiple of 20 + 4 (or + 0, 10); 2 to 4 in of ease"
  expect setup(reviewed(Fabric { ..lace, edge: 0, other_edges: [2] }, [sized(30, 2, 4)]).part)
    == "4 sts per inch; multiple of 20 (or + 2); 2 to 4 in of ease"
}

test "a count with another edge says so last, after why a nearer one wasn't used" {
  held_up = reviewed(lace, [sized(12.5, 0, 0, 50), sized(11, 0, 0, 45)])
  expect notes(held_up, 0) == ["50 has an edge of 10."]
  expect notes(held_up, 1)
    == ["Left roomy, so as not to shrink.", "45 breaks the repeat.", "50 has an edge of 10."]
  expect (repeat_line(held_up), edge_line(held_up)) == ("2 (2)", "10 (10)")
}

test "the sample says that it's kept, and a size that it holds back says why" {
  held_up = reviewed(plain, [sized(10.1, 0, 0, 11), sized(10.2, 0, 0, 10)], sample: 0)
  expect notes(held_up, 0)[1..] == ["Kept as the sample."]
  expect notes(held_up, 1)[1..] == ["Left roomy, so as not to shrink."]

  held_down = reviewed(plain, [sized(10.8, 0, 0, 11), sized(10.9, 0, 0, 10)], sample: 1)
  expect notes(held_down, 0)[1..] == ["Left tight, so as not to outgrow the next size."]
  expect notes(held_down, 1)[1..] == ["Kept as the sample."]
}

test "a sample that isn't kept says why" {
  expect notes(reviewed(cables, [sized(36, 1, 5, 201)], sample: 0), 0)
    == ["Sample not kept: 201 breaks the repeat."]
  expect notes(reviewed(plain, [sized(30, 2, 4, 35)], sample: 0), 0)
    == ["Sample not kept: another count fits better than 35."]
  expect notes(reviewed(plain, [sized(30, 2, 4, 34), sized(30, 2, 3, 33)], sample: 0), 0)
    == ["Sample not kept: 34 would put the sizes out of order."]
}

// The second size is the sample. No count fits it, and its nearest are 50 and then 44.
fn reason_after(
  smaller_body: pattern.Body,
  least_ease: pattern.Ease,
  stitches: pattern.Count,
) -> Text {
  fabric = Fabric { ..lace, edge: 10, other_edges: [0, 4] }
  sizes: Sizes = [sized(smaller_body, least_ease, 0), sized(12, 0, 0, stitches)]
  notes(reviewed(fabric, sizes, sample: 1), 1)[1]
}

test reason_after {
  10, 0, 44  => "Sample not kept: another count fits better than 44."
  15, -5, 44 => "Kept as the sample."
  15, 0, 44  => "Sample not kept: 44 would put the sizes out of order."
  15, 0, 41  => "Sample not kept: 41 breaks the repeat."
  15, 0, 40  => "Sample not kept: another count fits better than 40."
  15, 0, 60  => "Kept as the sample."
  15, 0, 64  => "Sample not kept: another count fits better than 64."
}

test "a sample that isn't kept says so before it says that it's left tight" {
  held_down = reviewed(plain, [sized(10.9, 0, 0, 11), sized(10, 0, 0.5, 10)], sample: 0)
  expect notes(held_down, 0) == [
    "No count fits: nearest 10 (10.00) and 11 (11.00).",
    "Sample not kept: 11 would put the sizes out of order.",
    "Left tight, so as not to outgrow the next size.",
  ]
}
