import ./fixtures { plain, sized }

// Bodies of 30, 34 and 38 inches, each with 2 to 6 inches of ease.
const chest = Part {
  kind: :chest,
  fabric: plain,
  sizes: [sized(30, 2, 6), sized(34, 2, 6), sized(38, 2, 6)],
}

const inch = fit.one_stitch

test "sizes that just touch leave nobody out" { expect uncovered(chest, [34, 38, 42]).is_empty() }

test "a long jump leaves out the bodies between two sizes" {
  expect uncovered(chest, [34, 39, 42]) == [Span { low: 32 * inch + 1, high: 33 * inch - 1 }]
}

test "the smallest and the largest body can be left out" {
  expect uncovered(chest, [37, 38, 39])
    == [Span { low: 30 * inch, high: 31 * inch - 1 }, Span { low: 37 * inch + 1, high: 38 * inch }]
}

test "a body is covered by any size, even one that's out of order" {
  expect uncovered(chest, [42, 34, 38]).is_empty()
}

test "a single size that misses leaves out its one body" {
  part = Part { ..chest, sizes: [sized(30, 2, 6)] }
  expect uncovered(part, [31]) == [Span { low: 30 * inch, high: 30 * inch }]
}

test "the uncovered width is exact, between sizes and at the ends of the range" {
  expect uncovered_width(chest, [34, 38, 42]) == 0
  expect uncovered_width(chest, [34, 39, 42]) == inch
  expect uncovered_width(chest, [37, 38, 39]) == 2 * inch
}

type NearCount = Int where 28 <= it <= 48

test "gaps are in order, and are neither empty nor touching" (counts: [NearCount; 3]) {
  gaps = uncovered(chest, counts.map(count => Int(count)))
  expect gaps.all(gap => gap.low <= gap.high)
  for at in 1..gaps.size { expect gaps[at - 1].high + 1 < gaps[at].low }
}
