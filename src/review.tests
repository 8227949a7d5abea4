import ./fixtures { cables, sized }

test "both the written and the proposed counts are graded" {
  sizes = [sized(32, 2, 6, 178), sized(36, 2, 6, 186), sized(40, 2, 6, 220)]
  review = Review(Part { kind: :chest, fabric: cables, sizes: copy sizes[..] })

  expect review.written.sizes.map(size => size.count) == [178, 186, 220]
  expect review.written.sizes.map(size => size.miss) == [0, -4 * fit.one_stitch, 0]
  expect review.written.sizes.map(size => size.is_in_pattern) == [true, true, false]
  expect (review.written.misses(), review.written.uneven_jumps()) == (1, 2)
  expect review.written.gaps.size == 1

  expect review.proposed.sizes.map(size => size.count) == [178, 194, 210]
  expect (review.proposed.misses(), review.proposed.uneven_jumps()) == (0, 0)
  expect review.proposed.gaps.is_empty()
}
