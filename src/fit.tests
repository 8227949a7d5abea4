import ./fixtures { cables, lace, sized }

test "both ends of a band fit, and a stitch beyond them doesn't" {
  size = sized(36, 2, 4)
  expect miss(cables, size, 189) == -one_stitch
  expect miss(cables, size, 190) == 0
  expect miss(cables, size, 200) == 0
  expect miss(cables, size, 201) == one_stitch
}

test "a count exactly on the band fits, even where floats would round it off" {
  fabric = Fabric { gauge: 4.4, repeat: 1, edge: 0 }
  expect miss(fabric, sized(22.4, 0.1, 0.1), 99) == 0
  expect nearest_if_none_fits(fabric, sized(22.4, 0.1, 0.1)) is none
}

test "a band between two counts has the nearest on either side" {
  expect nearest_if_none_fits(cables, sized(36, 1.5, 2.5)) == Nearest { below: 186, above: 194 }
  expect nearest_if_none_fits(cables, sized(36, 1.5, 2.8)) is none
  expect nearest_if_none_fits(cables, sized(36, 1.2, 2.5)) is none
}

test "a band below one repeat has no count on its tight side" {
  expect nearest_if_none_fits(cables, sized(1, 0, 0.5)) == Nearest { below: none, above: 10 }
  expect nearest_if_none_fits(cables, sized(1, -3, -2)) == Nearest { below: none, above: 10 }
}

test "a count is in pattern if it's at least one whole repeat plus the edge" {
  expect [1, 2, 3, 8, 9, 10, 11, 16, 18].filter(count => is_in_pattern(cables, count)) == [10, 18]
}

test "stitches are rounded up or down to a count of at least one repeat" {
  expect [-5, 0, 10, 11, 18].map(stitches => round_up(cables, stitches)) == [10, 10, 10, 18, 18]
  expect [10, 17, 18].filter_map(stitches => round_down(cables, stitches)) == [10, 10, 18]
  expect round_down(cables, each(-5, 2, 9)) is none
}

test "a count may have any allowed edge, but needs a whole repeat besides" {
  expect List.filled_by(51, count => count).filter(count => is_in_pattern(lace, count))
    == [20, 24, 30, 40, 44, 50]
  expect makeup_of(lace, 50) == Makeup { repeats: 2, edge: 10 }
}

test "an edge as wide as the repeat isn't counted as one more repeat" {
  fabric = Fabric { gauge: 5, repeat: 18, edge: 9, other_edges: [1, 18] }
  expect makeup_of(fabric, 198) == Makeup { repeats: 10, edge: 18 }
  expect makeup_of(fabric, 18) is none
}

test "the nearest counts may have any allowed edge" {
  expect nearest_if_none_fits(lace, sized(7, 0, 0)) == Nearest { below: 24, above: 30 }
  expect nearest_if_none_fits(lace, sized(8, 0, 1)) == Nearest { below: 30, above: 40 }
  expect nearest_if_none_fits(lace, sized(4, 0, 0)) == Nearest { below: none, above: 20 }
  expect nearest_if_none_fits(lace, sized(7, 0, 1)) is none
}
