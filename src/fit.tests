import ./samples { cables, sized }

test "both ends of a band fit, and a stitch beyond them doesn't" {
  size = sized(36, 2, 4)
  expect miss(cables, size, 189) == -one_stitch
  expect miss(cables, size, 190) == 0
  expect miss(cables, size, 200) == 0
  expect miss(cables, size, 201) == one_stitch
}

test "a count exactly on the band fits, even where floats would round it off" {
  fabric = Fabric { gauge: 4.4, repeat: 1, edge: 0 }
  expect miss(fabric, sized(22.4, 0.1, 0.1), 99) == 0
  expect nearest_if_none_fits(fabric, sized(22.4, 0.1, 0.1)) is none
}

test "a band between two counts has the nearest on either side" {
  expect nearest_if_none_fits(cables, sized(36, 1.5, 2.5)) == Nearest { below: 186, above: 194 }
  expect nearest_if_none_fits(cables, sized(36, 1.5, 2.8)) is none
  expect nearest_if_none_fits(cables, sized(36, 1.2, 2.5)) is none
}

test "a band below one repeat has no count on its tight side" {
  expect nearest_if_none_fits(cables, sized(1, 0, 0.5)) == Nearest { below: none, above: 10 }
  expect nearest_if_none_fits(cables, sized(1, -3, -2)) == Nearest { below: none, above: 10 }
}

test "a count is in pattern if it's at least one whole repeat plus the edge" {
  expect [1, 2, 3, 8, 9, 10, 11, 16, 18].filter(count => is_in_pattern(cables, count)) == [10, 18]
}

test "stitches are rounded up or down to a count of at least one repeat" {
  expect [-5, 0, 10, 11, 18].map(stitches => round_up(cables, stitches)) == [10, 10, 10, 18, 18]
  expect [10, 17, 18].filter_map(stitches => round_down(cables, stitches)) == [10, 10, 18]
  expect round_down(cables, each(-5, 2, 9)) is none
}
