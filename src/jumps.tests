import ./fixtures { sized }
import ./pattern { Body }

const tenths = Fabric { gauge: 10, repeat: 1, edge: 0 }

// Judges a jump of this many tenths of an inch, from a 30 inch body to another.
fn is_uneven(to_body: Body, stitches: Int) -> Bool {
  jump(tenths, sized(30, 2, 4), 330, sized(to_body, 2, 4), 330 + stitches).is_uneven
}

test "a large jump may be off by a third" {
  expect [19, 20, 30, 40, 41].filter(stitches => is_uneven(33, stitches)) == [19, 41]
}

test "a small jump may be off by half an inch" {
  expect [0, 1, 6, 11, 12].filter(stitches => is_uneven(30.6, stitches)) == [0, 12]
}

test "a measurement that shrinks is uneven, even if its band falls too" {
  expect is_uneven(30, -1)
  expect is_uneven(29, -10)
}

test "a change of ease is part of the intended jump" {
  expect jump(tenths, sized(30, 4, 6), 350, sized(34, 2, 4), 370)
    == Jump { actual: 20_000_000, intended: 20_000_000, is_uneven: false }
}
