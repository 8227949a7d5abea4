// Short ways to write a pattern in a test.
import ./pattern { Body, Count, Ease, Fabric, GarmentSize }

// Five stitches to the inch, in counts of 10, 18, 26 and so on.
pub const cables = Fabric { gauge: 5, repeat: 8, edge: 2 }

// Four stitches to the inch, in counts of 20, 24, 30, then 40, 44, 50 and so on.
pub const lace = Fabric { gauge: 4, repeat: 20, edge: 4, other_edges: [0, 10] }

// One stitch to the inch, so that a count is also a measurement.
pub const plain = Fabric { gauge: 1, repeat: 1, edge: 0 }

pub fn sized(body: Body, least_ease: Ease, most_ease: Ease, stitches: Count = 1) -> GarmentSize {
  GarmentSize { name: "M", body, least_ease, most_ease, stitches }
}

// Three sizes, with every kind of line that a file can have except `other edges` and `sample`.
pub const small_file: Str = embed "../test/patterns/small.txt"
