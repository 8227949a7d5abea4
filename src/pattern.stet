// What the designer supplies. The ranges are far wider than any sweater needs, and are there to
// keep the arithmetic exact.

pub type Inches = Decimal(3)
pub type Body = Inches where 0 < it <= 1000
pub type Ease = Inches where -50 <= it <= 50
pub type PerInch = Decimal(3)
pub type Gauge = PerInch where 0 < it <= 100
pub type Count = Int where 1 <= it <= 1_000_000
pub type Repeat = Int where 1 <= it <= 1000
pub type Edge = Int where 0 <= it <= 1000

// Any size may have one of the other edges instead of the usual one. They're listed rising, and no
// two edges are a whole repeat apart or more, so a count can be made in only one way.
pub data Fabric { gauge: Gauge, repeat: Repeat, edge: Edge, other_edges: List<Edge> = [] }
  where (every at in 1..other_edges.size { other_edges[at - 1] < other_edges[at] })
    and every one in other_edges {
      0 < (one - edge).abs() < repeat and every other in other_edges { one - other < repeat }
    }

pub fn Fabric.edges(self) -> List<Edge> { @other_edges + [@edge] }

// One size of one part, such as the medium's chest.
pub data GarmentSize { name: Text, body: Body, least_ease: Ease, most_ease: Ease, stitches: Count }
  where least_ease <= most_ease

// The smallest size comes first.
pub type Sizes = List<GarmentSize> where it.size > 0

pub table PartKind | title: Str {
  chest            | "Chest"
  arm              | "Arm"
  neck             | "Neck"
}

// `sample` is the position of the size that has already been knitted.
pub data Part { kind: PartKind, fabric: Fabric, sizes: Sizes, sample: Int? = none }
  where if sample is some(at) { 0 <= at < sizes.size }

pub data Pattern { title: Text, parts: List<Part> }

pub fn Part.written_counts(self) -> List<Int> { @sizes.map(size => Int(size.stitches)) }
