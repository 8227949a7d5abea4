// Which stitch counts fit a size.
//
// A count divided by a gauge is seldom an exact decimal, so nothing here divides by the gauge. A
// Length is measured in millionths of a stitch instead, in which both counts and inches are whole.
import ./pattern { Edge, Fabric, GarmentSize, Inches }

pub type Length = Int

pub const one_stitch = 1_000_000

// Both ends are included.
pub data Span { low: Length, high: Length }

pub fn Span.has(self, length: Length) -> Bool { @low <= length <= @high }

pub fn length_of(fabric: Fabric, inches: Inches) -> Length { inches.units * fabric.gauge.units }

pub fn finished(count: Int) -> Length { count * one_stitch }

// How a count is knitted.
pub data Makeup { repeats: Int, edge: Edge }

// Returns none if the count breaks the repeat.
pub fn makeup_of(fabric: Fabric, count: Int) -> Makeup? {
  claim (result is not none) == is_whole_repeats(fabric, count)
  claim if result is some(makeup) { makeup.makes(fabric, count) }

  edge =
    try fabric.edges().first_where(each => count > each and (count - each) % fabric.repeat == 0)
  Makeup { repeats: (count - edge) / fabric.repeat, edge }
}

pub fn is_in_pattern(fabric: Fabric, count: Int) -> Bool {
  claim result == is_whole_repeats(fabric, count)
  claim result == any makeup: Makeup { makeup.makes(fabric, count) }

  makeup_of(fabric, count) is not none
}

pub fn has_usual_edge(fabric: Fabric, count: Int) -> Bool {
  claim if is_whole_repeats(fabric, count) { result == has_edge(fabric, count, fabric.edge) }

  (count - fabric.edge) % fabric.repeat == 0
}

// The least count of whole repeats that has at least this many stitches.
pub fn round_up(fabric: Fabric, stitches: Int) -> Int {
  claim is_whole_repeats(fabric, result) and result >= stitches
  claim every count: Int {
    if is_whole_repeats(fabric, count) and count >= stitches { result <= count }
  }

  counts = fabric.edges().map(edge => round_up_with(fabric, edge, stitches))
  counts.min() else panic("a fabric has an edge")
}

fn round_up_with(fabric: Fabric, edge: Edge, stitches: Int) -> Int {
  claim has_edge(fabric, result, edge) and result >= stitches
  claim every count: Int {
    if has_edge(fabric, count, edge) and count >= stitches { result <= count }
  }

  max((stitches - edge).ceil_div(fabric.repeat), 1) * fabric.repeat + edge
}

// The greatest count of whole repeats that has at most this many stitches, if there is one.
fn round_down(fabric: Fabric, stitches: Int) -> Int? {
  claim if result is some(most) { is_whole_repeats(fabric, most) and most <= stitches }
  claim every count: Int {
    if is_whole_repeats(fabric, count) and count <= stitches {
      result is some(most) and count <= most
    }
  }

  fabric.edges()
    .filter(edge => fabric.repeat + edge <= stitches)
    .map(edge => (stitches - edge) / fabric.repeat * fabric.repeat + edge)
    .max()
}

pub fn target_band(fabric: Fabric, size: GarmentSize) -> Span {
  Span {
    low: length_of(fabric, size.body + size.least_ease),
    high: length_of(fabric, size.body + size.most_ease),
  }
}

// The terms that claims use, which share no code with the functions above. They compare
// count / gauge with body + ease, with both sides multiplied by the gauge.
pub spec fn is_whole_repeats(fabric: Fabric, count: Int) -> Bool {
  opaque
  has_edge(fabric, count, fabric.edge)
    or any edge in fabric.other_edges { has_edge(fabric, count, edge) }
}

pub spec fn has_edge(fabric: Fabric, count: Int, edge: Int) -> Bool {
  count - edge >= fabric.repeat and (count - edge) % fabric.repeat == 0
}

pub spec fn Makeup.makes(self, fabric: Fabric, count: Int) -> Bool {
  @repeats >= 1
    and (@edge == fabric.edge or fabric.other_edges.has(@edge))
    and @repeats * fabric.repeat + @edge == count
}

pub spec fn is_tight(fabric: Fabric, size: GarmentSize, count: Int) -> Bool {
  count * 1_000_000 < (size.body.units + size.least_ease.units) * fabric.gauge.units
}

pub spec fn is_loose(fabric: Fabric, size: GarmentSize, count: Int) -> Bool {
  count * 1_000_000 > (size.body.units + size.most_ease.units) * fabric.gauge.units
}

pub spec fn fits(fabric: Fabric, size: GarmentSize, count: Int) -> Bool {
  not is_tight(fabric, size, count) and not is_loose(fabric, size, count)
}

// How far a count is from the nearer end of the target band, or zero if it fits.
pub spec fn distance(fabric: Fabric, size: GarmentSize, count: Int) -> Int {
  lacking = (size.body.units + size.least_ease.units) * fabric.gauge.units - count * 1_000_000
  excess = count * 1_000_000 - (size.body.units + size.most_ease.units) * fabric.gauge.units
  max(lacking, 0) + max(excess, 0)
}

pub spec fn has_nearer(fabric: Fabric, size: GarmentSize, count: Int) -> Bool {
  any other: Int {
    is_whole_repeats(fabric, other)
      and distance(fabric, size, other) < distance(fabric, size, count)
  }
}

// How far a count is outside the target band: below zero if it's tight, and zero if it fits.
pub fn miss(fabric: Fabric, size: GarmentSize, count: Int) -> Length {
  claim (result < 0) == is_tight(fabric, size, count)
  claim (result > 0) == is_loose(fabric, size, count)
  claim max(result, -result) == distance(fabric, size, count)

  band = target_band(fabric, size)
  length = finished(count)
  if length < band.low { length - band.low } else { max(length - band.high, 0) }
}

// The least count of whole repeats that isn't too tight.
pub fn least_not_tight(fabric: Fabric, size: GarmentSize) -> Int {
  claim is_whole_repeats(fabric, result)
  claim every count: Int {
    if is_whole_repeats(fabric, count) { is_tight(fabric, size, count) == (count < result) }
  }

  round_up(fabric, target_band(fabric, size).low.ceil_div(one_stitch))
}

// The greatest count of whole repeats that isn't too loose, or none if they all are.
pub fn most_not_loose(fabric: Fabric, size: GarmentSize) -> Int? {
  claim if result is some(most) { is_whole_repeats(fabric, most) }
  claim every count: Int {
    if is_whole_repeats(fabric, count) {
      is_loose(fabric, size, count) == not (result is some(most) and count <= most)
    }
  }

  round_down(fabric, target_band(fabric, size).high.floor_div(one_stitch))
}

// Whether some count of whole repeats is nearer the target band than this one.
pub fn can_be_nearer(fabric: Fabric, size: GarmentSize, count: Int) -> Bool {
  claim result == has_nearer(fabric, size, count)

  least = least_not_tight(fabric, size)
  most = most_not_loose(fabric, size) else least
  least_miss = min(miss(fabric, size, least).abs(), miss(fabric, size, most).abs())
  least_miss < miss(fabric, size, count).abs()
}

// The counts on either side of a band that none fits. There's no `below` if every count is too
// loose.
pub data Nearest { below: Int?, above: Int }

// Returns none if some count fits the size.
pub fn nearest_if_none_fits(fabric: Fabric, size: GarmentSize) -> Nearest? {
  claim (result is none) == any count: Int {
    is_whole_repeats(fabric, count) and fits(fabric, size, count)
  }

  claim if result is some(nearest) {
    is_whole_repeats(fabric, nearest.above) and is_loose(fabric, size, nearest.above)
  }

  claim if result is some(nearest) and nearest.below is some(below) {
    is_whole_repeats(fabric, below) and is_tight(fabric, size, below)
  }

  // No count lies between the two, so none is nearer.
  claim if result is some(nearest) {
    every count: Int {
      if is_whole_repeats(fabric, count) and count < nearest.above {
        nearest.below is some(below) and count <= below
      }
    }
  }

  above = least_not_tight(fabric, size)
  below = most_not_loose(fabric, size)
  if below is some(most) and above <= most { none } else { Nearest { below, above } }
}
