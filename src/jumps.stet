// How evenly a measurement grows from one size to the next.
import ./fit { Length }
import ./pattern { Fabric, GarmentSize, Part }

// `intended` is the jump between the middles of the two target bands.
pub data Jump { actual: Length, intended: Length, is_uneven: Bool }

// Twice the growth from the middle of one target band to the middle of the other.
spec fn twice_growth(fabric: Fabric, smaller: GarmentSize, larger: GarmentSize) -> Int {
  bodies = larger.body.units - smaller.body.units
  least_eases = larger.least_ease.units - smaller.least_ease.units
  most_eases = larger.most_ease.units - smaller.most_ease.units
  (2 * bodies + least_eases + most_eases) * fabric.gauge.units
}

// What a jump has to say when `larger` has this many stitches more than `smaller`.
pub spec fn Jump.describes(
  self,
  fabric: Fabric,
  smaller: GarmentSize,
  larger: GarmentSize,
  stitches: Int,
) -> Bool {
  growth = twice_growth(fabric, smaller, larger)
  strays = max(stitches * 2_000_000 - growth, growth - stitches * 2_000_000)
  strays_far = 3 * strays > max(growth, -growth) and strays > 1000 * fabric.gauge.units
  @actual == stitches * 1_000_000
    and @intended == growth / 2
    and @is_uneven == (stitches < 0 or strays_far)
}

pub fn jump(
  fabric: Fabric,
  smaller: GarmentSize,
  from_count: Int,
  larger: GarmentSize,
  to_count: Int,
) -> Jump {
  claim result.describes(fabric, smaller, larger, to_count - from_count)
  claim if to_count < from_count { result.is_uneven }

  actual = fit.finished(to_count - from_count)

  // These are doubled, since the middle of a band needn't be a whole Length.
  twice_intended = twice_middle(fabric, larger) - twice_middle(fabric, smaller)
  twice_error = (2 * actual - twice_intended).abs()
  is_over_a_third = 3 * twice_error > twice_intended.abs()
  is_over_half_an_inch = twice_error > fit.length_of(fabric, 1)

  Jump {
    actual,
    intended: twice_intended / 2,
    is_uneven: actual < 0 or (is_over_a_third and is_over_half_an_inch),
  }
}

// The jump to one size from the size before, if each has its count in `counts`.
pub fn jump_to(part: Part, counts: [Int], at: Int) -> Jump {
  require 1 <= at < counts.size, counts.size == part.sizes.size

  jump(part.fabric, part.sizes[at - 1], counts[at - 1], part.sizes[at], counts[at])
}

pub fn twice_middle(fabric: Fabric, size: GarmentSize) -> Length {
  band = fit.target_band(fabric, size)
  band.low + band.high
}
