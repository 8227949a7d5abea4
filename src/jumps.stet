// How evenly a measurement grows from one size to the next.
import ./fit { Length }
import ./pattern { Fabric, GarmentSize }

// `intended` is the jump between the middles of the two target bands.
pub data Jump { actual: Length, intended: Length, is_uneven: Bool }

pub fn jump(
  fabric: Fabric,
  smaller: GarmentSize,
  from_count: Int,
  larger: GarmentSize,
  to_count: Int,
) -> Jump {
  claim if to_count < from_count { result.is_uneven }

  actual = fit.finished(to_count - from_count)

  // These are doubled, since the middle of a band needn't be a whole Length.
  twice_intended = twice_middle(fabric, larger) - twice_middle(fabric, smaller)
  twice_error = (2 * actual - twice_intended).abs()
  is_over_a_third = 3 * twice_error > twice_intended.abs()
  is_over_half_an_inch = twice_error > fit.length_of(fabric, 1)

  Jump {
    actual,
    intended: twice_intended / 2,
    is_uneven: actual < 0 or (is_over_a_third and is_over_half_an_inch),
  }
}

pub fn twice_middle(fabric: Fabric, size: GarmentSize) -> Length {
  band = fit.target_band(fabric, size)
  band.low + band.high
}
