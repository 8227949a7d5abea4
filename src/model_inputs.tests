// Sizes and fabrics on which to compare the proposal with its slow model.
import ./model { ModelSize }
import ./pattern { Fabric }

pub type Small = Int where 0 <= it <= 7
pub type SmallRepeat = Int where 2 <= it <= 5

// A generated size, whose numbers are offsets in whole stitches.
pub data SizeInStitches { body: Small, least_ease: Small, band_width: Small, stitches: Small }
pub type FewSizes = List<SizeInStitches> where 1 <= it.size <= 4
pub type ManySizes = List<SizeInStitches> where 1 <= it.size <= 12

// If `is_rising`, the bodies tend to go up, though a band may still fall.
pub fn model_sizes(drawn: [SizeInStitches], is_rising: Bool) -> List<ModelSize> {
  var sizes = List<ModelSize>()
  for at, each in drawn {
    body = 8 + each.body + if is_rising { 4 * at } else { 0 }
    low = body + each.least_ease - 3
    sizes.push(ModelSize { body, low, high: low + each.band_width, stitches: body + each.stitches })
  }

  sizes
}

// Neither end of the target band ever goes down.
pub fn never_falling_sizes(drawn: [SizeInStitches]) -> List<ModelSize> {
  var sizes = List<ModelSize>(), low = 4, high = 4
  for each in drawn {
    low += each.body
    high = max(high, low + each.band_width / 2)
    sizes.push(ModelSize {
      body: low + 3 - each.least_ease % 4,
      low,
      high,
      stitches: low + each.stitches,
    })
  }

  sizes
}

// The same sizes, as if the designer had written these counts.
pub fn written_as(sizes: [ModelSize], counts: [Int]) -> List<ModelSize> {
  List.filled_by(sizes.size, at => ModelSize { ..sizes[at], stitches: counts[at] })
}

// Every way to give each of three sizes one of these bands. They share a body and a written count.
pub fn every_three_sizes(bands: [(Int, Int)], stitches: Int) -> List<List<ModelSize>> {
  choices = bands.map(((low, high)) => ModelSize { body: 8, low, high, stitches })
  var triples = List<List<ModelSize>>()
  for small in choices {
    for medium in choices {
      for large in choices { triples.push([small, medium, large]) }
    }
  }

  triples
}

// Each of `others` that's true allows one of the edges from `narrowest` up, within one repeat.
pub data DrawnFabric { repeat: Small, narrowest: Small, usual: Small, others: [Bool; 9] }

pub fn DrawnFabric.fabric(self) -> Fabric {
  repeat = 2 + @repeat
  edge = @narrowest + @usual % repeat
  var other_edges = List<pattern.Edge>()
  for at in 0..repeat {
    if @others[at] and @narrowest + at != edge { other_edges.push(@narrowest + at) }
  }

  Fabric { gauge: 4, repeat, edge, other_edges }
}
