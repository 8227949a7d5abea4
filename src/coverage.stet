// Which bodies a range of sizes leaves out.
import ./fit { Length, Span }
import ./pattern { Fabric, GarmentSize, Part }

// The bodies to which this count gives the size's desired ease.
pub fn bodies_served(fabric: Fabric, size: GarmentSize, count: Int) -> Span {
  Span {
    low: fit.finished(count) - fit.length_of(fabric, size.most_ease),
    high: fit.finished(count) - fit.length_of(fabric, size.least_ease),
  }
}

// From the smallest body in the pattern to the largest.
pub fn body_range(part: Part) -> Span {
  claim every size in part.sizes { result.has(size.body.units * part.fabric.gauge.units) }
  claim any size in part.sizes { result.low == size.body.units * part.fabric.gauge.units }
  claim any size in part.sizes { result.high == size.body.units * part.fabric.gauge.units }

  bodies = part.sizes.map(size => fit.length_of(part.fabric, size.body))
  Span {
    low: bodies.min() else panic("a part has a size"),
    high: bodies.max() else panic("a part has a size"),
  }
}

spec fn is_in_any(spans: [Span], body: Int) -> Bool {
  any span in spans { span.low <= body <= span.high }
}

// Each span holds a body, and a body lies between it and the next, so no gap is counted twice.
spec fn are_separate(spans: [Span]) -> Bool {
  (every span in spans { span.low <= span.high })
    and every at in 1..spans.size { spans[at - 1].high + 1 < spans[at].low }
}

spec fn gives_ease(fabric: Fabric, size: GarmentSize, count: Int, body: Int) -> Bool {
  size.least_ease.units * fabric.gauge.units
    <= count * 1_000_000 - body
    <= size.most_ease.units * fabric.gauge.units
}

// The runs of bodies that no size serves, smallest first, if each size has its count in `counts`.
pub fn uncovered(part: Part, counts: [Int]) -> List<Span> {
  require counts.size == part.sizes.size
  claim are_separate(result)
  claim every body: Length {
    is_in_any(result, body)
      == (body_range(part).has(body) and every at in 0..counts.size {
        not gives_ease(part.fabric, part.sizes[at], counts[at], body)
      })
  }

  range = body_range(part)
  var gaps: List<Span> = [range]
  for done, size in part.sizes {
    gaps = without(gaps, bodies_served(part.fabric, size, counts[done]))
  }

  gaps
}

// The width of all the gaps. Each is measured from the served bodies on either side of it, so that
// two gaps are exactly as wide as one that spans both.
pub fn uncovered_width(part: Part, counts: [Int]) -> Length {
  require counts.size == part.sizes.size
  claim result >= 0
  claim if uncovered(part, counts).is_empty() { result == 0 }

  range = body_range(part)
  gaps = uncovered(part, counts)
  prove every gap in gaps { is_in_any(gaps, gap.low) and is_in_any(gaps, gap.high) }
  gaps.sum(gap => min(gap.high + 1, range.high) - max(gap.low - 1, range.low))
}

fn without(gaps: [Span], served: Span) -> List<Span> {
  proved require are_separate(gaps) and served.low <= served.high
  claim are_separate(result)
  claim every body: Length {
    is_in_any(result, body) == (is_in_any(gaps, body) and not served.has(body))
  }

  var left = List<Span>()
  for done, gap in gaps {
    invariant if left.size > 0 { done > 0 and left[left.size - 1].high <= gaps[done - 1].high }

    if gap.low < served.low {
      left.push(Span { ..gap, high: min(gap.high, served.low - 1) })
    }

    if gap.high > served.high {
      left.push(Span { ..gap, low: max(gap.low, served.high + 1) })
    }
  }

  left
}
