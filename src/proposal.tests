import ./pattern { Sizes }
import ./samples { cables, plain, sized }

fn proposed(fabric: Fabric, sizes: Sizes) -> List<Int> {
  propose(Part { kind: :chest, fabric, sizes })
}

test "counts with nothing wrong are kept" {
  expect proposed(plain, [sized(30, 2, 6, 32), sized(34, 2, 6, 36), sized(38, 2, 6, 40)])
    == [32, 36, 40]
}

test "a count that fits but breaks the repeat moves toward the band's middle" {
  expect proposed(cables, [sized(36, 1, 5, 201)]) == [194]
}

test "counts that all fit are changed to even out a jump" {
  expect proposed(plain, [sized(30, 2, 6, 34), sized(34, 2, 6, 36), sized(38, 2, 6, 42)])
    == [34, 38, 42]
}

test "where none fits, the nearer count is proposed, and the roomier of two as near" {
  expect proposed(cables, [sized(36, 1.3, 2.5)]) == [186]
  expect proposed(cables, [sized(36, 1.5, 2.7)]) == [194]
  expect proposed(cables, [sized(36, 1.5, 2.5)]) == [194]
  expect proposed(cables, [sized(1, 0, 0)]) == [10]
}

test "a size whose band lies below a smaller size's is left roomy" {
  expect proposed(plain, [sized(40, 0, 2, 42), sized(30, 0, 2, 31), sized(44, 0, 2, 45)])
    == [40, 40, 44]
}

test "a size that nothing fits takes the farther count, if that lets the next size fit" {
  expect proposed(plain, [sized(10, 0.6, 0.9), sized(10, 0, 0.9)]) == [10, 10]
}

test "a size that can fit does, even if missing would bring a smaller size nearer its band" {
  fabric = Fabric { gauge: 1, repeat: 3, edge: 1 }
  expect proposed(fabric, [sized(10, -2, -1), sized(15, 3, 3), sized(9, 4, 9)]) == [7, 16, 16]
}

// The model works in whole stitches, at four to the inch, and tries every run of counts.
type Small = Int where 0 <= it <= 7
type SmallRepeat = Int where 2 <= it <= 5
data Drawn { body: Small, least_ease: Small, band_width: Small, stitches: Small }
type FewSizes = List<Drawn> where 1 <= it.size <= 4
data ModelSize { body: Int, low: Int, high: Int, stitches: Int }

fn model_cost(sizes: [ModelSize], counts: [Int]) -> (Int, Int, Int, Int, Int) {
  var outside = 0, uneven = 0, between = 0, changed = 0, off_center = 0
  for at, size in sizes {
    count = counts[at]
    outside += max(size.low - count, 0) + max(count - size.high, 0)
    off_center += (2 * count - size.low - size.high).abs()
    if count != size.stitches { changed += 1 }
    if at == 0 { continue }

    before = sizes[at - 1]
    intended = F64(size.low + size.high - before.low - before.high) / 2.0
    error = (F64(count - counts[at - 1]) - intended).abs()
    if error * 3.0 > intended.abs() and error > 2.0 { uneven += 1 }
    largest_before = counts[at - 1] - (before.low - before.body)
    between += max(count - (size.high - size.body) - largest_before, 0)
  }

  (outside, uneven, between, changed, off_center)
}

// Every run that never shrinks, in which each size has a count that fits, or one beside its band if
// none does, or else the least that a smaller size needs.
fn model_runs(sizes: [ModelSize], counts: [Int]) -> List<List<Int>> {
  var runs: List<List<Int>> = [[]], needed = 0
  for size in sizes {
    least = counts.first_where(count => size.low <= count <= size.high)
      else counts.last_where(count => count < size.low)
      else counts[0]
    most = counts.last_where(count => size.low <= count <= size.high)
      else counts.first_where(count => count > size.high)
      else panic("the counts go past every band")
    needed = max(needed, least)
    allowed = counts.filter(count => least <= count <= max(most, needed))
    var longer = List<List<Int>>()
    for run in runs {
      for count in allowed {
        if run.all(earlier => earlier <= count) { longer.push(run + [count]) }
      }
    }

    runs = longer
  }

  runs
}

test "no run of counts is better than the proposed one" (
  drawn: FewSizes,
  repeat: SmallRepeat,
  edge: Small,
  is_rising: Bool,
) {
  var model = List<ModelSize>(), sizes = List<GarmentSize>()
  for at, each in drawn {
    body = 8 + each.body + if is_rising { 4 * at } else { 0 }
    least = each.least_ease - 3
    most = least + each.band_width
    stitches = body + each.stitches
    model.push(ModelSize { body, low: body + least, high: body + most, stitches })
    sizes.push(sized(quarters(body), quarters(least), quarters(most), stitches))
  }

  highest = model.map(size => size.high).max() else panic("there's a size")
  counts = List.filled_by(highest / repeat + 1, repeats => (repeats + 1) * repeat + edge)
  runs = model_runs(model, counts)
  answer = proposed(Fabric { gauge: 4, repeat, edge }, sizes)
  expect runs.has(answer)
  cost = model_cost(model, answer)
  expect runs.all(run => cost <= model_cost(model, run))
}

fn quarters(count: Int) -> pattern.Inches { pattern.Inches.units(250 * count) }
