// Everything that's shown about one part, for the designer's counts and for the proposed ones.
import ./coverage
import ./fit { Length, Nearest, Span }
import ./jumps { Jump }
import ./pattern { Part }
import ./proposal

// How one count works out for its size. The smallest size has no jump.
pub data Graded { count: Int, miss: Length, is_in_pattern: Bool, jump: Jump? }

// A count for each size, and the bodies that they leave out.
pub data Grading { sizes: List<Graded>, gaps: List<Span> }

// A size has an entry in `nearest` that isn't none if no count fits it.
pub data Review { part: Part, written: Grading, proposed: Grading, nearest: List<Nearest?> }

pub fn Review.new(part: Part) -> Review {
  claim result.proposed.sizes.map(size => size.count) == proposal.propose(part)
  claim result.nearest == part.sizes.map(size => fit.nearest_if_none_fits(part.fabric, size))

  Review {
    part,
    written: grade(part, part.sizes.map(size => Int(size.stitches))),
    proposed: grade(part, proposal.propose(part)),
    nearest: part.sizes.map(size => fit.nearest_if_none_fits(part.fabric, size)),
  }
}

fn grade(part: Part, counts: [Int]) -> Grading {
  require counts.size == part.sizes.size
  claim result.sizes.map(size => size.count) == counts
  claim result.gaps == coverage.uncovered(part, counts)

  Grading {
    sizes: List.filled_by(counts.size, at => grade_size(part, counts, at)),
    gaps: coverage.uncovered(part, counts),
  }
}

fn grade_size(part: Part, counts: [Int], at: Int) -> Graded {
  size = part.sizes[at]
  count = counts[at]
  Graded {
    count,
    miss: fit.miss(part.fabric, size, count),
    is_in_pattern: fit.is_in_pattern(part.fabric, count),
    jump: if at == 0 {
      none
    } else {
      jumps.jump(part.fabric, part.sizes[at - 1], counts[at - 1], size, count)
    },
  }
}

pub fn Grading.misses(self) -> Int { @sizes.count(size => size.miss != 0) }

pub fn Grading.uneven_jumps(self) -> Int {
  @sizes.count(size => size.jump is some(jump) and jump.is_uneven)
}
