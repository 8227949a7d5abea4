// Everything that's shown about one part, for the designer's counts and for the proposed ones.
import ./coverage
import ./fit { Length, Makeup, Nearest, Span, distance, is_loose, is_tight, is_whole_repeats }
import ./jumps { Jump }
import ./pattern { Part }
import ./proposal { NotKept, Proposal }

// How one count works out for its size. The smallest size has no jump.
pub data Graded { count: Int, miss: Length, is_in_pattern: Bool, jump: Jump? }

// A count for each size, and the bodies that they leave out.
pub data Grading { sizes: List<Graded>, gaps: List<Span> }

// A size has an entry in `nearest` that isn't none if no count fits it. `makeups` says how to
// knit each proposed count, and `not_kept` why the sample's count was changed, if it was.
pub type Review {
  pub readonly part: Part,
  pub readonly written: Grading,
  pub readonly proposed: Grading,
  pub readonly nearest: List<Nearest?>,
  pub readonly makeups: List<Makeup>,
  pub readonly not_kept: NotKept?,
}
  claim @written.describes(@part) and @proposed.describes(@part)
  claim every at, size in @part.sizes { @written.sizes[at].count == size.stitches }
  claim @nearest.size == @part.sizes.size
  claim every at, size in @part.sizes {
    @nearest[at] == fit.nearest_if_none_fits(@part.fabric, size)
  }

  claim @makeups.size == @part.sizes.size
  claim every at, makeup in @makeups { makeup.makes(@part.fabric, @proposed.sizes[at].count) }
  claim every at in 1..@makeups.size { @makeups[at - 1].repeats <= @makeups[at].repeats }

  claim (@not_kept is not none)
    == (@part.sample is some(at) and @proposed.sizes[at].count != @part.sizes[at].stitches)
  claim if @not_kept is some(reason) { reason.describes(@part) }

// Each row's verdicts are those of its own size and count, and its jump is from the row before.
spec fn Grading.describes(self, part: Part) -> Bool {
  @sizes.size == part.sizes.size and every at, graded in @sizes {
    size = part.sizes[at]
    (graded.miss < 0) == is_tight(part.fabric, size, graded.count)
      and (graded.miss > 0) == is_loose(part.fabric, size, graded.count)
      and max(graded.miss, -graded.miss) == distance(part.fabric, size, graded.count)
      and graded.is_in_pattern == is_whole_repeats(part.fabric, graded.count)
      and if graded.jump is some(jump) {
        at > 0
          and jump.describes(
            part.fabric,
            part.sizes[at - 1],
            size,
            graded.count - @sizes[at - 1].count,
          )
      } else {
        at == 0
      }
  }
}

pub fn Review.new(part: Part) -> Review {
  claim result.part == part
  claim result.proposed.sizes.map(size => size.count) == proposal.propose(part).counts
  claim result.written.gaps == coverage.uncovered(part, part.written_counts())
  claim result.proposed.gaps == coverage.uncovered(part, proposal.propose(part).counts)

  Proposal { counts, not_kept } = proposal.propose(part)
  Review {
    part,
    written: grade(part, part.written_counts()),
    proposed: grade(part, counts),
    nearest: part.sizes.map(size => fit.nearest_if_none_fits(part.fabric, size)),
    makeups: counts.map(
      count => fit.makeup_of(part.fabric, count) else panic("a proposed count keeps the pattern")
    ),
    not_kept,
  }
}

fn grade(part: Part, counts: [Int]) -> Grading {
  require counts.size == part.sizes.size
  claim result.sizes.map(size => size.count) == counts
  claim result.describes(part)
  claim result.gaps == coverage.uncovered(part, counts)

  Grading {
    sizes: List.filled_by(counts.size, at => grade_size(part, counts, at)),
    gaps: coverage.uncovered(part, counts),
  }
}

fn grade_size(part: Part, counts: [Int], at: Int) -> Graded {
  size = part.sizes[at]
  count = counts[at]
  Graded {
    count,
    miss: fit.miss(part.fabric, size, count),
    is_in_pattern: fit.is_in_pattern(part.fabric, count),
    jump: if at == 0 { none } else { jumps.jump_to(part, counts, at) },
  }
}

pub fn Grading.misses(self) -> Int { @sizes.count(size => size.miss != 0) }

pub fn Grading.uneven_jumps(self) -> Int {
  @sizes.count(size => size.jump is some(jump) and jump.is_uneven)
}
