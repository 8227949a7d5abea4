// Everything that's shown about one part, for the designer's counts and for the proposed ones.
import ./coverage
import ./fit { Length, Makeup, Nearest, Span, distance, is_loose, is_tight, is_whole_repeats }
import ./jumps { Jump }
import ./pattern { Edge, Part }
import ./proposal { NotKept, Proposal }

// How one count works out for its size. The smallest size has no jump.
pub data Graded { count: Int, miss: Length, is_in_pattern: Bool, jump: Jump? }

// A count for each size, and the bodies that they leave out.
pub data Grading { sizes: List<Graded>, gaps: List<Span> }

// The lists have an entry for each size. `nearest` isn't none if no count fits it, `makeups` says
// how to knit its proposed count, and `can_be_nearer` whether some count is nearer its band than
// that. `not_kept` says why the sample's count was changed, if it was.
pub type Review {
  pub readonly part: Part,
  pub readonly written: Grading,
  pub readonly proposed: Grading,
  pub readonly nearest: List<Nearest?>,
  pub readonly makeups: List<Makeup>,
  pub readonly can_be_nearer: List<Bool>,
  pub readonly not_kept: NotKept?,
}
  claim @written.describes(@part) and @proposed.describes(@part)
  claim every at, size in @part.sizes { @written.sizes[at].count == size.stitches }
  claim @nearest.size == @part.sizes.size
  claim every at, size in @part.sizes {
    @nearest[at] == fit.nearest_if_none_fits(@part.fabric, size)
  }

  claim @makeups.size == @part.sizes.size
  claim every at, makeup in @makeups { makeup.makes(@part.fabric, @proposed.sizes[at].count) }
  claim every at in 1..@makeups.size { @makeups[at - 1].repeats <= @makeups[at].repeats }

  claim @can_be_nearer.size == @part.sizes.size
  claim every at, size in @part.sizes {
    @can_be_nearer[at] == fit.has_nearer(@part.fabric, size, @proposed.sizes[at].count)
  }

  claim (@not_kept is not none)
    == (@part.sample is some(at) and @proposed.sizes[at].count != @part.sizes[at].stitches)
  claim if @not_kept is some(reason) { reason.describes(@part) }

// Each row's verdicts are those of its own size and count, and its jump is from the row before.
spec fn Grading.describes(self, part: Part) -> Bool {
  @sizes.size == part.sizes.size and every at, graded in @sizes {
    size = part.sizes[at]
    (graded.miss < 0) == is_tight(part.fabric, size, graded.count)
      and (graded.miss > 0) == is_loose(part.fabric, size, graded.count)
      and max(graded.miss, -graded.miss) == distance(part.fabric, size, graded.count)
      and graded.is_in_pattern == is_whole_repeats(part.fabric, graded.count)
      and if graded.jump is some(jump) {
        at > 0
          and jump.describes(
            part.fabric,
            part.sizes[at - 1],
            size,
            graded.count - @sizes[at - 1].count,
          )
      } else {
        at == 0
      }
  }
}

pub fn Review.new(part: Part) -> Review {
  claim result.part == part
  claim result.proposed.sizes.map(size => size.count) == proposal.propose(part).counts
  claim result.written.gaps == coverage.uncovered(part, part.written_counts())
  claim result.proposed.gaps == coverage.uncovered(part, proposal.propose(part).counts)

  Proposal { counts, not_kept } = proposal.propose(part)
  Review {
    part,
    written: grade(part, part.written_counts()),
    proposed: grade(part, counts),
    nearest: part.sizes.map(size => fit.nearest_if_none_fits(part.fabric, size)),
    makeups: counts.map(
      count => fit.makeup_of(part.fabric, count) else panic("a proposed count keeps the pattern")
    ),
    can_be_nearer: List.filled_by(
      counts.size,
      at => fit.can_be_nearer(part.fabric, part.sizes[at], counts[at]),
    ),
    not_kept,
  }
}

fn grade(part: Part, counts: [Int]) -> Grading {
  require counts.size == part.sizes.size
  claim result.sizes.map(size => size.count) == counts
  claim result.describes(part)
  claim result.gaps == coverage.uncovered(part, counts)

  Grading {
    sizes: List.filled_by(counts.size, at => grade_size(part, counts, at)),
    gaps: coverage.uncovered(part, counts),
  }
}

fn grade_size(part: Part, counts: [Int], at: Int) -> Graded {
  size = part.sizes[at]
  count = counts[at]
  Graded {
    count,
    miss: fit.miss(part.fabric, size, count),
    is_in_pattern: fit.is_in_pattern(part.fabric, count),
    jump: if at == 0 { none } else { jumps.jump_to(part, counts, at) },
  }
}

pub fn Grading.misses(self) -> Int { @sizes.count(size => size.miss != 0) }

pub fn Grading.uneven_jumps(self) -> Int {
  @sizes.count(size => size.jump is some(jump) and jump.is_uneven)
}

// What the numbers in a size's row don't say by themselves.
pub type Note =
  | no_count_fits(Nearest)
  | sample_kept
  | sample_not_kept(written: Int, reason: NotKept)
  | left_roomy
  | left_tight
  | breaks_repeat(written: Int)
  | changed_though_it_fits(written: Int, proposed: Int)
  | other_edge(proposed: Int, edge: Edge)

// Whether this size's row has to have this note.
pub spec fn Note.applies(self, review: Review, at: Int) -> Bool {
  written = review.written.sizes[at]
  proposed = review.proposed.sizes[at]
  is_sample = review.part.sample == at
  is_changed = proposed.count != written.count
  is_held_back = review.can_be_nearer[at] and (is_changed or not is_sample)
  match self {
    :no_count_fits(nearest) => review.nearest[at] == nearest
    :sample_kept => is_sample and not is_changed
    :sample_not_kept(count, reason) =>
      is_sample and count == written.count and review.not_kept == reason
    :left_roomy => is_held_back and proposed.miss > 0
    :left_tight => is_held_back and proposed.miss < 0
    :breaks_repeat(count) => not is_sample and count == written.count and not written.is_in_pattern
    :changed_though_it_fits(from, to) => not is_sample
      and is_changed
      and (from, to) == (written.count, proposed.count)
      and written.is_in_pattern
      and written.miss == 0
      and proposed.miss == 0
    :other_edge(count, edge) => count == proposed.count
      and edge == review.makeups[at].edge
      and edge != review.part.fabric.edge
  }
}

// A row's notes, in the order that they're shown.
pub fn Review.notes(self, at: Int) -> List<Note> {
  require 0 <= at < @part.sizes.size
  claim every note: Note { result.has(note) == note.applies(self, at) }
  claim if @makeups[at].edge != @part.fabric.edge { result.last() is some(:other_edge(_, _)) }

  var notes = List<Note>()
  if @nearest[at] is some(nearest) { notes.push(:no_count_fits(nearest)) }
  if @sample_note(at) is some(note) { notes.push(note) }
  if @held_back_note(at) is some(note) { notes.push(note) }
  if @change_note(at) is some(note) { notes.push(note) }
  if @edge_note(at) is some(note) { notes.push(note) }
  notes
}

fn Review.sample_note(self, at: Int) -> Note? {
  if @part.sample != at { return none }
  reason = @not_kept else return :sample_kept
  :sample_not_kept(@written.sizes[at].count, reason)
}

// Why a nearer count wasn't used. For a sample that's kept, its own note says why.
fn Review.held_back_note(self, at: Int) -> Note? {
  is_kept_sample = @part.sample == at and @not_kept is none
  if is_kept_sample or not @can_be_nearer[at] { return none }
  if @proposed.sizes[at].miss > 0 { :left_roomy } else { :left_tight }
}

// Why the count was changed, if its fit doesn't show that. For the sample, its own note says why.
fn Review.change_note(self, at: Int) -> Note? {
  written = @written.sizes[at]
  proposed = @proposed.sizes[at]
  if @part.sample == at or proposed.count == written.count { return none }
  if not written.is_in_pattern { return :breaks_repeat(written.count) }
  if written.miss != 0 or proposed.miss != 0 { return none }
  :changed_though_it_fits(written.count, proposed.count)
}

fn Review.edge_note(self, at: Int) -> Note? {
  edge = @makeups[at].edge
  if edge == @part.fabric.edge { none } else { :other_edge(@proposed.sizes[at].count, edge) }
}
