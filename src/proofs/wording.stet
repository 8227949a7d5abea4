// Why a row's words keep their claims.
part of wording

// Restates which notes a row has, in the terms that the claims about its words use.
proof fn notes_follow_findings(review: Review, at: Int, found: [Note]) {
  require 0 <= at < review.part.sizes.size
  require every each: Note { found.has(each) == each.applies(review, at) }

  spec size = review.part.sizes[at]
  spec offered = review.proposed.sizes[at]
  spec is_sample = review.part.sample == at
  spec is_kept = is_sample and offered.count == size.stitches
  spec is_broken = not fit.is_whole_repeats(review.part.fabric, size.stitches)
  spec is_held_back = fit.has_nearer(review.part.fabric, size, offered.count) and not is_kept
  claim found.has(:sample_kept) == is_kept
  claim found.has(:breaks_repeat(size.stitches)) == (is_broken and not is_sample)
  claim found.has(:left_roomy) == (is_held_back and offered.miss > 0)
  claim found.has(:left_tight) == (is_held_back and offered.miss < 0)
  claim if is_sample and not is_kept {
    review.not_kept is some(reason) and found.has(:sample_not_kept(size.stitches, reason))
  }

  claim every each in found {
    each.applies(review, at)
      and (if each is :sample_not_kept(_, _) { is_sample and not is_kept })
      and (if each is :sample_not_kept(_, :breaks_repeat) { is_broken })
      and if each is :other_edge(_, _) { review.makeups[at].edge != review.part.fabric.edge }
  }
}
