// Chooses a corrected count for every size of a part.
//
// Each size gets a window of acceptable counts, and the sample may narrow those. A search finds the
// cheapest way up through them, and the designer keeps her own counts unless that has fewer faults.
// Each of those steps has a file in proposal/, where rules.stet defines the terms of the claims.
part proposal/rules, proposal/windows, proposal/sample, proposal/search, proposal/faults
part proofs/proposal

import ./coverage
import ./fit { Length, distance, fits, is_loose, is_tight, is_whole_repeats }
import ./jumps
import ./pattern { Fabric, GarmentSize, Part }

// `not_kept` says why the sample's count was changed, if it was.
pub data Proposal { counts: List<Int>, not_kept: NotKept? }

pub fn propose(part: Part) -> Proposal {
  claim keeps_rules(part, result.counts)
  claim has_sample(part, result.counts) == must_keep_sample(part)

  claim if bands_never_fall(part)
      and is_sample_a_candidate(part)
      and not is_sample_barred_by_its_edge(part) {
    has_sample(part, result.counts)
  }

  claim (result.not_kept is none) == (part.sample is none or has_sample(part, result.counts))
  claim if result.not_kept is some(reason) { reason.describes(part) }

  claim is_nearest_run(part, result.counts)
  claim every at, count in result.counts { fits_if_it_can(part, at, count) }
  claim every at in 0..result.counts.size {
    is_kept(part, at) or is_as_near_as_order_allows(part, result.counts, at)
  } by {
    nearest_run_has_nearest_counts(part, result.counts, at)
  }

  claim if bands_never_fall(part) { is_nearest_for_each_size(part, result.counts) } by {
    // `more_edges_never_fit_worse` rests on this.
    rising_bands_get_nearest_counts(part, result.counts)
  }

  claim if has_nothing_wrong(part, part.written_counts()) { result.counts == part.written_counts() }
  claim if keeps_rules(part, part.written_counts()) and result.counts != part.written_counts() {
    faults(part, result.counts) < faults(part, part.written_counts())
  }

  windows = windows_for(part)
  proof rising_bands_leave_room(part, windows)
  not_kept = why_not_kept(part, windows)
  found = search(part, if not_kept is none { around_sample(part, windows) } else { windows })
  written = part.written_counts()
  prove if has_nothing_wrong(part, written) { keeps_rules(part, written) } by {
    nothing_wrong_keeps_rules(part, written)
  }

  is_as_good =
    is_in_windows(part, windows, written) and faults(part, written) <= faults(part, found)
  Proposal { counts: if is_as_good { written } else { found }, not_kept }
}

// Rule 8 of NOTES.md, for any number of added edges.
pub proof fn more_edges_never_fit_worse(part: Part, wider: Part) {
  require bands_never_fall(part), wider.sizes == part.sizes, wider.sample == part.sample
  require wider.fabric.gauge == part.fabric.gauge, wider.fabric.repeat == part.fabric.repeat
  require wider.fabric.edge == part.fabric.edge
  require every edge in part.fabric.other_edges { wider.fabric.other_edges.has(edge) }
  claim if propose(part) returns narrow {
    if propose(wider) returns wide {
      every at, size in part.sizes {
        distance(wider.fabric, size, wide.counts[at])
          <= distance(part.fabric, size, narrow.counts[at])
      }
    }
  }

  if propose(part) returns narrow {
    if propose(wider) returns wide {
      sample_never_blocks_fewer_edges(part, wider, narrow.counts)
      prove every at, size in wider.sizes {
        not is_nearer(wider.fabric, size, narrow.counts[at], wide.counts[at])
      }
    }
  }
}
