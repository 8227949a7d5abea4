# Notes

## Rules that must always hold
These are in the designer's words, and the code, the tests and README.md cite them by number.

A *count* here is one or more whole repeats plus an edge that I allowed: the part's usual `edge`, or
one of its `other edges`. An *uneven jump* is one that shrinks, or that differs from the jump between
the middles of the two target bands by more than a third of that jump and by more than half an inch.

1. I'm only offered such counts. The repeats and the edge that I'm shown for a size make up exactly
   its proposed count, with at least one repeat and an edge that I allowed.
2. Neither the proposed measurements nor their repeats ever go down as the sizes go up.
3. A size's *candidates* are the counts that fit its target band, or if none does, the nearest on
   either side. I'm offered one of them, unless they're all below a smaller size's least candidate.
   Then I'm offered the highest of the smaller sizes' least candidates, since a roomy sweater can be
   worn and a tight one can't. So a size that some count fits is never too tight, even to bring a
   smaller size nearer its band, and is only loose if every such count is too tight for a smaller size.
4. I'm told that no count fits exactly when none does, and I'm shown the nearest on either side. If
   even one repeat with the narrowest edge is too loose, I'm told that there's none smaller.
5. A measurement between the smallest and the largest body in my file is shown as an *uncovered body*
   exactly when no size gives it that size's desired ease. Chest, arm and neck are each judged alone.
6. `--out` never replaces a pattern, whichever one I'm charting. A file that the shell opens, as with
   `>`, isn't covered.
7. If my counts keep rules 1 to 3, they're only changed for the better: less distance outside the
   bands, or else fewer uneven jumps, or else less width of uncovered bodies. So if the chart finds
   nothing wrong with a part, I keep all of its counts.
8. If neither end of the target band ever goes down as the sizes go up, allowing one more edge never
   leaves any size farther from its band. Where the bands do go down, it may leave a size roomy that
   fitted without it.
9. The sample's row says "Kept as the sample." if its proposed count is the one that I wrote, and
   "Sample not kept" if it isn't, and never both. No other row says either.

## Other rules

### Measuring
- Edge stitches add to the finished measurement, so those that vanish into a seam should be left out of
  the file.
- Both ends of a target band count as fitting. Fit is judged exactly, and only what's printed is
  rounded. A miss or a total of gaps that would round to zero is given as "<0.01".
- A gap is printed by its ends, which may themselves be covered.

### Choosing the counts
- Among the counts that keep rules 1 to 3, and the sample if it's kept, the search finds those that
  have, in this order: the least total distance outside the bands, the fewest uneven jumps, the fewest
  sizes whose count both differs from the designer's and has another edge, the least room for bodies
  to fall between neighboring sizes, the fewest changes to the designer's counts, and the least
  distance from the bands' middles. A tie goes to the roomier count, starting from the largest size.
  They're proposed unless rule 7 keeps the designer's.
- So a size that no count fits gets the nearer of the two, unless the order of sizes needs another or
  it's kept as the sample. A count that fits may be changed, bodies may be uncovered to even out a
  jump, and mending a broken repeat may add an uneven jump or a gap.
- The room between two neighbors counts even if a more distant size serves those bodies, as it can
  where ease varies by size. So once one count needs correcting, the proposal may change more counts,
  or leave a wider gap, than it had to, as it does for the arm of test/patterns/third-size-serves.txt.

### What's shown
- A row has whichever of these notes apply, in this order:
  1. "No count fits", with the nearest counts.
  2. "Kept as the sample.", or "Sample not kept" with the reason.
  3. "Left roomy" or "Left tight", and why, if some count is nearer the band than the proposed one. A
     sample that's kept doesn't get this note.
  4. "70 breaks the repeat.", or "76 fits, but 72 suits the other sizes better." if both counts fit.
     The sample doesn't get either note.
  5. "175 has an edge of 13.", if the proposed count has another edge, whether or not it was changed.
- A part with other edges lists them in its heading, rising, in place of the size of a step. It shows
  the proposed repeats and edges even if every size has the usual edge.
- However many edges a part has, no text on the chart overlaps other text or leaves the page.
