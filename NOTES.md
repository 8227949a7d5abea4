# Notes

## Open questions about the spec
None.

## Rules that must always hold
A *count* here is one or more whole repeats plus an edge that I allowed: the part's usual `edge`, or
one of its `other edges`.

1. I'm only offered such counts. The repeats and the edge that I'm shown for a size make up exactly
   its proposed count, with at least one repeat and an edge that I allowed.
2. Neither the proposed measurements nor their repeats ever go down as the sizes go up.
3. A size's *candidates* are the counts that fit its target band, or if none does, the nearest on
   either side. I'm offered one of them, unless they're all below a smaller size's least candidate.
   Then I'm offered the highest of the smaller sizes' least candidates. So a size that some count
   fits is never too tight, and is only loose if every such count is too tight for a smaller size.
4. I'm told that no count fits exactly when none does, and I'm shown the nearest on either side.
5. A body is shown as uncovered exactly when no size gives it the ease that I asked for.
6. `--out` never replaces a pattern, whichever one I'm charting. A shell's `>` isn't covered.
7. If my counts keep rules 1 to 3, they're only changed for the better: less distance outside the
   bands, or else fewer uneven jumps, or else less width of uncovered bodies. So if the chart finds
   nothing wrong with a part, I keep all of its counts.
8. If neither end of the target band ever goes down as the sizes go up, allowing one more edge never
   leaves any size farther from its band.
9. Wherever I read "Kept as the sample.", the row is the sample's, and its proposed count is the one
   that I wrote.
10. A row says "Sample not kept" exactly when it's the sample's and its proposed count isn't the one
    that I wrote.

## Other rules
- Both ends of a target band count as fitting. Fit is judged exactly, and only what's printed is
  rounded. A miss or a total of gaps that would round to zero is given as "<0.01".
- If even one repeat with the narrowest edge is too loose, there's no nearest count on the tight
  side, and the chart says so.
- Among the counts that keep rules 1 to 3, the search finds those that have, in this order: the
  least total distance outside the bands, the fewest uneven jumps, the fewest sizes whose count both
  differs from the designer's and has another edge, the least room for bodies to fall between
  neighboring sizes, the fewest changes to the designer's counts, and the least distance from the
  bands' middles. A tie goes to the roomier count, starting from the largest size. They're proposed
  unless rule 7 keeps the designer's, so a count that fits may still be changed.
- In each part, the sample keeps its written count unless that would break rule 1, 2, 3 or 8. The
  search is then among the runs of counts that have it, and rule 7 applies as ever. Its row says
  "Kept as the sample.", after "No count fits" and before the note of an edge.
- "Sample not kept" follows "No count fits", and precedes "Left roomy", "Left tight" and the note of an
  edge. On its row it replaces "70 breaks the repeat." and "76 fits, but 72 suits the other sizes
  better."
- A size that no count fits is still given one: the nearer of the two, unless the order of sizes
  needs another or it's kept as the sample. Whenever a count nearer the band isn't used, the row says
  that the size was left roomy or left tight, and why, or else that it was kept as the sample.
- A part with other edges lists them in its heading, rising, in place of the size of a step. A row
  whose proposed count has one says so in its last note, whether or not the count was changed. The
  proposed repeats and edges follow the proposed counts, even if every size has the usual edge.
- However many edges a part has, no text on the chart overlaps other text or leaves the page.

### Settled by the owner
- **Rules 1, 2, 3 and 8 outrank the sample.** A part where they clash is graded as if the file had no
  sample, and the other parts still keep theirs.
- **Edge stitches add to the finished measurement,** which is the whole count divided by the gauge.
  Stitches that vanish into a seam should be left out of the file.
- **The order of sizes outranks the target band.** If a larger size's band lies wholly below a
  smaller size's, both can't be met. The larger size is left roomy and marked, since a roomy sweater
  can be worn and a tight one can't.
- **A size that could fit isn't made to miss, to bring a smaller size nearer its band.** Say that a
  smaller size falls between 84 and 94 stitches, nearer 94, and only 84 fits the next. Both get 84,
  though 94 for both would miss by less in all.
- **The search narrows the room between neighboring sizes,** and doesn't count a body as covered if
  only a more distant size serves it. Where ease varies by size, that can differ from the uncovered
  bodies. Rule 7 protects counts that need no correction, but once one does, the proposal may change
  more counts, or leave a wider gap, than it had to. To see it, take a gauge and a repeat of 4, bodies
  30 33 36 38 40, least ease 0 0 0 2.5 4, most ease 2 3.5 2 3 11, and stitches 124 136 144 164 185.
  Changing 185 to 184 would leave nothing wrong, but the proposal changes four counts and leaves a
  half-inch gap.
- **Even jumps outrank covered bodies,** so the proposal may uncover some to even out a jump. Mending a
  broken repeat may add an uneven jump or a gap, and the chart doesn't suggest other edges.
- **Where the bands go down, allowing an edge may leave a size roomy** that fitted without it.
- **A gap is printed by its ends,** which may themselves be covered.
- **An uneven jump** is one that shrinks, or that differs from the jump between the middles of the
  two target bands by more than a third of that jump and by more than half an inch.
- **An uncovered body size** is a measurement between the smallest and the largest body in the file,
  to which no size gives that size's desired ease. Chest, arm and neck are each judged alone.
