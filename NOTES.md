# Notes

## Open questions about the spec
- **Do edge stitches add to the finished measurement?** Here they do: a measurement is the whole
  count divided by the gauge. Stitches that vanish into a seam should be left out of the file.
- **Which gives way, the target band or the order of sizes?** If a larger size's band lies wholly
  below a smaller size's, both can't be met. The order wins, and the larger size is left roomy and
  marked, since a roomy sweater can be worn and a tight one can't.
- **May a size that could fit be made to miss, to bring a smaller size nearer its band?** Here, no.
  Say that a smaller size falls between 84 and 94 stitches, nearer 94, and only 84 fits the next.
  Both get 84, though 94 for both would miss by less in all. The aim is for each size to fit, and no
  count could do that for the smaller one.
- **Should the search count a body as covered if only a more distant size serves it?** Here it
  doesn't: it narrows the room between neighboring sizes. Where ease varies by size, that can differ
  from the uncovered bodies. Rule 7 protects counts that need no correction, but once one does, the
  proposal may change more counts, or leave a wider gap, than it had to. Counting every size would
  take a slower and more intricate search. To see it, take a gauge and a repeat of 4, bodies
  30 33 36 38 40, least ease 0 0 0 2.5 4, most ease 2 3.5 2 3 11, and stitches 124 136 144 164 185.
  Changing 185 to 184 would leave nothing wrong, but the proposal changes four counts and leaves a
  half-inch gap.
- **What is an uneven jump?** Here, one that shrinks, or that differs from the jump between the
  middles of the two target bands by more than a third of that jump and by more than half an inch.
- **What is an uncovered body size?** Here, a measurement between the smallest and the largest body
  in the file, to which no size gives that size's desired ease. Chest, arm and neck are each judged
  alone.

## Rules that must always hold
1. Every count that I'm offered is a whole number of repeats plus my edge stitches.
2. A proposed measurement never shrinks as the sizes go up.
3. A size's *candidates* are the counts that fit its target band, or if none does, the nearest on
   either side. I'm offered one of them, unless they're all below a smaller size's least candidate.
   Then I'm offered the highest of the smaller sizes' least candidates. So a size that some count
   fits is never too tight, and is only loose if every such count is too tight for a smaller size.
4. I'm told that no count fits exactly when none does, and I'm shown the nearest on either side.
5. A body is shown as uncovered exactly when no size gives it the ease that I asked for.
6. Saving a chart never overwrites my pattern file.
7. If my counts keep rules 1 to 3, they're only changed for the better: less distance outside the
   bands, or else fewer uneven jumps, or else less width of uncovered bodies. So if the chart finds
   nothing wrong with a part, I keep all of its counts.

## Other rules
- Both ends of a target band count as fitting. Fit is judged exactly, and only what's printed is
  rounded. A miss or a total of gaps that would round to zero is given as "<0.01".
- A count has at least one repeat. If even one repeat is too loose, there's no nearest count on the
  tight side, and the chart says so.
- Among the counts that keep rules 1 to 3, the search finds those that have, in this order: the
  least total distance outside the bands, the fewest uneven jumps, the least room for bodies to fall
  between neighboring sizes, the fewest changes to the designer's counts, and the least distance
  from the bands' middles. A tie goes to the roomier count, starting from the largest size. They're
  proposed unless rule 7 keeps the designer's, so a count that fits may still be changed.
- A size that no count fits is still given one: the nearer of the two, unless the order of sizes
  needs another. Whenever a count nearer the band isn't used, the row says that the size was left
  roomy or left tight, and why.
