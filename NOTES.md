# Notes

## Open questions about the spec
- **Do edge stitches add to the finished measurement?** Here they do: a measurement is the whole
  count divided by the gauge. Stitches that vanish into a seam should be left out of the file.
- **Which gives way, the target band or the order of sizes?** If a larger size's band lies wholly
  below a smaller size's, both can't be met. The order wins, and the larger size is left roomy and
  marked, since a roomy sweater can be worn and a tight one can't.
- **What is an uneven jump?** Here, one that shrinks, or that differs from the jump between the
  middles of the two target bands by more than a third of that jump and by more than half an inch.
- **What is an uncovered body size?** Here, a measurement between the smallest and the largest body
  in the file, to which no size gives that size's desired ease. Chest, arm and neck are each judged
  alone.

## Rules that must always hold
1. Every count that I'm offered is a whole number of repeats plus my edge stitches.
2. A proposed measurement never shrinks as the sizes go up.
3. If a count fits a size's target band, I'm offered one that fits, unless every such count would be
   too tight for a smaller size. Even then, I'm never offered one that's too tight.
4. I'm told that no count fits exactly when none does, and I'm shown the nearest on either side.
5. A body is shown as uncovered exactly when no size gives it the ease that I asked for.
6. Saving a chart never overwrites my pattern file.

## Other rules
- Both ends of a target band count as fitting. Fit is judged exactly, and only what's printed is
  rounded.
- A count has at least one repeat. If even one repeat is too loose, there's no nearest count on the
  tight side, and the chart says so.
- Among the counts that keep the rules, the proposal has, in this order: the least distance outside
  the bands, the fewest uneven jumps, the least room for bodies to fall between neighboring sizes,
  the fewest changes to the designer's counts, and the least distance from the bands' middles. So a
  count that fits may still be changed. A tie goes to the roomier count.
- A size that no count fits is still given one: the nearer of the two, unless the order of sizes
  needs another.
