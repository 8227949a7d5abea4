# Sweater size grading chart

Draws a knitting pattern's finished chest, arm and neck against body sizes and their target bands.
The chart shows the sizes that miss, uneven jumps between sizes, and the bodies that no size covers,
and it proposes corrected stitch counts for the whole range. Where no count fits a size, it says so
and marks the nearest count on either side.

![The chart for the example pattern](examples/harbor.svg)

## Running it

    stet build                                     # builds tmp/main
    tmp/main examples/harbor.txt --out chart.svg   # without --out, it prints the SVG
    tmp/main examples/harbor.txt --text            # the same findings, as a table

It exits with 0 once it has written its output, however the sweater fits, with 1 for a mistake in the
pattern, 2 for a wrong command line, an unreadable file or a file that `--out` won't replace, and 3 if
the output couldn't be saved.

`--out` never replaces a pattern. It replaces an existing ordinary file only if that's empty, begins
with `<svg`, or has the table's "Measurements are in inches, and ! marks an uneven jump." as its second
line. Any other is left untouched, even through a link, and so is one that can't be read. New files,
pipes and devices are just written. That has limits:
- Any picture that begins with `<svg` is replaced, and so is a table that you've added notes to.
- A shell's `>` empties its file before the command starts, even if that's a pattern.
- `/dev/stdout` and `/dev/stderr` are written wherever the shell has sent them. A link of your own to
  one of them is judged by the file that it ends at.

## The pattern file

[examples/harbor.txt](examples/harbor.txt) has twelve sizes, and any number will do:

    title: Small Pullover
    gauge: 5
    sizes: S M L

    [chest]
    repeat: 8
    edge: 2
    least ease: 2
    most ease: 6
    body: 32 36 40
    stitches: 178 (186, 220)

    [arm]
    repeat: 6
    least ease: 1 1.5 2
    most ease: 3
    body: 10.25 11 12.5
    stitches: 60 66 72

    [neck]
    # Ribbing, on smaller needles.
    gauge: 6
    repeat: 4
    least ease: 2
    most ease: 4
    body: 14 15 16
    stitches: 100 108 112

| Line | What it gives | Range |
|-|-|-|
| `title` | The chart's title. It's optional | |
| `sizes` | A one-word name for each size, smallest first | |
| `sample` | The size that you've knitted, which keeps its counts. It's optional | One of the sizes |
| `gauge` | Stitches per inch. A part may have its own | 0.001 to 100 |
| `repeat` | Stitches in one pattern repeat, or 1 for plain fabric | 1 to 1000 |
| `edge` | Stitches besides the repeats. It's 0 if left out | 0 to 1000 |
| `other edges` | Edges that any size may have instead of `edge`. It's optional | 0 to 1000 |
| `least ease`, `most ease` | Inches of room beyond the body: one number, or one for each size | -50 to 50 |
| `body` | Each size's body measurement, in inches | 0.001 to 1000 |
| `stitches` | Each size's count, as the pattern has it now | 1 to 1000000 |

Inches and gauges may have three decimal places. Commas and parentheses in a list count as spaces. A
count goes all the way around, so for a matching front and back, double `stitches`, `repeat`, `edge`
and any `other edges`. A size's finished measurement is its count divided by the gauge, and its target
band runs from body + least ease to body + most ease. [NOTES.md](NOTES.md) says what makes a jump
uneven, and how the proposal is chosen.

Sizes go smallest first, so a chest `body` that's below the one before it is a mistake, and the message
names the first such size. Equal chests are fine, and arms, necks and ease may go down. So a slip in
one of those isn't caught, and nor is one that leaves the chests in order.

Write decimals with a point. With exactly two sizes, a comma directly between two digits in either
ease is a mistake, so write `1.5` or `1, 5`. In any other list, a decimal comma makes two numbers, and
goes unnoticed if they make a valid list, as `least ease: 1,5 2` does for three sizes.

A line ends with LF, CR LF, a lone CR, a vertical tab, a form feed, U+0085, U+2028 or U+2029, even in a
comment or the title. Each counts once in a mistake's line number, so that may be higher than your
editor's.

### Other edges

With a wide repeat, some sizes may have no count that fits. The usual cure is a few plain stitches
under the arms, and `other edges` lists the numbers of edge stitches that you'd accept instead of the
usual `edge`. For six sizes at a gauge of 5.5:

    [chest]
    repeat: 18
    edge: 1
    other edges: 5 9 13
    least ease: 2
    most ease: 4
    body: 28 32 36 40 44 48
    stitches: 163 (199, 217, 235, 253, 289)

A count then keeps the pattern if it's one or more whole repeats plus any one of those edges. A size
is given another edge for a better fit or an even jump, but not just to narrow a gap, and one that you
wrote costs nothing to keep. Its row says so, as in "175 has an edge of 13.", and the repeats and
edges follow the proposed counts:

    Counts: 175 (193, 217, 235, 253, 275)
    Repeats: 9 (10, 12, 13, 14, 15)
    Edges: 13 (13, 1, 1, 1, 5)

List at least one, in any order. They may be below the usual edge, but none may equal it or be given
twice. The widest and the narrowest, the usual one included, have to be less than a whole repeat
apart, so that a count can be made in only one way.

### The sample

If you've already knitted one size, name it at the top of the file, before or after `sizes`, and
spelled exactly as it is there:

    sizes: S M L
    sample: M

In the chest, the arm and the neck, that size keeps the count that you wrote, and the other sizes are
graded around it. Its row says "Kept as the sample.", and its fit and jumps are judged like any other's.

Rules 1, 2, 3 and 8 of [NOTES.md](NOTES.md) come first, though. Where one of them rules out your count,
that part is graded as if there were no sample, while the other parts still keep theirs. The row gives
the first of these that applies:
- **"Sample not kept: 70 breaks the repeat."** Listing its edge under `other edges` may cure that.
- **"Sample not kept: another count fits better than 201."** Your count misses a band that another
  fits, or isn't the nearest on its side of a band that none fits. Widening that size's ease may cure
  that. Or it has one of the other edges and is the farther of the two nearest counts, while the bands
  never go down. Allowing an edge would otherwise have made the fit worse.
- **"Sample not kept: 76 would put the sizes out of order."** Another size would have to shrink, or
  take a count that it couldn't be offered. That only happens where the target bands go down as the
  sizes go up.

The count that fits better isn't always the proposed one, since a size may be left roomy or tight to
stay in order. The row then says that too.

## What's proved, and what's tested

It's proved that no pattern is read whose chest bodies go down. The other proofs start from the
pattern as it was read, and none rules out a crash. Ranges are checked as the file is read, and
overflow and indexes at run time.

Every proposal is proved to keep three rules:
1. Every count is a whole number of repeats, at least one, plus an allowed edge.
2. The counts, and so their measurements, never shrink as sizes go up.
3. Each size gets one of its *candidates*: a count that fits, or if none does, the nearest on either
   side. The one exception is a size whose candidates are all below a smaller size's. It gets the
   highest of the smaller sizes' least candidates.

Below, the bands *never go down* if neither end of the target band does as the sizes go up.

Proved of the sample, in each part:
- It isn't kept if it has one of the other edges, some count is nearer its band, and the bands never
  go down.
- Otherwise it's kept exactly when all the sizes can still keep the three rules. If the bands never go
  down, it only has to be one of its size's candidates.
- If it isn't kept, the reason that's found is the first that applies, and is true. Where another
  count is said to fit better, some count is nearer the band. Where the order is blamed, no counts that
  keep the three rules have yours.

Proved of how the proposal fits:
- If any count fits a size, the proposed one isn't too tight. It fits too, unless every count that
  does would be too tight for a smaller size.
- No other counts that keep the three rules, and the sample if it's kept, have less total distance
  outside the bands.
- No size but a kept sample could have a count nearer its band without getting out of order with a
  neighbor's.
- If the bands never go down, every size gets a count as near its band as any there is. The only
  exceptions are a kept sample that could itself be nearer, and the sizes that it keeps from a nearer
  count.
- If the bands never go down, allowing more edges never leaves a size farther from its band, with a
  sample or without.

Proved of when your counts are changed:
- If a part has no broken repeat, miss, uneven jump or uncovered body, all of its counts are kept.
- If all of a part's counts keep the three rules, they're only changed for the better: less distance
  outside the bands, or else fewer uneven jumps, or else less width of uncovered bodies. Adding up
  those jumps and that width, and putting the jumps first, are only tested. If even one count breaks a
  rule, the proposal may have more uneven jumps or wider gaps than you wrote.

Proved of the findings that the chart and the table are made from, as written and as proposed:
- The written counts are the designer's, and the proposed ones are those above.
- Each size's own count is judged against its own band. It's tight or loose exactly when it's below
  or above it, and by just that distance.
- A count is found to break the repeat exactly when it isn't one or more whole repeats plus an
  allowed edge.
- The repeats and the edge that are found for a size make up exactly its proposed count, with at least
  one repeat and an allowed edge. The repeats never go down as the sizes go up.
- Each jump is from the size before, and is uneven exactly when NOTES.md says it is.
- A size is found to have no fitting count exactly when it has none. The counts then given are the
  nearest on either side, or just the smallest count if even that is too loose.
- A body between the smallest and the largest is found uncovered exactly when no size gives it the
  desired ease. The gaps are in order, and none is empty or touches another.

Proved of the words chosen for a row:
- They have "fits", "tight", "loose", "No count fits" and "breaks the repeat" exactly when that was
  found.
- They have "Kept as the sample." exactly when the row is the sample's and its proposed count is the
  written one.
- They have "Sample not kept" exactly when the row is the sample's and its proposed count isn't the
  written one, and then give that reason with the written count.
- Any row but a kept sample's has "Left roomy" or "Left tight" exactly when some count is nearer the
  band than the proposed one.
- The last note gives the proposed count's edge exactly when that isn't the usual one.

Proved of saving: the command changes files only by saving its output, and saves to a path only after
the system has said that it isn't the pattern file, and the check of what's there has passed. That the
check passes just the files listed above, that none of those is a pattern, and that the system sees
through another spelling, a symbolic link or a hard link, are only tested. Nothing stops another
program from changing the file between the check and the save.

Only tested:
- The rest of reading the file, including which size is the sample, and that generated patterns read
  back as they were written.
- That the chart and the table show those findings and words in the right places, with the numbers
  listed, totaled and rounded properly. Both are compared with the findings on generated patterns.
- The numbers in "No count fits", the words for each reason that a sample isn't kept, the note on a
  count that's changed though it fits, and the order of a row's notes, apart from the edge's.
- The choice among counts that are equally near the bands: by uneven jumps, changed counts that have
  another edge, room between sizes, changes, distance from the middles, and then roominess. It's
  compared with a search of every run of counts that keeps the rules, on patterns of up to four sizes,
  with each size as the sample and with none.
- That no text on the chart overlaps or leaves the page, with up to 999 other edges. The test uses
  Helvetica's widths, and measurements of ordinary length.
- The exit codes, and that the largest inputs finish.
