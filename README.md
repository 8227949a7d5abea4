# Sweater size grading chart

This command is for a knitting designer who offers a sweater in many sizes. You give it your gauge,
pattern repeats, stitch counts, body measurements and *ease*, which is the room that you want beyond the
body. It draws each size's finished chest, arm and neck against the body that it's meant for. The chart
shows the sizes that miss, uneven jumps between sizes, and the bodies that no size covers, and it
proposes corrected stitch counts for the whole range.

![The chart for the twelve sizes of examples/harbor.txt](examples/harbor.svg)

## Charting a pattern

Save this as `pullover.txt`, in the project's folder:

    title: Small Pullover
    gauge: 5
    sizes: S M L

    [chest]
    repeat: 8
    edge: 2
    least ease: 2
    most ease: 6
    body: 32 36 40
    stitches: 178 (186, 220)

    [arm]
    repeat: 6
    least ease: 1 1.5 2
    most ease: 3
    body: 10.25 11 12.5
    stitches: 60 66 72

    [neck]
    # Ribbing, on smaller needles.
    gauge: 6
    repeat: 4
    least ease: 2
    most ease: 4
    body: 14 15 16
    stitches: 100 108 112

Then build the command, and ask it for the chart, or for the same findings as a table:

    stet build
    tmp/main pullover.txt --out chart.svg
    tmp/main pullover.txt --text

You can open chart.svg in a browser. The table begins like this, and goes on to the arm and the neck:

    Small Pullover
    Measurements are in inches, and ! marks an uneven jump.

    Chest: 5 sts per inch; multiple of 8 + 2, so steps of 1.60 in; 2 to 6 in of ease
    Size   Body       Target  Written  Inches  Jump    Fit         Proposed  Inches  Jump   Fit
    S     32.00  34.00–38.00      178   35.60          fits             178   35.60         fits
    M     36.00  38.00–42.00      186   37.20  +1.60!  0.80 tight       194   38.80  +3.20  fits
    L     40.00  42.00–46.00      220   44.00  +6.80!  fits             210   42.00  +3.20  fits  220 breaks the repeat.
    Written: 2 of 3 fit, 2 uneven jumps, 1 gap (2.80 in)
      Uncovered bodies: 35.20–38.00
    Proposed: 3 of 3 fit, 0 uneven jumps, no gaps
      Uncovered bodies: none
      Counts: 178 (194, 210)

A size's *target band* runs from body + least ease to body + most ease, and a count fits if its
finished measurement, the count divided by the gauge, is in that band. Here M is 0.80 inches too tight,
L's 220 stitches break the repeat, and no size suits a chest between 35.20 and 38 inches. The counts on
the last line mend all three.

## What you can rely on

Every proposal keeps three rules:
1. Every count is a whole number of repeats, at least one, plus an edge that you allowed.
2. The counts, and so their measurements, never shrink as sizes go up.
3. Each size gets one of its *candidates*: a count that fits, or if none does, the nearest on either
   side. The one exception is a size whose candidates are all below a smaller size's. It's left roomy,
   at the highest of the smaller sizes' least candidates.

Where no count fits a size, the chart says so and marks the nearest on either side. If it finds nothing
wrong with the chest, the arm or the neck, you keep all of your counts there. [NOTES.md](NOTES.md) says
what makes a jump uneven, and how the proposal is chosen. The last section of this page says what's
proved.

## The pattern file

A file has a few lines at the top, and then a section for each *part*: the chest, the arm and the neck.
It may have any number of sizes, and [examples/harbor.txt](examples/harbor.txt) has twelve.

| Line | What it gives | Range |
|-|-|-|
| `title` | The chart's title. It's optional | |
| `sizes` | A one-word name for each size, smallest first | |
| `sample` | The size that you've knitted, which keeps its counts. It's optional | One of the sizes |
| `gauge` | Stitches per inch. A part may have its own | 0.001 to 100 |
| `repeat` | Stitches in one pattern repeat, or 1 for plain fabric | 1 to 1000 |
| `edge` | Stitches besides the repeats. It's 0 if left out | 0 to 1000 |
| `other edges` | Edges that any size may have instead of `edge`. It's optional | 0 to 1000 |
| `least ease`, `most ease` | Inches of room beyond the body: one number, or one for each size | -50 to 50 |
| `body` | Each size's body measurement, in inches | 0.001 to 1000 |
| `stitches` | Each size's count, as the pattern has it now | 1 to 1000000 |

Inches and gauges may have three decimal places. Commas and parentheses in a list count as spaces. A
count goes all the way around, so for a matching front and back, double `stitches`, `repeat`, `edge`
and any `other edges`.

Sizes go smallest first, so a chest `body` that's below the one before it is a mistake, and the message
names the first such size. Equal chests are fine, and arms, necks and ease may go down. So a slip in
one of those isn't caught, and nor is one that leaves the chests in order.

Write decimals with a point. With exactly two sizes, a comma directly between two digits in either
ease is a mistake, so write `1.5` or `1, 5`. In any other list, a decimal comma makes two numbers, and
goes unnoticed if they make a valid list, as `least ease: 1,5 2` does for three sizes.

A line ends with LF, CR LF, a lone CR, a vertical tab, a form feed, U+0085, U+2028 or U+2029, even in a
comment or the title. Each counts once in a mistake's line number, so that may be higher than your
editor's.

### Other edges

With a wide repeat, some sizes may have no count that fits. The usual cure is a few plain stitches
under the arms, and `other edges` lists the numbers of edge stitches that you'd accept instead of the
usual `edge`. For six sizes at a gauge of 5.5:

    [chest]
    repeat: 18
    edge: 1
    other edges: 5 9 13
    least ease: 2
    most ease: 4
    body: 28 32 36 40 44 48
    stitches: 163 (199, 217, 235, 253, 289)

A count then keeps the pattern if it's one or more whole repeats plus any one of those edges. A size
is given another edge for a better fit or an even jump, but not just to narrow a gap, and one that you
wrote costs nothing to keep. Its row says so, as in "175 has an edge of 13.", and the repeats and
edges follow the proposed counts:

    Counts: 175 (193, 217, 235, 253, 275)
    Repeats: 9 (10, 12, 13, 14, 15)
    Edges: 13 (13, 1, 1, 1, 5)

List at least one, in any order. They may be below the usual edge, but none may equal it or be given
twice. The widest and the narrowest, the usual one included, have to be less than a whole repeat
apart, so that a count can be made in only one way.

### The sample

If you've already knitted one size, name it at the top of the file, before or after `sizes`, and
spelled exactly as it is there:

    sizes: S M L
    sample: M

In the chest, the arm and the neck, that size keeps the count that you wrote, and the other sizes are
graded around it. Its row says "Kept as the sample.", and its fit and jumps are judged like any other's.

The three rules above come first, though, and so does rule 8 of [NOTES.md](NOTES.md), that allowing an
edge mustn't make the fit worse. Where one of them rules out your count, that part is graded as if
there were no sample, while the other parts still keep theirs. The row gives the first of these reasons
that applies:
- **"Sample not kept: 70 breaks the repeat."** Listing its edge under `other edges` may cure that.
- **"Sample not kept: another count fits better than 201."** Your count misses a band that another
  fits, or isn't the nearest on its side of a band that none fits. Widening that size's ease may cure
  that. Or it has one of the other edges and is the farther of the two nearest counts, while the bands
  never go down. Allowing an edge would otherwise have made the fit worse.
- **"Sample not kept: 76 would put the sizes out of order."** Another size would have to shrink, or
  take a count that it couldn't be offered. That only happens where the target bands go down as the
  sizes go up.

The count that fits better isn't always the proposed one, since a size may be left roomy or tight to
stay in order. The row then says that too.

## Saving, and exit codes

The command prints the chart or the table, unless `--out` names a file to save it in.

`--out` never replaces a pattern. It replaces an existing ordinary file only if that's empty, begins
with `<svg`, or has the table's "Measurements are in inches, and ! marks an uneven jump." as its second
line. Any other is left untouched, even through a link, and so is one that can't be read. New files,
pipes and devices are just written. That has limits:
- Any picture that begins with `<svg` is replaced, and so is a table that you've added notes to.
- A shell's `>` empties its file before the command starts, even if that's a pattern.
- `/dev/stdout` and `/dev/stderr` are written wherever the shell has sent them, even over a file that
  it opened with `1<>`. A link of your own to one of them is judged by the file that it ends at.
- Nothing stops another program from changing the file between the check and the save.

The command exits with 0 once it has written its output, however the sweater fits. It exits with 1 for
a mistake in the pattern, 2 for a wrong command line, an unreadable file or a file that `--out` won't
replace, and 3 if the output couldn't be saved.

## What's proved, and what's only tested

These are proved for each part of any pattern, starting from the pattern as it was read:
- **Every proposal keeps the three rules.** The repeats and the edge that are found for a size make up
  its count, and the repeats never go down.
- **The proposal fits as well as the rules allow.** No other counts that keep them, and the sample if
  it's kept, have less total distance outside the bands. A size that some count fits is never too
  tight, and is only loose if every such count is too tight for a smaller size.
- **The findings are right.** Misses, broken repeats, uneven jumps, uncovered bodies and sizes that no
  count fits are found exactly where they occur, and no count lies between the two nearest.
- **A part with nothing wrong keeps its counts.** Counts that all keep the three rules are only changed
  for less distance outside the bands, or else fewer uneven jumps, or else less width of uncovered
  bodies. Adding up those jumps and that width, and putting the jumps first, are only tested. If even
  one count breaks a rule, the proposal may have more uneven jumps or wider gaps than you wrote.
- **If neither end of the band ever goes down,** each size gets a count as near its band as any, apart
  from a kept sample and the sizes that it holds back. More edges then never leave a size farther away.
- **The sample is kept whenever all the sizes can still keep the three rules,** unless it has another
  edge, some count is nearer its band, and the bands never go down. If it isn't kept, the reason that's
  found is the first that applies, and is true.
- **The words chosen for a row match what was found.** That covers "fits", "tight", "loose" and which
  notes it has, except the note on a count that's changed though it fits.

It's also proved that the command changes files only by saving its output, after the system has said
that the file isn't the pattern and the check of its contents has passed, and that no pattern is read
whose chest bodies go down. No proof rules out a crash. Ranges are checked as the file is read, and
overflow and indexes at run time.

The rest is only tested:
- Tests read patterns back as they were written, including which size is the sample.
- The chart and the table are compared with the findings on generated patterns, for where things stand
  and how numbers are listed, totaled and rounded. That includes the numbers in "No count fits", the
  words for each reason that a sample isn't kept, and the order of a row's notes.
- The choice among counts that are equally near the bands is compared with a search of every run of
  counts, for up to four sizes, with each size as the sample and with none.
- Tests show which files `--out` replaces, that none is a pattern, and that the system sees through
  another spelling, a symbolic link or a hard link.
- A test finds no text that overlaps or leaves the chart, with up to 999 other edges. It uses
  Helvetica's widths, and measurements of ordinary length.
- Tests check the exit codes, and that the largest inputs finish.
