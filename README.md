# Sweater size grading chart

Draws a knitting pattern's finished chest, arm and neck against body sizes and their target bands.
The chart shows the sizes that miss, uneven jumps between sizes, and the bodies that no size covers,
and it proposes corrected stitch counts for the whole range. Where no count fits a size, it says so
and marks the nearest count on either side.

![The chart for the example pattern](examples/harbor.svg)

## Running it

    stet build                                     # builds tmp/main
    tmp/main examples/harbor.txt --out chart.svg   # without --out, it prints the SVG
    tmp/main examples/harbor.txt --text            # the same findings, as a table

It exits with 0 once it has written its output, however the sweater fits, with 1 for a mistake in the
pattern, 2 for a wrong command line or an unreadable file, and 3 if the output couldn't be saved.

## The pattern file

[examples/harbor.txt](examples/harbor.txt) has twelve sizes, and any number will do:

    title: Small Pullover
    gauge: 5
    sizes: S M L

    [chest]
    repeat: 8
    edge: 2
    least ease: 2
    most ease: 6
    body: 32 36 40
    stitches: 178 (186, 220)

    [arm]
    repeat: 6
    least ease: 1 1.5 2
    most ease: 3
    body: 10.25 11 12.5
    stitches: 60 66 72

    [neck]
    # Ribbing, on smaller needles.
    gauge: 6
    repeat: 4
    least ease: 2
    most ease: 4
    body: 14 15 16
    stitches: 100 108 112

| Line | What it gives | Range |
|-|-|-|
| `title` | The chart's title. It's optional | |
| `sizes` | A one-word name for each size, smallest first | |
| `gauge` | Stitches per inch. A part may have its own | 0.001 to 100 |
| `repeat` | Stitches in one pattern repeat, or 1 for plain fabric | 1 to 1000 |
| `edge` | Stitches besides the repeats. It's 0 if left out | 0 to 1000 |
| `least ease`, `most ease` | Inches of room beyond the body: one number, or one for each size | -50 to 50 |
| `body` | Each size's body measurement, in inches | 0.001 to 1000 |
| `stitches` | Each size's count, as the pattern has it now | 1 to 1000000 |

Inches and gauges may have three decimal places. Commas and parentheses in a list count as spaces. A
count goes all the way around, so for a matching front and back, double `stitches`, `repeat` and
`edge`. A size's finished measurement is its count divided by the gauge, and its target band runs from
body + least ease to body + most ease. [NOTES.md](NOTES.md) says what makes a jump uneven, and how
the proposal is chosen.

## What's proved, and what's tested

Proved of the calculations, for every pattern:
- Every proposed count is a whole number of repeats, at least one, plus the edge stitches.
- Proposed counts, and so their measurements, never shrink as sizes go up.
- If any count fits a size, the proposed one isn't too tight. It fits too, unless every count that
  does would be too tight for a smaller size.
- A count is judged tight or loose exactly when it's below or above the target band.
- A size is found to have no fitting count exactly when it has none. The counts then given are the
  nearest on either side, or just the smallest count if even that is too loose.
- A body between the smallest and the largest is found uncovered exactly when no size gives it the
  desired ease.

Only tested: reading the file; that the chart and the table show those results, in the right places
and rounded properly; the threshold for an uneven jump; that the proposal is the best of those that
keep the rules, including where no count fits (against a search of every choice, on small patterns);
and that `--out` refuses to overwrite the pattern. Ranges are checked as the file is read, and
overflow and indexes at run time.
