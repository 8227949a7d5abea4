# Reviews

## 2027-01-07, at 0672bb1: no bug found

### What was tried
- 3,000 generated files of 1 to 12 sizes, against a separate model written from NOTES.md that tries
  every run in exact fractions. They mixed samples, other edges, broken repeats, ties, bands of no
  width and bands that go down. Every row, note, total and gap of the table agreed, as did the chart's
  notes.
- The owner's 16 cases. Also 300 files with no sample, which gave the same table and chart as the
  build from before that ticket.
- Odd text: markup, control characters and look-alike lines in the title, wide letters in names, a
  byte-order mark, CR LF, UTF-16, odd numbers, wrong `sample` lines, the file twice, and the file cut
  at every byte. Each was read or refused with a message, and nothing panicked.
- Saving over the pattern by links, other spellings and /dev/stdout, a full disk, and piping the
  table back in. `--out` never touched the pattern.
- The owner's patterns, 60 sizes and long names in Chromium, with no text overlapping. Only a title
  that's one word of 150 letters, and measurements of millions of inches, didn't fit.
- The hardest patterns with a sample or 999 edges, in under 15 s each, and 10,000 sizes in 1 s.

### For the owner to decide
README.md or NOTES.md allows each of these, but they could hurt. The likeliest is first.

1. **A sample that misses its band by one stitch is changed, and no note says so.** Take gauge 5,
   repeat 1, ease 2 to 4, sizes S M L, bodies 32 36 40, stitches 176 201 216 and `sample: M`. M is
   0.20 loose, and the proposal is 180 (195, 210), so the knitted size loses six stitches and its
   neighbors are graded around 195. The ticket says that the sample keeps its count, but rule 3 forbids
   it. Should rule 3 give way to the sample? If not, should the row say why it wasn't kept? (NOTES.md,
   questions 1 and 3.)
2. **A sample that fits can still get the very note that the ticket complains of.** Take gauge 4,
   repeat 4, bodies 14 15 16, least ease 2 2 1, most ease 4 4 2, stitches 68 76 72, and the middle size
   as the sample. Its row says "76 fits, but 72 suits the other sizes better.", because the top of the
   next band is lower. Should the next size be left roomy at 76 instead? (Question 1.)
3. **A sample with an allowed edge is changed though no count fits.** Take gauge 5, repeat 20, other
   edges 10, ease 0.4 to 0.8, and one size, the sample, with body 20 and 110 stitches. The row names 110
   as one of the two nearest, and proposes 100. Should rule 8 give way to the sample? (Question 2.)
4. **Where the bands go down, allowing an edge can spoil a size that fitted.** Take gauge 5, repeat 20,
   bodies 20 20, least ease 1.6 0, most ease 2 0.4 and stitches 100 100. The second size fits at 100.
   With `other edges: 8`, both get 108, and it's 1.20 loose. Its row does say "Left roomy".
5. **`tmp/main p.txt > p.txt` empties the pattern.** The shell does that before the program starts, so
   rule 6 only holds for `--out`. Should the rule say so?

The example of a needless gap in NOTES.md still behaves as it says there. The owner has settled that.
