# Reviews

The owner has since decided every case below. NOTES.md and README.md say what holds today.

## 2027-01-07, at 0672bb1: no bug found

### What was tried
- 3,000 generated files of 1 to 12 sizes, against a separate model written from NOTES.md that tries
  every run in exact fractions. They mixed samples, other edges, broken repeats, ties, bands of no
  width and bands that go down. Every row, note, total and gap of the table agreed, as did the chart's
  notes.
- The owner's 16 cases. Also 300 files with no sample, which gave the same table and chart as the
  build from before that ticket.
- Odd text: markup, control characters and look-alike lines in the title, wide letters in names, a
  byte-order mark, CR LF, UTF-16, odd numbers, wrong `sample` lines, the file twice, and the file cut
  at every byte. Each was read or refused with a message, and nothing panicked.
- Saving over the pattern by links, other spellings and /dev/stdout, a full disk, and piping the
  table back in. `--out` never touched the pattern.
- The owner's patterns, 60 sizes and long names in Chromium, with no text overlapping. Only a title
  that's one word of 150 letters, and measurements of millions of inches, didn't fit.
- The hardest patterns with a sample or 999 edges, in under 15 s each, and 10,000 sizes in 1 s.

### For the owner to decide
README.md or NOTES.md allows each of these, but they could hurt. The likeliest is first.

1. **A sample that misses its band by one stitch is changed, and no note says so.** Take gauge 5,
   repeat 1, ease 2 to 4, sizes S M L, bodies 32 36 40, stitches 176 201 216 and `sample: M`. M is
   0.20 loose, and the proposal is 180 (195, 210), so the knitted size loses six stitches and its
   neighbors are graded around 195. The ticket says that the sample keeps its count, but rule 3 forbids
   it. Should rule 3 give way to the sample? If not, should the row say why it wasn't kept? (NOTES.md,
   questions 1 and 3.)
2. **A sample that fits can still get the very note that the ticket complains of.** Take gauge 4,
   repeat 4, bodies 14 15 16, least ease 2 2 1, most ease 4 4 2, stitches 68 76 72, and the middle size
   as the sample. Its row says "76 fits, but 72 suits the other sizes better.", because the top of the
   next band is lower. Should the next size be left roomy at 76 instead? (Question 1.)
3. **A sample with an allowed edge is changed though no count fits.** Take gauge 5, repeat 20, other
   edges 10, ease 0.4 to 0.8, and one size, the sample, with body 20 and 110 stitches. The row names 110
   as one of the two nearest, and proposes 100. Should rule 8 give way to the sample? (Question 2.)
4. **Where the bands go down, allowing an edge can spoil a size that fitted.** Take gauge 5, repeat 20,
   bodies 20 20, least ease 1.6 0, most ease 2 0.4 and stitches 100 100. The second size fits at 100.
   With `other edges: 8`, both get 108, and it's 1.20 loose. Its row does say "Left roomy".
5. **`tmp/main p.txt > p.txt` empties the pattern.** The shell does that before the program starts, so
   rule 6 only holds for `--out`. Should the rule say so?

The example of a needless gap in NOTES.md still behaves as it says there. The owner has settled that.

## 2027-01-07, second review, at a72b269: no bug found

### What was tried
- The drawing itself, on 2,000 generated files of 1 to 16 sizes. Every dot, band, diamond, nearest
  count, gap and jump bar was measured against the chart's own scales and against exact fractions, and
  each row's figures were compared with the table's. All agreed.
- Changes that shouldn't matter, on 2,000 more files: writing the proposal back in, doubling the gauge
  and the stitches together, moving inches from the ease to the body, reordering the parts, and naming
  as the sample a size that already kept its count. None changed the proposal.
- Undoing each change to a count that fitted. Only 2 of those 6,000 parts were no worse for it, both
  with bands that go down. The owner has settled that the search may change more than it had to.
- Numbers as a pattern prints them: `1 1/2`, `1½`, `2"`, `2 in`, `2-4`, `4+2`, `−2`, square brackets, a
  wrapped list and a trailing comment. Each was refused, with its line. No-break spaces were read.
- Every Unicode character in the title and in the sample's name. The SVG was always well-formed, and
  the table kept its lines.
- About 40 command lines, with `-`, descriptors, a named pipe, a dangling link, a folder, a closed
  output and eight saves at once. A mistake in the pattern, or a kill during the search, left the old
  chart whole.
- Many sizes with wide bands. 200 sizes with 12 inches of band took 0.1 s. 50 sizes at the limits of
  gauge and ease took 49 s, which no real pattern would come near.

### For the owner to decide
These are besides the five above. README.md or NOTES.md allows or leaves open each of them. The
likeliest to hurt is first.

1. **Where every size fits and every body is covered, the proposal can uncover some.** Take gauge 5,
   repeat 6, ease 0 to 2, bodies 32 34 36 and stitches 168 174 180. The proposal is 162 (174, 186),
   which evens two jumps but leaves out bodies of 32.40–32.80 and 34.80–35.20. The totals show that, but
   the rows say that the new counts suit the other sizes better. Should jumps outrank gaps in rule 7?
2. **`--out` overwrites any pattern but the one that it was given by name.** In a folder with a.txt and
   b.txt, `tmp/main --out *.txt` replaces a.txt with b.txt's chart, and exits with 0. So does
   `cat p.txt | tmp/main /dev/stdin --out p.txt` to p.txt. A pattern that's moved to the output's name
   during the search is lost too, as README.md warns. Should `--out` refuse a file that reads as a
   pattern?
3. **Mending a broken repeat can add an uneven jump and a gap.** Take gauge 5, repeat 6, ease 2 to 3,
   bodies 14 14.5 15 and stitches 84 84 86. Only the 86 is wrong. It becomes 90, with a jump of
   "+1.20!" and a gap of 14.80–15.00. README.md warns of this, and the totals show it. Should the chart
   point to `other edges`, since 86 is 84 plus an edge of 2?
4. **A gap is printed with ends that may be covered.** Take gauge 5, repeat 1, both eases 2, bodies
   32 36 40 and stitches 170 190 210. All three fit, and the uncovered bodies are "32.00–36.00,
   36.00–40.00". An end at the smallest or largest body looks the same whether it's covered or not, and
   a target band, written the same way, includes its ends. Should rule 5 or the chart say so?
5. **Sizes listed largest first are graded, and not refused.** Take gauge 5, repeat 4, ease 2 to 4,
   sizes L M S, bodies 40 36 32 and stitches 216 196 176, which all fit. The proposal is 212 for every
   size, and S is 6.40 loose and "Left roomy". Should bodies that only go down be a mistake?
6. **A decimal comma is read as two numbers if there are just two sizes.** With `least ease: 1,5` and
   `most ease: 2,5`, the second size is graded for 5 inches of ease. The only signs are the bands and
   "ease varies by size". Should a comma between two digits be refused there?
7. **A comment swallows the next line if a lone CR, a vertical tab or U+2028 ends it,** as pasted text
   might. `# note`, one of those and `edge: 2` give an edge of 0, which only the heading shows. Should
   those end a line?
