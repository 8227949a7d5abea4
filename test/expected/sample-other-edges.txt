Sweater
Measurements are in inches, and ! marks an uneven jump.

Chest: 5.5 sts per inch; multiple of 18 + 1 (or + 5, 9, 13); 2 to 4 in of ease
Size   Body       Target  Written  Inches  Jump   Fit         Proposed  Inches  Jump   Fit
XS    28.00  30.00–32.00      163   29.64         0.36 tight       171   31.09         fits  171 has an edge of 9.
S     32.00  34.00–36.00      189   34.36  +4.73  fits             189   34.36  +3.27  fits  Kept as the sample. 189 has an edge of 9.
M     36.00  38.00–40.00      217   39.45  +5.09  fits             217   39.45  +5.09  fits
Written: 2 of 3 fit, 0 uneven jumps, 2 gaps (5.45 in)
  Uncovered bodies: 28.00–30.36, 32.36–35.45
Proposed: 3 of 3 fit, 0 uneven jumps, 2 gaps (4.36 in)
  Uncovered bodies: 29.09–30.36, 32.36–35.45
  Counts: 171 (189, 217)
  Repeats: 9 (10, 12)
  Edges: 9 (9, 1)

Arm: 5.5 sts per inch; multiple of 12 (or + 4); 1 to 1.25 in of ease
Size   Body       Target  Written  Inches  Jump    Fit         Proposed  Inches  Jump    Fit
XS     9.75  10.75–11.00       60   10.91          fits              60   10.91          fits
S     10.25  11.25–11.50       64   11.64  +0.73   0.14 loose        64   11.64  +0.73   0.14 loose  No count fits: nearest 60 (10.91) and 64 (11.64). Kept as the sample. 64 has an edge of 4.
M     11.00  12.00–12.25       72   13.09  +1.45!  0.84 loose        64   11.64  +0.00!  0.36 tight  No count fits: nearest 64 (11.64) and 72 (13.09). 64 has an edge of 4.
Written: 1 of 3 fit, 1 uneven jump, 2 gaps (0.84 in)
  Uncovered bodies: 9.91–10.39, 10.64–11.00
Proposed: 1 of 3 fit, 1 uneven jump, 2 gaps (0.84 in)
  Uncovered bodies: 9.91–10.39, 10.64–11.00
  Counts: 60 (64, 64)
  Repeats: 5 (5, 5)
  Edges: 0 (4, 4)

Neck: 5.5 sts per inch; multiple of 4, so steps of 0.73 in; 4 to 7 in of ease
Size   Body       Target  Written  Inches  Jump   Fit   Proposed  Inches  Jump   Fit
XS    13.00  17.00–20.00      100   18.18         fits       100   18.18         fits
S     13.50  17.50–20.50      100   18.18  +0.00  fits       100   18.18  +0.00  fits  Kept as the sample.
M     14.00  18.00–21.00      104   18.91  +0.73  fits       104   18.91  +0.73  fits
Written: 3 of 3 fit, 0 uneven jumps, no gaps
  Uncovered bodies: none
Proposed: 3 of 3 fit, 0 uneven jumps, no gaps
  Uncovered bodies: none
  Counts: 100 (100, 104)
