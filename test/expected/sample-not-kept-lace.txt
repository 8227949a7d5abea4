Wide Lace
Measurements are in inches, and ! marks an uneven jump.

Chest: 5 sts per inch; multiple of 20 (or + 10); 0.4 to 0.8 in of ease
Size   Body       Target  Written  Inches  Jump    Fit         Proposed  Inches  Jump   Fit
S     17.50  17.90–18.30       90   18.00          fits              90   18.00         fits        90 has an edge of 10.
M     20.00  20.40–20.80      110   22.00  +4.00!  1.20 loose       100   20.00  +2.00  0.40 tight  No count fits: nearest 100 (20.00) and 110 (22.00). Sample not kept: another count fits better than 110.
Written: 1 of 2 fit, 1 uneven jump, 1 gap (2.40 in)
  Uncovered bodies: 17.60–20.00
Proposed: 1 of 2 fit, 0 uneven jumps, 2 gaps (2.00 in)
  Uncovered bodies: 17.60–19.20, 19.60–20.00
  Counts: 90 (100)
  Repeats: 4 (5)
  Edges: 10 (0)

Arm: 5 sts per inch; multiple of 20 (or + 10); 0.4 to 0.8 in of ease
Size   Body       Target  Written  Inches  Jump    Fit         Proposed  Inches  Jump    Fit
S     13.50  13.90–14.30       70   14.00          fits              70   14.00          fits        70 has an edge of 10.
M     11.00  11.40–11.80       60   12.00  -2.00!  0.20 loose        70   14.00  +0.00!  2.20 loose  No count fits: nearest 50 (10.00) and 60 (12.00). Sample not kept: 60 would put the sizes out of order. Left roomy, so as not to shrink. 70 has an edge of 10.
Written: 1 of 2 fit, 1 uneven jump, 2 gaps (1.80 in)
  Uncovered bodies: 11.00–11.20, 11.60–13.20
Proposed: 1 of 2 fit, 1 uneven jump, 1 gap (2.20 in)
  Uncovered bodies: 11.00–13.20
  Counts: 70 (70)
  Repeats: 3 (3)
  Edges: 10 (10)

Neck: 5 sts per inch; multiple of 4, so steps of 0.80 in; 2 to 4 in of ease
Size   Body       Target  Written  Inches  Jump   Fit   Proposed  Inches  Jump   Fit
S     11.00  13.00–15.00       68   13.60         fits        68   13.60         fits
M     12.00  14.00–16.00       72   14.40  +0.80  fits        72   14.40  +0.80  fits  Kept as the sample.
Written: 2 of 2 fit, 0 uneven jumps, no gaps
  Uncovered bodies: none
Proposed: 2 of 2 fit, 0 uneven jumps, no gaps
  Uncovered bodies: none
  Counts: 68 (72)
