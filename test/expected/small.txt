Test Pullover
Measurements are in inches, and ! marks an uneven jump.

Chest: 5 sts per inch; multiple of 8 + 2, so steps of 1.60 in; 2 to 6 in of ease
Size   Body       Target  Written  Inches  Jump    Fit         Proposed  Inches  Jump   Fit
S     32.00  34.00–38.00      178   35.60          fits             178   35.60         fits
M     36.00  38.00–42.00      186   37.20  +1.60!  0.80 tight       194   38.80  +3.20  fits
L     40.00  42.00–46.00      220   44.00  +6.80!  fits             210   42.00  +3.20  fits  220 breaks the repeat.
Written: 2 of 3 fit, 2 uneven jumps, 1 gap (2.80 in)
  Uncovered bodies: 35.20–38.00
Proposed: 3 of 3 fit, 0 uneven jumps, no gaps
  Uncovered bodies: none
  Counts: 178 (194, 210)

Arm: 5 sts per inch; multiple of 6, so steps of 1.20 in; 1.5 to 2 in of ease
Size   Body       Target  Written  Inches  Jump   Fit         Proposed  Inches  Jump   Fit
S     10.25  11.75–12.25       60   12.00         fits              60   12.00         fits
M     11.00  12.50–13.00       66   13.20  +1.20  0.20 loose        66   13.20  +1.20  0.20 loose  No count fits: nearest 60 (12.00) and 66 (13.20).
L     12.50  14.00–14.50       72   14.40  +1.20  fits              72   14.40  +1.20  fits
Written: 2 of 3 fit, 0 uneven jumps, 2 gaps (1.40 in)
  Uncovered bodies: 10.50–11.20, 11.70–12.40
Proposed: 2 of 3 fit, 0 uneven jumps, 2 gaps (1.40 in)
  Uncovered bodies: 10.50–11.20, 11.70–12.40
  Counts: 60 (66, 72)

Neck: 6 sts per inch; multiple of 4, so steps of 0.67 in; ease varies by size
Size   Body       Target  Written  Inches  Jump    Fit   Proposed  Inches  Jump    Fit
S     14.00  16.00–18.00      100   16.67          fits       100   16.67          fits
M     15.00  17.00–19.00      108   18.00  +1.33   fits       104   17.33  +0.67   fits        108 fits, but 104 suits the other sizes better.
L     16.00  15.00–16.00       96   16.00  -2.00!  fits       104   17.33  +0.00!  1.33 loose  Left roomy, so as not to shrink.
Written: 3 of 3 fit, 1 uneven jump, no gaps
  Uncovered bodies: none
Proposed: 2 of 3 fit, 1 uneven jump, 1 gap (0.67 in)
  Uncovered bodies: 15.33–16.00
  Counts: 100 (104, 104)
