Narrow Bands
Measurements are in inches, and ! marks an uneven jump.

Chest: 4 sts per inch; multiple of 20 + 2 (or + 8); 2 to 2.5 in of ease
Size   Body       Target  Written  Inches  Jump     Fit         Proposed  Inches  Jump   Fit
S     36.00  38.00–38.50      142   35.50           2.50 tight       148   37.00         1.00 tight  No count fits: nearest 148 (37.00) and 162 (40.50). 148 has an edge of 8.
M     41.00  43.00–43.50      182   45.50  +10.00!  2.00 loose       168   42.00  +5.00  1.00 tight  No count fits: nearest 168 (42.00) and 182 (45.50). 168 has an edge of 8.
Written: 0 of 2 fit, 1 uneven jump, 1 gap (5.00 in)
  Uncovered bodies: 36.00–41.00
Proposed: 0 of 2 fit, 0 uneven jumps, 2 gaps (4.50 in)
  Uncovered bodies: 36.00–39.50, 40.00–41.00
  Counts: 148 (168)
  Repeats: 7 (8)
  Edges: 8 (8)

Arm: 4 sts per inch; multiple of 48 + 6 (or + 2, 12); 1 to 2 in of ease
Size   Body       Target  Written  Inches  Jump     Fit         Proposed  Inches  Jump   Fit
S     10.00  11.00–12.00       12    3.00           8.00 tight        50   12.50         0.50 loose  No count fits: nearest 50 (12.50), none smaller. 12 breaks the repeat. 50 has an edge of 2.
M     13.00  14.00–15.00       54   13.50  +10.50!  0.50 tight        60   15.00  +2.50  fits        60 has an edge of 12.
Written: 0 of 2 fit, 1 uneven jump, 2 gaps (2.00 in)
  Uncovered bodies: 10.00–11.50, 12.50–13.00
Proposed: 1 of 2 fit, 0 uneven jumps, 2 gaps (2.00 in)
  Uncovered bodies: 10.00–10.50, 11.50–13.00
  Counts: 50 (60)
  Repeats: 1 (1)
  Edges: 2 (12)

Neck: 4 sts per inch; multiple of 10 + 4 (or + 0); 2 to 2.5 in of ease
Size   Body       Target  Written  Inches  Jump    Fit         Proposed  Inches  Jump    Fit
S     15.50  17.50–18.00       74   18.50          0.50 loose        70   17.50          fits        70 has an edge of 0.
M     14.00  16.00–16.50       64   16.00  -2.50!  fits              70   17.50  +0.00!  1.00 loose  Left roomy, so as not to shrink. 70 has an edge of 0.
Written: 1 of 2 fit, 1 uneven jump, 1 gap (1.50 in)
  Uncovered bodies: 14.00–15.50
Proposed: 1 of 2 fit, 1 uneven jump, 1 gap (1.00 in)
  Uncovered bodies: 14.00–15.00
  Counts: 70 (70)
  Repeats: 7 (7)
  Edges: 0 (0)
