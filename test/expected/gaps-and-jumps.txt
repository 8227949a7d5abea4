Gaps and Jumps
Measurements are in inches, and ! marks an uneven jump.

Chest: 4 sts per inch; multiple of 16 (or + 4, 8, 12); 2 to 5 in of ease
Size   Body       Target  Written  Inches  Jump   Fit   Proposed  Inches  Jump   Fit
S     32.00  34.00–37.00      144   36.00         fits       144   36.00         fits
M     36.00  38.00–41.00      160   40.00  +4.00  fits       160   40.00  +4.00  fits
L     39.00  41.00–44.00      176   44.00  +4.00  fits       176   44.00  +4.00  fits
Written: 3 of 3 fit, 0 uneven jumps, 2 gaps (2.00 in)
  Uncovered bodies: 34.00–35.00, 38.00–39.00
Proposed: 3 of 3 fit, 0 uneven jumps, 2 gaps (2.00 in)
  Uncovered bodies: 34.00–35.00, 38.00–39.00
  Counts: 144 (160, 176)
  Repeats: 9 (10, 11)
  Edges: 0 (0, 0)

Arm: 4 sts per inch; multiple of 8 (or + 4); 1 to 2 in of ease
Size   Body       Target  Written  Inches  Jump    Fit   Proposed  Inches  Jump   Fit
S     10.00  11.00–12.00       48   12.00          fits        48   12.00         fits
M     11.00  12.00–13.00       48   12.00  +0.00!  fits        52   13.00  +1.00  fits  48 fits, but 52 suits the other sizes better. 52 has an edge of 4.
L     12.00  13.00–14.00       56   14.00  +2.00!  fits        56   14.00  +1.00  fits
Written: 3 of 3 fit, 2 uneven jumps, 1 gap (1.00 in)
  Uncovered bodies: 11.00–12.00
Proposed: 3 of 3 fit, 0 uneven jumps, no gaps
  Uncovered bodies: none
  Counts: 48 (52, 56)
  Repeats: 6 (6, 7)
  Edges: 0 (4, 0)

Neck: 4 sts per inch; multiple of 8 (or + 2, 4, 6); 2 to 3 in of ease
Size   Body       Target  Written  Inches  Jump   Fit   Proposed  Inches  Jump   Fit
S     13.50  15.50–16.50       64   16.00         fits        64   16.00         fits
M     15.50  17.50–18.50       72   18.00  +2.00  fits        72   18.00  +2.00  fits
L     17.50  19.50–20.50       80   20.00  +2.00  fits        80   20.00  +2.00  fits
Written: 3 of 3 fit, 0 uneven jumps, 2 gaps (2.00 in)
  Uncovered bodies: 14.00–15.00, 16.00–17.00
Proposed: 3 of 3 fit, 0 uneven jumps, 2 gaps (2.00 in)
  Uncovered bodies: 14.00–15.00, 16.00–17.00
  Counts: 64 (72, 80)
  Repeats: 8 (9, 10)
  Edges: 0 (0, 0)
