Side Panels
Measurements are in inches, and ! marks an uneven jump.

Chest: 4 sts per inch; multiple of 12 (or + 4, 8); 2 to 6 in of ease
Size   Body       Target  Written  Inches  Jump   Fit   Proposed  Inches  Jump   Fit
S     32.00  34.00–38.00      148   37.00         fits       148   37.00         fits  148 has an edge of 4.
M     36.00  38.00–42.00      164   41.00  +4.00  fits       164   41.00  +4.00  fits  164 has an edge of 8.
L     40.00  42.00–46.00      180   45.00  +4.00  fits       180   45.00  +4.00  fits
Written: 3 of 3 fit, 0 uneven jumps, no gaps
  Uncovered bodies: none
Proposed: 3 of 3 fit, 0 uneven jumps, no gaps
  Uncovered bodies: none
  Counts: 148 (164, 180)
  Repeats: 12 (13, 15)
  Edges: 4 (8, 0)

Arm: 4 sts per inch; multiple of 8 (or + 2, 4, 6); 1 to 3 in of ease
Size   Body       Target  Written  Inches  Jump   Fit   Proposed  Inches  Jump   Fit
S     11.00  12.00–14.00       50   12.50         fits        50   12.50         fits  50 has an edge of 2.
M     13.00  14.00–16.00       58   14.50  +2.00  fits        58   14.50  +2.00  fits  58 has an edge of 2.
L     15.00  16.00–18.00       65   16.25  +1.75  fits        64   16.00  +1.50  fits  65 breaks the repeat.
Written: 3 of 3 fit, 0 uneven jumps, no gaps
  Uncovered bodies: none
Proposed: 3 of 3 fit, 0 uneven jumps, no gaps
  Uncovered bodies: none
  Counts: 50 (58, 64)
  Repeats: 6 (7, 8)
  Edges: 2 (2, 0)

Neck: 4 sts per inch; multiple of 8 (or + 2, 4, 6); 2 to 4 in of ease
Size   Body       Target  Written  Inches  Jump   Fit   Proposed  Inches  Jump   Fit
S     14.00  16.00–18.00       72   18.00         fits        72   18.00         fits
M     16.00  18.00–20.00       80   20.00  +2.00  fits        80   20.00  +2.00  fits
L     18.00  20.00–22.00       88   22.00  +2.00  fits        88   22.00  +2.00  fits
Written: 3 of 3 fit, 0 uneven jumps, no gaps
  Uncovered bodies: none
Proposed: 3 of 3 fit, 0 uneven jumps, no gaps
  Uncovered bodies: none
  Counts: 72 (80, 88)
  Repeats: 9 (10, 11)
  Edges: 0 (0, 0)
