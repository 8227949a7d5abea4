Pasted
Measurements are in inches, and ! marks an uneven jump.

Chest: 5 sts per inch; multiple of 4 + 2, so steps of 0.80 in; ease varies by size
Size     Body       Target  Written  Inches  Jump   Fit   Proposed  Inches  Jump   Fit
Petite  32.00  34.00–36.00      174   34.80         fits       174   34.80         fits
Tall    32.00  35.00–38.00      182   36.40  +1.60  fits       182   36.40  +1.60  fits
Written: 2 of 2 fit, 0 uneven jumps, no gaps
  Uncovered bodies: none
Proposed: 2 of 2 fit, 0 uneven jumps, no gaps
  Uncovered bodies: none
  Counts: 174 (182)

Arm: 5 sts per inch; multiple of 4 + 2, so steps of 0.80 in; 1 to 3 in of ease
Size     Body       Target  Written  Inches  Jump   Fit   Proposed  Inches  Jump   Fit
Petite  11.50  12.50–14.50       66   13.20         fits        66   13.20         fits
Tall    11.00  12.00–14.00       66   13.20  +0.00  fits        66   13.20  +0.00  fits
Written: 2 of 2 fit, 0 uneven jumps, no gaps
  Uncovered bodies: none
Proposed: 2 of 2 fit, 0 uneven jumps, no gaps
  Uncovered bodies: none
  Counts: 66 (66)

Neck: 5 sts per inch; multiple of 4 + 2, so steps of 0.80 in; 2 to 4 in of ease
Size     Body       Target  Written  Inches  Jump   Fit   Proposed  Inches  Jump   Fit
Petite  14.00  16.00–18.00       86   17.20         fits        86   17.20         fits
Tall    15.00  17.00–19.00       90   18.00  +0.80  fits        90   18.00  +0.80  fits
Written: 2 of 2 fit, 0 uneven jumps, no gaps
  Uncovered bodies: none
Proposed: 2 of 2 fit, 0 uneven jumps, no gaps
  Uncovered bodies: none
  Counts: 86 (90)
