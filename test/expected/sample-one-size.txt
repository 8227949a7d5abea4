Sweater
Measurements are in inches, and ! marks an uneven jump.

Chest: 5 sts per inch; multiple of 8 + 2, so steps of 1.60 in; 2 to 6 in of ease
Size   Body       Target  Written  Inches  Jump  Fit   Proposed  Inches  Jump  Fit
One   40.00  42.00–46.00      210   42.00        fits       210   42.00        fits  Kept as the sample.
Written: 1 of 1 fit, 0 uneven jumps, no gaps
  Uncovered bodies: none
Proposed: 1 of 1 fit, 0 uneven jumps, no gaps
  Uncovered bodies: none
  Counts: 210

Arm: 5 sts per inch; multiple of 6, so steps of 1.20 in; 1 to 3 in of ease
Size   Body       Target  Written  Inches  Jump  Fit   Proposed  Inches  Jump  Fit
One   12.00  13.00–15.00       72   14.40        fits        72   14.40        fits  Kept as the sample.
Written: 1 of 1 fit, 0 uneven jumps, no gaps
  Uncovered bodies: none
Proposed: 1 of 1 fit, 0 uneven jumps, no gaps
  Uncovered bodies: none
  Counts: 72

Neck: 5 sts per inch; multiple of 4, so steps of 0.80 in; 2 to 4 in of ease
Size   Body       Target  Written  Inches  Jump  Fit   Proposed  Inches  Jump  Fit
One   15.00  17.00–19.00       88   17.60        fits        88   17.60        fits  Kept as the sample.
Written: 1 of 1 fit, 0 uneven jumps, no gaps
  Uncovered bodies: none
Proposed: 1 of 1 fit, 0 uneven jumps, no gaps
  Uncovered bodies: none
  Counts: 88
