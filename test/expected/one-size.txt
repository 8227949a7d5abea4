Sweater
Measurements are in inches, and ! marks an uneven jump.

Chest: 5 sts per inch; multiple of 18 + 9 (or + 1, 18); 2 in of ease
Size   Body  Target  Written  Inches  Jump  Fit         Proposed  Inches  Jump  Fit
One   37.60   39.60      189   37.80        1.80 tight       198   39.60        fits  198 has an edge of 18.
Written: 0 of 1 fit, 0 uneven jumps, 1 gap (<0.01 in)
  Uncovered bodies: 37.60
Proposed: 1 of 1 fit, 0 uneven jumps, no gaps
  Uncovered bodies: none
  Counts: 198
  Repeats: 10
  Edges: 18

Arm: 5 sts per inch; multiple of 6, so steps of 1.20 in; 1 to 2 in of ease
Size   Body       Target  Written  Inches  Jump  Fit   Proposed  Inches  Jump  Fit
One   12.00  13.00–14.00       66   13.20        fits        66   13.20        fits
Written: 1 of 1 fit, 0 uneven jumps, no gaps
  Uncovered bodies: none
Proposed: 1 of 1 fit, 0 uneven jumps, no gaps
  Uncovered bodies: none
  Counts: 66

Neck: 5 sts per inch; multiple of 4, so steps of 0.80 in; 2 to 4 in of ease
Size   Body       Target  Written  Inches  Jump  Fit   Proposed  Inches  Jump  Fit
One   15.00  17.00–19.00       88   17.60        fits        88   17.60        fits
Written: 1 of 1 fit, 0 uneven jumps, no gaps
  Uncovered bodies: none
Proposed: 1 of 1 fit, 0 uneven jumps, no gaps
  Uncovered bodies: none
  Counts: 88
