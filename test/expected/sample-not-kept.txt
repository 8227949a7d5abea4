Gansey
Measurements are in inches, and ! marks an uneven jump.

Chest: 5 sts per inch; multiple of 1, so steps of 0.20 in; 2 to 4 in of ease
Size   Body       Target  Written  Inches  Jump   Fit         Proposed  Inches  Jump   Fit
S     32.00  34.00–36.00      176   35.20         fits             180   36.00         fits  176 fits, but 180 suits the other sizes better.
M     36.00  38.00–40.00      201   40.20  +5.00  0.20 loose       195   39.00  +3.00  fits  Sample not kept: another count fits better than 201.
L     40.00  42.00–44.00      216   43.20  +3.00  fits             210   42.00  +3.00  fits  216 fits, but 210 suits the other sizes better.
Written: 2 of 3 fit, 0 uneven jumps, 2 gaps (4.00 in)
  Uncovered bodies: 33.20–36.20, 38.20–39.20
Proposed: 3 of 3 fit, 0 uneven jumps, 2 gaps (2.00 in)
  Uncovered bodies: 34.00–35.00, 37.00–38.00
  Counts: 180 (195, 210)

Arm: 5 sts per inch; multiple of 4, so steps of 0.80 in; 1 to 3 in of ease
Size   Body       Target  Written  Inches  Jump   Fit   Proposed  Inches  Jump   Fit
S     11.00  12.00–14.00       64   12.80         fits        64   12.80         fits
M     12.00  13.00–15.00       70   14.00  +1.20  fits        68   13.60  +0.80  fits  Sample not kept: 70 breaks the repeat.
L     13.50  14.50–16.50       76   15.20  +1.20  fits        76   15.20  +1.60  fits
Written: 3 of 3 fit, 0 uneven jumps, no gaps
  Uncovered bodies: none
Proposed: 3 of 3 fit, 0 uneven jumps, no gaps
  Uncovered bodies: none
  Counts: 64 (68, 76)

Neck: 4 sts per inch; multiple of 4, so steps of 1.00 in; ease varies by size
Size   Body       Target  Written  Inches  Jump    Fit   Proposed  Inches  Jump   Fit
S     14.00  16.00–18.00       68   17.00          fits        68   17.00         fits
M     15.00  17.00–19.00       76   19.00  +2.00!  fits        72   18.00  +1.00  fits  Sample not kept: 76 would put the sizes out of order.
L     16.00  17.00–18.00       72   18.00  -1.00!  fits        72   18.00  +0.00  fits
Written: 3 of 3 fit, 2 uneven jumps, no gaps
  Uncovered bodies: none
Proposed: 3 of 3 fit, 0 uneven jumps, no gaps
  Uncovered bodies: none
  Counts: 68 (72, 72)
