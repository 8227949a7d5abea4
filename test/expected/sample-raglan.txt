Raglan
Measurements are in inches, and ! marks an uneven jump.

Chest: 5 sts per inch; multiple of 8, so steps of 1.60 in; 2 to 6 in of ease
Size   Body       Target  Written  Inches  Jump    Fit         Proposed  Inches  Jump   Fit
S     32.00  34.00–38.00      176   35.20          fits             184   36.80         fits  176 fits, but 184 suits the other sizes better.
M     36.00  38.00–42.00      208   41.60  +6.40!  fits             208   41.60  +4.80  fits  Kept as the sample.
L     40.00  42.00–46.00      232   46.40  +4.80   0.40 loose       224   44.80  +3.20  fits
XL    44.00  46.00–50.00      240   48.00  +1.60!  fits             240   48.00  +3.20  fits
Written: 3 of 4 fit, 2 uneven jumps, 2 gaps (3.20 in)
  Uncovered bodies: 33.20–35.60, 39.60–40.40
Proposed: 4 of 4 fit, 0 uneven jumps, 1 gap (0.80 in)
  Uncovered bodies: 34.80–35.60
  Counts: 184 (208, 224, 240)

Arm: 5 sts per inch; multiple of 4, so steps of 0.80 in; 1 to 3 in of ease
Size   Body       Target  Written  Inches  Jump   Fit   Proposed  Inches  Jump   Fit
S     10.50  11.50–13.50       60   12.00         fits        60   12.00         fits
M     11.00  12.00–14.00       64   12.80  +0.80  fits        64   12.80  +0.80  fits  Kept as the sample.
L     12.00  13.00–15.00       70   14.00  +1.20  fits        68   13.60  +0.80  fits  70 breaks the repeat.
XL    13.50  14.50–16.50       76   15.20  +1.20  fits        76   15.20  +1.60  fits
Written: 4 of 4 fit, 0 uneven jumps, no gaps
  Uncovered bodies: none
Proposed: 4 of 4 fit, 0 uneven jumps, no gaps
  Uncovered bodies: none
  Counts: 60 (64, 68, 76)

Neck: 5 sts per inch; multiple of 4, so steps of 0.80 in; 2 to 4 in of ease
Size   Body       Target  Written  Inches  Jump   Fit   Proposed  Inches  Jump   Fit
S     14.00  16.00–18.00       84   16.80         fits        84   16.80         fits
M     14.50  16.50–18.50       88   17.60  +0.80  fits        88   17.60  +0.80  fits  Kept as the sample.
L     15.00  17.00–19.00       92   18.40  +0.80  fits        92   18.40  +0.80  fits
XL    15.50  17.50–19.50       92   18.40  +0.00  fits        92   18.40  +0.00  fits
Written: 4 of 4 fit, 0 uneven jumps, no gaps
  Uncovered bodies: none
Proposed: 4 of 4 fit, 0 uneven jumps, no gaps
  Uncovered bodies: none
  Counts: 84 (88, 92, 92)
