Sweater
Measurements are in inches, and ! marks an uneven jump.

Chest: 4 sts per inch; multiple of 8, so steps of 2.00 in; 2 to 5 in of ease
Size   Body       Target  Written  Inches  Jump    Fit   Proposed  Inches  Jump   Fit
S     32.00  34.00–37.00      144   36.00          fits       136   34.00         fits  144 fits, but 136 suits the other sizes better.
M     36.00  38.00–41.00      160   40.00  +4.00   fits       152   38.00  +4.00  fits  160 fits, but 152 suits the other sizes better.
L     40.00  42.00–45.00      176   44.00  +4.00   fits       168   42.00  +4.00  fits  176 fits, but 168 suits the other sizes better.
XL    44.00  46.00–49.00      184   46.00  +2.00!  fits       184   46.00  +4.00  fits  Kept as the sample.
Written: 4 of 4 fit, 1 uneven jump, 2 gaps (2.00 in)
  Uncovered bodies: 34.00–35.00, 38.00–39.00
Proposed: 4 of 4 fit, 0 uneven jumps, 3 gaps (3.00 in)
  Uncovered bodies: 32.00–33.00, 36.00–37.00, 40.00–41.00
  Counts: 136 (152, 168, 184)

Arm: 4 sts per inch; multiple of 2, so steps of 0.50 in; 1 to 3 in of ease
Size   Body       Target  Written  Inches  Jump   Fit   Proposed  Inches  Jump   Fit
S     10.00  11.00–13.00       48   12.00         fits        48   12.00         fits
M     11.00  12.00–14.00       52   13.00  +1.00  fits        52   13.00  +1.00  fits
L     12.00  13.00–15.00       56   14.00  +1.00  fits        56   14.00  +1.00  fits
XL    13.00  14.00–16.00       60   15.00  +1.00  fits        60   15.00  +1.00  fits  Kept as the sample.
Written: 4 of 4 fit, 0 uneven jumps, no gaps
  Uncovered bodies: none
Proposed: 4 of 4 fit, 0 uneven jumps, no gaps
  Uncovered bodies: none
  Counts: 48 (52, 56, 60)

Neck: 4 sts per inch; multiple of 4, so steps of 1.00 in; 2 to 5 in of ease
Size   Body       Target  Written  Inches  Jump    Fit   Proposed  Inches  Jump   Fit
S     14.00  16.00–19.00       72   18.00          fits        72   18.00         fits
M     14.50  16.50–19.50       68   17.00  -1.00!  fits        72   18.00  +0.00  fits  68 fits, but 72 suits the other sizes better.
L     15.00  17.00–20.00       72   18.00  +1.00   fits        72   18.00  +0.00  fits
XL    15.50  17.50–20.50       72   18.00  +0.00   fits        72   18.00  +0.00  fits  Kept as the sample.
Written: 4 of 4 fit, 1 uneven jump, no gaps
  Uncovered bodies: none
Proposed: 4 of 4 fit, 0 uneven jumps, no gaps
  Uncovered bodies: none
  Counts: 72 (72, 72, 72)
