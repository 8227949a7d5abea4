Ribbed Tee: Close Fit
Measurements are in inches, and ! marks an uneven jump.

Chest: 4.4 sts per inch; multiple of 4 + 2, so steps of 0.91 in; -4 to -1 in of ease
Size   Body       Target  Written  Inches  Jump    Fit         Proposed  Inches  Jump   Fit
S     32.00  28.00–31.00      130   29.55          fits             130   29.55         fits
M     35.00  31.00–34.00      142   32.27  +2.73   fits             142   32.27  +2.73  fits
L     38.00  34.00–37.00      166   37.73  +5.45!  0.73 loose       154   35.00  +2.73  fits
Written: 2 of 3 fit, 1 uneven jump, 1 gap (1.73 in)
  Uncovered bodies: 36.27–38.00
Proposed: 3 of 3 fit, 0 uneven jumps, no gaps
  Uncovered bodies: none
  Counts: 130 (142, 154)

Arm: 4.4 sts per inch; multiple of 1, so steps of 0.23 in; 0.1 in of ease
Size   Body  Target  Written  Inches  Jump   Fit   Proposed  Inches  Jump   Fit
S      9.90   10.00       44   10.00         fits        44   10.00         fits
M     12.40   12.50       55   12.50  +2.50  fits        55   12.50  +2.50  fits
L     14.90   15.00       66   15.00  +2.50  fits        66   15.00  +2.50  fits
Written: 3 of 3 fit, 0 uneven jumps, 2 gaps (5.00 in)
  Uncovered bodies: 9.90–12.40, 12.40–14.90
Proposed: 3 of 3 fit, 0 uneven jumps, 2 gaps (5.00 in)
  Uncovered bodies: 9.90–12.40, 12.40–14.90
  Counts: 44 (55, 66)

Neck: 6 sts per inch; multiple of 4, so steps of 0.67 in; -2 to -1 in of ease
Size   Body       Target  Written  Inches  Jump   Fit   Proposed  Inches  Jump   Fit
S     21.00  19.00–20.00      116   19.33         fits       120   20.00         fits  116 fits, but 120 suits the other sizes better.
M     22.00  20.00–21.00      124   20.67  +1.33  fits       124   20.67  +0.67  fits
L     23.00  21.00–22.00      128   21.33  +0.67  fits       128   21.33  +0.67  fits
Written: 3 of 3 fit, 0 uneven jumps, 1 gap (0.33 in)
  Uncovered bodies: 21.33–21.67
Proposed: 3 of 3 fit, 0 uneven jumps, no gaps
  Uncovered bodies: none
  Counts: 120 (124, 128)
