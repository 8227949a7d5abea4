Jumps at Their Limits
Measurements are in inches, and ! marks an uneven jump.

Chest: 10 sts per inch; multiple of 1, so steps of 0.10 in; 0 to 6 in of ease
Size   Body       Target  Written  Inches  Jump    Fit   Proposed  Inches  Jump   Fit
XS    30.00  30.00–36.00      330   33.00          fits       330   33.00         fits
S     33.00  33.00–39.00      370   37.00  +4.00   fits       370   37.00  +4.00  fits
M     36.00  36.00–42.00      390   39.00  +2.00   fits       390   39.00  +2.00  fits
L     39.00  39.00–45.00      431   43.10  +4.10!  fits       420   42.00  +3.00  fits  431 fits, but 420 suits the other sizes better.
XL    42.00  42.00–48.00      450   45.00  +1.90!  fits       450   45.00  +3.00  fits
Written: 5 of 5 fit, 2 uneven jumps, no gaps
  Uncovered bodies: none
Proposed: 5 of 5 fit, 0 uneven jumps, no gaps
  Uncovered bodies: none
  Counts: 330 (370, 390, 420, 450)

Arm: 10 sts per inch; multiple of 1, so steps of 0.10 in; 1 to 3 in of ease
Size   Body       Target  Written  Inches  Jump    Fit   Proposed  Inches  Jump   Fit
XS    10.00  11.00–13.00      120   12.00          fits       120   12.00         fits
S     10.60  11.60–13.60      131   13.10  +1.10   fits       131   13.10  +1.10  fits
M     11.20  12.20–14.20      132   13.20  +0.10   fits       132   13.20  +0.10  fits
L     11.80  12.80–14.80      144   14.40  +1.20!  fits       138   13.80  +0.60  fits  144 fits, but 138 suits the other sizes better.
XL    12.40  13.40–15.40      144   14.40  +0.00!  fits       144   14.40  +0.60  fits
Written: 5 of 5 fit, 2 uneven jumps, no gaps
  Uncovered bodies: none
Proposed: 5 of 5 fit, 0 uneven jumps, no gaps
  Uncovered bodies: none
  Counts: 120 (131, 132, 138, 144)

Neck: 10 sts per inch; multiple of 1, so steps of 0.10 in; 2 to 4 in of ease
Size   Body       Target  Written  Inches  Jump    Fit   Proposed  Inches  Jump   Fit
XS    14.00  16.00–18.00      170   17.00          fits       169   16.90         fits  170 fits, but 169 suits the other sizes better.
S     14.00  16.00–18.00      169   16.90  -0.10!  fits       169   16.90  +0.00  fits
M     14.00  16.00–18.00      169   16.90  +0.00   fits       169   16.90  +0.00  fits
L     14.00  16.00–18.00      174   17.40  +0.50   fits       174   17.40  +0.50  fits
XL    14.00  16.00–18.00      180   18.00  +0.60!  fits       174   17.40  +0.00  fits  180 fits, but 174 suits the other sizes better.
Written: 5 of 5 fit, 2 uneven jumps, no gaps
  Uncovered bodies: none
Proposed: 5 of 5 fit, 0 uneven jumps, no gaps
  Uncovered bodies: none
  Counts: 169 (169, 169, 174, 174)
