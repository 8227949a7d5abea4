A Third Size Serves
Measurements are in inches, and ! marks an uneven jump.

Chest: 4 sts per inch; multiple of 4, so steps of 1.00 in; ease varies by size
Size   Body       Target  Written  Inches  Jump   Fit   Proposed  Inches  Jump   Fit
A     30.00  30.00–32.00      124   31.00         fits       124   31.00         fits
B     33.00  33.00–36.50      136   34.00  +3.00  fits       136   34.00  +3.00  fits
C     36.00  36.00–38.00      144   36.00  +2.00  fits       144   36.00  +2.00  fits
D     38.00  40.50–41.00      164   41.00  +5.00  fits       164   41.00  +5.00  fits
E     40.00  44.00–51.00      184   46.00  +5.00  fits       184   46.00  +5.00  fits
Written: 5 of 5 fit, 0 uneven jumps, no gaps
  Uncovered bodies: none
Proposed: 5 of 5 fit, 0 uneven jumps, no gaps
  Uncovered bodies: none
  Counts: 124 (136, 144, 164, 184)

Arm: 4 sts per inch; multiple of 4, so steps of 1.00 in; ease varies by size
Size   Body       Target  Written  Inches  Jump   Fit   Proposed  Inches  Jump   Fit
A     30.00  30.00–32.00      124   31.00         fits       128   32.00         fits  124 fits, but 128 suits the other sizes better.
B     33.00  33.00–36.50      136   34.00  +3.00  fits       144   36.00  +4.00  fits  136 fits, but 144 suits the other sizes better.
C     36.00  36.00–38.00      144   36.00  +2.00  fits       152   38.00  +2.00  fits  144 fits, but 152 suits the other sizes better.
D     38.00  40.50–41.00      164   41.00  +5.00  fits       164   41.00  +3.00  fits
E     40.00  44.00–51.00      185   46.25  +5.25  fits       192   48.00  +7.00  fits  185 breaks the repeat.
Written: 5 of 5 fit, 0 uneven jumps, no gaps
  Uncovered bodies: none
Proposed: 5 of 5 fit, 0 uneven jumps, 1 gap (0.50 in)
  Uncovered bodies: 32.00–32.50
  Counts: 128 (144, 152, 164, 192)

Neck: 4 sts per inch; multiple of 4, so steps of 1.00 in; 2 to 4 in of ease
Size   Body       Target  Written  Inches  Jump   Fit   Proposed  Inches  Jump   Fit
A     13.00  15.00–17.00       60   15.00         fits        60   15.00         fits
B     14.00  16.00–18.00       64   16.00  +1.00  fits        64   16.00  +1.00  fits
C     15.00  17.00–19.00       68   17.00  +1.00  fits        68   17.00  +1.00  fits
D     16.00  18.00–20.00       72   18.00  +1.00  fits        72   18.00  +1.00  fits
E     17.00  19.00–21.00       76   19.00  +1.00  fits        76   19.00  +1.00  fits
Written: 5 of 5 fit, 0 uneven jumps, no gaps
  Uncovered bodies: none
Proposed: 5 of 5 fit, 0 uneven jumps, no gaps
  Uncovered bodies: none
  Counts: 60 (64, 68, 72, 76)
