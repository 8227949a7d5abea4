Sweater
Measurements are in inches, and ! marks an uneven jump.

Chest: 4 sts per inch; multiple of 16, so steps of 4.00 in; 2 to 3 in of ease
Size   Body       Target  Written  Inches  Jump   Fit         Proposed  Inches  Jump   Fit
S     31.00  33.00–34.00      144   36.00         2.00 loose       144   36.00         2.00 loose  No count fits: nearest 128 (32.00) and 144 (36.00). Kept as the sample.
M     36.00  38.00–39.00      160   40.00  +4.00  1.00 loose       160   40.00  +4.00  1.00 loose  No count fits: nearest 144 (36.00) and 160 (40.00).
L     40.00  42.00–43.00      176   44.00  +4.00  1.00 loose       176   44.00  +4.00  1.00 loose  No count fits: nearest 160 (40.00) and 176 (44.00).
Written: 0 of 3 fit, 0 uneven jumps, 3 gaps (7.00 in)
  Uncovered bodies: 31.00–33.00, 34.00–37.00, 38.00–40.00
Proposed: 0 of 3 fit, 0 uneven jumps, 3 gaps (7.00 in)
  Uncovered bodies: 31.00–33.00, 34.00–37.00, 38.00–40.00
  Counts: 144 (160, 176)

Arm: 4 sts per inch; multiple of 8, so steps of 2.00 in; 1 to 2 in of ease
Size   Body       Target  Written  Inches  Jump    Fit         Proposed  Inches  Jump    Fit
S     11.50  12.50–13.50       48   12.00          0.50 tight        48   12.00          0.50 tight  No count fits: nearest 48 (12.00) and 56 (14.00). Kept as the sample.
M     12.00  13.00–14.00       56   14.00  +2.00!  fits              56   14.00  +2.00!  fits
L     14.00  15.00–16.00       64   16.00  +2.00   fits              64   16.00  +2.00   fits
Written: 2 of 3 fit, 1 uneven jump, 2 gaps (1.50 in)
  Uncovered bodies: 11.50–12.00, 13.00–14.00
Proposed: 2 of 3 fit, 1 uneven jump, 2 gaps (1.50 in)
  Uncovered bodies: 11.50–12.00, 13.00–14.00
  Counts: 48 (56, 64)

Neck: 4 sts per inch; multiple of 4, so steps of 1.00 in; 2 to 4 in of ease
Size   Body       Target  Written  Inches  Jump   Fit   Proposed  Inches  Jump   Fit
S     14.00  16.00–18.00       68   17.00         fits        68   17.00         fits  Kept as the sample.
M     15.00  17.00–19.00       72   18.00  +1.00  fits        72   18.00  +1.00  fits
L     16.00  18.00–20.00       76   19.00  +1.00  fits        76   19.00  +1.00  fits
Written: 3 of 3 fit, 0 uneven jumps, no gaps
  Uncovered bodies: none
Proposed: 3 of 3 fit, 0 uneven jumps, no gaps
  Uncovered bodies: none
  Counts: 68 (72, 76)
