Order and Ties
Measurements are in inches, and ! marks an uneven jump.

Chest: 4 sts per inch; multiple of 8, so steps of 2.00 in; 2.5 to 3.5 in of ease
Size   Body       Target  Written  Inches  Jump   Fit         Proposed  Inches  Jump   Fit
S     32.00  34.50–35.50      136   34.00         0.50 tight       136   34.00         0.50 tight  No count fits: nearest 136 (34.00) and 144 (36.00).
M     36.00  38.50–39.50      152   38.00  +4.00  0.50 tight       152   38.00  +4.00  0.50 tight  No count fits: nearest 152 (38.00) and 160 (40.00).
Written: 0 of 2 fit, 0 uneven jumps, 2 gaps (3.00 in)
  Uncovered bodies: 32.00–34.50, 35.50–36.00
Proposed: 0 of 2 fit, 0 uneven jumps, 2 gaps (3.00 in)
  Uncovered bodies: 32.00–34.50, 35.50–36.00
  Counts: 136 (152)

Arm: 4 sts per inch; multiple of 10 + 4, so steps of 2.50 in; ease varies by size
Size   Body       Target  Written  Inches  Jump    Fit         Proposed  Inches  Jump    Fit
S     19.75        23.00       94   23.50          0.50 loose        84   21.00          2.00 tight  No count fits: nearest 84 (21.00) and 94 (23.50). Left tight, so as not to outgrow the next size.
M     20.25  19.75–22.75       84   21.00  -2.50!  fits              84   21.00  +0.00!  fits
Written: 1 of 2 fit, 1 uneven jump, no gaps
  Uncovered bodies: none
Proposed: 1 of 2 fit, 1 uneven jump, no gaps
  Uncovered bodies: none
  Counts: 84 (84)

Neck: 4 sts per inch; multiple of 4, so steps of 1.00 in; 2 to 3 in of ease
Size   Body       Target  Written  Inches  Jump    Fit   Proposed  Inches  Jump    Fit
S     15.00  17.00–18.00       72   18.00          fits        68   17.00          fits        72 fits, but 68 suits the other sizes better.
M     13.00  15.00–16.00       64   16.00  -2.00!  fits        68   17.00  +0.00!  1.00 loose  Left roomy, so as not to shrink.
Written: 2 of 2 fit, 1 uneven jump, 1 gap (1.00 in)
  Uncovered bodies: 14.00–15.00
Proposed: 1 of 2 fit, 1 uneven jump, 1 gap (1.00 in)
  Uncovered bodies: 13.00–14.00
  Counts: 68 (68)
