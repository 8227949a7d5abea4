Lace Cardigan
Measurements are in inches, and ! marks an uneven jump.

Chest: 5.5 sts per inch; multiple of 18 + 1 (or + 5, 9, 13); 2 to 4 in of ease
Size   Body       Target  Written  Inches  Jump    Fit         Proposed  Inches  Jump   Fit
XS    28.00  30.00–32.00      163   29.64          0.36 tight       175   31.82         fits  175 has an edge of 13.
S     32.00  34.00–36.00      199   36.18  +6.55!  0.18 loose       193   35.09  +3.27  fits  193 has an edge of 13.
M     36.00  38.00–40.00      217   39.45  +3.27   fits             217   39.45  +4.36  fits
L     40.00  42.00–44.00      235   42.73  +3.27   fits             235   42.73  +3.27  fits
XL    44.00  46.00–48.00      253   46.00  +3.27   fits             253   46.00  +3.27  fits
2X    48.00  50.00–52.00      289   52.55  +6.55!  0.55 loose       275   50.00  +4.00  fits  275 has an edge of 5.
Written: 3 of 6 fit, 2 uneven jumps, 5 gaps (12.00 in)
  Uncovered bodies: 28.00–32.18, 34.18–35.45, 37.45–38.73, 40.73–42.00, 44.00–48.00
Proposed: 6 of 6 fit, 0 uneven jumps, 5 gaps (8.18 in)
  Uncovered bodies: 29.82–31.09, 33.09–35.45, 37.45–38.73, 40.73–42.00, 44.00–46.00
  Counts: 175 (193, 217, 235, 253, 275)
  Repeats: 9 (10, 12, 13, 14, 15)
  Edges: 13 (13, 1, 1, 1, 5)

Arm: 5 sts per inch; multiple of 6 (or + 2, 4); 1.5 to 2.5 in of ease
Size   Body       Target  Written  Inches  Jump    Fit         Proposed  Inches  Jump   Fit
XS     9.50  11.00–12.00       54   10.80          0.20 tight        60   12.00         fits
S     10.25  11.75–12.75       60   12.00  +1.20   fits              62   12.40  +0.40  fits  60 fits, but 62 suits the other sizes better. 62 has an edge of 2.
M     11.00  12.50–13.50       66   13.20  +1.20   fits              66   13.20  +0.80  fits
L     11.75  13.25–14.25       66   13.20  +0.00!  0.05 tight        68   13.60  +0.40  fits  68 has an edge of 2.
XL    12.75  14.25–15.25       72   14.40  +1.20   fits              72   14.40  +0.80  fits
2X    13.75  15.25–16.25       84   16.80  +2.40!  0.55 loose        78   15.60  +1.20  fits
Written: 3 of 6 fit, 2 uneven jumps, 3 gaps (1.25 in)
  Uncovered bodies: 10.50–10.70, 11.70–11.90, 12.90–13.75
Proposed: 6 of 6 fit, 0 uneven jumps, 1 gap (0.20 in)
  Uncovered bodies: 12.90–13.10
  Counts: 60 (62, 66, 68, 72, 78)
  Repeats: 10 (10, 11, 11, 12, 13)
  Edges: 0 (2, 0, 2, 0, 0)

Neck: 5.5 sts per inch; multiple of 4, so steps of 0.73 in; 4 to 7 in of ease
Size   Body       Target  Written  Inches  Jump   Fit   Proposed  Inches  Jump   Fit
XS    13.00  17.00–20.00      100   18.18         fits       100   18.18         fits
S     13.50  17.50–20.50      100   18.18  +0.00  fits       100   18.18  +0.00  fits
M     14.00  18.00–21.00      104   18.91  +0.73  fits       104   18.91  +0.73  fits
L     14.50  18.50–21.50      104   18.91  +0.00  fits       104   18.91  +0.00  fits
XL    15.00  19.00–22.00      108   19.64  +0.73  fits       108   19.64  +0.73  fits
2X    15.50  19.50–22.50      108   19.64  +0.00  fits       108   19.64  +0.00  fits
Written: 6 of 6 fit, 0 uneven jumps, no gaps
  Uncovered bodies: none
Proposed: 6 of 6 fit, 0 uneven jumps, no gaps
  Uncovered bodies: none
  Counts: 100 (100, 104, 104, 108, 108)
