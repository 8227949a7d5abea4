Lace Yoke Cardigan
Measurements are in inches, and ! marks an uneven jump.

Chest: 5.5 sts per inch; multiple of 18 + 1, so steps of 3.27 in; 2 to 4 in of ease
Size   Body       Target  Written  Inches  Jump    Fit         Proposed  Inches  Jump    Fit
1     28.00  30.00–32.00      163   29.64          0.36 tight       163   29.64          0.36 tight  No count fits: nearest 163 (29.64) and 181 (32.91).
2     32.00  34.00–36.00      199   36.18  +6.55!  0.18 loose       199   36.18  +6.55!  0.18 loose  No count fits: nearest 181 (32.91) and 199 (36.18).
3     36.00  38.00–40.00      217   39.45  +3.27   fits             217   39.45  +3.27   fits
4     40.00  42.00–44.00      235   42.73  +3.27   fits             235   42.73  +3.27   fits
5     44.00  46.00–48.00      253   46.00  +3.27   fits             253   46.00  +3.27   fits
6     48.00  50.00–52.00      289   52.55  +6.55!  0.55 loose       289   52.55  +6.55!  0.55 loose  No count fits: nearest 271 (49.27) and 289 (52.55).
7     52.00  54.00–56.00      307   55.82  +3.27   fits             307   55.82  +3.27   fits        Kept as the sample.
8     56.00  58.00–60.00      325   59.09  +3.27   fits             325   59.09  +3.27   fits
9     60.00  62.00–64.00      343   62.36  +3.27   fits             343   62.36  +3.27   fits
10    64.00  66.00–68.00      361   65.64  +3.27   0.36 tight       361   65.64  +3.27   0.36 tight  No count fits: nearest 361 (65.64) and 379 (68.91).
11    68.00  70.00–72.00      397   72.18  +6.55!  0.18 loose       397   72.18  +6.55!  0.18 loose  No count fits: nearest 379 (68.91) and 397 (72.18).
12    72.00  74.00–76.00      415   75.45  +3.27   fits             415   75.45  +3.27   fits
Written: 7 of 12 fit, 3 uneven jumps, 11 gaps (23.45 in)
  Uncovered bodies: 28.00–32.18, 34.18–35.45, 37.45–38.73, 40.73–42.00, 44.00–48.55, 50.55–51.82, 53.82–55.09, 57.09–58.36, 60.36–61.64, 63.64–68.18, 70.18–71.45
Proposed: 7 of 12 fit, 3 uneven jumps, 11 gaps (23.45 in)
  Uncovered bodies: 28.00–32.18, 34.18–35.45, 37.45–38.73, 40.73–42.00, 44.00–48.55, 50.55–51.82, 53.82–55.09, 57.09–58.36, 60.36–61.64, 63.64–68.18, 70.18–71.45
  Counts: 163 (199, 217, 235, 253, 289, 307, 325, 343, 361, 397, 415)

Arm: 5.5 sts per inch; multiple of 4, so steps of 0.73 in; 1 to 2.5 in of ease
Size   Body       Target  Written  Inches  Jump   Fit   Proposed  Inches  Jump   Fit
1      9.75  10.75–12.25       64   11.64         fits        64   11.64         fits
2     10.25  11.25–12.75       68   12.36  +0.73  fits        68   12.36  +0.73  fits
3     11.00  12.00–13.50       72   13.09  +0.73  fits        72   13.09  +0.73  fits
4     12.00  13.00–14.50       76   13.82  +0.73  fits        76   13.82  +0.73  fits
5     13.50  14.50–16.00       84   15.27  +1.45  fits        84   15.27  +1.45  fits
6     15.50  16.50–18.00       96   17.45  +2.18  fits        96   17.45  +2.18  fits
7     17.00  18.00–19.50      104   18.91  +1.45  fits       104   18.91  +1.45  fits  Kept as the sample.
8     18.50  19.50–21.00      112   20.36  +1.45  fits       112   20.36  +1.45  fits
9     19.50  20.50–22.00      116   21.09  +0.73  fits       116   21.09  +0.73  fits
10    21.00  22.00–23.50      124   22.55  +1.45  fits       124   22.55  +1.45  fits
11    22.50  23.50–25.00      132   24.00  +1.45  fits       132   24.00  +1.45  fits
12    24.00  25.00–26.50      140   25.45  +1.45  fits       140   25.45  +1.45  fits
Written: 12 of 12 fit, 0 uneven jumps, 1 gap (0.68 in)
  Uncovered bodies: 14.27–14.95
Proposed: 12 of 12 fit, 0 uneven jumps, 1 gap (0.68 in)
  Uncovered bodies: 14.27–14.95
  Counts: 64 (68, 72, 76, 84, 96, 104, 112, 116, 124, 132, 140)

Neck: 5.5 sts per inch; multiple of 4, so steps of 0.73 in; 4 to 7 in of ease
Size   Body       Target  Written  Inches  Jump   Fit         Proposed  Inches  Jump   Fit
1     13.00  17.00–20.00      100   18.18         fits             100   18.18         fits
2     13.50  17.50–20.50      100   18.18  +0.00  fits             100   18.18  +0.00  fits
3     14.00  18.00–21.00      104   18.91  +0.73  fits             104   18.91  +0.73  fits
4     14.50  18.50–21.50      104   18.91  +0.00  fits             104   18.91  +0.00  fits
5     15.00  19.00–22.00      108   19.64  +0.73  fits             108   19.64  +0.73  fits
6     15.50  19.50–22.50      108   19.64  +0.00  fits             108   19.64  +0.00  fits
7     16.00  20.00–23.00      112   20.36  +0.73  fits             112   20.36  +0.73  fits  Kept as the sample.
8     16.50  20.50–23.50      112   20.36  +0.00  0.14 tight       116   21.09  +0.73  fits
9     17.00  21.00–24.00      116   21.09  +0.73  fits             116   21.09  +0.00  fits
10    17.50  21.50–24.50      120   21.82  +0.73  fits             120   21.82  +0.73  fits
11    18.00  22.00–25.00      124   22.55  +0.73  fits             124   22.55  +0.73  fits
12    18.50  22.50–25.50      128   23.27  +0.73  fits             128   23.27  +0.73  fits
Written: 11 of 12 fit, 0 uneven jumps, no gaps
  Uncovered bodies: none
Proposed: 12 of 12 fit, 0 uneven jumps, no gaps
  Uncovered bodies: none
  Counts: 100 (100, 104, 104, 108, 108, 112, 116, 116, 120, 124, 128)
