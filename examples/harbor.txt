# Measurements are in inches, and each count goes all the way around.
title: Harbor Pullover
gauge: 5
sizes: XXS XS S M L XL 2X 3X 4X 5X 6X 7X

[chest]
repeat: 8
edge: 2
least ease: 2
most ease: 5.5
body: 30 33 36 39 42 45 48 51 54 57 60 63
stitches: 170 (178, 194, 210, 226, 250, 258, 274, 274, 306, 322, 338)

[arm]
repeat: 6
least ease: 1.5
most ease: 2.5
body: 9.5 10.25 11 11.75 12.75 13.75 15 16.25 17.5 18.75 20 21.25
stitches: 54 (60, 66, 66, 72, 84, 84, 90, 96, 102, 114, 114)

[neck]
# The ribbing is worked on smaller needles.
gauge: 5.5
repeat: 4
least ease: 4
most ease: 5.5
body: 13 13.5 14 14.5 15 15.5 16 16.5 17 17.5 18 18.5
stitches: 96 (100, 104, 104, 108, 110, 112, 124, 120, 124, 124, 128)
