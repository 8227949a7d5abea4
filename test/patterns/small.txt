# A comment.
title: Test Pullover
gauge: 5
sizes: S (M, L)

[chest]
repeat: 8
edge: 2
least ease: 2
most ease: 6
body: 32 36 40
stitches: 178 (186, 220)

[arm]
repeat: 6
least ease: 1.5
most ease: 2
body: 10.25 11 12.5
stitches: 60 66 72

[neck]
gauge: 6
repeat: 4
least ease: 2 2 -1
most ease: 4 4 0
body: 14 15 16
stitches: 100 108 96