title: Lace Cardigan
gauge: 5.5
sizes: XS S M L XL 2X
[chest]
repeat: 18
edge: 1
other edges: 13, 5, 9
least ease: 2
most ease: 4
body: 28 32 36 40 44 48
stitches: 163 (199, 217, 235, 253, 289)
[arm]
gauge: 5
repeat: 6
other edges: 2 4
least ease: 1.5
most ease: 2.5
body: 9.5 10.25 11 11.75 12.75 13.75
stitches: 54 (60, 66, 66, 72, 84)
[neck]
repeat: 4
least ease: 4
most ease: 7
body: 13 13.5 14 14.5 15 15.5
stitches: 100 (100, 104, 104, 108, 108)
