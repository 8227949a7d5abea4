title: Side Panels
gauge: 4
sizes: S M L
[chest]
repeat: 12
other edges: 4 8
least ease: 2
most ease: 6
body: 32 36 40
stitches: 148 164 180
[arm]
repeat: 8
other edges: 2 4 6
least ease: 1
most ease: 3
body: 11 13 15
stitches: 50 58 65
[neck]
repeat: 8
other edges: 2 4 6
least ease: 2
most ease: 4
body: 14 16 18
stitches: 72 80 88
