title: Wide Lace
gauge: 5
sizes: S M
sample: M
[chest]
repeat: 20
other edges: 10
least ease: 0.4
most ease: 0.8
body: 17.5 20
stitches: 90 110
[arm]
repeat: 20
other edges: 10
least ease: 0.4
most ease: 0.8
body: 13.5 11
stitches: 70 60
[neck]
repeat: 4
least ease: 2
most ease: 4
body: 11 12
stitches: 68 72
