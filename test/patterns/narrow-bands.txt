title: Narrow Bands
gauge: 4
sizes: S M
[chest]
repeat: 20
edge: 2
other edges: 8
least ease: 2
most ease: 2.5
body: 36 41
stitches: 142 182
[arm]
repeat: 48
edge: 6
other edges: 2 12
least ease: 1
most ease: 2
body: 10 13
stitches: 12 54
[neck]
repeat: 10
edge: 4
other edges: 0
least ease: 2
most ease: 2.5
body: 15.5 14
stitches: 74 64
