gauge: 5.5
sizes: XS S M
sample: S
[chest]
repeat: 18
edge: 1
other edges: 5 9 13
least ease: 2
most ease: 4
body: 28 32 36
stitches: 163 189 217
[arm]
repeat: 12
other edges: 4
least ease: 1
most ease: 1.25
body: 9.75 10.25 11
stitches: 60 64 72
[neck]
repeat: 4
least ease: 4
most ease: 7
body: 13 13.5 14
stitches: 100 100 104
