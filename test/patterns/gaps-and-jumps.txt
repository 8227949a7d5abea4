title: Gaps and Jumps
gauge: 4
sizes: S M L
[chest]
repeat: 16
other edges: 4 8 12
least ease: 2
most ease: 5
body: 32 36 39
stitches: 144 160 176
[arm]
repeat: 8
other edges: 4
least ease: 1
most ease: 2
body: 10 11 12
stitches: 48 48 56
[neck]
repeat: 8
other edges: 2 4 6
least ease: 2
most ease: 3
body: 13.5 15.5 17.5
stitches: 64 72 80
