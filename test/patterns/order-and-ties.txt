title: Order and Ties
gauge: 4
sizes: S M
[chest]
repeat: 8
least ease: 2.5
most ease: 3.5
body: 32 36
stitches: 136 152
[arm]
repeat: 10
edge: 4
least ease: 3.25 -0.5
most ease: 3.25 2.5
body: 19.75 20.25
stitches: 94 84
[neck]
repeat: 4
least ease: 2
most ease: 3
body: 15 13
stitches: 72 64
