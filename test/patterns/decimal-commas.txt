gauge: 5
sizes: S M
[chest]
repeat: 4
least ease: 1,5
most ease: 2,5
body: 32 36
stitches: 168 188
[arm]
repeat: 4
least ease: 1
most ease: 3
body: 11 12
stitches: 64 68
[neck]
repeat: 4
least ease: 2
most ease: 4
body: 14 15
stitches: 84 88