gauge: 4
sizes: S M L
sample: S
[chest]
repeat: 16
least ease: 2
most ease: 3
body: 31 36 40
stitches: 144 160 176
[arm]
repeat: 8
least ease: 1
most ease: 2
body: 11.5 12 14
stitches: 48 56 64
[neck]
repeat: 4
least ease: 2
most ease: 4
body: 14 15 16
stitches: 68 72 76
