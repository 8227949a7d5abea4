sample: XL
gauge: 4
sizes: S M L XL
[chest]
repeat: 8
least ease: 2
most ease: 5
body: 32 36 40 44
stitches: 144 160 176 184
[arm]
repeat: 2
least ease: 1
most ease: 3
body: 10 11 12 13
stitches: 48 52 56 60
[neck]
repeat: 4
least ease: 2
most ease: 5
body: 14 14.5 15 15.5
stitches: 72 68 72 72
