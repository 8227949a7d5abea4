gauge: 5
sizes: XS S M L XL# pasted [chest]
repeat: 4
least ease: 2
most ease: 4
body: 28 32 63 40 44
stitches: 156 176 196 216 236
[arm]
repeat: 4
least ease: 1
most ease: 3
body: 10 11 12 13 14
stitches: 60 64 68 76 80
[neck]
repeat: 4
least ease: 2
most ease: 4
body: 13 14 15 16 17
stitches: 80 84 88 92 100