gauge: 5
sizes: L M S
[chest]
repeat: 4
least ease: 2
most ease: 4
body: 40 36 32
stitches: 216 196 176
[arm]
repeat: 4
least ease: 1
most ease: 3
body: 13.5 12 11
stitches: 76 68 64
[neck]
repeat: 4
least ease: 2
most ease: 4
body: 16 15 14
stitches: 92 88 84