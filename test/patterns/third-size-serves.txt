title: A Third Size Serves
gauge: 4
sizes: A B C D E
[chest]
repeat: 4
least ease: 0 0 0 2.5 4
most ease: 2 3.5 2 3 11
body: 30 33 36 38 40
stitches: 124 136 144 164 184
[arm]
repeat: 4
least ease: 0 0 0 2.5 4
most ease: 2 3.5 2 3 11
body: 30 33 36 38 40
stitches: 124 136 144 164 185
[neck]
repeat: 4
least ease: 2
most ease: 4
body: 13 14 15 16 17
stitches: 60 64 68 72 76
