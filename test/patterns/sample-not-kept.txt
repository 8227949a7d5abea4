title: Gansey
gauge: 5
sizes: S M L
sample: M
[chest]
repeat: 1
least ease: 2
most ease: 4
body: 32 36 40
stitches: 176 (201, 216)
[arm]
repeat: 4
least ease: 1
most ease: 3
body: 11 12 13.5
stitches: 64 (70, 76)
[neck]
repeat: 4
gauge: 4
least ease: 2 2 1
most ease: 4 4 2
body: 14 15 16
stitches: 68 (76, 72)
