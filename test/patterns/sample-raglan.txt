title: Raglan
gauge: 5
sizes: S M L XL
sample: M
[chest]
repeat: 8
least ease: 2
most ease: 6
body: 32 36 40 44
stitches: 176 (208, 232, 240)
[arm]
repeat: 4
least ease: 1
most ease: 3
body: 10.5 11 12 13.5
stitches: 60 (64, 70, 76)
[neck]
repeat: 4
least ease: 2
most ease: 4
body: 14 14.5 15 15.5
stitches: 84 (88, 92, 92)
