title: Ribbed Tee: Close Fit
  GAUGE :4.4
sizes: S M L
[neck]
gauge: 6
repeat: 4
least ease: -2
most ease: -1
body: 21 22 23
stitches: 116 124 128
[Arm]
repeat: 1
least ease: 0.1
most ease: 0.1
body: 9.9 12.4 14.9
stitches: 44 55 66
[chest]
repeat: 4
edge: 2
least ease: -4
most ease: -1
Body:	32 35 38
stitches: 130 (142, 166)
