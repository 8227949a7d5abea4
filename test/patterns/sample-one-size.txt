gauge: 5
sizes: One
sample: One
[chest]
repeat: 8
edge: 2
least ease: 2
most ease: 6
body: 40
stitches: 210
[arm]
repeat: 6
least ease: 1
most ease: 3
body: 12
stitches: 72
[neck]
repeat: 4
least ease: 2
most ease: 4
body: 15
stitches: 88
