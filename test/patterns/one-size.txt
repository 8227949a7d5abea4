gauge: 5
sizes: One
[chest]
repeat: 18
edge: 9
other edges: 18 1
least ease: 2
most ease: 2
body: 37.6
stitches: 189
[arm]
repeat: 6
least ease: 1
most ease: 2
body: 12
stitches: 66
[neck]
repeat: 4
least ease: 2
most ease: 4
body: 15
stitches: 88
