title: Pasted
gauge: 5sizes: Petite Tall[chest]
repeat: 4
# noteedge: 2
least ease: 2, 3
most ease: 4, 6
body: 32 32
stitches: 174,182
[arm]
repeat: 4
# noteedge: 2
least ease: 1
most ease: 3
body: 11.5 11
stitches: 66 66
[neck]
repeat: 4
# note edge: 2 least ease: 2
most ease: 4
body: 14 15
stitches: 86 90