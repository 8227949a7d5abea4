title: Jumps at Their Limits
gauge: 10
sizes: XS S M L XL
[chest]
repeat: 1
least ease: 0
most ease: 6
body: 30 33 36 39 42
stitches: 330 370 390 431 450
[arm]
repeat: 1
least ease: 1
most ease: 3
body: 10 10.6 11.2 11.8 12.4
stitches: 120 131 132 144 144
[neck]
repeat: 1
least ease: 2
most ease: 4
body: 14 14 14 14 14
stitches: 170 169 169 174 180
