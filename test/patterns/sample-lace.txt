title: Lace Yoke Cardigan
gauge: 5.5
sample: 7
sizes: 1 2 3 4 5 6 7 8 9 10 11 12
[chest]
repeat: 18
edge: 1
least ease: 2
most ease: 4
body: 28 32 36 40 44 48 52 56 60 64 68 72
stitches: 163 (199, 217, 235, 253)(289, 307, 325, 343)(361, 397, 415)
[arm]
repeat: 4
least ease: 1
most ease: 2.5
body: 9.75 10.25 11 12 13.5 15.5 17 18.5 19.5 21 22.5 24
stitches: 64 68 72 76 84 96 104 112 116 124 132 140
[neck]
repeat: 4
least ease: 4
most ease: 7
body: 13 13.5 14 14.5 15 15.5 16 16.5 17 17.5 18 18.5
stitches: 100 100 104 104 108 108 112 112 116 120 124 128
