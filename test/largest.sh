#!/bin/sh
# Runs the built program, $PROGRAM, on the hardest twelve sizes that it accepts, and on very many.
set -eu

# Takes the sizes' names, the least and the most ease, the bodies and the counts.
write_pattern() {
  printf 'gauge: 100\nsizes: %s\n' "$1"
  for part in chest arm neck; do
    printf '[%s]\nrepeat: 1\nleast ease: %s\nmost ease: %s\n' "$part" "$2" "$3"
    printf 'body: %s\nstitches: %s\n' "$4" "$5"
  done
}

numbers() { seq "$@" | tr '\n' ' '; }

# Each size has 10,001 counts that fit.
write_pattern "$(numbers 12)" -50 50 "$(numbers 989 1000)" "$(numbers 999989 1000000)" > wide.txt
"$PROGRAM" wide.txt --out wide.svg
[ "$(grep -c '>12 of 12 fit, 0 uneven jumps, no gaps<' wide.svg)" = 3 ]

write_pattern "$(numbers 1000)" 0 0.5 "$(numbers 1000)" "$(numbers 1000)" > many.txt
"$PROGRAM" many.txt --out many.svg
[ "$(grep -c '>1000 of 1000 fit, 0 uneven jumps, ' many.svg)" = 3 ]
"$PROGRAM" many.txt --text > many.out
[ "$(grep -c '^Proposed: 1000 of 1000 fit, 0 uneven jumps, ' many.out)" = 3 ]
