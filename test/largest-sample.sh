#!/bin/sh
# Runs the built program, $PROGRAM, with a sample among the hardest twelve sizes, and among very many.
set -eu

# Takes the sizes' names, the sample, the least and the most ease, the bodies and the counts.
write_pattern() {
  printf 'gauge: 100\nsizes: %s\nsample: %s\n' "$1" "$2"
  for part in chest arm neck; do
    printf '[%s]\nrepeat: 1\nleast ease: %s\nmost ease: %s\n' "$part" "$3" "$4"
    printf 'body: %s\nstitches: %s\n' "$5" "$6"
  done
}

numbers() { seq "$@" | tr '\n' ' '; }

# Each size has 10,001 counts that fit, and the sample's rules out none of the others'.
write_pattern "$(numbers 12)" 12 -50 50 "$(numbers 989 1000)" "$(numbers 11) 105000" > wide.txt
"$PROGRAM" wide.txt --out wide.svg
[ "$(grep -c '>12 of 12 fit, 0 uneven jumps, ' wide.svg)" = 3 ]
[ "$(grep -c '>Kept as the sample\.<' wide.svg)" = 3 ]

counts="$(numbers 499) 50001 $(numbers 500)"
write_pattern "$(numbers 1000)" 500 0 0.5 "$(numbers 1000)" "$counts" > many.txt
"$PROGRAM" many.txt --text > many.out
[ "$(grep -c '^Proposed: 1000 of 1000 fit, 0 uneven jumps, ' many.out)" = 3 ]
[ "$(grep -c '^500 .* 50001 .* 50001 .* Kept as the sample\.$' many.out)" = 3 ]
