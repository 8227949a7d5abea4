#!/bin/sh
# Runs the built program, $PROGRAM, on the hardest twelve sizes with as many edges as it accepts.
set -eu

numbers() { seq "$@" | tr '\n' ' '; }

# Every number from 1000 up is a count, so each size has 10,001 that fit.
{
  printf 'gauge: 100\nsizes: %s\n' "$(numbers 12)"
  for part in chest arm neck; do
    printf '[%s]\nrepeat: 1000\nother edges: %s\n' "$part" "$(numbers 999)"
    printf 'least ease: -50\nmost ease: 50\n'
    printf 'body: %s\nstitches: %s\n' "$(numbers 989 1000)" "$(numbers 999989 1000000)"
  done
} > edges.txt

"$PROGRAM" edges.txt --out edges.svg
[ "$(grep -c '>12 of 12 fit, 0 uneven jumps, no gaps<' edges.svg)" = 3 ]
[ "$(grep -c '>Proposed edges<' edges.svg)" = 3 ]
