#!/bin/sh
# Runs the built program, $PROGRAM, on the hardest twelve sizes with as many edges as it accepts.
set -eu
. "$(dirname "$0")/large-patterns.sh"

# Every number from 1000 up is a count.
hardest_sizes '' 'repeat: 1000' "other edges: $(numbers 999)" \
  "stitches: $(numbers 999989 1000000)" > edges.txt
"$PROGRAM" edges.txt --out edges.svg
[ "$(grep -c '>12 of 12 fit, 0 uneven jumps, no gaps<' edges.svg)" = 3 ]
[ "$(grep -c '>Proposed edges<' edges.svg)" = 3 ]
