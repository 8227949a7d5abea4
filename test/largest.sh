#!/bin/sh
# Runs the built program, $PROGRAM, on the hardest twelve sizes that it accepts, and on very many.
set -eu
. "$(dirname "$0")/large-patterns.sh"

hardest_sizes '' 'repeat: 1' "stitches: $(numbers 999989 1000000)" > wide.txt
"$PROGRAM" wide.txt --out wide.svg
[ "$(grep -c '>12 of 12 fit, 0 uneven jumps, no gaps<' wide.svg)" = 3 ]

thousand_sizes '' 'repeat: 1' "stitches: $(numbers 1000)" > many.txt
"$PROGRAM" many.txt --out many.svg
[ "$(grep -c '>1000 of 1000 fit, 0 uneven jumps, ' many.svg)" = 3 ]
"$PROGRAM" many.txt --text > many.out
[ "$(grep -c '^Proposed: 1000 of 1000 fit, 0 uneven jumps, ' many.out)" = 3 ]
