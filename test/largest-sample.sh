#!/bin/sh
# Runs the built program, $PROGRAM, with a sample among the hardest twelve sizes, and among very many.
set -eu
. "$(dirname "$0")/large-patterns.sh"

# The sample's count rules out none of the other sizes' counts.
hardest_sizes 'sample: 12' 'repeat: 1' "stitches: $(numbers 11) 105000" > wide.txt
"$PROGRAM" wide.txt --out wide.svg
[ "$(grep -c '>12 of 12 fit, 0 uneven jumps, ' wide.svg)" = 3 ]
[ "$(grep -c '>Kept as the sample\.<' wide.svg)" = 3 ]

thousand_sizes 'sample: 500' 'repeat: 1' "stitches: $(numbers 499) 50001 $(numbers 500)" > many.txt
"$PROGRAM" many.txt --text > many.out
[ "$(grep -c '^Proposed: 1000 of 1000 fit, 0 uneven jumps, ' many.out)" = 3 ]
[ "$(grep -c '^500 .* 50001 .* 50001 .* Kept as the sample\.$' many.out)" = 3 ]
