#!/bin/sh
# Runs the built program on the largest grid that it allows, 5,000 cells each way. The house leaves
# one gap, at the far end of the street, and only the ground behind it is deep enough to build on.
set -eu

cat > yard.json <<'END'
{"unit": "m", "lot": [[0, 0], [500, 0], [500, 500], [0, 500]], "street": [1],
 "house": [[0, 10], [498, 10], [498, 20], [0, 20]],
 "clearances": {"street": 6, "boundary": 1, "house": 2, "tree": 0},
 "sides": {"min": 4, "max": 500}, "path_width": 1.2, "rotations": [0]}
END
"$PROGRAM" --no-confirm yard.json sites.svg > out
grep -F 'Site 1: 498 × 477 m = 237546 m² (23,754,600 cells), turned 0°' out
test -s sites.svg
