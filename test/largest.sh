#!/bin/sh
# Runs the built program on the largest grid that it allows, 5,000 cells each way. The house leaves
# one gap, at the far end of the street, and only the ground behind it is deep enough to build on.
set -eu

cat > yard.json <<'END'
{"unit": "m", "lot": [[0, 0], [500, 0], [500, 500], [0, 500]], "street": [1],
 "house": [[0, 10], [498, 10], [498, 20], [0, 20]],
 "clearances": {"street": 6, "boundary": 1, "house": 2, "tree": 0},
 "sides": {"min": 4, "max": 500}, "path_width": 1.2, "rotations": [0]}
END
"$PROGRAM" --no-confirm yard.json sites.svg > out
grep -F 'Site 1: 498 × 477 m = 237546 m² (23,754,600 cells), turned 0°' out
test -s sites.svg

# With a max_area that's just too small for that, dozens of sizes are tried and fit nowhere.
sed 's/"unit"/"max_area": 237545.999, &/' yard.json > limited.json
"$PROGRAM" limited.json sites.svg > out
grep -F 'Site 1: 497.9 × 477 m = 237498.3 m² (23,749,830 cells), turned 0°' out

# The same grid, with a fence that has one gate, an easement, and nothing built in front of the house.
cat > yard.json <<'END'
{"unit": "m", "lot": [[0, 0], [500, 0], [500, 500], [0, 500]], "street": [1],
 "house": [[0, 10], [9, 10], [9, 100], [0, 100]], "behind_house": "back",
 "features": [{"name": "fence", "line": [[9, 50], [498, 50]], "clearance": 0},
   {"name": "easement", "outline": [[-9, 490], [509, 490], [509, 509], [-9, 509]], "clearance": 5,
    "walkable": true}],
 "clearances": {"street": 6, "boundary": 1, "house": 0, "tree": 0},
 "sides": {"min": 4, "max": 500}, "path_width": 1.2, "rotations": [0]}
END
"$PROGRAM" yard.json sites.svg --distances > out
grep -F 'Site 1: 498 × 385 m = 191730 m² (19,173,000 cells), turned 0°' out
grep -F 'distances: street 100 m, boundary 1 m, house 0 m, fence 50 m, easement 5 m' out

# Nearly the largest file, as 120,000 features that overlap on the left half of the lot.
cat > yard.json <<'END'
{"unit": "m", "lot": [[0, 0], [100, 0], [100, 100], [0, 100]], "street": [1],
 "clearances": {"street": 0, "boundary": 0, "house": 0, "tree": 0},
 "sides": {"min": 4, "max": 100}, "path_width": 1, "rotations": [0], "features": [
END
awk 'BEGIN {
  for (i = 0; i < 120000; i++) {
    x = i % 50; y = int(i / 50) / 25
    printf "%s{\"name\":\"bed %d\",\"outline\":[[%d,%g],[%d,%g],[%d,%g]],\"clearance\":0}",
      (i ? "," : ""), i, x, y, x + 1, y, x + 1, y + 1
  }
  print "]}"
}' >> yard.json
"$PROGRAM" yard.json sites.svg --distances > out
grep -F 'Site 1: 50 × 100 m = 5000 m² (500,000 cells), turned 0°' out
grep -qF 'bed 119998 1 m, bed 119999 0 m' out

# A lot of 100 by 200,000 cells that narrows all the way. It takes well under a second, but would
# take many if the sweep looked back over its whole length at every few rows.
cat > yard.json <<'END'
{"unit": "m", "lot": [[0, 0], [10, 0], [7, 20000], [2, 20000]], "street": [1],
 "clearances": {"street": 0, "boundary": 0, "house": 0, "tree": 0},
 "sides": {"min": 2, "max": 100000}, "path_width": 1.2, "rotations": [0, 180]}
END
for option in --no-confirm ''; do
  "$PROGRAM" yard.json -n 1 $option > out
  grep -F 'Site 1: 5 × 20000 m = 100000 m² (10,000,000 cells), turned 0°' out
done

# Hundreds of sizes have just this area, and all of the squarer ones are wider than the lot.
sed 's/"unit"/"max_area": 72072, &/' yard.json > limited.json
"$PROGRAM" limited.json -n 1 | grep -F 'Site 1: 7.5 × 9609.6 m = 72072 m² (7,207,200 cells), turned 0°'

# The largest file that's allowed, by name and through a pipe.
head -c $((10000000 - $(wc -c < yard.json))) /dev/zero | tr '\0' ' ' | cat yard.json - > padded.json
"$PROGRAM" padded.json -n 1 | cmp - out
cat padded.json | "$PROGRAM" /dev/stdin -n 1 | cmp - out

expect_too_large() {
  code=0
  timeout 10 "$PROGRAM" "$1" > out 2> err || code=$?
  [ $code = 2 ] && [ ! -s out ] || { echo "$1: expected exit code 2, but got $code"; exit 1; }
  echo "cottage: the yard's file is over 10,000,000 bytes" | cmp - err
}

# One byte more is refused, and so is input that never ends.
echo >> padded.json
expect_too_large padded.json
cat padded.json | expect_too_large /dev/stdin
yes ' ' | expect_too_large /dev/stdin
expect_too_large /dev/zero
