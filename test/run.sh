#!/bin/sh
# Tests the output and exit codes of the built program, $PROGRAM. It runs in an empty folder.
set -eu

# Runs a command, saves what it prints in the files out and err, and checks its exit code.
expect_exit() {
  expected_code=$1
  shift
  code=0
  "$@" > out 2> err || code=$?
  if [ "$code" != "$expected_code" ]; then
    echo "$*: expected exit code $expected_code, but got $code: $(cat err)"
    exit 1
  fi
}

expect_text() {
  grep -qF -- "$2" "$1" || { echo "expected '$2' in $1, but got: $(cat "$1")"; exit 1; }
}

cat > yard.json <<'END'
{"unit": "ft", "lot": [[0, 0], [50, 0], [50, 100], [0, 100]], "street": [1],
 "house": [[5, 20], [40, 20], [40, 65], [5, 65]],
 "clearances": {"street": 20, "boundary": 4, "house": 10, "tree": 0},
 "sides": {"min": 10, "max": 30}, "path_width": 3}
END
expect_exit 0 "$PROGRAM" yard.json
expect_text out 'Site 1: 30 × 21 ft = 630 ft² (2,520 cells), turned 0°'
expect_text out 'Confirmed by the old search at 6 rotations.'

expect_exit 0 "$PROGRAM" "$(dirname "$0")/../examples/corner.json" sites.svg
expect_text out 'Site 1: 9.1 × 12 m = 109.2 m² (10,920 cells), turned 30°'
expect_text sites.svg '>Site 3: 8.7 × 12 m'

expect_exit 0 "$PROGRAM" "$(dirname "$0")/../examples/permit.json" sites.svg --distances
expect_text out 'Site 1: 34 × 36 ft = 1224 ft² (4,896 cells), turned 0°'
expect_text out 'garage 23 ft, fence 15 ft, fence 15 ft, pool 8 ft'
expect_text sites.svg '>sewer easement<'

expect_exit 2 "$PROGRAM" missing
expect_text err 'no such file or folder'

expect_exit 0 "$PROGRAM" --help
expect_text out usage

# The simulated machine has no pipes or redirected streams, so those are tried here.
expect_exit 0 "$PROGRAM" yard.json drawing.svg
mv out report
echo 'my notes' > notes
ln -s /dev/stdout to_stdout
for name in /dev/stdout /dev/fd/1 /proc/self/fd/1 to_stdout; do
  cp notes log
  "$PROGRAM" yard.json $name >> log
  cat notes drawing.svg report | cmp - log
  "$PROGRAM" yard.json $name | cat > log
  cat drawing.svg report | cmp - log
done

for name in /dev/stderr /dev/fd/2 /proc/self/fd/2; do
  cp notes log
  "$PROGRAM" yard.json $name > out 2>> log
  cat notes drawing.svg | cmp - log
done

mkfifo pipe
timeout 60 cat pipe > log &
expect_exit 0 "$PROGRAM" yard.json pipe
wait
cmp drawing.svg log

expect_exit 0 "$PROGRAM" yard.json /dev/null
mkdir folder
expect_exit 3 "$PROGRAM" yard.json folder
expect_text err "it's a folder"

# A file isn't a stream just because the report goes there too.
ln -s log to_log
for name in log to_log; do
  cp notes log
  expect_exit 2 sh -c '"$PROGRAM" yard.json "$0" >> log' $name
  expect_text err "the drawing would overwrite a file that isn't one of its drawings"
  cmp notes log
done
