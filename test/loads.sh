#!/bin/sh
# Runs the built program on the lots that it's tuned for. Each checksum is of the report and the
# drawing that the program made before it was tuned, when a drawing had no signature.
set -eu

expect_checksum() {
  expected=$1
  yard=$(dirname "$0")/../examples/$2
  shift 2
  "$PROGRAM" "$yard" sites.svg "$@" > out
  actual=$(sed '1s/^<svg data-drawn-by="cottage"/<svg/' sites.svg | cat out - | cksum)
  [ "$actual" = "$expected" ] || { echo "$yard: expected $expected, but got $actual"; cat out; exit 1; }
}

expect_checksum '1088280464 796587' acre.json --no-confirm
expect_checksum '1696108383 764744' wooded-acre.json --no-confirm
expect_checksum '1480217283 191090' quarter-acre.json
