#!/bin/sh
# Runs the example in README.md, and expects just the report that's shown there.
set -eu

# Prints what's in the README's fenced block of this kind.
block() {
  sed -n '/^```'"$1"'$/,/^```$/p' "$(dirname "$0")/../README.md" | sed '1d;$d'
}

mkdir tmp
block json > tmp/yard.json
arguments=$(block console | sed -n '1s|^\$ tmp/main ||p')
"$PROGRAM" $arguments > out
block console | sed 1d | diff - out
test -s tmp/sites.svg
