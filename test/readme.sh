#!/bin/sh
# Runs README.md's examples in order, and compares all that they print with what it shows.
set -e

readme="$(dirname "$0")/../README.md"
sed -n 's/^    \$ //p' "$readme" > commands
sed -n '/^    \$ /d; s/^    //p' "$readme" > shown
[ -s commands ]

squeezer() { "$PROGRAM" "$@"; }

# Some of the examples are meant to fail.
(set +e; . ./commands; true) > printed 2>&1
diff shown printed
