#!/bin/sh
# Tries the built program, $PROGRAM, on real files. It runs in an empty folder.
set -e

"$PROGRAM" flash.img format --sector-size 4K --sectors 16
"$PROGRAM" --help | grep -q usage
