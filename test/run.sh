#!/bin/sh
# Tries the built program, $PROGRAM, on real files. It runs in an empty folder.
set -e

"$PROGRAM" flash.img format --sector-size 4K --sectors 16
"$PROGRAM" --help | grep -q usage

head -c 10000 /dev/urandom > firmware
"$PROGRAM" flash.img copy firmware
"$PROGRAM" flash.img get firmware | cmp - firmware

# A pipe between two commands on one image mustn't deadlock.
"$PROGRAM" flash.img get firmware | "$PROGRAM" flash.img copy /dev/stdin twin
"$PROGRAM" flash.img get twin | cmp - firmware
