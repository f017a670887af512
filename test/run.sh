#!/bin/sh
# Tries the built program, $PROGRAM, on real files. It runs in an empty folder.
set -e

"$PROGRAM" flash.img format --sector-size 4K --sectors 16
"$PROGRAM" --help | grep -q usage

head -c 10000 /dev/urandom > firmware
"$PROGRAM" flash.img copy firmware
"$PROGRAM" flash.img get firmware | cmp - firmware

# A pipe between two commands on one image mustn't deadlock.
"$PROGRAM" flash.img get firmware | "$PROGRAM" flash.img copy /dev/stdin twin
"$PROGRAM" flash.img get twin | cmp - firmware

# A default name is the file's own bytes, which have to be UTF-8.
marked=$(printf 'edge\342\200\217.cfg') latin=$(printf 'z\374rich.cfg')
for name in "$marked" "$latin"; do echo v1 > "$name"; done
"$PROGRAM" flash.img copy "$marked"
"$PROGRAM" flash.img delete "$marked"
code=0
"$PROGRAM" flash.img copy "$latin" 2> error || code=$?
[ $code = 2 ]
grep -q "isn't UTF-8" error

# Copies that run at the same time all land.
for name in a b c d; do "$PROGRAM" flash.img copy firmware $name & done
wait
"$PROGRAM" flash.img verify | grep -q 'Checked 6 live files'

printf 'delete firmware\nsqueeze\nget d out\n' | "$PROGRAM" flash.img
cmp out firmware
