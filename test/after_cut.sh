#!/bin/sh
# On the largest flash, a script that changes nothing has to stay quick after a power cut.
set -e

for i in $(seq 100); do
  echo "hostname r$i" > r$i.cfg
  echo "copy r$i.cfg --replace"
done > script

"$PROGRAM" flash.img format --sectors 16384 > /dev/null
"$PROGRAM" flash.img < script > /dev/null
echo new > new
code=0
"$PROGRAM" flash.img copy new r1.cfg --replace --cut-after 2 2> /dev/null || code=$?
[ $code = 3 ]

timeout 20 "$PROGRAM" flash.img < script > output
[ "$(grep -c ' is unchanged\.$' output)" = 100 ]
