#!/bin/sh
# Squeezes a full flash of the default size, 32M, while killing the program again and again. Then
# damages it, and salvages what's left. Then upgrades and rolls back a file that fills half a flash.
# Last, deletes and restores as many bytes of crash files by their prefix.
set -e

squeezer() { "$PROGRAM" flash.img "$@"; }

squeezer format > /dev/null
head -c 3000000 /dev/urandom > boot
head -c 900 /dev/urandom > old.cfg
head -c 14000000 /dev/urandom > ios
head -c 5000000 /dev/urandom > old.bin
head -c 11553422 /dev/urandom > core
for name in boot old.cfg ios old.bin core; do squeezer copy $name > /dev/null; done
squeezer list | grep -q ' 0 free$'

squeezer delete old.cfg > /dev/null
squeezer delete old.bin > /dev/null
squeezer preview | grep -q 'will recover 5,000,948 bytes'
cp flash.img before.img

# Wherever these kills land, even after the squeeze has finished, the outcome has to be the same.
for attempt in 1 2 3 4 5 6 7 8; do
  code=0
  timeout -s KILL "0.0$attempt" "$PROGRAM" flash.img squeeze > /dev/null || code=$?
  [ $code = 0 ] || [ $code = 137 ]
done

squeezer squeeze > /dev/null
squeezer list | grep -q ' 0 recoverable, 5,000,948 free$'
squeezer verify > /dev/null
for name in boot ios core; do squeezer get $name | cmp - $name; done

# The 22 sectors before old.cfg follow the image's 32-byte label.
cmp -i 32 -n $((22 * 131072)) before.img flash.img

# Zeroes the byte at this address of the flash.
damage() { printf '\0' | dd of=flash.img bs=1 seek=$((32 + $1)) conv=notrunc 2> /dev/null; }

# First the name of ios, and then its header, so that the search has to try each of its addresses.
damage $((3000021 + 17))
squeezer delete -n 2 > /dev/null
squeezer verify > /dev/null
damage $((3000021 + 4))
squeezer salvage | grep -q '^Found 2 whole files.$'
squeezer salvage 0 | cmp - boot
squeezer salvage 17,000,041 | cmp - core

rm flash.img
squeezer format > /dev/null
for name in v1 v2 v3; do head -c 16777196 /dev/urandom > $name; done
squeezer copy v1 ios > /dev/null
code=0
squeezer copy v2 ios --replace --cut-after 4 2> /dev/null || code=$?
[ $code = 3 ]
squeezer list | grep -q ' 16,777,216 recoverable, 0 free$'
squeezer copy v3 ios --replace --squeeze | grep -q '^The old version is file 1\.'
squeezer get ios | cmp - v3
squeezer restore ios --replace > /dev/null
squeezer get ios | cmp - v2
squeezer verify > /dev/null

# The 15th restore has to copy all 64 files, and that fills the flash.
rm flash.img
squeezer format > /dev/null
head -c 262118 /dev/urandom > dump
seq -f 'copy dump crash_%03g' 64 | squeezer > /dev/null
for round in $(seq 15); do
  [ "$(squeezer delete crash_ --prefix | wc -l)" = 64 ]
  [ "$(squeezer restore crash_ --prefix | wc -l)" = 64 ]
done

squeezer list | grep -q ' 16,777,216 live, 16,777,216 recoverable, 0 free$'
squeezer get crash_064 | cmp - dump
squeezer verify > /dev/null
