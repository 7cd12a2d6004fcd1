#!/bin/sh
# Unwinds a campus of 500 files, and one file with 50,000 overrides. It runs in an empty folder.
set -eu

# write FILE COUNT TEXT
write() { seq "$2" | sed "s/.*/zone& = $3/" > "$1"; }

mkdir site
write permanent 200 21
write overridden 200 '24 # expires now'
for number in $(seq 500); do cp permanent "site/$number.conf"; done
write site/big.conf 50000 21
cp site/big.conf big
"$PROGRAM" once site

for number in $(seq 500); do cp overridden "site/$number.conf"; done
write site/big.conf 50000 '24 # expires in 1h'
"$PROGRAM" once site 2> /dev/null

# A new heading renames all 50,000 at once.
sed -i '1i [east]' site/big.conf big
"$PROGRAM" once site 2> /dev/null
sed -i 's/in 1h/now/' site/big.conf
"$PROGRAM" once site 2> /dev/null

cmp big site/big.conf
for number in $(seq 500); do cmp permanent "site/$number.conf"; done
test "$(grep -c 'back to 21$' site/shift.log)" = 150000
test "$("$PROGRAM" status site | head -n 1)" = 'No overrides.'
