#!/bin/sh
# Changes the permanent value under 150,000 stacks of two overrides: in a campus of 500 files, and
# in one file with 50,000. It runs in an empty folder.
set -eu

# write FILE COUNT TEXT
write() { seq "$2" | sed "s/.*/zone& = $3/" > "$1"; }

# save TEXT
save() {
  write floor 200 "$1"
  for number in $(seq 500); do cp floor "site/$number.conf"; done
  write site/big.conf 50000 "$1"
  "$PROGRAM" once site 2> /dev/null
}

mkdir site
save '21 # usual'
save '23 # expires in 1h then 19'
save '24 # expires now then 20'
test "$("$PROGRAM" status site | grep -c '^  over 20$')" = 150000
test "$(cat site/*.conf | grep -c '= 23 # expires [-0-9: +]*$')" = 150000

save '23 # expires now'
test "$(cat site/*.conf | grep -c '= 20 # usual$')" = 150000
test "$(grep -c 'permanent value changed' site/shift.log)" = 300000
