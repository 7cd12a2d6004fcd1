#!/bin/sh
# Starts 150,000 bookings: in a campus of 500 files, and in one file with 50,000. Another 5,000 are
# all for one setting. It runs in an empty folder.
set -eu

# write FILE COUNT TEXT
write() { seq "$2" | sed "s/.*/$3/" > "$1"; }

mkdir -p site/east
write permanent 200 'zone& = 21'
write booked 200 'zone& = 21\n# book now to in 1h: zone& = 24'
write waiting 200 'zone& = 21\n# book in 1h to in 2h: zone& = 24'
write big 50000 'zone& = 21'
for number in $(seq 500); do cp waiting "site/east/$number.conf"; done
"$PROGRAM" once site 2> /dev/null

# Every file is renamed and saved unseen, and is known by its bookings.
mv site/east site/west
sed -i '1i # west' site/west/*.conf
"$PROGRAM" once site 2> /dev/null
test "$("$PROGRAM" status site | grep -c '^west/.*: booked: 24')" = 100000

for number in $(seq 500); do cp booked "site/west/$number.conf"; done
write site/big.conf 50000 'zone& = 21\n# book now to in 1h: zone& = 24'
write site/deep.conf 5000 '# book now to in &h: t = &'
echo 't = 21' >> site/deep.conf
"$PROGRAM" once site 2> /dev/null
test "$(cat site/big.conf site/west/*.conf | grep -c '= 24 # expires')" = 150000
test "$(cut -d' ' -f1-3 site/deep.conf)" = 't = 5000'

sed -i 's/expires.*/expires now/' site/big.conf site/west/*.conf
"$PROGRAM" once site 2> /dev/null
cmp big site/big.conf
for number in $(seq 500); do cmp permanent "site/west/$number.conf"; done
test "$(grep -c ': booked: ' site/shift.log)" = 255000
test "$(grep -c 'booking cancelled' site/shift.log)" = 100000
test "$(grep -c 'booking started' site/shift.log)" = 155000
test "$(ls site/.lapse)" = state
