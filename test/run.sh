#!/bin/sh
# Tests the built program, $PROGRAM, with real files, inotify and signals. It runs in an empty folder.
set -eu
export TZ=UTC

# wait_for TEST...: waits up to twenty seconds for the test to pass.
wait_for() {
  for _ in $(seq 400); do
    if "$@"; then return; fi
    sleep 0.05
  done
  echo "still not true: $*"
  cat watcher.err
  exit 1
}

holds() { test "$(cat "site/$1")" = "$2"; }
logged() { grep -qsF -- "$1" site/shift.log; }
start() { "$PROGRAM" watch site 2>> watcher.err & watcher=$!; }

mkdir -p site/east
echo 't = 21  # comfort' > site/east/a.conf
echo 't = 18' > site/b.conf
echo 't = 5' > site/c.conf
chmod 640 site/east/a.conf
start
trap 'kill $watcher 2> /dev/null || true' EXIT
wait_for test -e site/.lapse/state
test "$(stat -c %a site/.lapse)" = 700

# Three ways to save: in place, by a rename, and by moving the old file aside.
echo 't = 24 # expires 2999-01-01 06:00' > site/east/a.conf
wait_for logged 'overridden: 24'
sed -i 's/=.*/= 26 # expires in 1h/' site/east/a.conf
wait_for logged 'overridden: 26'
mv site/east/a.conf site/east/a.conf~
echo 't = 26 # expires in 1s' > site/east/a.conf
chmod 640 site/east/a.conf
rm site/east/a.conf~
wait_for holds east/a.conf 't = 24 # expires 2999-01-01 06:00'
test "$(stat -c %a site/east/a.conf)" = 640

# A folder and a file are renamed, and saved straight away.
mv site/east site/west
mv site/west/a.conf site/west/d.conf
sed -i 's/2999-01-01 06:00/now/' site/west/d.conf
wait_for holds west/d.conf 't = 21  # comfort'

# Half a line isn't a permanent edit.
exec 3> site/b.conf
printf 't = 19' >&3
sleep 0.5
echo ' # expires in 1s' >&3
exec 3>&-
wait_for holds b.conf 't = 18'

# A booking starts and ends by itself, and another is cancelled.
printf '%s\n' 't = 18' '; book in 1s to in 6s: t = 23 # Ann' '# book in 1h to in 2h: t = 9' > site/b.conf
wait_for grep -q '^t = 23 ; expires .*, Ann$' site/b.conf
wait_for logged 'booking started: 23'
"$PROGRAM" status site | grep -q '^b.conf: t: booked: 9 from'
sed -i '/book/d' site/b.conf
wait_for holds b.conf 't = 18'
logged 'booking cancelled: 9'

# While the watcher is dead, two files trade names and both overrides end.
echo 't = 30 # expires in 1h' > site/b.conf
echo 't = 31 # expires in 1h' > site/c.conf
wait_for logged 'overridden: 30'
wait_for logged 'overridden: 31'
"$PROGRAM" status site | grep -q '^  over 18$'
kill -KILL $watcher
wait $watcher 2> /dev/null || true
mv site/b.conf aside; mv site/c.conf site/b.conf; mv aside site/c.conf
if [ "$(stat -c %W site/b.conf)" = 0 ]; then "$PROGRAM" once site; fi  # This disk has no birth times.
echo 't = 31 # expires now' > site/b.conf
echo 't = 30 # expires now' > site/c.conf
start
wait_for holds b.conf 't = 5'
wait_for holds c.conf 't = 18'

# Three people add lines while overrides are being unwound, and no line is lost.
writers=
for who in ann bo cy; do
  for number in $(seq 60); do
    printf '%s\n' "$who$number = 1" "boost_$who$number = on # expires now" >> site/b.conf
    sleep 0.0$((number * 7 % 10))
    if [ $((number % 4)) = 0 ]; then sleep 0.1; fi
  done &
  writers="$writers $!"
done
wait $writers
is_unwound() { ! grep -q boost site/b.conf; }
wait_for is_unwound
test "$(cat site/b.conf site/.lapse/conflict-* 2> /dev/null | grep '= 1$' | sort -u | wc -l)" = 180

kill -TERM $watcher
status=0
wait $watcher || status=$?
trap - EXIT
test $status = 143  # This is how the shell reports SIGTERM.
