#!/bin/sh
# Tests the built program, $PROGRAM, with real files. It runs in an empty folder.
set -eu

mkdir site
echo 't = 21' > site/a.conf
"$PROGRAM" once site
echo 't = 24 # expires now' > site/a.conf
"$PROGRAM" once site
test "$(cat site/a.conf)" = 't = 21'
