#!/bin/sh
# Brings back 150,000 values on several lines and a list of a million rows, and unwinds 100,000
# brackets that nothing closes. It runs in an empty folder.
set -eu

# write FILE COUNT TEXT
write() { seq "$2" | sed "s/.*/$3/" > "$1"; }

mkdir site
write site/values.toml 50000 'a& = [\n  [6, 18],\n]\nb& = """\n[x]\n"""\nc& = east, \\\n  west'
write site/open.conf 100000 'prompt& = ['
{ echo 'rows = ['; seq 1000000 | sed 's/.*/  [&, 18],/'; echo ']'; } > site/rows.toml
cp site/values.toml site/open.conf site/rows.toml .
timeout 60 "$PROGRAM" once site

write site/values.toml 50000 'a& = 1 # expires now\nb& = 2 # expires now\nc& = 3 # expires now'
write site/open.conf 100000 'prompt& = > # expires now'
echo 'rows = [] # expires now' > site/rows.toml
timeout 60 "$PROGRAM" once site 2> /dev/null

for name in values.toml open.conf rows.toml; do cmp "$name" "site/$name"; done
test "$(grep -c ': expired: ' site/shift.log)" = 250001
test "$(wc -l < site/shift.log)" = 500002
