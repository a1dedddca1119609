#!/bin/sh
# Runs far more input through the built program, $PROGRAM, than a warehouse would.
set -eu

# Half a million cases.
yes 0109506000134352320200456710A17 | head -n 500000 | "$PROGRAM" > out
[ "$(grep -c 'net weight  *45\.67 lb$' out)" = 500000 ]

# One scan of a million fields with no separator. This takes minutes if each field looks through
# the rest of the scan.
yes 3102001250 | head -n 1000000 | tr -d '\n' > long
timeout 40 "$PROGRAM" < long > out
[ "$(grep -c '12\.50 kg$' out)" = 1 ]

# One lot of ten million characters.
code=0
{ printf 10; cat long; } | "$PROGRAM" 2> err || code=$?
[ "$code" = 1 ]
grep -q 'position 1: (10) lot is too long: it has 10,*000,*000 characters' err
