#!/bin/sh
# Runs far more input through the built program, $PROGRAM, than a warehouse would.
set -eu
. "$(dirname "$0")/helpers.sh"

# Half a million cases.
yes 0109506000134352320200456710A17 | head -n 500000 | "$PROGRAM" > out
[ "$(grep -c 'net weight  *45\.67 lb$' out)" = 500000 ]

# One rejected scan among them still shows in the exit code, and the rest are all answered.
yes 10A | head -n 250000 > half
{ cat half; echo 05; cat half; } | expect_exit 1 "$PROGRAM"
[ "$(cat err)" = 'scan 250001 rejected at position 1: unknown identifier (05)' ]
[ "$(grep -c '^scan' out)" = 500000 ]

# As many from a scanner that ends each with CR, and from one that sends CR LF. Those lines have an
# odd size, so reads split some of their endings, and a line too many would change the last number.
cr=$(printf '\r')
yes "10AB$cr" | head -n 500000 | tr -d '\n' > cr
yes "10A$cr" | head -n 500000 > cr_lf
for scans in cr cr_lf; do
  "$PROGRAM" < $scans > out
  [ "$(grep -c '^scan' out)" = 500000 ]
  [ "$(grep '^scan' out | tail -n 1)" = 'scan 500000' ]
done

# One scan of a million fields with no separator. This takes minutes if each field looks through
# the rest of the scan.
yes 3102001250 | head -n 1000000 | tr -d '\n' > long
timeout 40 "$PROGRAM" < long > out
[ "$(grep -c '12\.50 kg$' out)" = 1 ]

# As many again, with pounds at the very end that contradict them.
{ cat long; printf 3202001250; } | expect_exit 1 timeout 40 "$PROGRAM"
grep -q 'position 10000001: (3202) net weight differs from the one at position 1$' err

# One lot of ten million characters.
{ printf 10; cat long; } | expect_exit 1 "$PROGRAM"
grep -q 'position 1: (10) lot is too long: it has 10,*000,*000 characters' err

# A tally of a million cases, each with its own lot and serial number, and then the first again.
{ seq 1000000; echo 1; } | awk '{ printf "0190614141000411320200456710L%s\03521%s\n", $1, $1 }' > cases
timeout 50 "$PROGRAM" --tally lb < cases > out 2> err
[ "$(cat err)" = 'scan 1000001 not counted: repeats scan 1' ]
[ "$(grep -c '^  lot L[0-9]*: 1 case, 45\.67 lb$' out)" = 1000000 ]
grep '^  lot' out | cut -d: -f1 | LC_ALL=C sort -cu
grep -qx 'total: 1000000 cases, 45670000\.00 lb' out

# The same cases typed are all repeats of their scans.
seq 500000 | awk '{ printf "(01)90614141000411 (3202)004567 (10)L%s (21)%s\n", $1, $1 }' > typed
{ head -n 500000 cases; cat typed; } | timeout 50 "$PROGRAM" --tally lb > out 2> err
grep -qx 'total: 500000 cases, 22835000\.00 lb' out
grep -qx 'repeats: 500000' out

# One typed line of a million fields, and a lot of ten million of either bracket.
yes '(3102)001250' | head -n 1000000 | tr -d '\n' | timeout 40 "$PROGRAM" > out
[ "$(grep -c '12\.50 kg$' out)" = 1 ]
{ printf '(10)'; tr '0-9' ')' < long; } | expect_exit 1 timeout 40 "$PROGRAM"
grep -q 'position 1: (10) lot is too long: it has 10,*000,*000 characters' err
{ printf '(10)'; tr '0-9' '(' < long; } | expect_exit 1 timeout 40 "$PROGRAM"
grep -q 'position 1: (10) lot is too short: it has 0 characters' err
