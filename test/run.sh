#!/bin/sh
# Tests the output and exit codes of the built program, $PROGRAM. It runs in an empty folder.
set -eu
. "$(dirname "$0")/helpers.sh"

printf '10A\n0512\n10B\0352142\n' > scans
cat > expected <<'END'
scan 1
  (10)   lot                    A

scan 2 rejected at position 1: unknown identifier (05)
scan 3
  (10)   lot                    B
  (21)   serial number          42

END

# When both streams go to one place, a rejection stays between its neighbors.
expect_exit 1 sh -c '"$PROGRAM" < scans 2>&1'
diff expected out

expect_exit 0 "$PROGRAM" 0109506000134352
expect_text out 09506000134352

expect_exit 2 "$PROGRAM" < .
expect_text err 'meatlabel: '

# On a full disk, the run stops at the first report that's lost, and says which. It doesn't go on to
# scan 3, and the rejection before it doesn't hide the loss behind exit code 1.
printf '05\n3102001250\n06\n' > scans
cat > expected <<'END'
scan 1 rejected at position 1: unknown identifier (05)
meatlabel: stopped at scan 2, whose report couldn't be written
END

for command in '"$PROGRAM" < scans' '"$PROGRAM" $(cat scans)'; do
  expect_exit 3 sh -c "$command > /dev/full"
  cut -d: -f1,2 err | diff expected -
done

# A reader that has had enough ends the run, with no message.
yes 10A | { "$PROGRAM" 2> err || echo $? > code; } | head -n 1 > out
[ "$(cat code err)" = 141 ]

# A tally stops in the same way at the first line that's lost, and doesn't try to print its sums.
scan=01906141410004113202004567
expect_exit 3 sh -c '"$PROGRAM" --tally lb 05 '$scan' 06 > /dev/full'
cut -d: -f1,2 err | diff expected -

# There's no tally of input that can't be read, even after an argument that was counted.
expect_exit 2 "$PROGRAM" --tally lb < .
[ ! -s out ]
expect_exit 2 "$PROGRAM" --tally lb $scan < .
[ "$(cat out)" = 'scan 1 counted: 90614141000411, 45.67 lb' ]

# An argument is added to a delivery in a file, or in a pipe that's slow to begin.
printf '%s\n' ${scan}211 ${scan}212 > delivery
expect_exit 0 "$PROGRAM" --tally lb ${scan}213 < delivery
expect_text out 'total: 3 cases, 137.01 lb'
{ sleep 1; cat delivery; } | expect_exit 0 "$PROGRAM" --tally lb ${scan}213
expect_text out 'total: 3 cases, 137.01 lb'

# A tally that's lost is a failed write, which a scan that was left out doesn't hide.
expect_exit 3 sh -c '"$PROGRAM" --tally lb 10A < /dev/null > /dev/full'
expect_text err "meatlabel: the tally couldn't be written: "

# This reader takes every counted line, and leaves during a tally that's too long for the pipe.
rm code
seq 100000 | sed "s/^/${scan}10/" > scans
{ "$PROGRAM" --tally lb < scans 2> err || echo $? > code; } | head -n 100002 > out
[ "$(cat code err)" = 141 ]
expect_text out 'product 90614141000411: 100000 cases, 4567000.00 lb'
