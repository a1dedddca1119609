# Notes

## Rules that must always hold
Typed text counts as a scan in all of these rules.

### Reading a scan
1. A weight is shown exactly as the label gives it, with the decimal point where the identifier's
   last digit puts it. Nothing is rounded. Pounds never pass for kilograms, or kilograms for pounds,
   and a gross weight never passes for a net weight.
2. In a barcode, the identifier alone decides where a field ends, and brackets and spaces mark
   nothing. Only a scan that begins with `(` is typed text. In both, digits inside a lot number are
   never taken for a new field, and no part of the scan is skipped.
3. A scan with a fault is rejected with the fault's position, and none of its fields are shown.
   Faults include an unknown identifier, a short field, a product number with a wrong check digit,
   a date that isn't on the calendar, and a round bracket in a typed value.
4. A scan that contradicts itself is never accepted, whether it gives two different answers for one
   field or its kilograms and pounds conflict.
5. A label that's typed correctly, and accepted, shows the same fields and values as its barcode
   would.

### A whole run
6. Every scan that isn't empty gets exactly one answer, for its whole text and under its own number,
   whichever line ending it has. Only a failed read or write stops that.
7. After a failed read or write, no scan is taken and no tally is printed. The exit code shows the
   loss, whether it's of a report, a `counted` line or the tally itself.
8. The exit code is 0 only if no scan was rejected, or left out of a tally, however many there are.

### A tally
9. A tally that's printed accounts for every scan that it was given, as an argument, through a pipe
   or in a file that doesn't change during the run. Its total cases, its repeats and those left out
   add up to the scans that aren't empty.
10. No two counted cases have the same product and serial number.
11. Each counted case's weight is in exactly one lot's sum, its product's and the total, once each
    and in its own unit. Nothing is rounded or converted, and nothing else is added. A scan with a
    shipping container number (00) never adds a case or a weight.

## Other rules that a user would notice

### Input and output
- A scan's number is its place among the arguments and then the lines of input. An empty one is
  skipped, so `meatlabel ""` exits with 0. Spaces aren't trimmed, so ` (10)A` isn't typed text.
- Line endings may be mixed, and the last line needs none. CR LF is one ending even if its bytes
  arrive apart. A terminal turns CR into LF before we see it, so there a scanner's CR LF adds an
  empty line.
- An argument is never split, so a CR or an LF in one is rejected.
- A byte-order mark at the start of the input is dropped, and positions don't count it.
- A failed write is one to standard output. A message that standard error can't take, such as why a
  scan isn't counted, is lost, and the run goes on.

### Fields
- A scan may begin with `]C1`, `]e0`, `]d2`, `]Q3` or `]J1`. Any other such prefix is rejected.
- One spare separator is allowed before the first field and after any field. Two in a row aren't.
- 422, 424, 426 and 7006 have one size each, but aren't in GS1's table of predefined lengths. So
  they run to a separator or the end of the scan, and are rejected if that makes them too long.
- A scan is decoded even if it has no product number, no weight or a weight of zero. So a case's
  plain 14-digit barcode can pass for a field, as `10614141000415` does for a lot.
- A position counts the prefix and separators. It points at a wrong character, check digit or date,
  and otherwise at the field's identifier. A wrong size is reported before a wrong character, unless
  that character isn't ASCII.
- The century of a date goes by this year in UTC.
- Day 00 means that the label gives only a month, which is shown as in 2027-02. A first freeze date
  or a slaughter date has to have its day, and a range of slaughter dates can't run backward.
- Dates aren't compared with each other or with today, so expired meat is decoded like any other.

### Repeats and conflicts
- A repeated field has to be written the same, so 12.50 kg conflicts with 12.500 kg, and one
  slaughter date with a range of just that day. But a count is shown without its leading zeros, so
  12 and 0012 don't conflict.
- A pound is 0.45359237 kg, and the two are compared exactly, so 10.00 kg agrees with 21.80 lb up to
  22.29 lb.
- A conflict is rejected at the later field's identifier, and the message gives the earlier one's
  position. If a weight conflicts with one in each unit, that's the one in its own unit.

### Typed text
- Typed data ends at a space or an opening bracket. So `(10)A(1)` has an unknown identifier,
  `(10)A(217` an unclosed one, and `(10)(B)` or `(10) (21)7` an empty lot.
- A typed field is ambiguous if no space comes before it or after its identifier, and it would fit
  in the field of text before it. It's rejected at its opening bracket.
- Spaces are inside a typed field's data unless `(` or the end comes next. The first is reported,
  before any other fault in that field but an earlier character that isn't ASCII. A tab isn't a space.
- A group separator or a closing bracket in typed data counts toward its field's size, so it makes a
  full field too long.

### Tallies
- If `--tally` is given twice, the last one counts.
- A tally answers its arguments before it reads any input, so their lines are out if a read fails.
  If the tally itself can't be written, part of it may be out.
- A case whose net weight in the invoice's unit is zero has `zero weight`, whatever the other unit
  says.
- A repeat has to match in every field of the report, even one that the tally doesn't use, and in
  each identifier. So 12.50 kg differs from 12.500 kg, but a count of 12 repeats one of 0012.
- Only a counted case holds its serial number. A scan that differs from it is left out each time.
- The tally's numbers have no thousands separators, as in `1000 cases`.
