# Notes

## Rules that must always hold
1. A weight is shown exactly as the label gives it, with the decimal point where the identifier's
   last digit puts it. Nothing is rounded.
2. Pounds never pass for kilograms, or kilograms for pounds, and a gross weight never passes for a
   net weight.
3. In a barcode, the identifier alone decides where a field ends. Scanned or typed, digits inside a
   lot number are never taken for a new field, and no part of a scan is skipped.
4. A product number with a wrong check digit is never accepted.
5. A scan with an unknown identifier, a short field or any other fault is rejected with the fault's
   position, and none of its fields are shown. Some damage leaves a valid scan (see README.md).
6. A date that isn't on the calendar is never shown.
7. A scan that gives two different answers for one field, such as two net weights in kilograms, is
   never accepted.
8. No scan is taken after one whose report, or `counted` line, couldn't be written, and the exit
   code shows the loss. It shows a lost tally too.
9. Every scan that isn't empty gets exactly one answer, for its whole text and under its own number,
   whichever line ending it has. Only a failed read or write stops that.
10. A scan whose kilograms and pounds conflict is never accepted.
11. The exit code is 0 only if no scan was rejected, or left out of a tally, however many there are.
12. No two counted cases have the same product and serial number.
13. A tally's total cases, its repeats and those left out add up to the scans that aren't empty.
14. Each counted case's weight is in exactly one lot's sum, its product's and the total, once each
    and in its own unit. Nothing is rounded or converted, and nothing else is added.
15. No tally is printed after a failed read or write.
16. A label that's typed correctly, and accepted, shows the same fields and values as its barcode
    would. Typed text counts as a scan in all of these rules.
17. Only a line or an argument that begins with `(` is read as typed text. In any other, brackets
    and spaces mark nothing.
18. A scan with a shipping container number (00) never adds a case or a weight to a tally.
19. A tally that's printed accounts for every scan that it was given, as an argument, through a pipe
    or in a file that doesn't change during the run.
20. No typed text is accepted with a round bracket in any value.

## Other rules that a user would notice
- A scan's number is its place among the arguments and then the lines of input. An empty one is
  skipped, so `meatlabel ""` exits with 0. Spaces aren't trimmed, so ` (10)A` isn't typed text.
- A tally answers its arguments before it reads any input, so their lines are out if a read fails.
- A line ends at LF, at CR, or at CR LF, which is one ending even if its bytes arrive apart. They
  may be mixed. A scan is answered as soon as its ending begins. A terminal turns CR into LF before
  we see it, so there a scanner's CR LF adds an empty line.
- An argument is never split, so a CR or an LF in one is rejected.
- The last line needs no ending, so a file that was cut short may end in part of a lot.
- A byte-order mark at the start of the input is dropped, and positions don't count it.
- A scan may begin with `]C1`, `]e0`, `]d2`, `]Q3` or `]J1`. Any other such prefix is rejected.
- One spare separator is allowed before the first field and after any field. Two in a row aren't.
- 422, 424, 426 and 7006 have one size each, but aren't in GS1's table of predefined lengths. So
  they run to a separator or the end of the scan, and are rejected if that makes them too long.
- A scan with no product number or no weight is decoded, since a label may spread its fields over
  several barcodes. Scans are never joined. So a case's plain 14-digit barcode can pass for a field,
  as `10614141000415` does for a lot.
- A position counts the prefix and separators. It points at a wrong character, check digit or date,
  and otherwise at the field's identifier. A wrong size is reported before a wrong character, unless
  that character isn't ASCII.
- A scan is rejected for its first faulty field. Conflicts between fields are looked for after that.
- Fields are shown in the order scanned, and an exact repeat is shown once. Two weights of one kind
  and unit have to have the same decimal places too, so 12.50 kg conflicts with 12.500 kg.
- A count is shown without its leading zeros, so 12 and 0012 don't conflict. Any other repeat has to
  be written the same, so one slaughter date conflicts with a range of just that day.
- A label may give its net weight, or its gross, in both kilograms and pounds. A pound is 0.45359237
  kg, and they're compared exactly. They conflict if they differ by more than the sum of 1% of the
  kilograms and one step of each one's last digit, so 10.00 kg agrees with 21.80 lb up to 22.29 lb.
  If they agree, both are shown as the label gives them.
- A conflict is rejected at the later field's identifier, and the message gives the earlier one's
  position. If a weight conflicts with one in each unit, that's the one in its own unit.
- A weight of zero is shown, and a net weight isn't compared with a gross one.
- The century of a date goes by this year on the computer's clock, in UTC.
- Day 00 means that the label gives only a month, which is shown as in 2027-02. A first freeze date
  or a slaughter date has to have its day, and a range of slaughter dates can't run backward.
- Dates aren't compared with each other or with today, so expired meat is decoded like any other.
- A failed write is one to standard output. A message that standard error can't take, such as why a
  scan isn't counted, is lost, and the run goes on.
- A tally that can't be written exits with 3, or with 141 on a closed pipe. Part of it may be out.
- A case whose net weight in the invoice's unit is zero has `zero weight`, whatever the other unit
  says.
- A repeat has to match in every field of the report, even one that the tally doesn't use, and in
  each identifier. So 12.50 kg differs from 12.500 kg, but a count of 12 repeats one of 0012.
- Only a counted case holds its serial number. A scan that differs from it is left out each time.
- The tally's numbers have no thousands separators, as in `1000 cases`.
- If `--tally` is given twice, the last one counts.
- Typed data ends at a space or an opening bracket. So `(10)A(1)` has an unknown identifier,
  `(10)A(217` an unclosed one, and `(10)(B)` or `(10) (21)7` an empty lot.
- A typed field that could be the rest of the text before it is rejected at its opening bracket.
  That's when no space comes before it or after its identifier, and both would fit in the earlier
  field. It's looked for last, after faulty fields and conflicts.
- Spaces are inside a typed field's data unless `(` or the end comes next. The first is reported,
  before any other fault in that field but an earlier character that isn't ASCII. A tab isn't a space.
- A group separator or a closing bracket in typed data counts toward its field's size, so it makes a
  full field too long.
