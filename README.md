# meatlabel

meatlabel is a command for the receiving clerk at a meat warehouse. It decodes the GS1 barcode on a
case of meat into the product number, weight, dates and lot. It can also tally a whole delivery by
product and lot, to compare with the invoice. Read its [limits](#limits) before you pay by a tally.

Build it in this folder with `stet release -o out/meatlabel`.

## Decoding a label

Run `out/meatlabel`, and scan labels into it. Each scan is one line, which may end with LF, CR or
CR LF, and is answered at once. Press Ctrl-D when you're done. You can also pipe scans in:

    $ printf '019061414100041132020045671327010410L3102A\03521000127\n' | out/meatlabel
    scan 1
      (01)   product                90614141000411
      (3202) net weight             45.67 lb
      (13)   packing date           2027-01-04
      (10)   lot                    L3102A
      (21)   serial number          000127

The report has each field's identifier, title and value, in the order scanned. A field that's
repeated is shown once. The `\035` is a group separator (ASCII 29, or Ctrl-] on a keyboard), which
a scanner sends to end a field such as a lot.

You can give scans as arguments instead, and then the input isn't read. This one has a wrong digit:

    $ out/meatlabel 01906141410004123102001250
    scan 1 rejected at position 16: (01) product has check digit 2, but its other digits give 1

A rejected scan shows no fields, and the later ones are still decoded. Its message goes to standard
error, and the position counts from 1.

## Typing in a label

If a barcode is torn or frosted over, type the text that's printed under it. A line or an argument
that begins with `(` is typed text, and it's numbered, checked, reported and tallied like a scan.

    $ out/meatlabel '(01)90614141000411 (3202)004567 (13)270104 (10)L3102A (21)000127'
    scan 1
      (01)   product                90614141000411
      (3202) net weight             45.67 lb
      (13)   packing date           2027-01-04
      (10)   lot                    L3102A
      (21)   serial number          000127

Type each field as its whole identifier in round brackets and then its data, with no group
separators. Spaces may come between fields, after an identifier and at the end, but not inside data.
A position counts brackets and spaces too, and points at the opening bracket if a whole field is at
fault.

Type a space after a lot, a serial number or other text if a field follows. A barcode's lot may
contain brackets, so without that space the text can be ambiguous, and is then rejected:

    $ out/meatlabel '(10)A1(21)7'
    scan 1 rejected at position 7: (21) could be part of (10) lot: if it's a new field, type a space before it

## Tallying a delivery

Add `--tally kg` or `--tally lb`, whichever the invoice is in, and scan one barcode on each case.
Each scan gets one line in place of its report, and the tally follows when you press Ctrl-D or the
input ends. This example saves seven scans in a file, and then tallies them:

    $ printf '%b\n' \
        '019061414100041132020045671727020510A1\0035211' \
        '01906141410004113202004600152701201727020110A1\0035212' \
        '0190614141000411320100045510A1\0035213' \
        '019061414100041132020045671727020510A1\0035211' \
        '01906141410004113103012500' \
        '10614141000415' \
        '01906141410004123102001250' > delivery
    $ out/meatlabel --tally lb < delivery
    scan 1 counted: 90614141000411, 45.67 lb
    scan 2 counted: 90614141000411, 46.00 lb
    scan 3 counted: 90614141000411, 45.5 lb
    scan 4 not counted: repeats scan 1
    scan 5 counted: 90614141000411, 12.500 kg
    scan 6 not counted: no product
    scan 7 rejected at position 16: (01) product has check digit 2, but its other digits give 1

    product 90614141000411: 4 cases, 137.17 lb + 12.500 kg
      lot A1: 3 cases, 137.17 lb, best before 2027-01-20, use by 2027-02-01
      no lot: 1 case, 12.500 kg
    total: 4 cases, 137.17 lb + 12.500 kg
    without serial number: 1
    repeats: 1
    left out: 2

A case's weight is its net weight in the invoice's unit, or else in the other one. Kilograms and
pounds are added separately, and nothing is rounded or converted. A lot's line ends with the
earliest best before, sell by and use by dates of its counted cases. A month alone counts as its
last day.

A decoded scan isn't counted if one of these reasons applies. The first that does goes to standard
error.

| Reason | When |
|-|-|
| `no product` | It has no (01). A pallet's contained product (02) isn't one. |
| `shipping container` | It has a shipping container number (00), as a pallet's label does. |
| `no net weight` | It has none in either unit. |
| `zero weight` | Its weight is zero. |
| `repeats scan 1` | That counted case has its product and serial number (21), and the same fields and values in any order. |
| `has the serial number of scan 1, but differs` | That counted case has its product and serial number. The earlier case stands. |

In the last three lines, `without serial number` is how many counted cases have none, and `repeats`
is how many scans repeated a counted case. `left out` is how many were rejected, or weren't counted
for any other reason.

A tally takes its arguments first and then its input, so this adds a torn label to the delivery:

    $ out/meatlabel --tally lb '(01)90614141000411 (3202)004567 (21)4' < delivery 2>&1 | grep total
    total: 5 cases, 182.84 lb + 12.500 kg

The input's lines are numbered on from the arguments, and an empty argument takes a number too. If
there are arguments and the input is a terminal, it isn't read. Any other input is read to its end,
so a script that tallies only arguments should add `< /dev/null`.

## Exit codes

| Code | Meaning |
|-|-|
| 0 | No scan was rejected, or left out of the tally. |
| 1 | At least one scan was. |
| 2 | An option is wrong, or the input couldn't be read. |
| 3 | An answer or the tally couldn't be written, as on a full disk. The message says which. |
| 141 | The output's pipe was closed, as by `head`. There's no message. |

The run stops at a failed read or write, and prints no tally after one.

## Identifiers

| For | Identifiers |
|-|-|
| Product | 01, contained product 02, shipping container 00, variant 20, other IDs 240 and 241, cut 7002 |
| Net weight | 3100–3105 in kilograms, 3200–3205 in pounds |
| Gross weight | 3300–3305 in kilograms, 3400–3405 in pounds |
| Dates | production 11, payment due 12, packing 13, best before 15, sell by 16, use by 17, first freeze 7006, slaughter 7007 |
| Lot and counts | lot 10, serial number 21, counts 30 and 37 |
| Tracing | source animal 251, countries 422–426, slaughterhouse 7030, processors 7031–7039 |
| Trade | purchase order 400, locations 410, 412, 414 and 416, agreed or internal use 90–99 |

## Limits

### What isn't supported
- Every other identifier is rejected as unknown. That includes ounces (356n, 357n), lengths, areas
  and volumes, prices (39nn), dates with a time (7003, 8008) and the fishery fields.
- GS1 Digital Link URLs aren't read, and country codes aren't looked up. GS1's rules on which
  identifiers must or mustn't appear together aren't checked.
- The identifiers were written from knowledge of the GS1 General Specifications, with no copy to
  check against. No real scanner was tried.

### Scanning
- The scanner has to send the group separator. Without it, a lot takes in the fields after it, and
  nothing can tell unless that makes the lot too long. If yours sends a stand-in such as `~`, pipe
  the scans through `stdbuf -o0 tr '~' '\035'`.
- A scan that has lost characters can still be valid. `310201250210001234` lacks a zero of its
  12.50 kg, and reads as 125.02 kg and a lot. A lot that's cut short, as at the end of a damaged
  file, is just a shorter lot.
- A scanner's port that has a read timeout ends the delivery at a pause.
- An input file mustn't change during the run. Scans that are added to it may be missed, with no
  warning.

### Typing
Compare each answer with the label, because these slips can get through:
- A weight, a lot, a serial number or a date has no check digit, so a mistyped one may be accepted.
  `(3202)004657` for `(3202)004567` is just another weight.
- Dates are typed as YYMMDD, and one that's typed day first may be accepted.
- A slip in an identifier, such as (3102) for (3202), may be accepted. So may two swapped digits of
  a product number.

Typed data can't hold a round bracket. That catches slips such as `(10)A1(7)270205` and
`(10)A117)270205`, but it means that a lot such as `A(B)` can only be scanned.

### Tallying
- A counted case can't be taken back. To be able to correct one, keep the scans in a file.
- Ctrl-C loses the tally, so end with Ctrl-D.
- A case with no serial number is counted each time it's scanned, since two cases can weigh the
  same. A case whose serial number is mistyped or cut short can be counted a second time too.
- Each counted scan is one case, and scans are never joined or split. A label's barcode in pounds
  and its barcode in kilograms can count as two cases, and two like scans that lost the line ending
  between them can count as one. If a case's lot or dates are in a second barcode, type the whole
  label on one line instead.
- A single case with (00) in its barcode has to be typed without that field.

## What's proved

Stet proves the statements below for every input, from reading a scan to handing its answer to the
system. The proofs take Stet's own library as correct. They can't tell whether a scan matches its
label, or whether our rules match GS1's specification. Those rules are written out apart from the
decoder, in [src/gs1.stet](src/gs1.stet) and, for typed text, [src/gs1_typed.stet](src/gs1_typed.stet).

### A scan is accepted just if it keeps the rules
- An accepted scan prints exactly its report, unless it's part of a tally.
- A rejected scan prints no fields, and its message gives the position of its first fault. Faulty
  fields are looked for first, then conflicts between fields, and last an ambiguous typed field.
- Decoding always ends, and can't crash unless memory runs out.

### An accepted scan is shown faithfully
- **Fields.** In a barcode, each field ends where GS1 says, so none begins inside a lot. Nothing is
  skipped but single separators and the scanner's prefix. Lots and serial numbers are shown exactly.
- **Weights.** A weight has the label's own digits, and the decimal places and unit that its
  identifier gives. Only a net weight is called one.
- **Dates.** A date is on the calendar, and has the year, month and day of its six digits. Its year
  is from 49 years before the computer clock's to 50 after it.
- **Check digits.** Product, container and location numbers have the right check digit, which any
  one wrong digit would break.
- **Conflicts.** No field has two different values, and each is shown or repeats one that is. Net
  weights in kilograms and pounds agree, to within 1% of the kilograms plus one step of each one's
  last digit. So do gross weights, but net isn't compared with gross.
- **Typed text.** Each field has the identifier that's in its brackets, no data holds a round
  bracket, and nothing is skipped but spaces. If a valid label is typed correctly and accepted, it
  gets the report that its barcode would.

### No scan is lost
- Each argument is one scan, and so is each line of any input that's to be read, however its bytes
  arrive. Each scan that isn't empty gets exactly one answer, for its whole text, in its turn and
  under its own number. The exit code is 1 if any was rejected or left out, and otherwise 0.
- Only a wrong option, or a failed read or write, stops that. A failed read exits with 2. After a
  failed write no scan is taken, and the exit code isn't 0, 1 or 2. No run that rejected a scan, or
  left one out, exits with 0.

### A tally adds up
- **Cases.** A scan is never counted if one of the six reasons applies. So a shipping container adds
  nothing, and no two counted cases have the same product and serial number. A counted case's line
  gives its product, and its net weight in the invoice's unit or else in the other.
- **Counts.** The total's cases, the repeats and those left out add up to the scans that aren't
  empty. `without serial number` is how many counted cases have none.
- **Sums.** Each counted case is in one lot's line, its product's and the total, once each. Every
  sum is exact, with the most decimal places that any of its weights has, and none can overflow.
- **Dates.** A lot's line has the earliest dates of its counted cases, by an order of dates that's
  only tested.
- **Layout.** The tally is printed once, after the last scan, with its products and lots in ASCII
  order. There's none after a failed read or write.

## What's only tested

These are checked by examples and generated inputs, but aren't proved:
- The options are read correctly, including the unit that `--tally` names.
- A scan is answered as soon as its line ends, and a run ends when its input does. It doesn't wait
  for input that its arguments take the place of.
- A wrong option or a failed write has the exact exit code above, and messages reach standard error.
- A message gives the right reason for a rejection or for not counting a scan, and names the right
  earlier field or scan.
- Nothing crashes while a scan is numbered or a rejection is worded.
- A correctly typed label is accepted whenever its barcode is, unless it's ambiguous or its data
  holds a round bracket.
- A decoded scan is counted if none of the six reasons applies.
- A second scan of a serial number is rightly judged to repeat the first or to differ. That decides
  whether it's left out, and so can decide the exit code.
- Dates are put in the right order, such as a month alone against a full date.

Generated labels and deliveries are compared with separate models, damaged labels are tried for
crashes, and a script tallies a million cases.

## Finding your way in the code

| In src/ | What it does |
|-|-|
| main, options, run, lines | Choose the exit code, read the options, take each scan, and split the input into lines. |
| session, report, rejection | Answer one scan, and word its report or its rejection. |
| label | Decodes one scan by one of the two readers, and checks its fields against each other. |
| barcode, typed | Read a scanner's text and typed text. All that differs between them is here. |
| elements, values, identifiers | Check a field's size and work out its value, for both readers. |
| cases, tally, amount | Pick out a case, count it, and add up its weight. |
| gs1, gs1_typed, proofs/ | State the rules that the decoder is proved to follow, and help to prove it. |

A module's tests are beside it. Those that span modules are in src/tests/, by subject, and the
scripts in test/ run the built program. To check a change, run `stet prove --thorough` and then
`stet test --thorough --scripts`. [NOTES.md](NOTES.md) has the rules that must always hold, and the
finer points of the program's behavior.
