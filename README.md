# meatlabel

Decodes the GS1 barcode text on a case of meat into its product number, weight, dates and lot.

Build it with `stet release -o out/meatlabel`. Then run `out/meatlabel` and scan labels into it, one
on each line, until Ctrl-D. You can also pipe scans in, or give them as arguments. Without
`--tally`, arguments take the place of the input. A line may end with LF, CR or CR LF.

    $ printf '019061414100041132020045671327010410L3102A\03521000127\n' | out/meatlabel
    scan 1
      (01)   product                90614141000411
      (3202) net weight             45.67 lb
      (13)   packing date           2027-01-04
      (10)   lot                    L3102A
      (21)   serial number          000127

    $ out/meatlabel 01906141410004123102001250
    scan 1 rejected at position 16: (01) product has check digit 2, but its other digits give 1

A rejected scan shows no fields, and the later ones are still decoded. Its message goes to standard
error, and the position counts from 1. The exit code is 0 if every scan was decoded, 1 if any was
rejected, and 2 for a wrong option or input that can't be read. If a report can't be written, as on
a full disk, the run stops there with 3 and names that scan. A closed pipe stops it quietly with
141.

**The scanner has to send the group separator** (ASCII 29, which is `\035` above and Ctrl-] on a
keyboard). Without it, a lot takes in the fields after it, and nothing can tell unless that makes
the lot too long. If yours sends a stand-in such as `~`, pipe the scans through
`stdbuf -o0 tr '~' '\035'`.

**A scan that has lost characters can still be valid.** A fixed field that's short takes digits from
the next one, so `310201250210001234`, which lacks a zero of its 12.50 kg, reads as 125.02 kg and a
lot. A lot that's cut short is just a shorter lot.

## Typing in a label

If a barcode is torn or frosted over, type the text that's printed under it, in place of a scan. A
line or an argument that begins with `(` is typed text. It's numbered, checked, reported and tallied
like a scan, so typing a case that was already counted, with its serial number, is a repeat.

    $ out/meatlabel '(01)90614141000411 (3202)004567 (13)270104 (10)L3102A (21)000127'

That prints the same report as the first scan above. Each field is its whole identifier in round
brackets and then its data, with no group separators. Spaces may come between fields, after an
identifier and at the end, but not inside data. A position counts brackets and spaces too, and
points at the opening bracket if a whole field is at fault.

**Type a space after a lot, a serial number or other text** if a field follows. A label's lot may
itself contain brackets, so `(10)A1(21)7` could be one lot or two fields, and it's rejected:

    $ out/meatlabel '(10)A1(21)7'
    scan 1 rejected at position 7: (21) could be part of (10) lot: if it's a new field, type a space before it

**Typed data never holds a round bracket,** in any field. An opening bracket always begins an
identifier, and a closing one in data is a wrong character. So a slip such as `(10)A1(7)270205` or
`(10)A117)270205` is rejected, and a lot such as `A(B)` can only be scanned. Barcodes keep their
brackets.

**A weight has no check digit, so a mistyped one may be accepted.** `(3202)004657` for
`(3202)004567` is just another weight, so compare the answer with the label. The same goes for a
lot, a serial number or a date.

## Tallying a delivery

With `--tally kg` or `--tally lb`, whichever the invoice is in, each scan gets one line in place of
its report. The tally follows the last scan, so end with Ctrl-D. Ctrl-C loses it.

    $ out/meatlabel --tally lb < delivery
    scan 1 counted: 90614141000411, 45.67 lb
    scan 2 counted: 90614141000411, 46.00 lb
    scan 3 counted: 90614141000411, 45.5 lb
    scan 4 not counted: repeats scan 1
    scan 5 counted: 90614141000411, 12.500 kg
    scan 6 not counted: no product
    scan 7 rejected at position 16: (01) product has check digit 2, but its other digits give 1

    product 90614141000411: 4 cases, 137.17 lb + 12.500 kg
      lot A1: 3 cases, 137.17 lb, best before 2027-01-20, use by 2027-02-01
      no lot: 1 case, 12.500 kg
    total: 4 cases, 137.17 lb + 12.500 kg
    without serial number: 1
    repeats: 1
    left out: 2

A tally takes its arguments first and then its input, so this adds a torn label to a delivery:

    $ out/meatlabel --tally lb '(01)90614141000411 (3202)004567 (21)4' < delivery

The input's lines are numbered on from the arguments, and an empty argument takes a number too. If
there are arguments and the input is a terminal, it isn't read. Any other input is read to its end,
so a script that tallies only arguments should add `< /dev/null`. A failed read means exit code 2
and no tally.

A case's weight is its net weight in the invoice's unit, or else in the other one. Kilograms and
pounds are added separately, and nothing is rounded or converted. A lot's line ends with the
earliest best before, sell by and use by dates of its counted cases. A month alone counts as its
last day.

A decoded scan isn't counted if one of these applies. The first that does goes to standard error.

| Reason | When |
|-|-|
| `no product` | It has no (01). A pallet's contained product (02) isn't one. |
| `shipping container` | It has a shipping container number (00), as a pallet's label does. |
| `no net weight` | It has none in either unit. |
| `zero weight` | Its weight is zero. |
| `repeats scan 1` | That counted case has its product and serial number (21), and the same fields and values in any order. |
| `has the serial number of scan 1, but differs` | That counted case has its product and serial number. The earlier case stands. |

A single case with (00) in its barcode has to be typed without that field.

`left out` is how many scans were rejected, or not counted for any reason but a repeat. The exit
code is 1 if there were any, and otherwise 0. After a failed read or write there's no tally, and the
exit code is as above. A tally that can't be written is a failed write too.

**A case with no serial number is counted each time it's scanned.** Two cases can weigh the same, so
it's never taken for a repeat. `without serial number` says how many counted cases that applies to.

**Each counted scan is one case, and scans are never joined or split.** A label's barcode in pounds
and its barcode in kilograms can count as two cases, and two like scans that lost the line ending
between them can count as one. The text can't settle either. So scan just one barcode on each case.
If its lot or dates are in another barcode, type the whole label on one line instead.

## Identifiers

| For | Identifiers |
|-|-|
| Product | 01, contained product 02, shipping container 00, variant 20, other IDs 240 and 241, cut 7002 |
| Net weight | 3100–3105 in kilograms, 3200–3205 in pounds |
| Gross weight | 3300–3305 in kilograms, 3400–3405 in pounds |
| Dates | production 11, payment due 12, packing 13, best before 15, sell by 16, use by 17, first freeze 7006, slaughter 7007 |
| Lot and counts | lot 10, serial number 21, counts 30 and 37 |
| Tracing | source animal 251, countries 422–426, slaughterhouse 7030, processors 7031–7039 |
| Trade | purchase order 400, locations 410, 412, 414 and 416, agreed or internal use 90–99 |

**Left out:** every other identifier is rejected as unknown. That includes ounces (356n, 357n),
lengths, areas and volumes, prices (39nn), dates with a time (7003, 8008) and the fishery fields.
GS1 Digital Link URLs aren't read. Country codes aren't looked up, and GS1's rules on which
identifiers must or mustn't appear together aren't checked.

## What's proved

The rules for reading a scan are written out in [src/gs1.stet](src/gs1.stet), separately from the
decoder. They cover the identifiers above, their titles, sizes and characters, the dates, repeated
fields and how far kilograms may be from pounds. [src/gs1_typed.stet](src/gs1_typed.stet) adds the
rules for typed text, which apply only if it begins with `(`.

For every scan that isn't empty, typed or not:
- It's accepted if it keeps those rules, and rejected if it doesn't. Any identifier that isn't listed
  is unknown. Decoding always ends, and can't crash unless memory runs out.
- A rejected scan prints no fields, and its message gives the position of its first fault. Faulty
  fields are looked for first, then conflicts between fields, and last a typed field that could be
  part of the one before.
- Without `--tally`, an accepted scan prints exactly its report, with each field's identifier, title
  and value in the order scanned, and without repeats.
- If its report or its `counted` line can't be written, no later scan is taken, and the exit code
  isn't 0, 1 or 2.

And for every scan that's accepted:
- In a barcode, each field ends where GS1 says for its identifier, and the fields follow one another
  to the end of the scan. So none begins inside a lot number, and nothing is skipped but single
  separators and the scanner's prefix. Lots and serial numbers are shown exactly.
- In typed text, each field has the identifier that's in its brackets, and nothing is skipped but
  spaces. No field's data holds a round bracket.
- If a label with valid fields was typed correctly, its report is the one that its barcode would get.
  That holds for any spacing, and any brackets in its lots.
- No field has two different values, and each is shown or repeats one that is.
- Its net weights in kilograms and in pounds agree, to within 1% of the kilograms and one step of
  each one's last digit. So do its gross weights. Net isn't compared with gross.
- A weight's line has the label's own digits, the decimal places that its identifier gives, and the
  right unit. Only a net weight has the title "net weight".
- A date is on the calendar, and is shown with the year, month and day of its six digits. Its year is
  from 49 years before the clock's to 50 after it.
- Product, container and location numbers have the right check digit, which any one wrong digit
  would break.

And for a whole run, however many scans it has, unless the command line is wrong or a read or a
write fails:
- Each argument is one scan. So is each line of input after them, however its bytes arrive, if there
  are no arguments, or if it's a tally whose input isn't a terminal. An input file mustn't change
  during the run: scans that are added to it may be missed, with no warning.
- Each scan that isn't empty gets exactly one answer, for its whole text, in its turn and under its
  own number.
- The exit code is 1 if any scan was rejected or left out of the tally, and 0 if none was.

A failed read exits with 2, and no run that rejected a scan, or left one out, exits with 0.

And with `--tally`:
- A decoded scan is never counted if one of the six reasons applies. That all the other decoded
  scans are counted is only tested.
- A scan with a shipping container number is always left out, and adds no case and no weight.
- A counted case's line gives its product, and its net weight in the invoice's unit, or else in the
  other.
- No two counted cases have the same product and serial number.
- The total's cases, the repeats and those left out add up to the scans that aren't empty.
- Each counted case is in exactly one lot's line, its product's and the total, once each. Every sum
  is exactly that of its line's weights in one unit, with the most decimal places that any of them
  has. No sum or count can overflow.
- A lot's line has the earliest dates of its counted cases. Which of two dates counts as earlier,
  such as a month or a full date, is only tested.
- `without serial number` is how many counted cases have none.
- The tally is printed once, after the last scan, laid out as above with its products and lots in
  ASCII order. There's none after a failed read or write, and if it can't be written, the exit code
  isn't 0, 1 or 2.

The proofs cover what happens from reading a scan to handing its answer to the system. They take
Stet's own library as correct. They can't tell whether src/gs1.stet matches GS1's specification, or
whether a scan matches its label. So a case whose serial number is mistyped or cut short is a new
case, and can be counted a second time.

## What's only tested

Besides the two parts of a tally that are named above:
- How the options are read, including which unit `--tally` names.
- That a scan is answered as soon as its line ends, and that a run ends when its input does.
- That a run doesn't wait for input that its arguments take the place of.
- The exact exit code for a wrong option or a failed write, and that messages reach standard error.
- The reason that a rejection gives, including where a conflict's earlier field is.
- That nothing crashes while a scan is numbered or a rejection is worded.
- That a correctly typed label is accepted whenever its barcode is. The exceptions are under "Typing
  in a label": no space after a field of text, and text that holds a round bracket.
- Whether a second scan of a serial number, typed or not, is a repeat or differs. That decides
  whether it's `left out`, and so can decide the exit code.
- The message for a scan that isn't counted, including which earlier scan it names.

Generated labels and deliveries are compared with separate models, damaged labels are tried for
crashes, and a script tallies a million cases.

The identifiers were written from knowledge of the GS1 General Specifications, with no copy to check
against, and no real scanner was tried.
