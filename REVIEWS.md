# Reviews

## 2027-01-06, at f810b14
**No bug found.**

### What was tried
- 100,000 generated labels, each as a barcode and typed in two ways, and 1,500 deliveries that mix
  scans, typed text and repeats. All agreed with a model written for this review. Each of 300,000
  damaged lines got one answer unless it was empty, with and without `--tally`.
- The edges of sizes, centuries, leap days and kilograms against pounds. Brackets in lots, text that
  isn't ASCII, UTF-16, byte-order marks, NULs and odd options.
- A terminal, with Ctrl-D, Ctrl-C and backspace. Closed, full, slow and non-blocking streams. Input
  that's cut short, linked, replaced or changed during the run, and the program's own output.
- A tally of 500,000 products (2 s), 100,000 arguments, and a typed line of 100 MB (each under 1 s).

### For the owner to decide
Each of these was seen, and could hurt a user, but looks deliberate or could fairly be wanted. The
worst are first. `C` stands for `01906141410004113202004567`, a case of 45.67 lb, `T` for the same
typed, `(01)90614141000411 (3202)004567`, and `<GS>` for a group separator. Tallies are in pounds.

1. **One case can be counted twice, with exit code 0,** if its serial number is missing or wrong the
   second time. After `C10A1<GS>21000127`, each of these makes the total 2 cases and 91.34 lb:
   - `T (10)A1 (21)127`, typed without the zeros, and `C10A1<GS>210001` at the end of a file that was
     cut short. Nothing in the tally hints at either.
   - `T (10)A1`, typed without the serial number, and `C10A121000127`, from a scanner that drops
     separators. `without serial number` is then 1.
   - `T (10)A1(2l)1`, with a letter in the identifier, which is taken as the lot `A1(2l)1`. The
     ticket rejects an unknown or unclosed identifier, but straight after text it takes two digits
     to be seen as one, so `(10)A(2)7` and `(10)A1(2` are lots too.
2. **A mistyped weight can't be corrected in a tally.** After `(01)90614141000411 (3202)004657 (21)1`,
   the right text, `T (21)1`, "has the serial number of scan 1, but differs". The total stays at
   46.57 lb, with exit code 1, and the only cure is to start the delivery again.
3. **A slip in a typed identifier changes the unit or the decimal point.** `(3102)004567` for
   `(3202)004567` is counted as 45.67 kg, and `(3201)004567` as 456.7 lb. README.md only warns of a
   slip in the weight's own digits. Nor is a net weight compared with the gross, so
   `(3202)004567 (3402)001000` is accepted.
4. **A scan that has lost a character can give a wrong weight.** `310201250210001234` is shown as
   125.02 kg and a lot, where the label says 12.50 kg, as README.md warns.
5. **A pallet's label is counted as a case if it has a product (01).**
   `0037610425002123456901906141410004113202009134302`, a shipping container of 91.34 lb with a
   piece count of 2, and then its cases `C211` and `C212`, give 3 cases and 182.68 lb, with exit
   code 0.
6. **The ticket's own label is rejected if it's typed without spaces,** which the ticket calls
   optional. `(01)90614141000411(3202)004567(13)270104(10)L3102A(21)000127` fails at position 51.
   The message says what to do. This is the open question in NOTES.md.
7. **A file given by `<` is only read as far as its size at the start.** With 20,000 cases in it, and
   output that was read slowly, a case that was added during the run got no answer, and the exit
   code was 0. A last line that was finished during the run was counted from its first half, under
   lot `A` for `A17`. With `cat file |`, the added case was counted. A file that was overwritten in
   place gave a tally of parts of both versions, with exit code 0.
8. **Two like scans with no line ending between them are one case.** `CC` is counted once, with exit
   code 0, as a label that repeats its fields. That needs the same product and weight, and no lot or
   serial number at the end.
9. **Ctrl-C loses a whole tally,** and **meat that's out of date is counted with no warning**
   (`C17200101`), though its lot's line shows the date.

### What's called proved
README.md called two things proved that the claims leave open. The program gets both right, and its
tests catch both of these slips, but a copy with either one still passed `stet prove`:
- "A decoded scan is counted unless one of the five reasons applies." The slip was to leave out every
  scan after the first that's left out.
- "A lot's line has the earliest dates of its counted cases." The slip was to swap the fields of
  `Deadline`, which puts every full date before every month. The claim shares that order.

README.md now says so. It also says that the proofs take the input file not to change, and that the
exit code rests on the tested choice between a repeat and a scan that differs.

## 2027-01-06, a second review, at 7863d2d
**No bug found.** This one looked where the first didn't. As its issue asked, it didn't check again
what README.md calls proved.

### What was tried
- The wording of rejections, which isn't proved: 90,622 single slips in three labels, typed and
  scanned. Each got one answer, and every rejection's position and reason matched its text.
- All million six-digit values of (17) and of (7006), against a calendar. One case with its seven
  fields in all 5,040 orders, typed and scanned, which was counted once.
- A million typed cases with the largest digits, mixed decimal places and the longest lots, in two
  orders that are awkward to sort. The total was exact and the lots in order, in about 5 s each.
- Input from a socket that's closed or reset, a terminal that hangs up, a file that's partly read
  already, and a pipe that's idle for two minutes between CR and LF.
- Stopping and resuming during reads and writes, other signals, Ctrl-S and arrow keys. A limit on
  the output's size, standard error stalled for 12 s, and four runs adding to one file.

### For the owner to decide
These go on from the list above, with the same `C` and `T`, and the worst are first. Each was seen,
but keeps the written rules.

10. **Any scan given as an argument makes it ignore its input, with no warning.** With `C211` and
    `C212` in a file, adding a torn label by `meatlabel --tally lb 'T (21)3' < delivery` gives
    1 case, 45.67 lb, `left out: 0` and exit code 0. An empty argument gives `total: 0 cases`.
11. **Swapping two typed digits can count a case twice, even with the right serial number.** Both of
    these give 2 cases, 91.34 lb and exit code 0:
    - `C211`, then `(01)90164141000411 (3202)004567 (21)1`. GS1's check digit misses a swap of
      neighbors that differ by 5. README.md's warning on mistyping doesn't name the product.
    - `C21000127`, then `T (12)000127`. That reads the serial number as a payment due date of
      2000-01-27, which a tally doesn't show. `without serial number` is then 1.
12. **A label with several barcodes can be counted twice, or lose its lot and dates.** `C` and then
    `01906141410004113102002072`, the same weight in kilograms, give 2 cases, 45.67 lb + 20.72 kg,
    with exit code 0. `C` and then `1727011010A1<GS>211` put the case under `no lot` with no use by
    date, and the second barcode is left out as `no product`, with exit code 1.
13. **A date that's typed day first is accepted.** `T (17)280127`, for 28 January 2027, is tallied as
    use by 2028-01-27, a year late. README.md doesn't say that dates are typed as YYMMDD.
14. **A scanner's port that has a read timeout ends the delivery at the first pause.** With input
    from a terminal set by `stty raw min 0 time 5`, `C211` and then `C212` a second later give a
    tally of 1 case, with exit code 0. The system reports that pause as the end of the input. This
    was a pseudo-terminal, and no real port was tried.
