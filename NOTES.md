# Notes

## Open questions about the spec
- **Does a field such as the country of origin (422) need a separator after it?** It always has
  three digits, but GS1 lets only the identifiers in its table of predefined lengths go without one,
  and 422, 424, 426 and 7006 aren't there. We follow GS1: such a field runs to a separator or the
  end of the scan, and is rejected if that makes it too long.
- **Should a scan with no product number or no weight be rejected?** We accept it and show what it
  has, since a label may spread its fields over several barcodes. Scans are never joined.

## Rules that must always hold
1. A weight is shown exactly as the label gives it, with the decimal point where the identifier's
   last digit puts it. Nothing is rounded.
2. Pounds never pass for kilograms, or kilograms for pounds, and a gross weight never passes for a
   net weight.
3. The identifier alone decides where a field ends. Digits inside a lot number are never taken for
   a new field, and no part of a scan is skipped.
4. A product number with a wrong check digit is never accepted.
5. A scan with an unknown identifier, a short field or any other fault is rejected with the fault's
   position, and none of its fields are shown.
6. A date that isn't on the calendar is never shown.
7. A scan that gives two different answers for one field, such as two net weights in kilograms, is
   never accepted.
