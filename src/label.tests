// Returns the fields on one line, or why the scan is rejected. A | stands for a group separator.
pub fn decoded(scan: Str) -> Text {
  fields = decode(scan.replace("|", "\u{1d}"), 2027) catch rejection { return rejection.message() }
  fields.map(field => "{field.element.identifier.text()}{field.value.text()}").join(" ")
}

test "fields may come in any order" {
  expect decoded("010950600013435210A7|2142") == "(01)09506000134352 (10)A7 (21)42"
  expect decoded("2142|10A7|0109506000134352") == "(21)42 (10)A7 (01)09506000134352"
}

test "a field that's repeated exactly is shown once" {
  expect decoded("310200125010A7|310200125010A7") == "(3102)12.50 kg (10)A7"
}

test "a field that's repeated with another value is rejected" {
  expect decoded("10A7|200110A8") == "position 10: (10) lot differs from the one at position 1"
  expect decoded("31020012503102001251")
    == "position 11: (3102) net weight differs from the one at position 1"
}

test "a second net weight in the same unit can't move the decimal point" {
  expect decoded("3102001250" + each("3103001250", "3103012500"))
    == "position 11: (3103) net weight differs from the one at position 1"
}

test "a label may give its net and gross weights in both units" {
  expect decoded("3102001000320200220533020010503402002315")
    == "(3102)10.00 kg (3202)22.05 lb (3302)10.50 kg (3402)23.15 lb"
}

test "kilograms that contradict pounds are rejected at the later field" {
  expect decoded("019061414100041131020010003202001000")
    == "position 27: (3202) net weight differs from the one at position 17"
  expect decoded("33020010003402001000")
    == "position 11: (3402) gross weight differs from the one at position 1"
}

test "10.00 kg agrees with 21.80 lb up to 22.29 lb" {
  expect decoded("31020010003202002229") == "(3102)10.00 kg (3202)22.29 lb"
  expect decoded("32020021803102001000") == "(3202)21.80 lb (3102)10.00 kg"
  expect decoded("31020010003202002230")
    == "position 11: (3202) net weight differs from the one at position 1"
  expect decoded("32020021793102001000")
    == "position 11: (3102) net weight differs from the one at position 1"
}

test "the largest and smallest weights are compared exactly" {
  expect decoded("31004535923200999999") == "(3100)453592 kg (3200)999999 lb"
  expect decoded("31050000003205000003") == "(3105)0.00000 kg (3205)0.00003 lb"
  expect decoded(each("31009999993205999999", "31059999993200999999", "31050000003205000004"))
    .starts_with("position 11: ")
}

test "the first conflict is reported, of whichever kind, and a repeat hides none" {
  expect decoded("310200100032020022053102001000") == "(3102)10.00 kg (3202)22.05 lb"
  expect decoded("310200100031020010003202001000")
    == "position 21: (3202) net weight differs from the one at position 1"
  expect decoded("3102001000320200100010A|10B").starts_with("position 11: (3202)")
  expect decoded("10A|10B|31020010003202001000").starts_with("position 5: (10)")
  expect decoded("3102001000320200100005") == "position 21: unknown identifier (05)"

  // A weight that conflicts with both earlier ones is set against the one in its own unit.
  expect decoded("320200220531020010003102002000")
    == "position 21: (3102) net weight differs from the one at position 11"
}

test "a net weight isn't compared with a gross one" {
  expect decoded("31020010003402001000") == "(3102)10.00 kg (3402)10.00 lb"
  expect decoded("32020099003302001000") == "(3202)99.00 lb (3302)10.00 kg"
}

test "each processor in the chain is a field of its own" {
  expect decoded("7031276A|7032250B") == "(7031)A (country 276) (7032)B (country 250)"
}

// The identifiers that README.md lists.
pub fn is_supported(digits: Str) -> Bool {
  code = digits.to_int() else return false
  match digits.size {
    2 => code is 0..=2 | 10..=13 | 15..=17 | 20 | 21 | 30 | 37 | 90..=99
    3 => code is 240 | 241 | 251 | 400 | 410 | 412 | 414 | 416 | 422..=426
    4 => (code / 10 is 310 | 320 | 330 | 340 and code % 10 <= 5)
      or code is 7002 | 7006 | 7007 | 7030..=7039
    else => false
  }
}

// One field for each question that a label can answer, with the value that's shown for it.
pub fn every_kind_of_field() -> List<(Text, Text, Text)> {
  var fields = List<(Text, Text, Text)>()
  for code in 0..10_000 {
    digits = code.zero_pad(2)
    if not is_supported(digits) or (3100 <= code <= 3499 and code % 10 != 0) { continue }

    (data, shown) = match code {
      0 => ("376104250021234569", "376104250021234569")
      1 | 2 => ("09506000134352", "09506000134352")
      410..=419 => ("6291041500213", "6291041500213")
      11..=17 | 7006 | 7007 => ("270104", "2027-01-04")
      422..=426 => ("036", "036")
      3100 | 3300 => ("000012", "12 kg")
      3200 | 3400 => ("000026", "26 lb")
      7030..=7039 => ("036A", "A (country 036)")
      else => ("12", "12")
    }

    fields.push((digits, data, shown))
  }

  fields
}

test "a scan with every kind of field loses none, and a conflict at its end is still found" {
  fields = every_kind_of_field()
  expect fields.size == 54
  scan = fields.map(((code, data, _)) => "{code}{data}|").join("")
  all_shown = fields.map(((code, _, shown)) => "({code}){shown}").join(" ")
  expect decoded(scan) == all_shown
  expect decoded(scan + scan) == all_shown
  expect decoded(scan + scan + "7039036B")
    == "position {2 * scan.size + 1}: (7039) processor differs from the one at position "
      + "{scan.size - 8}"
}

test "a count is the same with leading zeros, and a lot isn't" {
  expect decoded("3012|300012") == "(30)12"
  expect decoded("1012|100012") == "position 6: (10) lot differs from the one at position 1"
}

test "a faulty field is reported before an earlier conflict" {
  expect decoded("10A|10B|05") == "position 9: unknown identifier (05)"
}
