import ./label { decoded, is_supported }

// Returns the first field of the scan, or why it's rejected.
fn first(scan: Str) -> Text {
  element = read_element(scan, 0) catch rejection { return rejection.message() }
  "{element.identifier.text()}{element.data_in(scan).utf8_lossy()}"
}

test "a fixed field ends after its size, whatever follows" {
  expect first("3102001250") == "(3102)001250"
  expect first("310200125010AB") == "(3102)001250"
  expect first("3102001250\u{1d}10AB") == "(3102)001250"
}

test "a lot runs to a separator or the end, even if it looks like more fields" {
  expect first("10A3102001250") == "(10)A3102001250"
  expect first("1017270131") == "(10)17270131"
  expect first("10A\u{1d}3102001250") == "(10)A"
}

test "a lot holds 1 to 20 characters" {
  expect first("10") == "position 1: (10) lot is too short: it has 0 characters, and needs 1"
  expect first("10\u{1d}21A") == first("10")
  expect first("10" + "A".repeat(20)) == "(10)" + "A".repeat(20)
  expect first("10" + "A".repeat(21))
    == "position 1: (10) lot is too long: it has 21 characters, and holds at most 20 "
      + "(is a group separator missing?)"
}

test "a fixed field is short if a separator or the end comes first" {
  expect first(each("310200125", "310200125\u{1d}10AB"))
    == "position 1: (3102) net weight is too short: it has 5 characters, and needs 6"
}

test "an unknown identifier is named in full" {
  expect first("0512") == "position 1: unknown identifier (05)"
  expect first("2351") == "position 1: unknown identifier (235)"
  expect first("3112001250") == "position 1: unknown identifier (3112)"
  expect first("3106001250") == "position 1: unknown identifier (3106)"
}

test "a field has to begin with a whole identifier" {
  expect first(each("", "A1", "\u{1d}", "+1")) == "position 1: expected the digits of an identifier"
  expect first(each("1", "1A", "310", "310\u{1d}2")) == "position 1: the identifier is incomplete"
}

test "a field of one size still needs its separator, unless GS1 predefines its length" {
  expect first("7006270104\u{1d}10A") == "(7006)270104"
  expect first("700627010410A").starts_with("position 1: (7006) first freeze date is too long")
}

test "a slaughter date has one whole date or two" {
  too_short = "position 1: (7007) slaughter date is too short: it has"
  expect first("7007") == "{too_short} 0 characters, and needs 6"
  expect first("700727010") == "{too_short} 5 characters, and needs 6"
  expect first("70072701022701") == "{too_short} 10 characters, and needs 12"
  expect first("70072701022701032").starts_with("position 1: (7007) slaughter date is too long")
}

test "a field is unknown unless it begins with a listed identifier" {
  for number in 0..10_000 {
    digits = number.zero_pad(4)
    is_known = [2, 3, 4].any(size => is_supported(digits[..size]))
    answer = decoded("10A|{digits}270104")
    expect answer.starts_with("position 5: unknown identifier ({digits[..2]}") == not is_known
  }
}

test "a lot that looks like a product number is still a lot" {
  expect decoded("100109506000134352") == "(10)0109506000134352"
}

test "brackets never mark a field in a barcode, since a lot may contain them" {
  expect decoded("10A(3102)001250") == "(10)A(3102)001250"
  expect decoded(" (10)A") == "position 1: expected the digits of an identifier"
  expect decoded(each("]C1(10)A", "10A|(21)7")).ends_with("expected the digits of an identifier")
}

test "one spare separator is tolerated after a field, and a second isn't" {
  expect decoded("2001|10A7|") == "(20)01 (10)A7"
  expect decoded("10A7||2142") == "position 6: expected the digits of an identifier"
  expect decoded("10A7||") == "position 6: expected the digits of an identifier"
}

test "a scanner may begin with a GS1 barcode's prefix, or a separator" {
  prefix = each("]C1", "]e0", "]d2", "]Q3", "]J1", "|", "]C1|")
  expect decoded("{prefix}10A7") == "(10)A7"
  expect decoded("{prefix}0512") == "position {prefix.size + 1}: unknown identifier (05)"
  expect decoded(prefix) == "position {prefix.size + 1}: expected the digits of an identifier"
}

test "another kind of barcode isn't read as if it were GS1's" {
  expect decoded(each("]C03102001250", "]E03102001250123", "]d110A7", "]C", "]"))
    == "position 1: the scanner's prefix isn't that of a barcode with GS1 element strings"
}

test "a position counts from the start of the scan, separators included" {
  expect decoded("10A7|0512") == "position 6: unknown identifier (05)"
  expect decoded("10A7|0109506000134353").starts_with("position 21: (01) product has check digit")
  expect decoded("01095060001343523") == "position 17: the identifier is incomplete"
}

test "a product number that lost a digit is blamed, and not the field after it" {
  expect decoded("01095060013435210A7").starts_with("position 16: (01) product has check digit")
}

test "a character that isn't ASCII is blamed, and not the size that its bytes make" {
  not_ascii = "can't contain a character that isn't ASCII"
  expect decoded("10ABCDEFGHIJKLMNOPQRSß") == "position 22: (10) lot {not_ascii}"
  expect decoded("10L3102A↔21000127456789") == "position 9: (10) lot {not_ascii}"
}
