import ./label { decoded, every_kind_of_field, is_supported }

// Returns the first field of the text, or why it's rejected.
fn first(text: Str) -> Text {
  element = read_element(text, 0) catch rejection { return rejection.message() }
  "{element.identifier.text()}{element.data_in(text).utf8_lossy()}"
}

test "typed text with every kind of field loses none" {
  fields = every_kind_of_field()
  text = fields.map(((code, data, _)) => "({code}){data} ").join("")
  expect decoded(text + text) == fields.map(((code, _, shown)) => "({code}){shown}").join(" ")
}

test "spaces are optional after an identifier, and after its data" {
  gap = each("", " ", "   ")
  after = each("", " ", "(17)270104", "  (17)270104")
  expect first("(3102){gap}001250{after}") == "(3102)001250"
  expect first("(30){gap}12{after}") == "(30)12"
  expect first("(10){gap}17270131{after}") == "(10)17270131"
}

test "a space inside data is rejected at that space, whatever the size" {
  expect first("(10)AB  CD") == "position 7: (10) lot can't contain a space"
  expect first("(10)" + "A".repeat(21) + " B") == "position 26: (10) lot can't contain a space"
  expect first(each("(3102)001 250", "(3102)001 25", "(3102)001 2500"))
    == "position 10: (3102) net weight can't contain a space"
  expect first("(3102)001250 10A") == "position 13: (3102) net weight can't contain a space"
}

test "a character that isn't ASCII is blamed before a later space, or the size" {
  expect first(each("(10)Aß B", "(10)Aß" + "A".repeat(18)))
    == "position 6: (10) lot can't contain a character that isn't ASCII"
}

test "a short field takes nothing from the next, and a long one gives it nothing" {
  expect first("(3102)01250(10)001234")
    == "position 1: (3102) net weight is too short: it has 5 characters, and needs 6"
  expect first("(3102)00125010A")
    == "position 1: (3102) net weight is too long: it has 9 characters, and holds at most 6"
  expect first(each("(10)", "(10) ", "(10)(21)7", "(10) (21)7"))
    == "position 1: (10) lot is too short: it has 0 characters, and needs 1"
}

test "a group separator is a wrong character in typed text" {
  expect decoded(each("(10)A|", "(10)A|(21)7")) == "position 6: (10) lot can't contain byte 0x1d"
  expect decoded("(3102)00125|") == "position 12: (3102) net weight needs a digit, not byte 0x1d"
  expect decoded("(3102)001250|(10)A").starts_with("position 1: (3102) net weight is too long")
}

test "an identifier has to be whole, known and closed" {
  code = each("05", "310", "1", "010", "0010", "3106", "10".repeat(20))
  expect first("({code})2001250") == "position 1: unknown identifier ({code})"
  expect first(each("(10", "(10A", "(10 )A", "(10(21)7"))
    == "position 1: the identifier has no closing bracket"
  expect first(each("(", "()", "( 10)A", "((10)A", "(+1)A"))
    == "position 1: expected the digits of an identifier"
}

test "a typed identifier is unknown unless it's a listed one, in full" {
  for size in 1..=4 {
    for number in 0..10.pow(size) {
      digits = number.zero_pad(size)
      is_unknown = decoded("(20)01 ({digits})1") == "position 8: unknown identifier ({digits})"
      expect is_unknown == not is_supported(digits)
    }
  }
}

test "an opening bracket ends any field's data, whatever follows it" {
  lot = each("A(B)", "A(1)", "A(", "A(1")
  expect first("(10){lot}" + each("", "(21)7", " (21)7")) == "(10)A"
  expect first("(10)(B)") == "position 1: (10) lot is too short: it has 0 characters, and needs 1"
  expect first("(7030)036A(B)") == "(7030)036A"
  expect first(each("(10)A(05)1", "(10)A(217", "(10)A (B)")) == "(10)A"
  expect first("(30)12(B)") == "(30)12"
}

test "a closing bracket in typed data is reported like any other wrong character" {
  expect decoded("(10)A)" + each("", "#", "(21)7", " (21)7"))
    == "position 6: (10) lot can't contain ')'"
  expect decoded("(10)A#)") == "position 6: (10) lot can't contain '#'"
  expect decoded("(10)A) B") == "position 7: (10) lot can't contain a space"
  expect decoded("(10)" + "A)".repeat(11)).starts_with("position 1: (10) lot is too long")
  expect decoded("(30)1)") == "position 6: (30) piece count needs a digit, not ')'"
}

test "no kind of field can be typed with a round bracket anywhere in its data" {
  for (code, data, _) in every_kind_of_field() {
    for index in 0..data.size {
      (before, after) = ("({code}){data[..index]}", data[index + 1..])
      expect decoded("{before}){after}").starts_with("position {before.size + 1}: ")
      expect decoded("{before}({after}").starts_with("position ")
    }
  }

  expect decoded("(10)A(B) (21)(7)") == "position 6: expected the digits of an identifier"
}

test "typed text that could be one lot or two fields is rejected" {
  advice = "if it's a new field, type a space before it"
  expect decoded("(10)A(3102)001250") == "position 6: (3102) could be part of (10) lot: {advice}"
  expect decoded("(20)01 (7030) 036A(10)B (21)7")
    == "position 19: (10) could be part of (7030) slaughterhouse: {advice}"
  expect decoded("(10)A(10)A") == "position 6: (10) could be part of (10) lot: {advice}"
}

test "typed text needs no space where it isn't ambiguous" {
  expect decoded(each("(10)A (21)7", "(10)A(21) 7")) == "(10)A (21)7"
  expect decoded("(30)12(422)036(7007)270104(21)7") == "(30)12 (422)036 (7007)2027-01-04 (21)7"

  // A lot holds 20 characters.
  expect decoded("(10)ABCDEFGHIJKLMNO(21)7").starts_with("position 20: (21) could be part of")
  expect decoded("(10)ABCDEFGHIJKLMNO(21)77") == "(10)ABCDEFGHIJKLMNO (21)77"
}

test "a fault or a conflict in typed text is reported before an ambiguous field" {
  expect decoded("(10)A(17)270230") == "position 10: (17) use by 270230 isn't a date (YYMMDD)"
  expect decoded("(10)A(05)1") == "position 6: unknown identifier (05)"
  expect decoded("(10)A(217") == "position 6: the identifier has no closing bracket"
  expect decoded("(10)A(21)7 (10)B") == "position 12: (10) lot differs from the one at position 1"
}
