// Returns the first field of the text, or why it's rejected.
fn first(text: Str) -> Text {
  element = read_element(text, 0) catch rejection { return rejection.message() }
  "{element.identifier.text()}{element.data_in(text).utf8_lossy()}"
}

test "spaces are optional after an identifier, and after its data" {
  gap = each("", " ", "   ")
  after = each("", " ", "(17)270104", "  (17)270104")
  expect first("(3102){gap}001250{after}") == "(3102)001250"
  expect first("(30){gap}12{after}") == "(30)12"
  expect first("(10){gap}17270131{after}") == "(10)17270131"
}

test "a space inside data is rejected at that space, whatever the size" {
  expect first("(10)AB  CD") == "position 7: (10) lot can't contain a space"
  expect first("(10)" + "A".repeat(21) + " B") == "position 26: (10) lot can't contain a space"
  expect first(each("(3102)001 250", "(3102)001 25", "(3102)001 2500"))
    == "position 10: (3102) net weight can't contain a space"
  expect first("(3102)001250 10A") == "position 13: (3102) net weight can't contain a space"
}

test "a character that isn't ASCII is blamed before a later space, or the size" {
  expect first(each("(10)Aß B", "(10)Aß" + "A".repeat(18)))
    == "position 6: (10) lot can't contain a character that isn't ASCII"
}

test "a short field takes nothing from the next, and a long one gives it nothing" {
  expect first("(3102)01250(10)001234")
    == "position 1: (3102) net weight is too short: it has 5 characters, and needs 6"
  expect first("(3102)00125010A")
    == "position 1: (3102) net weight is too long: it has 9 characters, and holds at most 6"
  expect first(each("(10)", "(10) ", "(10)(21)7", "(10) (21)7"))
    == "position 1: (10) lot is too short: it has 0 characters, and needs 1"
}

test "an identifier has to be whole, known and closed" {
  code = each("05", "310", "1", "010", "0010", "3106", "10".repeat(20))
  expect first("({code})2001250") == "position 1: unknown identifier ({code})"
  expect first(each("(10", "(10A", "(10 )A", "(10(21)7"))
    == "position 1: the identifier has no closing bracket"
  expect first(each("(", "()", "( 10)A", "((10)A", "(+1)A"))
    == "position 1: expected the digits of an identifier"
}

test "an opening bracket ends any field's data, whatever follows it" {
  lot = each("A(B)", "A(1)", "A(", "A(1")
  expect first("(10){lot}" + each("", "(21)7", " (21)7")) == "(10)A"
  expect first("(10)(B)") == "position 1: (10) lot is too short: it has 0 characters, and needs 1"
  expect first("(7030)036A(B)") == "(7030)036A"
  expect first(each("(10)A(05)1", "(10)A(217", "(10)A (B)")) == "(10)A"
  expect first("(30)12(B)") == "(30)12"
}
