import ./barcode

// Returns the value of the scan's first field, or why it's rejected.
fn first(scan: [u8]) -> Text {
  read(scan, barcode.read_element(scan, 0), 2027).text() catch rejection { rejection.message() }
}

test "a key keeps its leading zeros and its check digit" {
  expect first("0109506000134352") == "09506000134352"
  expect first("0209506000134352") == "09506000134352"
  expect first("00376104250021234569") == "376104250021234569"
}

test "a wrong check digit is rejected at its position" {
  expect first("0109506000134353")
    == "position 16: (01) product has check digit 3, but its other digits give 2"
  expect first("0209506000134350")
    == "position 16: (02) contained product has check digit 0, but its other digits give 2"
  expect first("00376104250021234561")
    == "position 20: (00) shipping container has check digit 1, but its other digits give 9"
}

test "a numeric field holds only digits" {
  expect first("01095O6000134352") == "position 6: (01) product needs a digit, not 'O'"
  expect first("30+1") == "position 3: (30) piece count needs a digit, not '+'"
  expect first("201 ") == "position 4: (20) product variant needs a digit, not a space"
}

test "a count loses its leading zeros, and a lot or a variant doesn't" {
  expect first("300012") == "12"
  expect first("3799999999") == "99999999"
  expect first("100012") == "0012"
  expect first("2001") == "01"
}

test "a lot may hold each of GS1's 82 characters, and no other" {
  allowed = "!\"%&'()*+,-./0123456789:;<=>?ABCDEFGHIJKLMNOPQRSTUVWXYZ_abcdefghijklmnopqrstuvwxyz"
  expect allowed.size == 82
  for code in 0..=255 {
    byte = u8(code)
    if byte == 0x1d { continue }
    shown = first(['1', '0', 'A', byte])
    if allowed.bytes.has(byte) {
      expect shown == "A{Char(byte)}"
    } else {
      expect shown.starts_with("position 4: (10) lot can't contain ")
    }
  }
}

test "a control character isn't repeated in the message" {
  expect first("10A\u{1b}c") == "position 4: (10) lot can't contain byte 0x1b"
}

test "the identifier's last digit places the decimal point" {
  expect first("3100123456") == "123456 kg"
  expect first("3101123456") == "12345.6 kg"
  expect first("3102123456") == "1234.56 kg"
  expect first("3103123456") == "123.456 kg"
  expect first("3104123456") == "12.3456 kg"
  expect first("3105123456") == "1.23456 kg"
}

test "a weight keeps every decimal place, zeros included" {
  expect first("3102001250") == "12.50 kg"
  expect first("3103000005") == "0.005 kg"
  expect first("3100000100") == "100 kg"
  expect first("3102000000") == "0.00 kg"
  expect first("3205999999") == "9.99999 lb"
}

test "the identifier gives the unit" {
  expect first(each("3101000456", "3301000456")) == "45.6 kg"
  expect first(each("3201000456", "3401000456")) == "45.6 lb"
}

test "a weight can't bring a point or a sign of its own" {
  expect first("3102012.50") == "position 8: (3102) net weight needs a digit, not '.'"
  expect first("3202-01250") == "position 5: (3202) net weight needs a digit, not '-'"
}

test "a date is year, month and day" {
  expect first(each("11", "12", "13", "15", "16", "17", "7006", "7007") + "270104") == "2027-01-04"
  expect first("11991231") == "1999-12-31"
  expect first("17280229") == "2028-02-29"
}

test "a date that isn't on the calendar is rejected" {
  digits = each("270229", "270431", "270132", "271301", "270001", "271300", "000000")
  expect first("17{digits}") == "position 3: (17) use by {digits} isn't a date (YYMMDD)"
}

test "day 00 gives just the month, where GS1 allows it" {
  expect first("15270200") == "2027-02"
  expect first("7006270200") == "position 5: (7006) first freeze date 270200 isn't a date (YYMMDD)"
  expect first("7007270200") == "position 5: (7007) slaughter date 270200 isn't a date (YYMMDD)"
}

test "a slaughter date may be a range" {
  expect first("7007261230270102") == "2026-12-30 to 2027-01-02"
  expect first("7007991231000101") == "1999-12-31 to 2000-01-01"
  expect first("7007270102270102") == "2027-01-02 to 2027-01-02"
  expect first("7007270102270101")
    == "position 11: (7007) slaughter date has a range that ends before it begins"
  expect first("7007270102270132")
    == "position 11: (7007) slaughter date 270132 isn't a date (YYMMDD)"
}

test "a location number has a check digit too" {
  identifier = each("410", "412", "414", "416")
  expect first("{identifier}6291041500213") == "6291041500213"
  expect first("{identifier}6291041500214").ends_with("check digit 4, but its other digits give 3")
}

test "countries are listed by their codes" {
  expect first(each("422", "423", "424", "425", "426") + "036") == "036"
  expect first(each("423", "425") + "036554840124276") == "036, 554, 840, 124, 276"
  expect first("423036NZL") == "position 7: (423) first processed in needs a digit, not 'N'"
}

test "a plant is a country and an approval number" {
  expect first("7030276BY-123") == "BY-123 (country 276)"
  expect first("7039840244") == "244 (country 840)"
  expect first("7031US0244") == "position 5: (7031) processor needs a digit, not 'U'"
  expect first("7030840M 1") == "position 9: (7030) slaughterhouse can't contain a space"
}

test "a character that isn't ASCII is described, and not named by one of its bytes" {
  expect first("10Aé") == "position 4: (10) lot can't contain a character that isn't ASCII"
}
