// GS1's check digit, which ends a product number and every other numeric key.

// Returns the check digit that belongs after `body`.
pub fn for_digits(body: [u8]) -> Int {
  require body.all(byte => byte.is_digit())

  var sum = 0
  for index, byte in body {
    // The weights alternate, and the digit next to the check digit has 3.
    weight = if (body.size - index) % 2 == 1 { 3 } else { 1 }
    sum += weight * Int(byte - '0')
  }

  (10 - sum % 10) % 10
}

test "the check digits of GS1's own sample numbers" {
  expect for_digits("629104150021") == 3
  expect for_digits("0950600013435") == 2
  expect for_digits("37610425002123456") == 9
}

expect for_digits("0000000000055") == 0
