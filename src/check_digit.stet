// GS1's check digit, which ends a product number and every other numeric key.

// Adds up the digits from the right, multiplying the last by `weight`, and then by 3 and 1 in turn.
pub spec fn weighted_sum(digits: [u8], weight: Int) -> Int {
  last = digits.last() else return 0
  weight * (last - '0') + weighted_sum(digits[..digits.size - 1], if weight == 1 { 3 } else { 1 })
}

// A whole key, including its check digit, is all digits and adds up to a multiple of ten.
pub spec fn is_valid(key: [u8]) -> Bool {
  (every byte in key { '0' <= byte <= '9' }) and weighted_sum(key, 1) % 10 == 0
}

// One misread digit never turns a valid key into another.
pub proof fn one_wrong_digit_is_caught(key: [u8], at: Int, wrong: u8) {
  require is_valid(key), 0 <= at < key.size, wrong != key[at]
  claim not is_valid(key.with_item_at(at, wrong))

  one_digit_shifts_the_sum(key, at, wrong, 1)
}

proof fn one_digit_shifts_the_sum(digits: [u8], at: Int, other: u8, weight: Int) {
  require 0 <= at < digits.size, weight is 1 | 3

  spec shift = weighted_sum(digits.with_item_at(at, other), weight) - weighted_sum(digits, weight)
  claim shift == Int(other) - Int(digits[at]) or shift == 3 * (Int(other) - Int(digits[at]))

  last = digits.size - 1
  if at < last {
    one_digit_shifts_the_sum(digits[..last], at, other, 4 - weight)
  }
}

// Returns the check digit that belongs after `body`.
pub fn for_digits(body: [u8]) -> Int {
  require body.all(byte => byte.is_digit())
  claim 0 <= result <= 9 and (weighted_sum(body, 3) + result) % 10 == 0

  var sum = 0
  for index, byte in body {
    invariant sum == weighted_sum(body[..index], if (body.size - index) % 2 == 0 { 3 } else { 1 })

    // The weights alternate, and the digit next to the check digit has 3.
    weight = if (body.size - index) % 2 == 1 { 3 } else { 1 }
    sum += weight * Int(byte - '0')
  }

  (10 - sum % 10) % 10
}

test "the check digits of GS1's own sample numbers" {
  expect for_digits("629104150021") == 3
  expect for_digits("0950600013435") == 2
  expect for_digits("37610425002123456") == 9
}

expect for_digits("0000000000055") == 0
