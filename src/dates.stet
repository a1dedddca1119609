// GS1's dates, which are written YYMMDD.
import time { Date, Year, YearMonth }

pub type TwoDigits = Int where 0 <= it <= 99

// A date's digits, which may not be on the calendar.
pub data Written { year: TwoDigits, month: TwoDigits, day: TwoDigits }

pub fn Written.from_number(yymmdd: Int) -> Written {
  require 0 <= yymmdd <= 999_999

  Written { year: yymmdd / 10_000, month: yymmdd / 100 % 100, day: yymmdd % 100 }
}

// Returns none if there's no such day.
pub fn Written.date(self, this_year: Year) -> Date? {
  Date.of(full_year(@year, this_year), @month, @day)
}

// Returns the month of a date whose day is 00, which is how a label says that it gives no day.
pub fn Written.whole_month(self, this_year: Year) -> YearMonth? {
  if @day != 0 { return none }
  (try Date.of(full_year(@year, this_year), @month, 1)).year_month()
}

// GS1 puts a two-digit year at most 49 years before this one, and at most 50 after it.
fn full_year(year: TwoDigits, this_year: Year) -> Int {
  claim result.floor_mod(100) == year and this_year - 49 <= result <= this_year + 50

  earliest = this_year - 49
  earliest + (year - earliest).floor_mod(100)
}

test "the century turns 50 years ahead" {
  expect full_year(27, 2027) == 2027
  expect full_year(77, 2027) == 2077
  expect full_year(78, 2027) == 1978
  expect full_year(0, 2049) == 2000
  expect full_year(0, 2050) == 2100
  expect full_year(99, 2100) == 2099
}
