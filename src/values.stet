// Checks one field's data, and works out what it means.
import time { Date, Year, YearMonth }
import ./check_digit
import ./dates
import ./elements { Element }
import ./gs1
import ./identifiers { Identifier }
import ./rejection { Rejection }
import ./weight { Weight }

pub type Value =
  | verbatim(Text)
  | count(Int)
  | countries(codes: List<Text>)
  | plant(country: Text, approval: Text)
  | weight(Weight)
  | day(Date)
  | month(YearMonth)
  | range(first: Date, last: Date)

// One field of a scan: where it is, and what it says.
pub data Field { element: Element, value: Value }

pub spec fn Field.as_written(self, scan: [u8]) -> gs1.Field { @element.as_written(scan) }

pub fn Field.subject(self) -> Int { @element.identifier.subject() }

// What `text` returns, for claims to use.
pub spec fn Value.spelling(self) -> [u8] {
  match self {
    :verbatim(text) => text.bytes
    :count(count) => signed_decimal(count)
    :countries(codes) => codes.map(code => code.bytes).join(", ")
    :plant(country, approval) => approval.bytes + " (country " + country.bytes + ")"
    :weight(weight) => fixed_point_text(weight.digits, weight.places)
      + if weight.unit is :pound { " lb".bytes } else { " kg".bytes }
    :day(date) => time.date_text(date)
    :month(month) => zero_padded(month.year, 4) + "-" + zero_padded(month.month, 2)
    :range(first, last) => time.date_text(first) + " to " + time.date_text(last)
  }
}

pub fn Value.text(self) -> Text {
  claim result == @spelling()

  match self {
    :verbatim(text) => text
    :count(count) => "{count}"
    :countries(codes) => codes.join(", ")
    :plant(country, approval) => "{approval} (country {country})"
    :weight(weight) => weight.text()
    :day(date) => "{date}"
    :month(month) => "{month}"
    :range(first, last) => "{first} to {last}"
  }
}

// GS1's "character set 82", which is all that a field of text may hold.
const text_characters =
  ascii_set_where(c => c is '!' | '"' | '%'..='?' | 'A'..='Z' | '_' | 'a'..='z')

// Identifiers 310n and 330n give kilograms, 320n and 340n give pounds, and no other gives a weight.
// The value has the label's own digits, of which the last n are decimal places.
spec fn is_true_to_weight(code: Int, data: [u8], value: Value) -> Bool {
  is_kilograms = code / 10 is 310 | 330
  is_pounds = code / 10 is 320 | 340
  :weight(weight) = value else return not is_kilograms and not is_pounds

  (if weight.unit is :pound { is_pounds } else { is_kilograms })
    and data.parse_digits(10) == weight.digits
    and weight.places == code % 10
}

spec fn is_day(date: Date, written: gs1.Day) -> Bool {
  date.year == written.year and date.month == written.month and date.day == written.day
}

spec fn is_dated(value: Value, data: [u8], this_year: Int) -> Bool {
  written = gs1.day_of(data, this_year)
  match value {
    :day(date) => data.size == 6 and is_day(date, written)
    :month(month) => data.size == 6
      and written == gs1.Day { year: month.year, month: month.month, day: 0 }
    :range(first, last) => data.size == 12
      and is_day(first, gs1.day_of(data[..6], this_year))
      and is_day(last, gs1.day_of(data[6..], this_year))
    else => false
  }
}

// The field is valid, and the value is the one that its data gives.
pub spec fn Value.is_read_from(self, field: gs1.Field, this_year: Int) -> Bool {
  gs1.Field { code, data, .. } = field
  format = gs1.format_of(code) else return false
  if not gs1.allows_size(code, data.size) or field.fault(this_year) is not none { return false }

  match format {
    :text(_) | :key(_) | :variant => self is :verbatim(text) and text.bytes == data
    :count => self is :count(count) and count == value_of_digits(data, 10)
    :weight(_) => is_true_to_weight(code, data, self)
    :date | :days(_) => is_dated(self, data, this_year)
    :countries(_) =>
      self is :countries(codes) and codes.map(each => each.bytes) == gs1.groups_of_three(data)
    :plant => self is :plant(country, approval)
      and country.bytes == data[..3]
      and approval.bytes == data[3..]
  }
}

// `is_read_from` goes by the formats in gs1.stet. This names the identifiers that matter most, so
// it fails even if the same slip is made there and in the table of identifiers.
pub proof fn main_fields_are_exact(value: Value, field: gs1.Field, this_year: Int) {
  require value.is_read_from(field, this_year)

  spec is_verbatim = value is :verbatim(shown) and shown.bytes == field.data

  // Every weight's identifier gives a weight, and no other does.
  claim is_true_to_weight(field.code, field.data, value)

  // A product, container or location number is kept as it is, and has the right check digit.
  claim if field.code is 0..=2 | 410..=419 { is_verbatim and check_digit.is_valid(field.data) }

  // A lot or a serial number is kept as it is.
  claim if field.code is 10 | 21 { is_verbatim }
}

pub proof fn is_shown_as_written(value: Value, field: gs1.Field, this_year: Int) {
  require value.is_read_from(field, this_year)
  claim value.spelling() == field.shown(this_year)
}

// So comparing two rivals' values is the same as comparing what the label says.
pub proof fn equal_if_they_agree(
  a: Value,
  b: Value,
  first: gs1.Field,
  second: gs1.Field,
  this_year: Int,
) {
  require a.is_read_from(first, this_year), b.is_read_from(second, this_year)
  require gs1.are_rivals(first.code, second.code)
  claim (a == b) == gs1.agree(first, second)
}

// `this_year` decides the century of a date. It's inline because each reader calls it for every
// field.
pub inline fn read(scan: [u8], element: Element, this_year: Year) -> Value {
  require element.end <= scan.size
  proved require gs1.allows_size(element.identifier.code, element.end - element.data_start)
  spec fault = element.as_written(scan).fault(this_year)
  claim if succeeds { fault is none }
  claim if fails rejection { fault == rejection.at - element.data_start }
  claim if succeeds { result.is_read_from(element.as_written(scan), this_year) }

  data = Data {
    identifier: element.identifier,
    bytes: element.data_in(scan),
    at: element.data_start,
  }

  match element.identifier.kind.content {
    :text => :verbatim(data.text())
    :digits => :verbatim(data.digits())
    :count => :count(data.number())
    :key => :verbatim(data.key())
    :countries => :countries(data.countries())
    :plant => :plant(data.part(0, 3).digits(), data.part(3, data.bytes.size).text())
    :weight(unit) => {
      :weight(Weight { digits: data.number(), places: element.identifier.code % 10, unit })
    }
    :date => data.day_or_month(this_year)
    :days => data.day_or_range(this_year)
  }
}

// Some of a field's data, which begins at index `at` of the scan.
type Data { identifier: Identifier, bytes: [u8], at: Size }

fn Data.part(self, from: Size, to: Size) -> Data {
  Data { ..self, bytes: @bytes[from..to], at: @at + from }
}

fn Data.text(self) -> Str {
  claim if succeeds { gs1.first_non_text(@bytes) is none }
  claim if fails rejection { gs1.first_non_text(@bytes) == rejection.at - @at }

  if @bytes.find_where(byte => not text_characters.has(byte)) is some(index) {
    fail Rejection { at: @at + index, problem: :bad_character(@identifier, @bytes[index]) }
  }

  @bytes.utf8() else panic("GS1's characters are all ASCII")
}

fn Data.digits(self) -> Str {
  claim if succeeds { gs1.first_non_digit(@bytes) is none }
  claim if fails rejection { gs1.first_non_digit(@bytes) == rejection.at - @at }

  if @bytes.find_where(byte => not byte.is_digit()) is some(index) {
    fail Rejection { at: @at + index, problem: :not_a_digit(@identifier, @bytes[index]) }
  }

  @bytes.utf8() else panic("digits are ASCII")
}

fn Data.number(self) -> Int {
  @digits().parse_digits(10) else panic("no identifier has an empty number, or one this long")
}

fn Data.key(self) -> Str {
  claim if succeeds { gs1.key_fault(@bytes) is none }
  claim if fails rejection { gs1.key_fault(@bytes) == rejection.at - @at }
  claim succeeds == check_digit.is_valid(@bytes)
  claim if succeeds { result.bytes == @bytes }

  digits = @digits()
  last = @bytes.size - 1
  found = Int(@bytes[last] - '0')
  expected = check_digit.for_digits(@bytes[..last])
  if found != expected {
    fail Rejection { at: @at + last, problem: :bad_check_digit(@identifier, found, expected) }
  }

  digits
}

fn Data.countries(self) -> List<Text> {
  claim if succeeds {
    result.map(code => code.bytes) == gs1.groups_of_three(@bytes)
  }

  claim if succeeds { gs1.first_non_digit(@bytes) is none }
  claim if fails rejection { gs1.first_non_digit(@bytes) == rejection.at - @at }

  var codes = List<Text>()
  for from in 0..@bytes.size by 3 { codes.push(@part(from, from + 3).digits()) }
  codes
}

fn Data.written(self) -> dates.Written {
  proved require @bytes.size == 6
  claim if succeeds { gs1.first_non_digit(@bytes) is none }
  claim if fails rejection { gs1.first_non_digit(@bytes) == rejection.at - @at }
  claim if succeeds {
    result.year == gs1.two_digits(@bytes, 0)
      and result.month == gs1.two_digits(@bytes, 2)
      and result.day == gs1.two_digits(@bytes, 4)
  }

  dates.Written.from_number(@number())
}

fn Data.day(self, this_year: Year) -> Date {
  proved require @bytes.size == 6
  claim if succeeds { gs1.date_fault(@bytes, this_year, true) is none }
  claim if fails rejection {
    gs1.date_fault(@bytes, this_year, true) == rejection.at - @at
  }

  claim if succeeds { is_day(result, gs1.day_of(@bytes, this_year)) }

  @written().date(this_year)
    else fail Rejection { at: @at, problem: :bad_date(@identifier, @digits()) }
}

fn Data.day_or_month(self, this_year: Year) -> Value {
  proved require @bytes.size == 6
  claim if succeeds { gs1.date_fault(@bytes, this_year, false) is none }
  claim if succeeds { is_dated(result, @bytes, this_year) }
  claim if fails rejection {
    gs1.date_fault(@bytes, this_year, false) == rejection.at - @at
  }

  written = @written()
  if written.whole_month(this_year) is some(month) { :month(month) } else { :day(@day(this_year)) }
}

fn Data.day_or_range(self, this_year: Year) -> Value {
  proved require @bytes.size is 6 | 12
  claim if succeeds { gs1.days_fault(@bytes, this_year) is none }
  claim if succeeds { is_dated(result, @bytes, this_year) }
  claim if fails rejection { gs1.days_fault(@bytes, this_year) == rejection.at - @at }

  first = @part(0, 6).day(this_year)
  if @bytes.size == 6 { return :day(first) }

  last = @part(6, 12).day(this_year)
  if last < first {
    fail Rejection { at: @at + 6, problem: :backward_range(@identifier) }
  }

  :range(first, last)
}
