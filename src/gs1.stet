// The rules for reading a scan, which the decoder is proved to follow. None of this runs.
//
// It calls none of the decoder's code, and repeats what the table in identifiers.stet says, so that
// a slip in either one fails a proof. A new identifier has to be added to both.
part gs1_typed

import time
import ./check_digit

// What an identifier's data is made of.
pub spec type Format =
  | text(longest: Int)
  | key(size: Int)  // digits that end with a check digit
  | variant
  | count
  | weight(is_pounds: Bool)
  | date  // its day may be 00
  | days(most: Int)
  | countries(most: Int)
  | plant

// Every identifier that's read. Any other is unknown.
pub spec fn format_of(code: Int) -> Format? {
  match code {
    0 => :key(18)
    1 | 2 => :key(14)
    410 | 412 | 414 | 416 => :key(13)
    10 | 21 => :text(20)
    90 | 240 | 241 | 251 | 400 | 7002 => :text(30)
    91..=99 => :text(90)
    11 | 12 | 13 | 15 | 16 | 17 => :date
    20 => :variant
    30 | 37 => :count
    422 | 424 | 426 => :countries(1)
    423 | 425 => :countries(5)
    3100..=3105 | 3300..=3305 => :weight(false)
    3200..=3205 | 3400..=3405 => :weight(true)
    7006 => :days(1)
    7007 => :days(2)
    7030..=7039 => :plant
    else => none
  }
}

// What the clerk is told that a known identifier means.
pub spec fn title_of(code: Int) -> [u8] {
  match code {
    0 => "shipping container"
    1 => "product"
    2 => "contained product"
    10 => "lot"
    11 => "production date"
    12 => "payment due date"
    13 => "packing date"
    15 => "best before"
    16 => "sell by"
    17 => "use by"
    20 => "product variant"
    21 => "serial number"
    30 => "piece count"
    37 => "contained count"
    90 => "agreed by partners"
    91..=99 => "company internal"
    240 => "additional product ID"
    241 => "customer part number"
    251 => "source animal"
    400 => "purchase order"
    410 => "ship to"
    412 => "purchased from"
    414 => "location"
    416 => "production site"
    422 => "country of origin"
    423 => "first processed in"
    424 => "processed in"
    425 => "cut up in"
    426 => "wholly processed in"
    3100..=3299 => "net weight"
    3300..=3499 => "gross weight"
    7002 => "UNECE meat cut"
    7006 => "first freeze date"
    7007 => "slaughter date"
    7030 => "slaughterhouse"
    7031..=7039 => "processor"
    else => ""
  }
}

spec fn Format.allows_size(self, size: Int) -> Bool {
  match self {
    :text(longest) => 1 <= size <= longest
    :key(exact) => size == exact
    :variant => size == 2
    :count => 1 <= size <= 8
    :weight(_) | :date => size == 6
    :days(most) => size % 6 == 0 and 1 <= size / 6 <= most
    :countries(most) => size % 3 == 0 and 1 <= size / 3 <= most
    :plant => 4 <= size <= 30
  }
}

// Whether an identifier is known, and its data may be this long.
pub spec fn allows_size(code: Int, size: Int) -> Bool {
  format_of(code) is some(format) and format.allows_size(size)
}

// GS1's table of predefined lengths, which go by an identifier's first two digits and include the
// identifier. Any other field runs to a separator or the end of the scan.
pub spec fn predefined_size(first_two: Int) -> Int? {
  match first_two {
    0 => 20
    1..=3 | 41 => 16
    4 => 18
    11..=19 => 8
    20 => 4
    31..=36 => 10
    else => none
  }
}

// How many digits an identifier is written with.
pub spec fn identifier_size(code: Int) -> Int {
  if code < 100 { 2 } else if code < 1000 { 3 } else { 4 }
}

// The known identifier that the scan spells at `start`, if any.
pub spec fn identifier_at(scan: [u8], start: Int) -> Int? {
  spelled_at(scan, start, 2) else spelled_at(scan, start, 3) else spelled_at(scan, start, 4)
}

spec fn spelled_at(scan: [u8], start: Int, size: Int) -> Int? {
  if not 0 <= start <= start + size <= scan.size { return none }
  code = try scan[start..start + size].parse_digits(10)
  if format_of(code) is not none and identifier_size(code) == size { code } else { none }
}

// A field whose identifier is at index `start` of the scan, or if it's typed, its opening bracket.
pub spec data Field { start: Int, code: Int, data_start: Int, data: List<u8> }

pub spec fn Field.end(self) -> Int { @data_start + @data.size }

// The field at `start` if its identifier is known, whatever the size of its data.
spec fn written_at(scan: [u8], start: Int) -> Field? {
  code = try identifier_at(scan, start)
  data_start = start + identifier_size(code)
  next_separator = data_start + scan[data_start..].find_or_end(0x1d)
  end = match predefined_size(value_of_digits(scan[start..start + 2], 10)) {
    some(size) => min(start + size, next_separator)
    none => next_separator
  }

  Field { start, code, data_start, data: scan[data_start..end] }
}

// The field at `start`, or none unless it has a known identifier and data of a size that's allowed.
pub spec fn field_at(scan: [u8], start: Int) -> Field? {
  field = try written_at(scan, start)
  if allows_size(field.code, field.data.size) { field } else { none }
}

// The index of the fault where `field_at` finds no field. Sizes count bytes, which only match
// characters in ASCII, so any other character is at fault before the size is.
pub spec fn unread_fault(scan: [u8], start: Int) -> Int {
  field = written_at(scan, start) else return start
  at = field.data.find_where(byte => byte >= 0x80) else return start
  field.data_start + at
}

// One separator may come before the first field, and after any field.
pub spec fn past_separator(scan: [u8], at: Int) -> Int {
  if scan.get(at) == 0x1d { at + 1 } else { at }
}

// Where the first field begins. A scanner's prefix other than these is left in, to be rejected.
pub spec fn first_start(scan: [u8]) -> Int {
  has_prefix = scan.starts_with("]C1")
    or scan.starts_with("]e0")
    or scan.starts_with("]d2")
    or scan.starts_with("]Q3")
    or scan.starts_with("]J1")
  past_separator(scan, if has_prefix { 3 } else { 0 })
}

// GS1's "character set 82": the printable ASCII characters, less the space and these twelve.
pub spec fn is_text_character(byte: u8) -> Bool {
  '!' <= byte <= '~'
    and byte is not ('#' | '$' | '@' | '[' | '\\' | ']' | '^' | '`' | '{' | '|' | '}' | '~')
}

pub spec fn first_non_text(data: [u8]) -> Int? {
  data.find_where(byte => not is_text_character(byte))
}

pub spec fn first_non_digit(data: [u8]) -> Int? { data.find_where(byte => not '0' <= byte <= '9') }

// What six digits say as YYMMDD, which may not be on the calendar.
pub spec data Day { year: Int, month: Int, day: Int }

pub spec fn two_digits(data: [u8], at: Int) -> Int {
  10 * ((data.get(at) else '0') - '0') + (data.get(at + 1) else '0') - '0'
}

// The year is in this century, unless that puts it over 50 years ahead or 50 or more behind.
pub spec fn day_of(yymmdd: [u8], this_year: Int) -> Day {
  ahead = two_digits(yymmdd, 0) - this_year % 100
  shift = if ahead > 50 { -100 } else if ahead <= -50 { 100 } else { 0 }
  Day { year: this_year + ahead + shift, month: two_digits(yymmdd, 2), day: two_digits(yymmdd, 4) }
}

// Day 00 passes, since it stands for the whole month.
spec fn Day.is_on_calendar(self) -> Bool {
  0 <= @year <= 9999 and 1 <= @month <= 12 and @day <= time.month_length(@year, @month)
}

spec fn Day.is_before(self, other: Day) -> Bool {
  (@year, @month, @day) < (other.year, other.month, other.day)
}

// A date is at fault at its first character that isn't a digit, or else as a whole.
pub spec fn date_fault(yymmdd: [u8], this_year: Int, needs_day: Bool) -> Int? {
  if first_non_digit(yymmdd) is some(at) { return at }
  date = day_of(yymmdd, this_year)
  if date.is_on_calendar() and not (needs_day and date.day == 0) { none } else { 0 }
}

// One date, or the first and last of a range.
pub spec fn days_fault(data: [u8], this_year: Int) -> Int? {
  if data.size <= 6 { return date_fault(data, this_year, true) }

  (first, last) = (data[..6], data[6..])
  if date_fault(first, this_year, true) is some(at) { return at }
  if date_fault(last, this_year, true) is some(at) { return 6 + at }
  if day_of(last, this_year).is_before(day_of(first, this_year)) { 6 } else { none }
}

pub spec fn key_fault(data: [u8]) -> Int? {
  if first_non_digit(data) is some(at) { return at }
  if check_digit.is_valid(data) { none } else { data.size - 1 }
}

// Three digits for the country, and then text.
pub spec fn plant_fault(data: [u8]) -> Int? {
  if data.size < 3 { return 0 }
  if first_non_digit(data[..3]) is some(at) { return at }
  3 + try first_non_text(data[3..])
}

// The index in the field's data of its first fault, or none if it's valid.
pub spec fn Field.fault(self, this_year: Int) -> Int? {
  format = format_of(@code) else return 0
  match format {
    :text(_) => first_non_text(@data)
    :key(_) => key_fault(@data)
    :variant | :count | :weight(_) | :countries(_) => first_non_digit(@data)
    :date => date_fault(@data, this_year, false)
    :days(_) => days_fault(@data, this_year)
    :plant => plant_fault(@data)
  }
}

// YYYY-MM-DD, or YYYY-MM for day 00.
spec fn Day.text(self) -> [u8] {
  month = zero_padded(@year, 4) + "-" + zero_padded(@month, 2)
  if @day == 0 { month } else { month + "-" + zero_padded(@day, 2) }
}

pub spec fn groups_of_three(data: [u8]) -> [[u8]] {
  range_list(0, data.size / 3).map(group => data[3 * group..3 * group + 3])
}

// The value that the clerk is shown for a valid field.
pub spec fn Field.shown(self, this_year: Int) -> [u8] {
  format = format_of(@code) else return []
  if not format.allows_size(@data.size) { return [] }

  match format {
    :text(_) | :key(_) | :variant => @data
    :count => decimal(value_of_digits(@data, 10))
    :weight(is_pounds) => fixed_point_text(value_of_digits(@data, 10), @code % 10)
      + if is_pounds { " lb".bytes } else { " kg".bytes }
    :date | :days(_) if @data.size == 6 => day_of(@data, this_year).text()
    :date | :days(_) =>
      day_of(@data[..6], this_year).text() + " to " + day_of(@data[6..], this_year).text()
    :countries(_) => groups_of_three(@data).join(", ")
    :plant => @data[3..] + " (country " + @data[..3] + ")"
  }
}

// The index in the scan at which it's rejected.
pub spec data Fault { at: Int }

// The fields from `start` to the end of the scan, or the first fault in them.
pub spec fn fields_from(scan: [u8], start: Int, this_year: Int) -> [Field] fails Fault {
  decreases scan.size - start

  field = field_at(scan, start) else fail Fault { at: unread_fault(scan, start) }
  if field.fault(this_year) is some(at) { fail Fault { at: field.data_start + at } }

  next = past_separator(scan, field.end())
  if next >= scan.size { [field] } else { [field] + fields_from(scan, next, this_year) }
}

// The same, whether it's typed or not.
pub spec fn rest_from(scan: [u8], start: Int, this_year: Int) -> [Field] fails Fault {
  if is_typed(scan) {
    typed_fields_from(scan, start, this_year)
  } else {
    fields_from(scan, start, this_year)
  }
}

// All of a scan's fields, repeats included.
pub spec fn all_fields(scan: [u8], this_year: Int) -> [Field] fails Fault {
  rest_from(scan, first_start(scan), this_year)
}

// Two fields answer the same question if they have one identifier, or are weights whose identifiers
// differ only in the decimal point.
pub spec fn are_rivals(first: Int, second: Int) -> Bool {
  first == second or (3100 <= first <= 3699 and first / 10 == second / 10)
}

// Rivals agree if they're written the same, apart from a count's leading zeros.
pub spec fn agree(a: Field, b: Field) -> Bool {
  if a.code != b.code { return false }
  if format_of(a.code) is some(:count) {
    value_of_digits(a.data, 10) == value_of_digits(b.data, 10)
  } else {
    a.data == b.data
  }
}

// The first identifier gives kilograms and the second pounds, and both are net or both are gross.
spec fn are_counterparts(kilograms: Int, pounds: Int) -> Bool {
  (kilograms / 10, pounds / 10) is (310, 320) | (330, 340)
}

// A kilogram and a pound, in a unit so small that every step of either is a whole number of them.
const kilogram = 10_000_000_000_000
const pound = 4_535_923_700_000

// What one step of a weight's last digit is worth, if `whole` is its unit.
spec fn Field.step(self, whole: Int) -> Int {
  match @code % 10 {
    0 => whole
    1 => whole / 10
    2 => whole / 100
    3 => whole / 1000
    4 => whole / 10_000
    else => whole / 100_000
  }
}

spec fn Field.mass(self, whole: Int) -> Int { value_of_digits(@data, 10) * @step(whole) }

// They differ by more than 1% of the kilogram weight, plus one step of each one's last digit.
spec fn are_too_far_apart(kilograms: Field, pounds: Field) -> Bool {
  difference = kilograms.mass(kilogram) - pounds.mass(pound)
  allowed = kilograms.mass(kilogram) / 100 + kilograms.step(kilogram) + pounds.step(pound)
  difference > allowed or -difference > allowed
}

// They give one weight in kilograms and in pounds, in either order, and can't both be right.
pub spec fn contradict(a: Field, b: Field) -> Bool {
  (are_counterparts(a.code, b.code) and are_too_far_apart(a, b))
    or (are_counterparts(b.code, a.code) and are_too_far_apart(b, a))
}

// Pounds never pass for kilograms. With the same decimal places, the pounds have to be over twice
// the kilograms and under two and a half times, unless there are so few digits that rounding
// counts.
pub proof fn units_are_never_mixed_up(kilograms: Field, pounds: Field) {
  require kilograms.code is 3100..=3105 | 3300..=3305, pounds.code == kilograms.code + 100

  spec in_kilograms = value_of_digits(kilograms.data, 10)
  spec in_pounds = value_of_digits(pounds.data, 10)
  claim if in_kilograms >= 20 and not contradict(kilograms, pounds) {
    2 * in_kilograms < in_pounds and 2 * in_pounds < 5 * in_kilograms
  }
}

// An honest label isn't turned away: one true mass may be rounded up or down in each unit.
pub proof fn rounding_is_never_a_conflict(kilograms: Field, pounds: Field, truth: Int) {
  require kilograms.code is 3100..=3105 | 3300..=3305, pounds.code is 3200..=3205 | 3400..=3405
  require value_of_digits(kilograms.data, 10) >= 0
  require -kilograms.step(kilogram) < kilograms.mass(kilogram) - truth < kilograms.step(kilogram)
  require -pounds.step(pound) < pounds.mass(pound) - truth < pounds.step(pound)
  claim not contradict(kilograms, pounds)
}

// Whether the field at `index` has an earlier rival.
pub spec fn is_repeat(fields: [Field], index: Int) -> Bool {
  index < fields.size and any i in 0..index { are_rivals(fields[i].code, fields[index].code) }
}

// Whether it has an earlier rival that gives another answer, or contradicts an earlier weight.
pub spec fn is_conflict(fields: [Field], index: Int) -> Bool {
  index < fields.size and any i in 0..index {
    (are_rivals(fields[i].code, fields[index].code) and not agree(fields[i], fields[index]))
      or contradict(fields[i], fields[index])
  }
}

// Leaves out the repeats in the first `count` fields, or fails at the first conflict.
pub spec fn without_repeats(fields: [Field], count: Int) -> [Field] fails Fault {
  decreases count

  if not 0 < count <= fields.size { return [] }
  last = count - 1
  kept = without_repeats(fields, last)
  if is_conflict(fields, last) { fail Fault { at: fields[last].start } }
  if is_repeat(fields, last) { kept } else { kept + [fields[last]] }
}

// The fields that are shown for a scan, or where it's rejected.
pub spec fn decode(scan: [u8], this_year: Int) -> [Field] fails Fault {
  fields = all_fields(scan, this_year)
  shown = without_repeats(fields, fields.size)
  if is_typed(scan) and first_ambiguous(fields) is some(index) {
    fail Fault { at: fields[index].start }
  }

  shown
}
