// Checks one field's data, and works out what it means.
import ./check_digit
import ./elements { Element }
import ./identifiers { Identifier }
import ./rejection { Rejection }
import ./weight { Weight }

pub type Value = verbatim(Text) | count(Int) | weight(Weight)

pub fn Value.text(self) -> Text {
  match self {
    :verbatim(text) => text
    :count(count) => "{count}"
    :weight(weight) => weight.text()
  }
}

// GS1's "character set 82", which is all that a field of text may hold.
const text_characters =
  ascii_set_where(c => c is '!' | '"' | '%'..='?' | 'A'..='Z' | '_' | 'a'..='z')

pub fn read(scan: [u8], element: Element) -> Value {
  require element.end <= scan.size

  field = Data {
    identifier: element.identifier,
    bytes: element.data_in(scan),
    at: element.data_start,
  }

  match element.identifier.kind.content {
    :text => :verbatim(field.text())
    :digits => :verbatim(field.digits())
    :count => :count(field.number())
    :key => :verbatim(field.key())
    :weight(unit) => {
      :weight(Weight { digits: field.number(), places: element.identifier.code % 10, unit })
    }
  }
}

// Some of a field's data, which begins at index `at` of the scan.
type Data { identifier: Identifier, bytes: [u8], at: Size }

fn Data.text(self) -> Str {
  if @bytes.find_where(byte => not text_characters.has(byte)) is some(index) {
    fail Rejection { at: @at + index, problem: :bad_character(@identifier, @bytes[index]) }
  }

  @bytes.utf8() else panic("GS1's characters are all ASCII")
}

fn Data.digits(self) -> Str {
  if @bytes.find_where(byte => not byte.is_digit()) is some(index) {
    fail Rejection { at: @at + index, problem: :not_a_digit(@identifier, @bytes[index]) }
  }

  @bytes.utf8() else panic("digits are ASCII")
}

fn Data.number(self) -> Int {
  @digits().parse_digits(10) else panic("no identifier has an empty number, or one this long")
}

fn Data.key(self) -> Str {
  digits = @digits()
  last = @bytes.size - 1
  found = Int(@bytes[last] - '0')
  expected = check_digit.for_digits(@bytes[..last])
  if found != expected {
    fail Rejection { at: @at + last, problem: :bad_check_digit(@identifier, found, expected) }
  }

  digits
}
