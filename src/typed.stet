// Reads the text under a barcode, as the clerk types it. All that's different about it is here:
// - It begins with an opening bracket, and each identifier is in round brackets.
// - Spaces may come around a field's data, and there are no group separators.
// - Its data never holds a round bracket, or else a slip in an identifier could turn a whole field
//   into part of a lot. An opening one ends the data, and a closing one is a wrong character.
// - A barcode's data may hold brackets, so some text could be either of two labels. That's
//   ambiguous, and is rejected.
import time { Year }
import ./elements { Element }
import ./gs1
import ./identifiers { Identifier }
import ./rejection { Rejection }
import ./values { Field, Value }

const digits = ascii_set("0123456789")
const data_endings = ascii_set(" (")

pub fn is_typed(scan: [u8]) -> Bool { scan.get(0) == '(' }

// The element has the identifier that's in brackets there, and then only spaces before its data.
pub spec fn is_bracketed(text: [u8], element: Element) -> Bool {
  Element { identifier, start, data_start, end } = element
  close = start + 1 + gs1.identifier_size(identifier.code)
  close < data_start < end <= text.size
    and text[start] == '('
    and text[start + 1..close].parse_digits(10) == identifier.code
    and text[close] == ')'
    and every at in close + 1..data_start { text[at] == ' ' }
}

// Returns all of the text's fields, repeats included, or fails with a Rejection.
pub fn read_fields(text: [u8], this_year: Year) -> List<Field> {
  require is_typed(text)
  spec whole = gs1.typed_fields_from(text, 0, this_year)
  claim if succeeds { whole == result.map(field => field.as_written(text)) }
  claim if fails rejection { whole fails fault and fault.at == rejection.at }
  claim if succeeds {
    every field in result {
      is_bracketed(text, field.element)
        and field.value.is_read_from(field.as_written(text), this_year)
    }
  }

  var fields = List<Field>(), at: Size = 0
  loop {
    spec rest = gs1.typed_fields_from(text, at, this_year)

    invariant text.get(at) == '('
    invariant every field in fields { is_bracketed(text, field.element) }
    invariant every field in fields { field.value.is_read_from(field.as_written(text), this_year) }
    invariant if rest succeeds { whole == fields.map(field => field.as_written(text)) + rest }
    invariant if rest fails fault { whole fails fault }

    element = read_element(text, at)
    fields.push(Field { element, value: read_value(text, element, this_year) })
    at = skip_spaces(text, element.end)
    if at == text.size { return fields }
  }
}

// Reads the element whose opening bracket is at `start`.
fn read_element(text: [u8], start: Size) -> Element {
  require text.get(start) == '('
  claim if succeeds { result.start == start and is_bracketed(text, result) }
  claim if succeeds {
    text.get(gs1.past_spaces(text, result.end)) is none | some('(')
  }

  claim if succeeds { gs1.typed_field_at(text, start) == result.as_written(text) }
  claim if fails rejection {
    gs1.typed_field_at(text, start) is none and rejection.at == gs1.typed_fault(text, start)
  }

  (identifier, after) = read_identifier(text, start)
  data_start = skip_spaces(text, after)
  rest = text[data_start..]
  end = data_start + (rest.find_in(data_endings) else rest.size)
  element = Element { identifier, start, data_start, end }

  next = skip_spaces(text, end)
  if next < text.size and text[next] != '(' {
    element.check_ascii(text)
    fail Rejection { at: end, problem: :bad_character(identifier, ' ') }
  }

  element.check_size(text)
  element
}

// As `values.read`, but a closing bracket is a wrong character in any field.
fn read_value(text: [u8], element: Element, this_year: Year) -> Value {
  require element.end <= text.size
  proved require gs1.allows_size(element.identifier.code, element.end - element.data_start)
  spec fault = element.as_written(text).fault_if_typed(this_year)
  claim if succeeds {
    fault is none and result.is_read_from(element.as_written(text), this_year)
  }

  claim if fails rejection { fault == rejection.at - element.data_start }

  value = values.read(text, element, this_year) catch rejection {
    check_no_bracket(text, element, rejection.at)  // The earlier fault is the one to report.
    fail rejection
  }

  // Any other field is all digits by now.
  if element.identifier.kind.content is :text | :plant {
    check_no_bracket(text, element, element.end)
  }

  value
}

// Fails if the element's data has a closing bracket before index `end` of the text.
fn check_no_bracket(text: [u8], element: Element, end: Int) {
  require element.data_start <= end <= text.size

  if text[element.data_start..end].find(')') is some(at) {
    fail Rejection { at: element.data_start + at, problem: :bad_character(element.identifier, ')') }
  }
}

fn skip_spaces(text: [u8], at: Size) -> Size {
  require at <= text.size
  claim result == gs1.past_spaces(text, at)

  text.skip(at, " ")
}

// Returns the identifier whose opening bracket is at `start`, and the index after its closing one.
fn read_identifier(text: [u8], start: Size) -> (Identifier, Size) {
  require text.get(start) == '('
  claim if succeeds {
    gs1.bracketed_at(text, start) == result.0.code
      and result.1 == start + gs1.identifier_size(result.0.code) + 2
  }

  claim if fails rejection {
    gs1.bracketed_at(text, start) is none and rejection.at == start
  }

  close = text.skip(start + 1, digits)
  written = text[start + 1..close]
  if written.is_empty() { fail Rejection { at: start, problem: :no_identifier } }
  if text.get(close) != ')' { fail Rejection { at: start, problem: :unclosed_identifier } }

  identifier = identifiers.spelled(written)
    else fail Rejection { at: start, problem: :unknown_identifier(written.utf8_lossy()) }
  (identifier, close + 1)
}

// Rejects text that two different labels could have, since either guess may be wrong.
pub fn check_unambiguous(scan: [u8], fields: [Field]) {
  proved require every field in fields { field.element.end <= scan.size }
  spec written = fields.map(field => field.as_written(scan))
  claim succeeds == (gs1.first_ambiguous(written) is none)
  claim if fails rejection {
    gs1.first_ambiguous(written) is some(index) and rejection.at == written[index].start
  }

  for index in 1..fields.size {
    invariant every done in 0..index { not gs1.is_ambiguous_at(written, done) }

    (earlier, next) = (fields[index - 1].element, fields[index].element)
    if is_ambiguous(scan, earlier, next) {
      fail Rejection { at: next.start, problem: :ambiguous(next.identifier, earlier.identifier) }
    }
  }
}

// Whether `next` could just as well be the rest of `earlier`, as in (10)A(21)7, which is also how
// the lot A(21)7 is printed. A barcode's text may hold brackets, and any valid field's characters.
fn is_ambiguous(text: [u8], earlier: Element, next: Element) -> Bool {
  require earlier.end <= text.size, next.end <= text.size
  claim result == gs1.is_ambiguous(earlier.as_written(text), next.as_written(text))

  longest = earlier.identifier.longest_text() else return false
  next.start == earlier.end
    and next.data_start == next.start + next.identifier.text().size
    and next.end - earlier.data_start <= longest
}
