// Finds where a field begins and ends in the text under a barcode, as the clerk types it.
import ./elements { Element }
import ./gs1
import ./identifiers { Identifier }
import ./rejection { Rejection }

const digits = ascii_set("0123456789")

// An opening bracket always begins an identifier, or else a slip in one could turn a whole field
// into part of a lot.
const data_endings = ascii_set(" (")

// The element has the identifier that's in brackets there, and then only spaces before its data.
pub spec fn is_bracketed(text: [u8], element: Element) -> Bool {
  Element { identifier, start, data_start, end } = element
  close = start + 1 + gs1.identifier_size(identifier.code)
  close < data_start < end <= text.size
    and text[start] == '('
    and text[start + 1..close].parse_digits(10) == identifier.code
    and text[close] == ')'
    and every at in close + 1..data_start { text[at] == ' ' }
}

// Reads the element whose opening bracket is at `start`.
pub fn read(text: [u8], start: Size) -> Element {
  require text.get(start) == '('
  claim if succeeds { result.start == start and is_bracketed(text, result) }
  claim if succeeds {
    text.get(gs1.past_spaces(text, result.end)) is none | some('(')
  }

  claim if succeeds { gs1.typed_field_at(text, start) == result.field_in(text) }
  claim if fails rejection {
    gs1.typed_field_at(text, start) is none and rejection.at == gs1.typed_fault(text, start)
  }

  (identifier, after) = read_identifier(text, start)
  data_start = skip_spaces(text, after)
  rest = text[data_start..]
  end = data_start + (rest.find_in(data_endings) else rest.size)
  element = Element { identifier, start, data_start, end }

  next = skip_spaces(text, end)
  if next < text.size and text[next] != '(' {
    element.check_ascii(text)
    fail Rejection { at: end, problem: :bad_character(identifier, ' ') }
  }

  element.check_size(text)
  element
}

// Whether `next` could just as well be the rest of `earlier`, as in (10)A(21)7, which is also how
// the lot A(21)7 is printed. A barcode's text may hold brackets, and any valid field's characters.
pub fn could_run_on(text: [u8], earlier: Element, next: Element) -> Bool {
  require earlier.end <= text.size, next.end <= text.size
  claim result == gs1.could_run_on(earlier.field_in(text), next.field_in(text))

  longest = earlier.identifier.longest_text() else return false
  next.start == earlier.end
    and next.data_start == next.start + next.identifier.text().size
    and next.end - earlier.data_start <= longest
}

pub fn skip_spaces(text: [u8], at: Size) -> Size {
  require at <= text.size
  claim result == gs1.past_spaces(text, at)

  text.skip(at, " ")
}

// Returns the identifier whose opening bracket is at `start`, and the index after its closing one.
fn read_identifier(text: [u8], start: Size) -> (Identifier, Size) {
  require text.get(start) == '('
  claim if succeeds {
    gs1.bracketed_at(text, start) == result.0.code
      and result.1 == start + gs1.identifier_size(result.0.code) + 2
  }

  claim if fails rejection {
    gs1.bracketed_at(text, start) is none and rejection.at == start
  }

  close = text.skip(start + 1, digits)
  written = text[start + 1..close]
  if written.is_empty() { fail Rejection { at: start, problem: :no_identifier } }
  if text.get(close) != ')' { fail Rejection { at: start, problem: :unclosed_identifier } }

  identifier = identifiers.spelled(written)
    else fail Rejection { at: start, problem: :unknown_identifier(written.utf8_lossy()) }
  (identifier, close + 1)
}
