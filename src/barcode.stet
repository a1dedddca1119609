// Reads a barcode's text, as the scanner sends it. Its identifiers say where its fields end.
import time { Year }
import ./elements { Element }
import ./gs1
import ./identifiers { Identifier }
import ./rejection { Rejection }
import ./values { Field }

// The ASCII group separator, which is what a scanner sends for a barcode's FNC1.
const separator: u8 = 0x1d

// What a scanner may send first to name the barcode: GS1-128, GS1 DataBar, GS1 DataMatrix, GS1 QR
// Code and GS1 DotCode.
const symbology_prefixes: List<Text> = ["]C1", "]e0", "]d2", "]Q3", "]J1"]

// The element has the identifier that the scan spells there, and ends where GS1 says that it does.
pub spec fn is_delimited(scan: [u8], element: Element) -> Bool {
  Element { identifier, start, data_start, end } = element
  if not start + 2 <= data_start < end <= scan.size { return false }

  ends_right = match gs1.predefined_size(value_of_digits(scan[start..start + 2], 10)) {
    some(size) => end == start + size
    none => end == scan.size or scan[end] == 0x1d
  }

  ends_right
    and scan[start..data_start].parse_digits(10) == identifier.code
    and data_start - start == gs1.identifier_size(identifier.code)
    and every at in data_start..end { scan[at] != 0x1d }
}

// Returns all of the scan's fields, repeats included, or fails with a Rejection.
pub fn read_fields(scan: [u8], this_year: Year) -> List<Field> {
  spec whole = gs1.fields_from(scan, gs1.first_start(scan), this_year)
  claim if succeeds { whole == result.map(field => field.as_written(scan)) }
  claim if fails rejection { whole fails fault and fault.at == rejection.at }
  claim if succeeds {
    every field in result {
      is_delimited(scan, field.element)
        and field.value.is_read_from(field.as_written(scan), this_year)
    }
  }

  var fields = List<Field>(), at = first_start(scan)
  loop {
    spec rest = gs1.fields_from(scan, at, this_year)

    invariant if rest succeeds { whole == fields.map(field => field.as_written(scan)) + rest }
    invariant if rest fails fault { whole fails fault }

    element = read_element(scan, at)
    fields.push(Field { element, value: values.read(scan, element, this_year) })
    at = skip_separator(scan, element.end)
    if at == scan.size { return fields }
  }
}

// Returns where the first element begins. Some scanners send the barcode's opening FNC1 as a
// separator.
fn first_start(scan: [u8]) -> Size {
  claim if succeeds { result == gs1.first_start(scan) and result <= scan.size }

  // It fails just for a prefix that the rules leave in, where they then find no field.
  claim fails == (scan.get(0) == ']' and gs1.first_start(scan) == 0)
  claim if fails rejection { rejection.at == 0 and gs1.field_at(scan, 0) is none }

  if not scan.starts_with("]") { return skip_separator(scan, 0) }

  prefix = symbology_prefixes.first_where(known => scan.starts_with(known))
    else fail Rejection { at: 0, problem: :not_gs1_barcode }
  skip_separator(scan, prefix.size)
}

// Reads the element that begins at `start`.
pub fn read_element(scan: [u8], start: Size) -> Element {
  require start <= scan.size
  claim if succeeds { result.start == start and is_delimited(scan, result) }
  claim if succeeds { gs1.field_at(scan, start) == result.as_written(scan) }
  claim if fails rejection {
    gs1.field_at(scan, start) is none and rejection.at == gs1.unread_fault(scan, start)
  }

  (identifier, data_start) = read_identifier(scan, start)
  rest = scan[data_start..]

  // A fixed field ends after its size, so only a separator within that size can cut it short.
  reach = if identifier.kind.length is :fixed(exact) { rest.first_items(exact) } else { rest }
  end = data_start + reach.find_or_end(separator)
  element = Element { identifier, start, data_start, end }
  element.check_size(scan) catch Rejection { at, problem: :too_long(_, size, longest) } {
    fail Rejection { at, problem: :unseparated(identifier, size, longest) }
  }

  element
}

// Returns where the next element begins. GS1 asks readers to tolerate one separator after any
// element, even one that doesn't need it.
fn skip_separator(scan: [u8], at: Size) -> Size {
  if scan.get(at) == separator { at + 1 } else { at }
}

// Returns the identifier at `start`, and the index after it.
fn read_identifier(scan: [u8], start: Size) -> (Identifier, Size) {
  claim if succeeds { gs1.identifier_at(scan, start) == result.0.code }
  claim if fails rejection {
    gs1.identifier_at(scan, start) is none and rejection.at == start
  }

  if scan.get(start) is not some('0'..='9') {
    fail Rejection { at: start, problem: :no_identifier }
  }

  size = identifiers.digit_count(read_code(scan, start, 2))
  code = read_code(scan, start, size)
  identifier = identifiers.find(code)
    else fail Rejection { at: start, problem: :unknown_identifier(code.zero_pad(size)) }
  (identifier, start + size)
}

fn read_code(scan: [u8], start: Size, size: Int) -> Int {
  scan.slice(start, start + size)?.parse_digits(10)
    else fail Rejection { at: start, problem: :cut_identifier }
}
