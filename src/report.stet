// Lays out a decoded scan for the clerk.
import time
import ./gs1
import ./identifiers
import ./label
import ./values { Field }

const identifier_width = 6
const title_width = 22

spec fn heading(scan_number: Int) -> [u8] { "scan " + signed_decimal(scan_number) + "\n" }

spec fn line(code: Int, value: [u8]) -> [u8] {
  identifier = "(" + zero_padded(code, 2) + ")"
  "  " + identifier.pad_end(6, ' ') + " " + gs1.title_of(code).pad_end(22, ' ') + " " + value + "\n"
}

// The report for a scan's fields, worked out from their identifiers and data alone.
pub spec fn expected(scan_number: Int, fields: [gs1.Field], this_year: Int) -> [u8] {
  heading(scan_number) + fields.flat_map(field => line(field.code, field.shown(this_year)))
}

// From the scan's characters to the report's.
pub proof fn shows_the_scan(scan_number: Int, scan: [u8], this_year: time.Year) {
  claim if label.decode(scan, this_year) returns fields {
    render(scan_number, fields) == expected(scan_number, gs1.decode(scan, this_year), this_year)
  }

  if label.decode(scan, this_year) returns fields { lines_show_the_fields(scan, this_year, fields) }
}

spec fn lines_of(fields: [Field]) -> [u8] {
  fields.flat_map(field => line(field.element.identifier.code, field.value.spelling()))
}

proof fn lines_show_the_fields(scan: [u8], this_year: Int, fields: [Field]) {
  require every field in fields { field.value.is_read_from(field.as_written(scan), this_year) }
  decreases fields.size
  claim lines_of(fields) == fields
    .map(field => field.as_written(scan))
    .flat_map(field => line(field.code, field.shown(this_year)))

  if fields.last() is some(last) {
    lines_show_the_fields(scan, this_year, fields[..fields.size - 1])
    values.is_shown_as_written(last.value, last.as_written(scan), this_year)
  }
}

// Returns a heading and a line for each field. Every line ends with a line break.
pub fn render(scan_number: Int, fields: [Field]) -> Text {
  claim result == heading(scan_number) + lines_of(fields)

  var lines = "scan {scan_number}\n"
  for index, field in fields {
    invariant lines == heading(scan_number) + lines_of(fields[..index])

    identifier = field.element.identifier
    proof identifiers.has_the_right_title(identifier)
    code = identifier.text().pad_end(identifier_width)
    title = identifier.kind.title.pad_end(title_width)
    lines.add("  {code} {title} {field.value.text()}\n")
  }

  lines
}
