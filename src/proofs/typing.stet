// A label that's typed correctly, and accepted, shows what its barcode would. None of this runs.
//
// What counts as correct is stated here, without the rules for reading typed text.
import /src/gs1 { Field }
import /src/report

spec fn is_blank(text: [u8], from: Int, to: Int) -> Bool {
  from <= to and every at in from..to { text.get(at) == ' ' }
}

// The text has the field's identifier in brackets, any spaces, its data, and any spaces up to
// `next`.
spec fn is_typed_at(text: [u8], field: Field, next: Int) -> Bool {
  close = field.start + 1 + gs1.identifier_size(field.code)
  0 <= field.start
    and close < field.data_start
    and field.end() <= next <= text.size
    and text[field.start] == '('
    and text[field.start + 1..close].parse_digits(10) == field.code
    and text[close] == ')'
    and is_blank(text, close + 1, field.data_start)
    and text[field.data_start..field.end()] == field.data
    and is_blank(text, field.end(), next)
}

spec fn start_of(text: [u8], fields: [Field]) -> Int {
  if fields.size == 0 { text.size } else { fields[0].start }
}

// The text ends with these fields, one after another.
spec fn ends_with_fields(text: [u8], fields: [Field]) -> Bool {
  decreases fields.size

  fields.size == 0
    or (is_typed_at(text, fields[0], start_of(text, fields[1..]))
      and ends_with_fields(text, fields[1..]))
}

// They have the same identifiers and data in the same order, wherever those are.
spec fn say_the_same(a: [Field], b: [Field]) -> Bool {
  a.size == b.size and every i in 0..a.size { a[i].code == b[i].code and a[i].data == b[i].data }
}

// `label` is the barcode's fields, at their places in the text. A lot may hold brackets, and then
// the text isn't accepted.
pub proof fn shows_what_its_barcode_would(
  text: [u8],
  label: [Field],
  barcode: [u8],
  this_year: Int,
  scan_number: Int,
) {
  require not gs1.is_typed(barcode)
  require gs1.all_fields(barcode, this_year) returns encoded and say_the_same(label, encoded)
  require start_of(text, label) == 0 and ends_with_fields(text, label)
  claim if gs1.decode(text, this_year) returns typed {
    gs1.decode(barcode, this_year) returns scanned
      and say_the_same(typed, scanned)
      and report.expected(scan_number, typed, this_year)
        == report.expected(scan_number, scanned, this_year)
  }

  encoded = gs1.all_fields(barcode, this_year)
  scanned_fields_are_valid(barcode, gs1.first_start(barcode), this_year)
  prove every i in 0..label.size { is_plain(label[i]) } by { valid_is_plain(encoded[i], this_year) }
  if gs1.decode(text, this_year) returns typed {
    reads_back(text, label, this_year)
    repeats_ignore_places(label, encoded, label.size)
    reports_ignore_places(typed, gs1.decode(barcode, this_year), this_year, scan_number)
  }
}

spec fn is_valid(field: Field, this_year: Int) -> Bool {
  gs1.allows_size(field.code, field.data.size) and field.fault(this_year) is none
}

proof fn scanned_fields_are_valid(scan: [u8], start: Int, this_year: Int) {
  decreases scan.size - start
  claim if gs1.fields_from(scan, start, this_year) returns fields {
    fields.size > 0 and every field in fields { is_valid(field, this_year) }
  }

  if gs1.field_at(scan, start) is some(field) {
    scanned_fields_are_valid(scan, gs1.past_separator(scan, field.end()), this_year)
  }
}

// It's a known field with no space in it, and has no bracket unless it's text that fits.
spec fn is_plain(field: Field) -> Bool {
  gs1.allows_size(field.code, field.data.size)
    and field.data.size > 0
    and (every byte in field.data { byte != ' ' })
    and match gs1.longest_text(field.code) {
      some(longest) => field.data.size <= longest
      none => every byte in field.data { byte != '(' }
    }
}

proof fn valid_is_plain(field: Field, this_year: Int) {
  require is_valid(field, this_year)
  claim is_plain(field)
}

proof fn begins_as_typed(text: [u8], field: Field, next: Int) {
  require is_typed_at(text, field, next), is_plain(field)
  claim gs1.bracketed_at(text, field.start) == field.code
  claim gs1.past_spaces(text, field.start + gs1.identifier_size(field.code) + 2) == field.data_start
}

// If a field is read as shorter than it is, whatever is read next is ambiguous.
proof fn a_split_is_noticed(text: [u8], field: Field, next: Int, first: Field) {
  require is_typed_at(text, field, next), is_plain(field)
  require next == text.size or text.get(next) == '('
  require gs1.typed_field_at(text, field.start) == first

  after = gs1.past_spaces(text, first.end())
  claim if first == field {
    after == next
  } else {
    after < text.size
      and (gs1.typed_field_at(text, after) is not some(second) or gs1.is_ambiguous(first, second))
  }

  begins_as_typed(text, field, next)
}

proof fn reads_back(text: [u8], label: [Field], this_year: Int) {
  require label.size > 0, ends_with_fields(text, label)
  require every field in label { is_plain(field) }
  decreases label.size
  claim if gs1.typed_fields_from(text, label[0].start, this_year) returns found {
    found == label or any i in 0..found.size { gs1.is_ambiguous_at(found, i) }
  }

  rest = label[1..]
  if rest.size > 0 {
    begins_as_typed(text, rest[0], start_of(text, rest[1..]))
    reads_back(text, rest, this_year)
  }

  if gs1.typed_field_at(text, label[0].start) is some(first) {
    a_split_is_noticed(text, label[0], start_of(text, rest), first)
  }
}

proof fn repeats_ignore_places(a: [Field], b: [Field], count: Int) {
  require say_the_same(a, b)
  decreases count
  claim if gs1.without_repeats(a, count) returns kept {
    gs1.without_repeats(b, count) returns also_kept and say_the_same(kept, also_kept)
  }

  if count > 0 { repeats_ignore_places(a, b, count - 1) }
}

proof fn reports_ignore_places(a: [Field], b: [Field], this_year: Int, scan_number: Int) {
  require say_the_same(a, b)
  decreases a.size
  claim report.expected(scan_number, a, this_year) == report.expected(scan_number, b, this_year)

  if a.size > 0 {
    reports_ignore_places(a[..a.size - 1], b[..b.size - 1], this_year, scan_number)
  }
}
