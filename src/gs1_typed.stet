// The rules for the text under a barcode, as the clerk types it. Its fields are found by their
// brackets, so their data can't hold any. The other rules are the same.
part of gs1

pub spec fn is_typed(scan: [u8]) -> Bool { scan.get(0) == '(' }

pub spec fn past_spaces(text: [u8], at: Int) -> Int {
  decreases text.size - at
  claim at <= result <= max(at, text.size) and text.get(result) != ' '
  claim every index in at..result { text.get(index) == ' ' }

  if text.get(at) == ' ' { past_spaces(text, at + 1) } else { at }
}

// The known identifier that's in round brackets at `start`, if any.
pub spec fn bracketed_at(text: [u8], start: Int) -> Int? {
  code = try identifier_at(text, start + 1)
  if text.get(start) == '(' and text.get(start + 1 + identifier_size(code)) == ')' {
    code
  } else {
    none
  }
}

// How long the identifier's data may be, if in a barcode it may hold brackets.
pub spec fn longest_text(code: Int) -> Int? {
  match format_of(code) {
    some(:text(longest)) => longest
    some(:plant) => 30
    else => none
  }
}

// An opening bracket always begins an identifier.
spec fn ends_data(text: [u8], at: Int) -> Bool { text.get(at) is none | some(' ' | '(') }

spec fn data_end(text: [u8], at: Int) -> Int {
  decreases text.size - at
  claim at <= result <= max(at, text.size) and ends_data(text, result)
  claim every index in at..result { not ends_data(text, index) }

  if ends_data(text, at) { at } else { data_end(text, at + 1) }
}

// The field at `start` if its identifier is known and closed, whatever its data is.
spec fn typed_at(text: [u8], start: Int) -> Field? {
  code = try bracketed_at(text, start)
  data_start = past_spaces(text, start + identifier_size(code) + 2)
  Field { start, code, data_start, data: text[data_start..data_end(text, data_start)] }
}

// More of the field's data follows a space.
spec fn Field.has_space_inside(self, text: [u8]) -> Bool {
  text.get(past_spaces(text, @end())) is some(next) and next != '('
}

// As `field_at`, for typed text.
pub spec fn typed_field_at(text: [u8], start: Int) -> Field? {
  field = try typed_at(text, start)
  if allows_size(field.code, field.data.size) and not field.has_space_inside(text) {
    field
  } else {
    none
  }
}

// As `unread_fault`. A space is at fault before the size is.
pub spec fn typed_fault(text: [u8], start: Int) -> Int {
  field = typed_at(text, start) else return start
  if field.data.find_where(byte => byte >= 0x80) is some(at) { return field.data_start + at }
  if field.has_space_inside(text) { field.end() } else { start }
}

// As `fault`, but a closing bracket is a wrong character in any field.
pub spec fn Field.fault_if_typed(self, this_year: Int) -> Int? {
  bracket = @data.find_where(byte => byte == ')') else return @fault(this_year)
  min(bracket, @fault(this_year) else bracket)
}

// As `fields_from`.
pub spec fn typed_fields_from(text: [u8], start: Int, this_year: Int) -> [Field] fails Fault {
  decreases text.size - start
  claim if succeeds {
    every field in result {
      every byte in field.data { byte is not ('(' | ')') }
    }
  }

  field = typed_field_at(text, start) else fail Fault { at: typed_fault(text, start) }
  if field.fault_if_typed(this_year) is some(at) { fail Fault { at: field.data_start + at } }

  next = past_spaces(text, field.end())
  if next >= text.size { [field] } else { [field] + typed_fields_from(text, next, this_year) }
}

// A field is ambiguous if no space sets it apart from the text before it, and that field has room
// for it.
pub spec fn is_ambiguous(earlier: Field, next: Field) -> Bool {
  longest = longest_text(earlier.code) else return false
  next.start == earlier.end()
    and next.data_start == next.start + identifier_size(next.code) + 2
    and earlier.data.size + next.end() - next.start <= longest
}

pub spec fn is_ambiguous_at(fields: [Field], index: Int) -> Bool {
  1 <= index < fields.size and is_ambiguous(fields[index - 1], fields[index])
}

// The index of the first ambiguous field.
pub spec fn first_ambiguous(fields: [Field]) -> Int? {
  claim match result {
    some(at) => 1 <= at < fields.size
      and is_ambiguous_at(fields, at)
      and every i in 0..at { not is_ambiguous_at(fields, i) }
    none => every i in 0..fields.size { not is_ambiguous_at(fields, i) }
  }

  range_list(0, fields.size).find_where(index => is_ambiguous_at(fields, index))
}
