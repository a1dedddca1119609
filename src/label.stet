// Decodes one whole scan.
import time { Year }
import ./elements { Element }
import ./rejection { Rejection }
import ./values { Value }

pub data Field { element: Element, value: Value }

// Returns the scan's fields in order, each once, or fails with a Rejection.
pub fn decode(scan: [u8], this_year: Year) -> List<Field> {
  without_repeats(read_fields(scan, this_year))
}

fn read_fields(scan: [u8], this_year: Year) -> List<Field> {
  var fields = List<Field>(), at = elements.first_start(scan)
  loop {
    element = elements.read(scan, at)
    fields.push(Field { element, value: values.read(scan, element, this_year) })
    at = elements.skip_separator(scan, element.end)
    if at == scan.size { return fields }
  }
}

fn Field.subject(self) -> Int { @element.identifier.subject() }

// GS1 lets a field be repeated with the same value. With another, nobody can tell which is right.
fn without_repeats(fields: [Field]) -> List<Field> {
  var kept = List<Field>()
  for field in fields {
    if kept.first_where(other => other.subject() == field.subject()) is some(earlier) {
      if earlier.value != field.value {
        fail Rejection {
          at: field.element.start,
          problem: :conflict(field.element.identifier, earlier.element.start),
        }
      }
    } else {
      kept.push(field)
    }
  }

  kept
}
