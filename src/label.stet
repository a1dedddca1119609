// Decodes one whole scan.
import time { Year }
import ./elements { Element }
import ./values { Value }

pub data Field { element: Element, value: Value }

// Returns the scan's fields in order, or fails with a Rejection for the first fault.
pub fn decode(scan: [u8], this_year: Year) -> List<Field> {
  var fields = List<Field>(), at = elements.first_start(scan)
  loop {
    element = elements.read(scan, at)
    fields.push(Field { element, value: values.read(scan, element, this_year) })
    at = elements.skip_separator(scan, element.end)
    if at == scan.size { return fields }
  }
}
