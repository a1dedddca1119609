// Decodes one whole scan.
import time { Year }
import ./elements { Element }
import ./gs1
import ./rejection { Rejection }
import ./values { Value }

pub data Field { element: Element, value: Value }

// The field as GS1's rules see it.
pub spec fn Field.as_scanned(self, scan: [u8]) -> gs1.Field { @element.field_in(scan) }

spec fn is_faithful(scan: [u8], field: Field) -> Bool {
  elements.is_delimited(scan, field.element)
    and values.is_true_to_scan(scan, field.element, field.value)
}

// Two fields answer the same question if they have one identifier, or are weights whose identifiers
// differ only in the decimal point.
spec fn are_rivals(a: Field, b: Field) -> Bool {
  (first, second) = (a.element.identifier.code, b.element.identifier.code)
  first == second or (3100 <= first <= 3699 and first / 10 == second / 10)
}

// Returns the scan's fields in order, each once, or fails with a Rejection.
pub fn decode(scan: [u8], this_year: Year) -> List<Field> {
  claim if succeeds {
    every field in result { is_faithful(scan, field) }
  }

  without_repeats(read_fields(scan, this_year))
}

// Nothing lies between `end` and `next`, apart from one separator at most.
spec fn adjoins(scan: [u8], end: Int, next: Int) -> Bool {
  next == end or (next == end + 1 and scan.get(end) == 0x1d)
}

fn read_fields(scan: [u8], this_year: Year) -> List<Field> {
  // The fields follow one another from the scanner's prefix, if any, to the end of the scan. So
  // none begins inside another, and nothing is skipped.
  claim if succeeds {
    result.size > 0
      and adjoins(scan, if scan.get(0) == ']' { 3 } else { 0 }, result[0].element.start)
      and adjoins(scan, result[result.size - 1].element.end, scan.size)
  }

  claim if succeeds {
    every i in 1..result.size {
      adjoins(scan, result[i - 1].element.end, result[i].element.start)
    }
  }

  claim if succeeds {
    every field in result { is_faithful(scan, field) }
  }

  spec whole = gs1.all_fields(scan, this_year)
  claim if succeeds { whole == result.map(field => field.as_scanned(scan)) }
  claim if succeeds {
    every field in result { field.value.is_read_from(field.as_scanned(scan), this_year) }
  }

  claim if fails rejection { whole fails fault and fault.at == rejection.at }

  var fields = List<Field>(), at = elements.first_start(scan)
  loop {
    spec rest = gs1.fields_from(scan, at, this_year)

    invariant every field in fields { is_faithful(scan, field) }
    invariant every field in fields { field.value.is_read_from(field.as_scanned(scan), this_year) }
    invariant if rest succeeds { whole == fields.map(field => field.as_scanned(scan)) + rest }
    invariant if rest fails fault { whole fails fault }

    element = elements.read(scan, at)
    fields.push(Field { element, value: values.read(scan, element, this_year) })
    at = elements.skip_separator(scan, element.end)
    if at == scan.size { return fields }
  }
}

fn Field.subject(self) -> Int { @element.identifier.subject() }

proof fn rivals_share_a_subject() {
  claim every a: Field {
    every b: Field { are_rivals(a, b) == (a.subject() == b.subject()) }
  }
}

// GS1 lets a field be repeated with the same value. With another, nobody can tell which is right.
fn without_repeats(fields: [Field]) -> List<Field> {
  claim succeeds == every a in fields {
    every b in fields {
      if are_rivals(a, b) { a.value == b.value }
    }
  }

  claim if succeeds {
    every field in result { fields.has(field) }
  }

  // No answer is lost.
  claim if succeeds {
    every field in fields {
      any shown in result { are_rivals(shown, field) and shown.value == field.value }
    }
  }

  proof rivals_share_a_subject()
  var kept = List<Field>()
  for index, field in fields {
    invariant every shown in kept { fields.has(shown) }
    invariant every done in fields[..index] {
      any shown in kept {
        shown.subject() == done.subject() and shown.value == done.value
      }
    }

    invariant every i in 0..kept.size {
      every j in 0..i { kept[i].subject() != kept[j].subject() }
    }

    if kept.first_where(other => other.subject() == field.subject()) is some(earlier) {
      if earlier.value != field.value {
        fail Rejection {
          at: field.element.start,
          problem: :conflict(field.element.identifier, earlier.element.start),
        }
      }
    } else {
      kept.push(field)
    }
  }

  kept
}
