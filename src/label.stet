// Decodes one whole scan, or the text that's typed in its place.
part proofs/label

import time { Year }
import ./barcode
import ./elements { Element }
import ./gs1
import ./rejection { Rejection }
import ./typed
import ./values { Field }
import ./weight

spec fn are_rivals(a: Field, b: Field) -> Bool {
  gs1.are_rivals(a.element.identifier.code, b.element.identifier.code)
}

// Nothing lies between `end` and `next`, apart from one separator at most, or spaces if it's typed.
spec fn adjoins(scan: [u8], end: Int, next: Int) -> Bool {
  if gs1.is_typed(scan) {
    return end <= next and every at in end..next { scan.get(at) == ' ' }
  }

  next == end or (next == end + 1 and scan.get(end) == 0x1d)
}

// The fields follow one another from the scanner's prefix, if any, to the end of the scan. So none
// begins inside another, and nothing is skipped.
spec fn is_covered_by(scan: [u8], fields: [gs1.Field]) -> Bool {
  prefix_size = if scan.get(0) == ']' { "]C1".size } else { 0 }
  fields.size > 0
    and adjoins(scan, prefix_size, fields[0].start)
    and (every i in 1..fields.size { adjoins(scan, fields[i - 1].end(), fields[i].start) })
    and adjoins(scan, fields[fields.size - 1].end(), scan.size)
}

spec fn is_in_place(scan: [u8], element: Element) -> Bool {
  if gs1.is_typed(scan) {
    typed.is_bracketed(scan, element)
  } else {
    barcode.is_delimited(scan, element)
  }
}

// Returns the scan's fields in order, each once, or fails with a Rejection.
pub fn decode(scan: [u8], this_year: Year) -> List<Field> {
  claim never panics
  claim terminates

  // It accepts just the scans that the rules do, with the same fields, and rejects the others at
  // the same position.
  spec ruled = gs1.decode(scan, this_year)
  claim if succeeds { ruled == result.map(field => field.as_written(scan)) }
  claim if fails rejection { ruled fails fault and fault.at == rejection.at }

  // Each field is where the scan puts it, and has the value that its data gives.
  claim if succeeds {
    every field in result {
      is_in_place(scan, field.element)
        and field.value.is_read_from(field.as_written(scan), this_year)
    }
  }

  // The rest name the harms themselves, so they'd catch a slip that the rules share with the code.

  // No part of the scan is lost: each of its fields is shown, or says the same as one that is.
  claim if succeeds {
    gs1.all_fields(scan, this_year) returns all
      and is_covered_by(scan, all)
      and every field in all {
        any shown in result { gs1.agree(shown.as_written(scan), field) }
      }
  }

  // No question has two answers, in the scan or in the result.
  claim if succeeds {
    gs1.all_fields(scan, this_year) returns all and every a in all {
      every b in all {
        if gs1.are_rivals(a.code, b.code) { gs1.agree(a, b) }
      }
    }
  }

  claim if succeeds {
    every i in 0..result.size {
      every j in 0..i { not are_rivals(result[i], result[j]) }
    }
  }

  // A scan whose kilograms and pounds conflict is never accepted.
  claim if succeeds {
    gs1.all_fields(scan, this_year) returns all and every a in all {
      every b in all { not gs1.contradict(a, b) }
    }
  }

  // No typed value holds a round bracket, so a mistyped identifier can't hide in one.
  claim if succeeds and gs1.is_typed(scan) {
    every field in result {
      every byte in field.as_written(scan).data { byte is not ('(' | ')') }
    }
  }

  is_typed = typed.is_typed(scan)
  fields = if is_typed {
    typed.read_fields(scan, this_year)
  } else {
    barcode.read_fields(scan, this_year)
  }

  proof fields_cover_the_scan(scan, this_year)
  proof values_compare_as_data(scan, this_year, fields)
  proof weights_compare_as_data(scan, this_year, fields)
  proof repeats_follow_the_rules(scan, this_year, fields, fields.size)
  proof one_answer_is_kept(fields, fields.size)
  shown = without_repeats(fields)
  if is_typed { typed.check_unambiguous(scan, fields) }
  shown
}

// Whether they give one weight in kilograms and in pounds, and can't both be right.
fn contradict(a: Field, b: Field) -> Bool {
  (:weight(first), :weight(second)) = (a.value, b.value) else return false
  match (a.element.identifier.kind, b.element.identifier.kind) {
    (:net_kilograms, :net_pounds) | (:gross_kilograms, :gross_pounds) =>
      weight.are_too_far_apart(first, second)
    (:net_pounds, :net_kilograms) | (:gross_pounds, :gross_kilograms) =>
      weight.are_too_far_apart(second, first)
    else => false
  }
}

fn conflict(field: Field, earlier: Field) -> Rejection {
  Element { identifier, start, .. } = field.element
  Rejection { at: start, problem: :conflict(identifier, earlier.element.start) }
}

// GS1 lets a field be repeated with the same value. With another, nobody can tell which is right,
// and nor can they if a weight's kilograms contradict its pounds.
fn without_repeats(fields: [Field]) -> List<Field> {
  spec whole = first_of_each(fields, fields.size)
  claim if succeeds { whole == result }
  claim if fails rejection { whole fails fault and fault.at == rejection.at }

  proof rivals_share_a_subject()
  proof repeats_contradict_alike()
  var kept = List<Field>()
  for index, field in fields {
    invariant first_of_each(fields, index) == kept
    invariant every shown in kept { fields[..index].has(shown) }
    invariant every done in fields[..index] {
      any shown in kept {
        shown.subject() == done.subject() and shown.value == done.value
      }
    }

    invariant every i in 0..kept.size {
      every j in 0..i { kept[i].subject() != kept[j].subject() }
    }

    invariant every a in kept {
      every b in kept { not contradict(a, b) }
    }

    if kept.first_where(other => other.subject() == field.subject()) is some(earlier) {
      if earlier.value != field.value { fail conflict(field, earlier) }
    } else if kept.first_where(other => contradict(other, field)) is some(earlier) {
      fail conflict(field, earlier)
    } else {
      kept.push(field)
    }
  }

  kept
}
