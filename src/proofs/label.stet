// The lemmas behind label.stet's claims.
part of label

proof fn rivals_share_a_subject() {
  claim every a: Field {
    every b: Field { are_rivals(a, b) == (a.subject() == b.subject()) }
  }
}

// So only the first of each field has to be compared with the other unit.
proof fn repeats_contradict_alike() {
  claim every a: Field {
    every b: Field { contradict(a, b) == contradict(b, a) }
  }

  claim every a: Field {
    every repeat: Field {
      every b: Field {
        if a.subject() == repeat.subject() and a.value == repeat.value {
          contradict(a, b) == contradict(repeat, b)
        }
      }
    }
  }
}

// What `without_repeats` makes of the first `count` fields. It compares their values, where the
// rules compare their data.
spec fn first_of_each(fields: [Field], count: Int) -> [Field] fails gs1.Fault {
  decreases count

  if not 0 < count <= fields.size { return [] }
  kept = first_of_each(fields, count - 1)
  (earlier, last) = (fields[..count - 1], fields[count - 1])
  if any other in earlier {
    (are_rivals(other, last) and other.value != last.value) or contradict(other, last)
  } {
    fail gs1.Fault { at: last.element.start }
  }

  if any other in earlier { are_rivals(other, last) } { kept } else { kept + [last] }
}

// What `decode`'s claims about harm need to know of `first_of_each`.
proof fn one_answer_is_kept(fields: [Field], count: Int) {
  require 0 <= count <= fields.size
  decreases count

  spec outcome = first_of_each(fields, count)

  // It passes just the fields that don't conflict, in either order.
  claim (outcome succeeds) == every i in 0..count {
    every j in 0..count {
      (not are_rivals(fields[i], fields[j]) or fields[i].value == fields[j].value)
        and not contradict(fields[i], fields[j])
    }
  }

  // Nothing is made up, so what's known of the fields is known of those that are kept.
  claim if outcome returns kept {
    every field in kept { fields[..count].has(field) }
  }

  // No question is answered twice.
  claim if outcome returns kept {
    every i in 0..kept.size {
      every j in 0..i { not are_rivals(kept[i], kept[j]) }
    }
  }

  // No answer is lost.
  claim if outcome returns kept {
    every field in fields[..count] {
      any shown in kept { are_rivals(shown, field) and shown.value == field.value }
    }
  }

  if count > 0 { one_answer_is_kept(fields, count - 1) }
}

// The rules themselves skip nothing.
proof fn fields_cover_the_scan(scan: [u8], this_year: Int) {
  claim if gs1.all_fields(scan, this_year) returns all { is_covered_by(scan, all) }

  fields_adjoin(scan, gs1.first_start(scan), this_year)
}

proof fn fields_adjoin(scan: [u8], start: Int, this_year: Int) {
  decreases scan.size - start
  claim if gs1.rest_from(scan, start, this_year) returns fields {
    fields.size > 0
      and fields[0].start == start
      and (every i in 1..fields.size { adjoins(scan, fields[i - 1].end(), fields[i].start) })
      and adjoins(scan, fields[fields.size - 1].end(), scan.size)
  }

  if gs1.is_typed(scan) {
    if gs1.typed_field_at(scan, start) is some(field) {
      fields_adjoin(scan, gs1.past_spaces(scan, field.end()), this_year)
    }
  } else if gs1.field_at(scan, start) is some(field) {
    fields_adjoin(scan, gs1.past_separator(scan, field.end()), this_year)
  }
}

proof fn values_compare_as_data(scan: [u8], this_year: Int, fields: [Field]) {
  require every field in fields { field.value.is_read_from(field.as_written(scan), this_year) }
  claim every a in fields {
    every b in fields {
      if are_rivals(a, b) {
        (a.value == b.value) == gs1.agree(a.as_written(scan), b.as_written(scan))
      }
    }
  } by {
    values.equal_if_they_agree(a.value, b.value, a.as_written(scan), b.as_written(scan), this_year)
  }
}

proof fn weights_compare_as_data(scan: [u8], this_year: Int, fields: [Field]) {
  require every field in fields { field.value.is_read_from(field.as_written(scan), this_year) }
  claim every a in fields {
    every b in fields {
      contradict(a, b) == gs1.contradict(a.as_written(scan), b.as_written(scan))
    }
  }
}

proof fn repeats_follow_the_rules(scan: [u8], this_year: Int, fields: [Field], count: Int) {
  require 0 <= count <= fields.size
  require every field in fields { field.value.is_read_from(field.as_written(scan), this_year) }
  decreases count

  spec written = fields.map(field => field.as_written(scan))
  spec ruled = gs1.without_repeats(written, count)
  claim if first_of_each(fields, count) returns kept {
    ruled == kept.map(field => field.as_written(scan))
  }

  claim if first_of_each(fields, count) fails fault { ruled fails fault }

  values_compare_as_data(scan, this_year, fields)
  weights_compare_as_data(scan, this_year, fields)
  if count > 0 { repeats_follow_the_rules(scan, this_year, fields, count - 1) }
}
