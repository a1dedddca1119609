// Damages valid labels, scanned and typed, to see that none crashes and each fault is found.
import /src/identifiers
import /src/label
import /src/report { answer_to, render }
import ./printer { Sample, Spacing, longest_fields, print, print_label }

fn expect_survives_damage(whole: Str, position: u16, new_byte: u8?) {
  var scan = copy whole.bytes
  if not scan.is_empty() {
    index = Int(position) % scan.size
    if new_byte is some(byte) { scan[index] = byte } else { _ = scan.remove(index) }
  }

  fields = label.decode(scan, 2027) catch rejection {
    expect 0 <= rejection.at <= scan.size
    expect rejection.message().bytes.all(byte => byte is ' '..='~')
    return
  }

  expect render(1, fields).lines().size == fields.size + 1
}

test "a damaged scan is decoded, or rejected at a position within it" (
  samples: List<(Sample, Bool)>,
  position: u16,
  new_byte: u8?,
) {
  expect_survives_damage(print_label(samples).0, position, new_byte)
}

test "damaged typed text is decoded, or rejected at a position within it" (
  samples: List<(Sample, Spacing)>,
  position: u16,
  new_byte: u8?,
) {
  typed = "(20)01" + samples.map(((sample, spacing)) => print(sample).typed(spacing)).join("")
  expect_survives_damage(typed, position, new_byte)
}

test "every identifier, with data of any size, is decoded or rejected without a panic" {
  for code in 0..10_000 {
    if identifiers.find(code) is none { continue }
    for size in 0..=92 {
      for filler in ["0", "1", "9", "A"] {
        fields = label.decode(code.zero_pad(2) + filler.repeat(size), 2027) catch _ { continue }
        expect render(1, fields).starts_with("scan 1\n  ({code.zero_pad(2)})")
      }
    }
  }
}

// Characters that no field may hold, of one to four bytes.
const strays: List<Text> = [" ", "ß", "↔", "🥩"]

// Puts each stray character in place of each of a valid field's own.
fn expect_strays_are_found(code: Str, data: Str) {
  for after in ["", "\u{1d}21A"] {
    for index in 0..data.size {
      for stray in strays {
        scan = "{code}{data[..index]}{stray}{data[index + 1..]}{after}"
        expect label.decode(scan, 2027) fails rejection and rejection.at == code.size + index
      }
    }
  }
}

test "a stray character in a generated field is rejected at its position" (sample: Sample) {
  field = print(sample)
  expect_strays_are_found(field.code, field.data)
}

test "a stray character in a field that's full is rejected at its position" {
  for (code, data, _) in longest_fields { expect_strays_are_found(code, data) }
}

test "a stray character in a typed field is rejected at its position" {
  for (code, data, _) in longest_fields {
    // A space at either end of the data would be outside it.
    for index in 1..data.size - 1 {
      for stray in strays + ["\u{1d}"] {
        text = "(20)01 ({code}) {data[..index]}{stray}{data[index + 1..]} (10)A"
        expect answer_to(text).starts_with("position {11 + code.size + index}: ")
      }
    }
  }
}
