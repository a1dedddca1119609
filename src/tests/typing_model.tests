// Types the labels that printer.tests makes, and others, and compares each with its barcode.
import /src/identifiers
import /src/label
import /src/report { answer_to }
import ./printer { Piece, Printed, Sample, Spacing, TextKind, print }

fn expect_types_back(samples: [(Sample, Spacing)]) {
  var text = "", barcode = "", seen = Set<Text>(), previous: Printed? = none
  var has_inner_bracket = false, ambiguous = List<Int>()
  for (sample, spacing) in samples {
    field = print(sample)
    if not seen.add("{field.code.first_bytes(3)}") { continue }

    typed = field.typed(spacing)
    if previous is some(earlier) and not text.ends_with(" ") and earlier.could_hold(typed.trim()) {
      ambiguous.push(text.size + 1)
    }

    if field.data.has('(') or field.data.has(')') { has_inner_bracket = true }
    text.add(typed)
    barcode.add("{field.code}{field.data}\u{1d}")
    previous = field
  }

  (answer, scanned) = (answer_to(text), answer_to(barcode))
  if answer.starts_with("scan 1") { expect answer == scanned }

  // A bracket inside a lot is taken for the start of a field, which may be faulty in any way.
  if has_inner_bracket or scanned.starts_with("position") {
    expect answer.starts_with("position")
  } else if ambiguous.first() is some(position) {
    expect answer.starts_with("position {position}: ") and answer.contains("could be part of")
  } else {
    expect answer == scanned
  }
}

test "a typed label gets its barcode's report, unless it's ambiguous" (
  first: (Sample, Spacing),
  more: List<(Sample, Spacing)>,
) {
  expect_types_back([first] + more)
}

test "a full serial number that ends in part of an identifier can't be typed" {
  expect answer_to("(21)172701043102001250(2")
    == "position 23: the identifier has no closing bracket"
}

// Generated labels seldom have a field right after a short text.
test "a field right after text of any size is rejected just if it would fit in it" (next: Sample) {
  tight = Spacing { inner: 0, after: 0 }
  for kind in TextKind.all {
    for size in 0..kind.longest {
      words = Sample.words(kind, :letter, List.filled(size, Piece.letter))
      expect_types_back([(words, tight), (next, tight)])
    }
  }
}

// Every short lot that these pieces make, before each kind of neighbor.
test "a lot with brackets is shown whole if it's scanned, and rejected if it's typed" {
  pieces = ["", "A", "(", ")", "2", "(21)", "(20)01"]
  for number in 1..pieces.size.pow(4) {
    lot = [1, 7, 49, 343].map(place => pieces[number / place % 7]).join("")
    if lot.size > 20 { continue }  // No label has such a lot.

    expect answer_to("10{lot}").ends_with(" {lot}\n")
    for after in ["", " (90)B", "(90) B"] {
      answer = answer_to("(10){lot}{after}")
      if lot.has('(') or lot.has(')') {
        expect answer.starts_with("position")
      } else {
        expect answer == answer_to("10{lot}" + if after == "" { "" } else { "\u{1d}90B" })
      }
    }
  }
}

test "typed data of any size is accepted just if it's a whole field of a barcode" {
  for code in 0..10_000 {
    if identifiers.find(code) is none { continue }
    digits = code.zero_pad(2)
    for size in 0..=92 {
      for filler in ["0", "1", "A"] {
        data = filler.repeat(size)
        scan = "{digits}{data}"
        is_whole = (label.decode(scan, 2027)[0].element.end == scan.size) catch _ { false }
        answer = answer_to("({digits}){data}")
        expect if is_whole { answer == answer_to(scan) } else { answer.starts_with("position") }
      }
    }
  }
}
