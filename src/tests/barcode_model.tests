// Decodes the barcodes that printer.tests makes, and compares each answer with what was printed.
import /src/report { answer_to }
import ./printer { Digit, Places, Sample, WeightKind, print_label }

fn expect_reads_back(samples: [(Sample, Bool)]) {
  (scan, expected) = print_label(samples)
  expect answer_to(scan) == expected
}

test "a printed label reads back, unless its weights conflict" (
  first: (Sample, Bool),
  more: List<(Sample, Bool)>,
) {
  expect_reads_back([first] + more)
}

fn weight_sample(kind: WeightKind, places: Places, amount: Int) -> (Sample, Bool) {
  var digits: [Digit; 6] = [0; 6]
  for index in 0..6 { digits[index] = amount / 10.pow(5 - index) % 10 }
  (:weight(kind, places, digits), false)
}

type Amount = Int where 0 <= it <= 999_999

// Generated labels seldom have weights that nearly agree.
test "pounds near either limit of a weight in kilograms are judged exactly" (
  amount: Amount,
  is_gross: Bool,
) {
  (in_kilograms, in_pounds): (WeightKind, WeightKind) = if is_gross {
    (:gross_kg, :gross_lb)
  } else {
    (:net_kg, :net_lb)
  }

  for kilogram_places in 0..=5 {
    for pound_places in 0..=5 {
      kilograms = weight_sample(in_kilograms, kilogram_places, amount)
      for edge in [F64(amount) * 0.99 - 1.0, F64(amount) * 1.01 + 1.0] {
        steps = edge / 0.45359237 * 10.0.powi(pound_places - kilogram_places)
        middle = steps.to_int_clamped(3, 999_996)
        for near in middle - 3..=middle + 3 {
          pounds = weight_sample(in_pounds, pound_places, near)
          expect_reads_back([kilograms, pounds])
          expect_reads_back([pounds, kilograms])
        }
      }
    }
  }
}

// A faulty field, how far into it the fault is, and how the message about it begins.
table Faulty   | text: Str          | offset: Int | reason: Str {
  not_a_field  | "A1"               | 0           | "expected the digits of an identifier"
  cut_off      | "310"              | 0           | "the identifier is incomplete"
  unknown_date | "14270104"         | 0           | "unknown identifier (14)"
  unknown_part | "242A"             | 0           | "unknown identifier (242)"
  ounces       | "3562001250"       | 0           | "unknown identifier (3562)"
  short_weight | "320200125"        | 0           | "(3202) net weight is too short"
  long_count   | "30123456789"      | 0           | "(30) piece count is too long"
  point        | "3102012.50"       | 7           | "(3102) net weight needs a digit, not '.'"
  space        | "21A B"            | 3           | "(21) serial number can't contain a space"
  check_digit  | "0109506000134353" | 15          | "(01) product has check digit 3"
  leap_day     | "17270229"         | 2           | "(17) use by 270229 isn't a date"
  backward     | "7007270102270101" | 10          | "(7007) slaughter date has a range that ends before"
}

test "the first faulty field in a label is named, with its position and reason" (
  samples: List<(Sample, Bool)>,
  later: Faulty,
) {
  faulty = each(Faulty.all)
  valid = each("", "]C1") + print_label(samples).0.trim_suffix("\u{1d}") + "\u{1d}"
  scan = "{valid}{faulty.text}\u{1d}{later.text}"
  expect answer_to(scan).starts_with("position {valid.size + faulty.offset + 1}: {faulty.reason}")
}
