// Builds valid scans from generated fields, as a label printer would, and compares the whole report
// with what was printed. Nothing here reads the program's table of identifiers.
import ./identifiers
import ./label
import ./rejection { Rejection }

type Digit = Int where 0 <= it <= 9
type Places = Int where 0 <= it <= 5
type Month = Int where 1 <= it <= 12
type Day = Int where 0 <= it <= 28
type Year = Int where 1978 <= it <= 2077

// Most of these could be mistaken for the start of another field.
table Piece | text: Str {
  letter    | "A"
  product   | "01"
  date      | "17270104"
  weight    | "3102001250"
  bracket   | "(21)"
}

table WeightKind | prefix: Str | title: Str     | unit: Str {
  net_kg         | "310"       | "net weight"   | "kg"
  net_lb         | "320"       | "net weight"   | "lb"
  gross_kg       | "330"       | "gross weight" | "kg"
  gross_lb       | "340"       | "gross weight" | "lb"
}

table DateKind | code: Str | title: Str {
  produced     | "11"      | "production date"
  due          | "12"      | "payment due date"
  packed       | "13"      | "packing date"
  best         | "15"      | "best before"
  sell         | "16"      | "sell by"
  expires      | "17"      | "use by"
}

table TextKind | code: Str | title: Str              | longest: Int {
  lot          | "10"      | "lot"                   | 20
  serial       | "21"      | "serial number"         | 20
  agreed       | "90"      | "agreed by partners"    | 30
  company      | "99"      | "company internal"      | 90
  extra_id     | "240"     | "additional product ID" | 30
  customer     | "241"     | "customer part number"  | 30
  animal       | "251"     | "source animal"         | 30
  order        | "400"     | "purchase order"        | 30
  cut          | "7002"    | "UNECE meat cut"        | 30
}

type Sample =
  | product([Digit; 13])
  | weight(WeightKind, Places, [Digit; 6])
  | date(DateKind, Year, Month, Day)
  | words(TextKind, Piece, List<Piece>)

data Printed { code: Text, data: Text, title: Text, shown: Text, needs_separator: Bool = false }

fn spell(digits: [Digit]) -> Text { digits.map(digit => "{digit}").join("") }

fn print(sample: Sample) -> Printed {
  match sample {
    :product(digits) => {
      var sum = 0, check = 0
      for index, digit in digits { sum += digit * [3, 1][index % 2] }
      while (sum + check) % 10 != 0 { check += 1 }
      number = "{spell(digits)}{check}"
      Printed { code: "01", data: number, title: "product", shown: number }
    }
    :weight(kind, places, digits) => {
      var shown = spell(digits)
      if places > 0 { shown.insert(6 - places, ".") }
      while shown.size > 1 and shown[0] == '0' and shown[1] != '.' { shown = "{shown[1..]}" }
      code = "{kind.prefix}{places}"
      Printed { code, data: spell(digits), title: kind.title, shown: "{shown} {kind.unit}" }
    }
    :date(kind, year, month, day) => {
      digits = "{(year % 100).zero_pad(2)}{month.zero_pad(2)}{day.zero_pad(2)}"
      shown = "{year}-{month.zero_pad(2)}" + if day == 0 { "" } else { "-{day.zero_pad(2)}" }
      Printed { code: kind.code, data: digits, title: kind.title, shown }
    }
    :words(kind, first, more) => {
      all_words = first.text + more.map(piece => piece.text).join("")
      text = all_words.first_bytes(kind.longest)
      Printed { code: kind.code, data: text, title: kind.title, shown: text, needs_separator: true }
    }
  }
}

// Whether two fields give the same weight in kilograms and then in pounds, and are too far apart.
// Each amount is in kilograms, multiplied by both fields' denominators and by 100,000,000.
fn is_contradiction(kilograms: Printed, pounds: Printed) -> Bool {
  prefixes = "{kilograms.code.first_bytes(3)} {pounds.code.first_bytes(3)}"
  if prefixes is not ("310 320" | "330 340") { return false }

  kilogram_step = i128(100_000_000) * 10.pow(number(pounds.code) % 10)
  pound_step = i128(45_359_237) * 10.pow(number(kilograms.code) % 10)
  mass = kilogram_step * number(kilograms.data)
  (mass - pound_step * number(pounds.data)).abs() > mass / 100 + kilogram_step + pound_step
}

fn number(digits: Str) -> Int { digits.to_int() else panic("a weight is all digits") }

// Returns a scan, and its report or else its rejection. Each Bool asks for a separator after a
// field that needs none.
fn print_label(samples: [(Sample, Bool)]) -> (Text, Text) {
  var scan = "", expected = "scan 1\n", seen = Set<Text>(), owes_separator = false
  var earlier = List<(Printed, Int)>(), conflicts = List<Text>()
  for (sample, has_spare) in samples {
    field = print(sample)
    if not seen.add("{field.code.first_bytes(3)}") { continue }

    if owes_separator { scan.add("\u{1d}") }
    position = scan.size + 1
    for (other, other_position) in earlier {
      if is_contradiction(field, other) or is_contradiction(other, field) {
        name = "({field.code}) {field.title}"
        conflicts.push(
          "position {position}: {name} differs from the one at position {other_position}"
        )
      }
    }

    earlier.push((field, position))
    scan.add(field.code + field.data + if has_spare { "\u{1d}" } else { "" })
    owes_separator = field.needs_separator and not has_spare
    code = "({field.code})"
    expected.add("  {code.pad_end(6)} {field.title.pad_end(22)} {field.shown}\n")
  }

  (scan, conflicts.first() else expected)
}

fn expect_reads_back(samples: [(Sample, Bool)]) {
  (scan, expected) = print_label(samples)
  answer = render(1, label.decode(scan, 2027)) catch rejection { rejection.message() }
  expect answer == expected
}

test "a printed label reads back, unless its weights conflict" (
  first: (Sample, Bool),
  more: List<(Sample, Bool)>,
) {
  expect_reads_back([first] + more)
}

fn weight_sample(kind: WeightKind, places: Places, amount: Int) -> (Sample, Bool) {
  var digits: [Digit; 6] = [0; 6]
  for index in 0..6 { digits[index] = amount / 10.pow(5 - index) % 10 }
  (:weight(kind, places, digits), false)
}

type Amount = Int where 0 <= it <= 999_999

// Generated labels seldom have weights that nearly agree.
test "pounds near either limit of a weight in kilograms are judged exactly" (
  amount: Amount,
  is_gross: Bool,
) {
  (in_kilograms, in_pounds): (WeightKind, WeightKind) = if is_gross {
    (:gross_kg, :gross_lb)
  } else {
    (:net_kg, :net_lb)
  }

  for kilogram_places in 0..=5 {
    for pound_places in 0..=5 {
      kilograms = weight_sample(in_kilograms, kilogram_places, amount)
      for edge in [F64(amount) * 0.99 - 1.0, F64(amount) * 1.01 + 1.0] {
        steps = edge / 0.45359237 * 10.0.powi(pound_places - kilogram_places)
        middle = steps.to_int_clamped(3, 999_996)
        for near in middle - 3..=middle + 3 {
          pounds = weight_sample(in_pounds, pound_places, near)
          expect_reads_back([kilograms, pounds])
          expect_reads_back([pounds, kilograms])
        }
      }
    }
  }
}

// A faulty field, how far into it the fault is, and how the message about it begins.
table Faulty   | text: Str          | offset: Int | reason: Str {
  not_a_field  | "A1"               | 0           | "expected the digits of an identifier"
  cut_off      | "310"              | 0           | "the identifier is incomplete"
  unknown_date | "14270104"         | 0           | "unknown identifier (14)"
  unknown_part | "242A"             | 0           | "unknown identifier (242)"
  ounces       | "3562001250"       | 0           | "unknown identifier (3562)"
  short_weight | "320200125"        | 0           | "(3202) net weight is too short"
  long_count   | "30123456789"      | 0           | "(30) piece count is too long"
  point        | "3102012.50"       | 7           | "(3102) net weight needs a digit, not '.'"
  space        | "21A B"            | 3           | "(21) serial number can't contain a space"
  check_digit  | "0109506000134353" | 15          | "(01) product has check digit 3"
  leap_day     | "17270229"         | 2           | "(17) use by 270229 isn't a date"
  backward     | "7007270102270101" | 10          | "(7007) slaughter date has a range that ends before"
}

test "the first faulty field in a label is named, with its position and reason" (
  samples: List<(Sample, Bool)>,
  later: Faulty,
) {
  faulty = each(Faulty.all)
  valid = each("", "]C1") + print_label(samples).0.trim_suffix("\u{1d}") + "\u{1d}"
  scan = "{valid}{faulty.text}\u{1d}{later.text}"
  message = render(1, label.decode(scan, 2027)) catch rejection { rejection.message() }
  expect message.starts_with("position {valid.size + faulty.offset + 1}: {faulty.reason}")
}

fn expect_survives_damage(whole: Str, position: u16, new_byte: u8?) {
  var scan = copy whole.bytes
  if not scan.is_empty() {
    index = Int(position) % scan.size
    if new_byte is some(byte) { scan[index] = byte } else { _ = scan.remove(index) }
  }

  fields = label.decode(scan, 2027) catch rejection {
    expect 0 <= rejection.at <= scan.size
    expect rejection.message().bytes.all(byte => byte is ' '..='~')
    return
  }

  expect render(1, fields).lines().size == fields.size + 1
}

test "a damaged scan is decoded, or rejected at a position within it" (
  samples: List<(Sample, Bool)>,
  position: u16,
  new_byte: u8?,
) {
  expect_survives_damage(print_label(samples).0, position, new_byte)
}

test "every identifier, with data of any size, is decoded or rejected without a panic" {
  for code in 0..10_000 {
    if identifiers.find(code) is none { continue }
    for size in 0..=92 {
      for filler in ["0", "1", "9", "A"] {
        fields = label.decode(code.zero_pad(2) + filler.repeat(size), 2027) catch _ { continue }
        expect render(1, fields).starts_with("scan 1\n  ({code.zero_pad(2)})")
      }
    }
  }
}

// The identifiers that generated labels leave out or seldom fill, each with the longest data that
// GS1 allows.
const longest_fields: List<(Text, Text, Text)> = [
  ("00", "376104250021234569", "shipping container"),
  ("02", "09506000134352", "contained product"),
  ("20", "01", "product variant"),
  ("21", "A".repeat(20), "serial number"),
  ("30", "12345678", "piece count"),
  ("37", "12345678", "contained count"),
  ("90", "A".repeat(30), "agreed by partners"),
  ("91", "A".repeat(90), "company internal"),
  ("240", "A".repeat(30), "additional product ID"),
  ("241", "A".repeat(30), "customer part number"),
  ("251", "A".repeat(30), "source animal"),
  ("400", "A".repeat(30), "purchase order"),
  ("410", "6291041500213", "ship to"),
  ("412", "6291041500213", "purchased from"),
  ("414", "6291041500213", "location"),
  ("416", "6291041500213", "production site"),
  ("422", "036", "country of origin"),
  ("423", "036".repeat(5), "first processed in"),
  ("424", "036", "processed in"),
  ("425", "036".repeat(5), "cut up in"),
  ("426", "036", "wholly processed in"),
  ("7002", "1".repeat(30), "UNECE meat cut"),
  ("7006", "270104", "first freeze date"),
  ("7007", "270102270104", "slaughter date"),
  ("7030", "036" + "A".repeat(27), "slaughterhouse"),
  ("7031", "036" + "A".repeat(27), "processor"),
]

test "each identifier has its title, and takes its longest data but no more" {
  extra = each("1", "036")
  for (code, data, title) in longest_fields {
    expect render(1, label.decode(code + data, 2027)).contains(" {title.pad_end(22)} ")
    expect label.decode(code + data + extra, 2027) fails Rejection { .. }
  }
}

// Characters that no field may hold, of one to four bytes.
const strays: List<Text> = [" ", "ß", "↔", "🥩"]

// Puts each stray character in place of each of a valid field's own.
fn expect_strays_are_found(code: Str, data: Str) {
  for after in ["", "\u{1d}21A"] {
    for index in 0..data.size {
      for stray in strays {
        scan = "{code}{data[..index]}{stray}{data[index + 1..]}{after}"
        expect label.decode(scan, 2027) fails rejection and rejection.at == code.size + index
      }
    }
  }
}

test "a stray character in a generated field is rejected at its position" (sample: Sample) {
  field = print(sample)
  expect_strays_are_found(field.code, field.data)
}

test "a stray character in a field that's full is rejected at its position" {
  for (code, data, _) in longest_fields { expect_strays_are_found(code, data) }
}

fn answer_to(scan: Str) -> Text {
  render(1, label.decode(scan, 2027)) catch rejection { rejection.message() }
}

// How many spaces are typed after a field's identifier, and after its data.
type Gap = Int where 0 <= it <= 2
data Spacing { inner: Gap, after: Gap }

fn Printed.typed(self, spacing: Spacing) -> Text {
  "({@code})" + " ".repeat(spacing.inner) + @data + " ".repeat(spacing.after)
}

// Whether the text of `next` could be the end of this field.
fn Printed.could_hold(self, next: Str) -> Bool {
  kind = TextKind.all.first_where(kind => kind.code == @code) else return false
  not next.has(' ') and @data.size + next.size <= kind.longest
}

fn expect_types_back(samples: [(Sample, Spacing)]) {
  var text = "", barcode = "", seen = Set<Text>(), previous: Printed? = none
  var has_inner_bracket = false, ambiguous = List<Int>()
  for (sample, spacing) in samples {
    field = print(sample)
    if not seen.add("{field.code.first_bytes(3)}") { continue }

    typed = field.typed(spacing)
    if previous is some(earlier) and not text.ends_with(" ") and earlier.could_hold(typed.trim()) {
      ambiguous.push(text.size + 1)
    }

    if field.data.has('(') or field.data.has(')') { has_inner_bracket = true }
    text.add(typed)
    barcode.add("{field.code}{field.data}\u{1d}")
    previous = field
  }

  (answer, scanned) = (answer_to(text), answer_to(barcode))
  if answer.starts_with("scan 1") { expect answer == scanned }

  // A bracket inside a lot is taken for the start of a field, which may be faulty in any way.
  if has_inner_bracket or scanned.starts_with("position") {
    expect answer.starts_with("position")
  } else if ambiguous.first() is some(position) {
    expect answer.starts_with("position {position}: ") and answer.contains("could be part of")
  } else {
    expect answer == scanned
  }
}

test "a typed label gets its barcode's report, unless it can be read in two ways" (
  first: (Sample, Spacing),
  more: List<(Sample, Spacing)>,
) {
  expect_types_back([first] + more)
}

test "a full serial number that ends in part of an identifier can't be typed" {
  expect answer_to("(21)172701043102001250(2")
    == "position 23: the identifier has no closing bracket"
}

// Generated labels seldom have a field right after a short text.
test "a field right after text of any size is rejected just if it would fit in it" (next: Sample) {
  tight = Spacing { inner: 0, after: 0 }
  for kind in TextKind.all {
    for size in 0..kind.longest {
      words = Sample.words(kind, :letter, List.filled(size, Piece.letter))
      expect_types_back([(words, tight), (next, tight)])
    }
  }
}

// Every short lot that these pieces make, before each kind of neighbor.
test "a lot with brackets is shown whole if it's scanned, and rejected if it's typed" {
  pieces = ["", "A", "(", ")", "2", "(21)", "(20)01"]
  for number in 1..pieces.size.pow(4) {
    lot = [1, 7, 49, 343].map(place => pieces[number / place % 7]).join("")
    if lot.size > 20 { continue }  // No label has such a lot.

    expect answer_to("10{lot}").ends_with(" {lot}\n")
    for after in ["", " (90)B", "(90) B"] {
      answer = answer_to("(10){lot}{after}")
      if lot.has('(') or lot.has(')') {
        expect answer.starts_with("position")
      } else {
        expect answer == answer_to("10{lot}" + if after == "" { "" } else { "\u{1d}90B" })
      }
    }
  }
}

test "typed data of any size is accepted just if it's a whole field of a barcode" {
  for code in 0..10_000 {
    if identifiers.find(code) is none { continue }
    digits = code.zero_pad(2)
    for size in 0..=92 {
      for filler in ["0", "1", "A"] {
        data = filler.repeat(size)
        scan = "{digits}{data}"
        is_whole = (label.decode(scan, 2027)[0].element.end == scan.size) catch _ { false }
        answer = answer_to("({digits}){data}")
        expect if is_whole { answer == answer_to(scan) } else { answer.starts_with("position") }
      }
    }
  }
}

test "a stray character in a typed field is rejected at its position" {
  for (code, data, _) in longest_fields {
    // A space at either end of the data would be outside it.
    for index in 1..data.size - 1 {
      for stray in strays + ["\u{1d}"] {
        text = "(20)01 ({code}) {data[..index]}{stray}{data[index + 1..]} (10)A"
        expect answer_to(text).starts_with("position {11 + code.size + index}: ")
      }
    }
  }
}

test "damaged typed text is decoded, or rejected at a position within it" (
  samples: List<(Sample, Spacing)>,
  position: u16,
  new_byte: u8?,
) {
  typed = "(20)01" + samples.map(((sample, spacing)) => print(sample).typed(spacing)).join("")
  expect_survives_damage(typed, position, new_byte)
}
