// Builds valid scans from generated fields, as a label printer would, and says what their reports
// should be. Nothing here calls the program, or reads its table of identifiers.

pub type Digit = Int where 0 <= it <= 9
pub type Places = Int where 0 <= it <= 5
pub type Month = Int where 1 <= it <= 12
pub type Day = Int where 0 <= it <= 28
pub type Year = Int where 1978 <= it <= 2077

// Most of these could be mistaken for the start of another field.
pub table Piece | text: Str {
  letter        | "A"
  product       | "01"
  date          | "17270104"
  weight        | "3102001250"
  bracket       | "(21)"
}

pub table WeightKind | prefix: Str | title: Str     | unit: Str {
  net_kg             | "310"       | "net weight"   | "kg"
  net_lb             | "320"       | "net weight"   | "lb"
  gross_kg           | "330"       | "gross weight" | "kg"
  gross_lb           | "340"       | "gross weight" | "lb"
}

pub table DateKind | code: Str | title: Str {
  produced         | "11"      | "production date"
  due              | "12"      | "payment due date"
  packed           | "13"      | "packing date"
  best             | "15"      | "best before"
  sell             | "16"      | "sell by"
  expires          | "17"      | "use by"
}

pub table TextKind | code: Str | title: Str              | longest: Int {
  lot              | "10"      | "lot"                   | 20
  serial           | "21"      | "serial number"         | 20
  agreed           | "90"      | "agreed by partners"    | 30
  company          | "99"      | "company internal"      | 90
  extra_id         | "240"     | "additional product ID" | 30
  customer         | "241"     | "customer part number"  | 30
  animal           | "251"     | "source animal"         | 30
  order            | "400"     | "purchase order"        | 30
  cut              | "7002"    | "UNECE meat cut"        | 30
}

pub type Sample =
  | product([Digit; 13])
  | weight(WeightKind, Places, [Digit; 6])
  | date(DateKind, Year, Month, Day)
  | words(TextKind, Piece, List<Piece>)

pub data Printed { code: Text, data: Text, title: Text, shown: Text, needs_separator: Bool = false }

fn spell(digits: [Digit]) -> Text { digits.map(digit => "{digit}").join("") }

pub fn print(sample: Sample) -> Printed {
  match sample {
    :product(digits) => {
      var sum = 0, check = 0
      for index, digit in digits { sum += digit * [3, 1][index % 2] }
      while (sum + check) % 10 != 0 { check += 1 }
      number = "{spell(digits)}{check}"
      Printed { code: "01", data: number, title: "product", shown: number }
    }
    :weight(kind, places, digits) => {
      var shown = spell(digits)
      if places > 0 { shown.insert(6 - places, ".") }
      while shown.size > 1 and shown[0] == '0' and shown[1] != '.' { shown = "{shown[1..]}" }
      code = "{kind.prefix}{places}"
      Printed { code, data: spell(digits), title: kind.title, shown: "{shown} {kind.unit}" }
    }
    :date(kind, year, month, day) => {
      digits = "{(year % 100).zero_pad(2)}{month.zero_pad(2)}{day.zero_pad(2)}"
      shown = "{year}-{month.zero_pad(2)}" + if day == 0 { "" } else { "-{day.zero_pad(2)}" }
      Printed { code: kind.code, data: digits, title: kind.title, shown }
    }
    :words(kind, first, more) => {
      all_words = first.text + more.map(piece => piece.text).join("")
      text = all_words.first_bytes(kind.longest)
      Printed { code: kind.code, data: text, title: kind.title, shown: text, needs_separator: true }
    }
  }
}

// Returns a scan, and its report or else its rejection. Each Bool asks for a separator after a
// field that needs none.
pub fn print_label(samples: [(Sample, Bool)]) -> (Text, Text) {
  var scan = "", expected = "scan 1\n", seen = Set<Text>(), owes_separator = false
  var earlier = List<(Printed, Int)>(), conflicts = List<Text>()
  for (sample, has_spare) in samples {
    field = print(sample)
    if not seen.add("{field.code.first_bytes(3)}") { continue }

    if owes_separator { scan.add("\u{1d}") }
    position = scan.size + 1
    for (other, other_position) in earlier {
      if is_contradiction(field, other) or is_contradiction(other, field) {
        name = "({field.code}) {field.title}"
        conflicts.push(
          "position {position}: {name} differs from the one at position {other_position}"
        )
      }
    }

    earlier.push((field, position))
    scan.add(field.code + field.data + if has_spare { "\u{1d}" } else { "" })
    owes_separator = field.needs_separator and not has_spare
    code = "({field.code})"
    expected.add("  {code.pad_end(6)} {field.title.pad_end(22)} {field.shown}\n")
  }

  (scan, conflicts.first() else expected)
}

// Whether two fields give the same weight in kilograms and then in pounds, and are too far apart.
// Each amount is in kilograms, multiplied by both fields' denominators and by 100,000,000.
fn is_contradiction(kilograms: Printed, pounds: Printed) -> Bool {
  prefixes = "{kilograms.code.first_bytes(3)} {pounds.code.first_bytes(3)}"
  if prefixes is not ("310 320" | "330 340") { return false }

  kilogram_step = i128(100_000_000) * 10.pow(number(pounds.code) % 10)
  pound_step = i128(45_359_237) * 10.pow(number(kilograms.code) % 10)
  mass = kilogram_step * number(kilograms.data)
  (mass - pound_step * number(pounds.data)).abs() > mass / 100 + kilogram_step + pound_step
}

fn number(digits: Str) -> Int { digits.to_int() else panic("a weight is all digits") }

// How many spaces are typed after a field's identifier, and after its data.
pub type Gap = Int where 0 <= it <= 2
pub data Spacing { inner: Gap, after: Gap }

pub fn Printed.typed(self, spacing: Spacing) -> Text {
  "({@code})" + " ".repeat(spacing.inner) + @data + " ".repeat(spacing.after)
}

// Whether the text of `next` could be the end of this field.
pub fn Printed.could_hold(self, next: Str) -> Bool {
  kind = TextKind.all.first_where(kind => kind.code == @code) else return false
  not next.has(' ') and @data.size + next.size <= kind.longest
}

// The identifiers that generated labels leave out or seldom fill, each with the longest data that
// GS1 allows.
pub const longest_fields: List<(Text, Text, Text)> = [
  ("00", "376104250021234569", "shipping container"),
  ("02", "09506000134352", "contained product"),
  ("20", "01", "product variant"),
  ("21", "A".repeat(20), "serial number"),
  ("30", "12345678", "piece count"),
  ("37", "12345678", "contained count"),
  ("90", "A".repeat(30), "agreed by partners"),
  ("91", "A".repeat(90), "company internal"),
  ("240", "A".repeat(30), "additional product ID"),
  ("241", "A".repeat(30), "customer part number"),
  ("251", "A".repeat(30), "source animal"),
  ("400", "A".repeat(30), "purchase order"),
  ("410", "6291041500213", "ship to"),
  ("412", "6291041500213", "purchased from"),
  ("414", "6291041500213", "location"),
  ("416", "6291041500213", "production site"),
  ("422", "036", "country of origin"),
  ("423", "036".repeat(5), "first processed in"),
  ("424", "036", "processed in"),
  ("425", "036".repeat(5), "cut up in"),
  ("426", "036", "wholly processed in"),
  ("7002", "1".repeat(30), "UNECE meat cut"),
  ("7006", "270104", "first freeze date"),
  ("7007", "270102270104", "slaughter date"),
  ("7030", "036" + "A".repeat(27), "slaughterhouse"),
  ("7031", "036" + "A".repeat(27), "processor"),
]
