// The GS1 application identifiers that this program knows, and what each says about its field.
import ./gs1
import ./weight { Unit }

// How a field's data ends. Only the identifiers in GS1's table of predefined lengths are `fixed`.
// Every other field runs to a separator or the end of the scan, even if it has just one valid size.
pub type Length =
  | fixed(size: Int)
  | separated(shortest: Int, longest: Int)
  | groups(size: Int, most: Int)  // separated too, and holds one or more whole groups

// What a field's data is.
pub type Content =
  | text
  | digits
  | count
  | key        // digits that end with a check digit, such as a product number
  | countries  // ISO 3166 codes of three digits each
  | plant      // a country's code, and then the approval number that it gave the plant
  | weight(Unit)
  | date  // its day may be 00
  | days  // a date that has its day, or the first and last of a range

// Each kind of field has the identifiers from `first` to `last`. gs1.stet has to say the same.
pub table Kind       | first: Int | last: Int | length: Length    | content: Content   | title: Str {
  shipping_container | 0          | 0         | :fixed(18)        | :key               | "shipping container"
  product            | 1          | 1         | :fixed(14)        | :key               | "product"
  contents           | 2          | 2         | :fixed(14)        | :key               | "contained product"
  lot                | 10         | 10        | :separated(1, 20) | :text              | "lot"
  production_date    | 11         | 11        | :fixed(6)         | :date              | "production date"
  due_date           | 12         | 12        | :fixed(6)         | :date              | "payment due date"
  packing_date       | 13         | 13        | :fixed(6)         | :date              | "packing date"
  best_before        | 15         | 15        | :fixed(6)         | :date              | "best before"
  sell_by            | 16         | 16        | :fixed(6)         | :date              | "sell by"
  use_by             | 17         | 17        | :fixed(6)         | :date              | "use by"
  variant            | 20         | 20        | :fixed(2)         | :digits            | "product variant"
  serial             | 21         | 21        | :separated(1, 20) | :text              | "serial number"
  piece_count        | 30         | 30        | :separated(1, 8)  | :count             | "piece count"
  contents_count     | 37         | 37        | :separated(1, 8)  | :count             | "contained count"
  agreed             | 90         | 90        | :separated(1, 30) | :text              | "agreed by partners"
  internal_use       | 91         | 99        | :separated(1, 90) | :text              | "company internal"
  additional_id      | 240        | 240       | :separated(1, 30) | :text              | "additional product ID"
  customer_part      | 241        | 241       | :separated(1, 30) | :text              | "customer part number"
  source             | 251        | 251       | :separated(1, 30) | :text              | "source animal"
  order              | 400        | 400       | :separated(1, 30) | :text              | "purchase order"
  ship_to            | 410        | 410       | :fixed(13)        | :key               | "ship to"
  supplier           | 412        | 412       | :fixed(13)        | :key               | "purchased from"
  location           | 414        | 414       | :fixed(13)        | :key               | "location"
  production_site    | 416        | 416       | :fixed(13)        | :key               | "production site"
  origin             | 422        | 422       | :separated(3, 3)  | :countries         | "country of origin"
  first_processed    | 423        | 423       | :groups(3, 5)     | :countries         | "first processed in"
  processed          | 424        | 424       | :separated(3, 3)  | :countries         | "processed in"
  cut_up             | 425        | 425       | :groups(3, 5)     | :countries         | "cut up in"
  fully_processed    | 426        | 426       | :separated(3, 3)  | :countries         | "wholly processed in"
  net_kilograms      | 3100       | 3105      | :fixed(6)         | :weight(:kilogram) | "net weight"
  net_pounds         | 3200       | 3205      | :fixed(6)         | :weight(:pound)    | "net weight"
  gross_kilograms    | 3300       | 3305      | :fixed(6)         | :weight(:kilogram) | "gross weight"
  gross_pounds       | 3400       | 3405      | :fixed(6)         | :weight(:pound)    | "gross weight"
  meat_cut           | 7002       | 7002      | :separated(1, 30) | :text              | "UNECE meat cut"
  freeze_date        | 7006       | 7006      | :separated(6, 6)  | :days              | "first freeze date"
  slaughter_date     | 7007       | 7007      | :groups(6, 2)     | :days              | "slaughter date"
  slaughterhouse     | 7030       | 7030      | :separated(4, 30) | :plant             | "slaughterhouse"
  processor          | 7031       | 7039      | :separated(4, 30) | :plant             | "processor"
}

pub data Identifier { code: Int, kind: Kind } where kind.first <= code <= kind.last

// Only a net weight is ever called one.
claim every identifier: Identifier {
  (identifier.kind.title == "net weight") == (identifier.code / 10 is 310 | 320)
}

pub proof fn has_the_right_title(identifier: Identifier) {
  claim identifier.kind.title.bytes == gs1.title_of(identifier.code)
}

// No two kinds share an identifier, so it doesn't matter which row comes first.
claim every a: Identifier {
  every b: Identifier {
    if a.code == b.code { a == b }
  }
}

pub fn find(code: Int) -> Identifier? {
  claim (result is none) == (gs1.format_of(code) is none)
  claim if result is some(identifier) { identifier.code == code }

  kind = try Kind.all.first_where(kind => kind.first <= code <= kind.last)
  Identifier { code, kind }
}

// Returns the identifier that's written with just these digits. So "010" isn't 10, and "1"
// isn't 01.
pub fn spelled(digits: [u8]) -> Identifier? {
  if digits.size != digit_count(try digits.slice(0, 2)?.parse_digits(10)) { return none }
  find(try digits.parse_digits(10))
}

// The most characters that its field holds, or none if they all have to be digits.
pub fn Identifier.longest_text(self) -> Int? {
  claim result == gs1.longest_text(@code)

  if @kind.content is :text | :plant and @kind.length is :separated(_, longest) {
    longest
  } else {
    none
  }
}

// Returns the identifier as a label prints it, such as "(01)".
pub fn Identifier.text(self) -> Text { "({@code.zero_pad(2)})" }

// Identifiers with the same subject answer the same question. A weight's last digit only places
// its decimal point, so 3102 and 3103 are both the net weight in kilograms.
pub fn Identifier.subject(self) -> Int {
  if @kind.content is :weight(_) { @kind.first } else { @code }
}

// In GS1, an identifier's first two digits say how many digits it has.
pub table digit_count(first_two: Int) -> Int {
  23..=25 or 40..=42 or 71                   => 3
  31..=36 or 39 or 43 or 70 or 72 or 80..=82 => 4
  else                                       => 2
}

test "every identifier belongs to one kind, and has the size that its first digits announce" {
  for kind in Kind.all {
    for code in kind.first..=kind.last {
      expect find(code) == Identifier { code, kind }
      digits = code.zero_pad(2)
      expect digits[..2].to_int().map(first_two => digit_count(first_two)) == digits.size
    }
  }
}
