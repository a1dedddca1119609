// The rules for reading a scan, which the decoder is proved to follow. None of this runs.
//
// It imports nothing from the decoder, and repeats what the table in identifiers.stet says, so that
// a slip in either one fails a proof. A new identifier has to be added to both.

// What an identifier's data is made of.
pub spec type Format =
  | text(longest: Int)
  | key(size: Int)  // digits that end with a check digit
  | variant
  | count
  | weight(is_pounds: Bool)
  | date  // its day may be 00
  | days(most: Int)
  | countries(most: Int)
  | plant

// Every identifier that's read. Any other is unknown.
pub spec fn format_of(code: Int) -> Format? {
  match code {
    0 => :key(18)
    1 | 2 => :key(14)
    410 | 412 | 414 | 416 => :key(13)
    10 | 21 => :text(20)
    90 | 240 | 241 | 251 | 400 | 7002 => :text(30)
    91..=99 => :text(90)
    11 | 12 | 13 | 15 | 16 | 17 => :date
    20 => :variant
    30 | 37 => :count
    422 | 424 | 426 => :countries(1)
    423 | 425 => :countries(5)
    3100..=3105 | 3300..=3305 => :weight(false)
    3200..=3205 | 3400..=3405 => :weight(true)
    7006 => :days(1)
    7007 => :days(2)
    7030..=7039 => :plant
    else => none
  }
}
