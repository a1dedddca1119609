// Why a scan is rejected, and how that's put to the clerk.
import ./identifiers { Identifier }

// `at` is the index of the byte at fault, or of the field's identifier if a whole field is.
pub data Rejection { at: Int, problem: Problem }

pub type Problem =
  | not_gs1_barcode
  | no_identifier
  | cut_identifier
  | unclosed_identifier
  | unknown_identifier(digits: Text)
  | too_short(Identifier, size: Int, shortest: Int)
  | too_long(Identifier, size: Int, longest: Int)
  | unseparated(Identifier, size: Int, longest: Int)  // too long, in a barcode
  | not_a_digit(Identifier, found: u8)
  | bad_character(Identifier, found: u8)
  | bad_check_digit(Identifier, found: Int, expected: Int)
  | bad_date(Identifier, digits: Text)
  | backward_range(Identifier)
  | conflict(Identifier, earlier_at: Int)
  | ambiguous(Identifier, earlier: Identifier)

// Positions count from 1.
pub fn Rejection.message(self) -> Text { "position {@at + 1}: {@problem.message()}" }

fn Problem.message(self) -> Text {
  match self {
    :not_gs1_barcode => "the scanner's prefix isn't that of a barcode with GS1 element strings"
    :no_identifier => "expected the digits of an identifier"
    :cut_identifier => "the identifier is incomplete"
    :unclosed_identifier => "the identifier has no closing bracket"
    :unknown_identifier(digits) => "unknown identifier ({digits})"
    :too_short(identifier, size, shortest) =>
      "{name(identifier)} is too short: it has {characters(size)}, and needs {shortest}"
    :too_long(identifier, size, longest) | :unseparated(identifier, size, longest) => {
      hint = if self is :unseparated(_, _, _) { " (is a group separator missing?)" } else { "" }
      "{name(identifier)} is too long: it has {characters(size)}, and holds at most {longest}{hint}"
    }
    :not_a_digit(identifier, found) => "{name(identifier)} needs a digit, not {describe(found)}"
    :bad_character(identifier, found) => "{name(identifier)} can't contain {describe(found)}"
    :bad_check_digit(identifier, found, expected) =>
      "{name(identifier)} has check digit {found}, but its other digits give {expected}"
    :bad_date(identifier, digits) => "{name(identifier)} {digits} isn't a date (YYMMDD)"
    :backward_range(identifier) => "{name(identifier)} has a range that ends before it begins"
    :conflict(identifier, earlier_at) =>
      "{name(identifier)} differs from the one at position {earlier_at + 1}"
    :ambiguous(identifier, earlier) =>
      "{identifier.text()} could be part of {name(earlier)}: if it's a new field, type a space "
        + "before it"
  }
}

fn name(identifier: Identifier) -> Text {
  var text = identifier.text()
  text.add(" {identifier.kind.title}")
  text
}

fn characters(count: Int) -> Text { count.with_noun("character", "characters") }

// A byte that a terminal might act on, or might not show, is never printed as it is.
fn describe(byte: u8) -> Text {
  match byte {
    ' ' => "a space"
    '!'..='~' => "'{Char(byte)}'"
    0x80..=0xff => "a character that isn't ASCII"
    else => "byte 0x{Int(byte).hex(2)}"
  }
}
