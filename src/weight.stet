// A weight as a label gives it. It's never shown converted or rounded.
import cli
import decimal

pub table Unit | symbol: Str {
  kilogram     | "kg"
  pound        | "lb"
}

pub Unit is cli.Cli { kilogram as "kg", pound as "lb" }

pub fn Unit.other(self) -> Unit {
  if self is :pound { :kilogram } else { :pound }
}

pub type Digits = Int where 0 <= it <= 999_999
pub type Places = Int where 0 <= it <= 5

// The last `places` of the six digits come after the decimal point.
pub data Weight { digits: Digits, places: Places, unit: Unit }

// Shows every decimal place that the label has, and always the unit, as in "12.50 kg".
pub fn Weight.text(self) -> Text {
  claim result
    == fixed_point_text(@digits, @places) + if @unit is :pound { " lb".bytes } else { " kg".bytes }

  "{decimal.text(@digits, @places)} {@unit.symbol}"
}

// What one step of the last digit is worth. It's in ten-trillionths of a kilogram, to be exact.
fn Weight.step(self) -> i128 {
  finest = if @unit is :pound { 45_359_237 } else { 100_000_000 }  // with five decimal places
  finest * [100_000, 10_000, 1000, 100, 10, 1][@places]
}

// Whether they differ by more than 1% of the kilograms, plus one step of each one's last digit.
pub fn are_too_far_apart(kilograms: Weight, pounds: Weight) -> Bool {
  mass = kilograms.step() * kilograms.digits
  (mass - pounds.step() * pounds.digits).abs() > mass / 100 + kilograms.step() + pounds.step()
}
