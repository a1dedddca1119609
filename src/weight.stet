// A weight as a label gives it. It's never converted or rounded.
import decimal

pub table Unit | symbol: Str {
  kilogram     | "kg"
  pound        | "lb"
}

pub type Digits = Int where 0 <= it <= 999_999
pub type Places = Int where 0 <= it <= 5

// The last `places` of the six digits come after the decimal point.
pub data Weight { digits: Digits, places: Places, unit: Unit }

// Shows every decimal place that the label has, and always the unit, as in "12.50 kg".
pub fn Weight.text(self) -> Text {
  claim result
    == fixed_point_text(@digits, @places) + if @unit is :pound { " lb".bytes } else { " kg".bytes }

  "{decimal.text(@digits, @places)} {@unit.symbol}"
}
