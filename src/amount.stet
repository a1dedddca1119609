// Adds up the weights of cases exactly, and keeps kilograms apart from pounds.
import decimal
import ./weight { Places, Unit, Weight }

// Some weights of one unit, added up. The last `places` of its digits come after the decimal point.
type Sum { digits: i128 = 0, places: Places = 0 }

const powers_of_ten: [i128; 6] = [1, 10, 100, 1000, 10_000, 100_000]

fn Sum.plus(self, weight: Weight) -> Sum {
  places = max(@places, weight.places)
  digits = powers_of_ten[places - @places] * @digits
    + powers_of_ten[places - weight.places] * weight.digits
  Sum { digits, places }
}

// A number of cases and what they weigh. A unit that none of them was counted in has no sum.
pub type Amount { pub readonly count: Int, kilograms: Sum?, pounds: Sum? }

pub fn Amount.new() -> Amount { Amount { count: 0, kilograms: none, pounds: none } }

// Adds one case.
pub fn Amount.add(edit self, weight: Weight) {
  @count += 1
  match weight.unit {
    :kilogram => @kilograms = (@kilograms else Sum {}).plus(weight)
    :pound => @pounds = (@pounds else Sum {}).plus(weight)
  }
}

fn Amount.sum_in(self, unit: Unit) -> Sum? {
  if unit is :pound { @pounds } else { @kilograms }
}

// Returns text such as "4 cases, 137.17 lb + 12.500 kg".
pub fn Amount.text(self, first_unit: Unit) -> Text {
  var text = if @count == 1 { "1 case" } else { "{@count} cases" }
  var separator: Str = ", "
  for unit in [first_unit, first_unit.other()] {
    sum = @sum_in(unit) else continue
    text.add("{separator}{decimal.text(sum.digits, sum.places)} {unit.symbol}")
    separator = " + "
  }

  text
}
