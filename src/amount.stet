// Adds up the weights of cases exactly, and keeps kilograms apart from pounds.
import ./weight { Places, Unit, Weight }

// Some weights of one unit, added up. The last `places` of its digits come after the decimal point.
type Sum { digits: i128 = 0, places: Places = 0 }

// A number's exact value, in the smallest step that a label can have.
spec fn hundred_thousandths(digits: Int, places: Int) -> Int {
  match places {
    0 => digits * 100_000
    1 => digits * 10_000
    2 => digits * 1000
    3 => digits * 100
    4 => digits * 10
    else => digits
  }
}

spec fn Sum.value(self) -> Int { hundred_thousandths(@digits, @places) }

// No weight has a greater value, so no count of cases can overflow a sum.
const heaviest = 999_999 * 100_000

const powers_of_ten: [i128; 6] = [1, 10, 100, 1000, 10_000, 100_000]

fn Sum.plus(self, weight: Weight) -> Sum {
  proved require 0 <= @value() <= heaviest * Int.max_value()
  claim never panics
  claim result.value() == @value() + hundred_thousandths(weight.digits, weight.places)
  claim result.places == max(@places, weight.places)

  places = max(@places, weight.places)
  digits = powers_of_ten[places - @places] * @digits
    + powers_of_ten[places - weight.places] * weight.digits
  Sum { digits, places }
}

spec fn Sum.spelling(self) -> [u8] { fixed_point_text(@digits, @places) }

// decimal.text would do, but the prover can't follow it past 64 bits.
fn Sum.text(self) -> Text {
  proved require @digits >= 0
  claim result == @spelling()

  if @places == 0 { return "{@digits}" }
  one = powers_of_ten[@places]
  "{@digits / one}.{Int(@digits % one).zero_pad(@places)}"
}

// It's exactly what the weights add up to, with the most decimal places that any of them has.
spec fn is_sum_of(weights: [Weight], found: Sum?) -> Bool {
  sum = found else return weights.is_empty()
  sum.value() == weights.sum(weight => hundred_thousandths(weight.digits, weight.places))
    and 0 <= sum.value() <= heaviest * weights.size
    and (every weight in weights { weight.places <= sum.places })
    and any weight in weights { weight.places == sum.places }
}

// A number of cases and what they weigh. A unit that none of them was counted in has no sum.
pub type Amount {
  pub readonly count: Int,
  kilograms: Sum?,
  pounds: Sum?,
  pub readonly weights: ProofOnly<List<Weight>> = proof_only([]),
}
  claim @count == @weights.size
  claim is_sum_of(@weights.filter(weight => weight.unit is :kilogram), @kilograms)
  claim is_sum_of(@weights.filter(weight => weight.unit is :pound), @pounds)

pub fn Amount.new() -> Amount { Amount { count: 0, kilograms: none, pounds: none } }

// Adds one case.
pub fn Amount.add(edit self, weight: Weight) {
  proved require @count < Int.max_value()
  claim never panics
  claim @weights == old @weights + [weight]

  @weights = proof_only(@weights + [weight])
  @count += 1
  match weight.unit {
    :kilogram => @kilograms = (@kilograms else Sum {}).plus(weight)
    :pound => @pounds = (@pounds else Sum {}).plus(weight)
  }
}

// What `text` returns, for claims to use.
pub spec fn Amount.spelling(self, first_unit: Unit) -> [u8] {
  count = signed_decimal(@count) + if @count == 1 { " case".bytes } else { " cases".bytes }
  match (@kilograms, @pounds) {
    (none, none) => count
    (some(kg), none) => count + ", " + kg.spelling() + " kg"
    (none, some(lb)) => count + ", " + lb.spelling() + " lb"
    (some(kg), some(lb)) if first_unit is :pound =>
      count + ", " + lb.spelling() + " lb + " + kg.spelling() + " kg"
    (some(kg), some(lb)) => count + ", " + kg.spelling() + " kg + " + lb.spelling() + " lb"
  }
}

// Returns text such as "4 cases, 137.17 lb + 12.500 kg".
pub fn Amount.text(self, first_unit: Unit) -> Text {
  claim result == @spelling(first_unit) by { cases first_unit }

  count = if @count == 1 { "1 case" } else { "{@count} cases" }
  match (@sum_text(first_unit), @sum_text(first_unit.other())) {
    (none, none) => count
    (some(only), none) | (none, some(only)) => "{count}, {only}"
    (some(first), some(second)) => "{count}, {first} + {second}"
  }
}

fn Amount.sum_text(self, unit: Unit) -> Text? {
  sum = try if unit is :pound { @pounds } else { @kilograms }
  "{sum.text()} {unit.symbol}"
}
