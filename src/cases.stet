// Picks out what a tally needs from a decoded scan.
import time { Date }
import ./identifiers { Kind }
import ./values { Field, Value }
import ./weight { Unit, Weight }

// Why a decoded scan isn't counted.
pub type Refusal =
  | no_product
  | shipping_container
  | no_net_weight
  | zero_weight
  | repeats(scan_number: Int)
  | differs(scan_number: Int)

pub fn Refusal.message(self) -> Text {
  match self {
    :no_product => "no product"
    :shipping_container => "shipping container"
    :no_net_weight => "no net weight"
    :zero_weight => "zero weight"
    :repeats(earlier) => "repeats scan {earlier}"
    :differs(earlier) => "has the serial number of scan {earlier}, but differs"
  }
}

// A month alone counts as its last day, and comes just after that day in full.
pub data Deadline { day: Date, is_month: Bool }

pub Deadline is Ordered

pub fn Deadline.text(self) -> Text {
  if @is_month { "{@day.year_month()}" } else { "{@day}" }
}

// The dates that a tally shows, in its order.
pub const deadline_kinds: [Kind; 3] = [:best_before, :sell_by, :use_by]

pub data Case {
  product: Text,
  weight: Weight,
  lot: Text?,
  serial: Text?,
  deadlines: [Deadline?; 3],  // one for each of deadline_kinds
  // Every identifier and value in its report, in an order that doesn't depend on the scan's.
  fingerprint: Text,
}

// The identifiers that the claims name. They don't come from the table in identifiers.stet, so that
// a slip there fails a proof.
const shipping_container_code = 0
const product_code = 1
const lot_code = 10
const serial_code = 21
const deadline_codes: [Int; 3] = [15, 16, 17]  // best before, sell by and use by
const net_kilogram_codes = (3100, 3105)        // the first and the last
const net_pound_codes = (3200, 3205)

// The value of the field whose identifier is from `first` to `last`.
spec fn value_in(fields: [Field], first: Int, last: Int) -> Value? {
  at = try fields.find_where(field => first <= field.element.identifier.code <= last)
  fields[at].value
}

spec fn value_of(fields: [Field], code: Int) -> Value? { value_in(fields, code, code) }

spec fn weight_in(fields: [Field], codes: (Int, Int)) -> Weight? {
  (first, last) = codes
  if value_in(fields, first, last) is some(:weight(weight)) { weight } else { none }
}

// The net weight in the invoice's unit if the label gives that, and otherwise in the other unit.
spec fn weight_to_count(fields: [Field], unit: Unit) -> Weight? {
  kilograms = weight_in(fields, net_kilogram_codes)
  pounds = weight_in(fields, net_pound_codes)
  if unit is :pound { pounds else kilograms } else { kilograms else pounds }
}

spec fn is_text_of(found: Text?, given: Value?) -> Bool {
  value = given else return found is none
  found is some(text) and text.bytes == value.spelling()
}

spec fn is_deadline_of(found: Deadline?, given: Value?) -> Bool {
  match given {
    some(:day(day)) => found == Deadline { day, is_month: false }
    some(:month(month)) => found is some(Deadline { day, is_month: true })
      and day.year == month.year
      and day.month == month.month
      and day.day == time.month_length(month.year, month.month)
    else => found is none
  }
}

// `unit` is the invoice's. Fails with a Refusal unless the fields give one case's product and
// weight.
pub fn Case.of(fields: [Field], unit: Unit) -> Case {
  spec due = weight_to_count(fields, unit)
  claim match (value_of(fields, product_code), due) {
    (none, _) => fails :no_product
    _ if value_of(fields, shipping_container_code) is not none => fails :shipping_container
    (_, none) => fails :no_net_weight
    (_, some(net)) => if net.digits == 0 {
      fails :zero_weight
    } else {
      succeeds and result.weight == net
    }
  }

  claim if succeeds {
    is_text_of(result.product, value_of(fields, product_code))
      and is_text_of(result.lot, value_of(fields, lot_code))
      and is_text_of(result.serial, value_of(fields, serial_code))
      and every index in 0..3 {
        is_deadline_of(result.deadlines[index], value_of(fields, deadline_codes[index]))
      }
  }

  // Nobody pays for packaging, or for a weight that isn't on the label.
  claim if succeeds {
    any field in fields {
      field.element.identifier.kind.title == "net weight" and field.value == :weight(result.weight)
    }
  }

  product = text_of(fields, :product) else fail Refusal.no_product
  if find(fields, :shipping_container) is not none { fail Refusal.shipping_container }

  weight =
    net_weight(fields, unit) else net_weight(fields, unit.other()) else fail Refusal.no_net_weight
  if weight.digits == 0 { fail Refusal.zero_weight }

  Case {
    product,
    weight,
    lot: text_of(fields, :lot),
    serial: text_of(fields, :serial),
    deadlines: deadlines_of(fields),
    fingerprint: fingerprint_of(fields),
  }
}

fn find(fields: [Field], kind: Kind) -> read Field? {
  claim result?.value == value_in(fields, kind.first, kind.last)

  fields.first_where(field => field.element.identifier.kind == kind)
}

fn text_of(fields: [Field], kind: Kind) -> Text? { (try find(fields, kind)).value.text() }

fn net_weight(fields: [Field], unit: Unit) -> Weight? {
  field = try find(fields, if unit is :pound { :net_pounds } else { :net_kilograms })
  if field.value is :weight(weight) { weight } else { none }
}

fn deadlines_of(fields: [Field]) -> [Deadline?; 3] {
  claim every index in 0..3 {
    is_deadline_of(result[index], value_of(fields, deadline_codes[index]))
  }

  var deadlines: [Deadline?; 3] = [none; 3]
  for index, kind in deadline_kinds { deadlines[index] = deadline_of(fields, kind) }
  deadlines
}

fn deadline_of(fields: [Field], kind: Kind) -> Deadline? {
  claim is_deadline_of(result, value_in(fields, kind.first, kind.last))

  match (try find(fields, kind)).value {
    :day(day) => Deadline { day, is_month: false }
    :month(month) => Deadline { day: month.last_day(), is_month: true }
    else => none
  }
}

// No value holds a line break, so one field can't pass for two.
fn fingerprint_of(fields: [Field]) -> Text {
  var lines = fields.map(field => "{field.element.identifier.code} {field.value.text()}")
  lines.sort()
  lines.join("\n")
}
