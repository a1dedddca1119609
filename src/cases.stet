// Picks out what a tally needs from a decoded scan.
import time { Date }
import ./identifiers { Kind }
import ./label { Field }
import ./weight { Unit, Weight }

// Why a decoded scan isn't counted.
pub type Refusal =
  | no_product
  | no_net_weight
  | zero_weight
  | repeats(scan_number: Int)
  | differs(scan_number: Int)

pub fn Refusal.message(self) -> Text {
  match self {
    :no_product => "no product"
    :no_net_weight => "no net weight"
    :zero_weight => "zero weight"
    :repeats(earlier) => "repeats scan {earlier}"
    :differs(earlier) => "has the serial number of scan {earlier}, but differs"
  }
}

// A month alone counts as its last day, and comes just after that day in full.
pub data Deadline { day: Date, is_month: Bool }

pub Deadline is Ordered

pub fn Deadline.text(self) -> Text {
  if @is_month { "{@day.year_month()}" } else { "{@day}" }
}

// The dates that a tally shows, in its order.
pub const deadline_kinds: [Kind; 3] = [:best_before, :sell_by, :use_by]

pub data Case {
  product: Text,
  weight: Weight,
  lot: Text?,
  serial: Text?,
  deadlines: [Deadline?; 3],  // one for each of deadline_kinds
  // Every identifier and value in its report, in an order that doesn't depend on the scan's.
  fingerprint: Text,
}

// `unit` is the invoice's. Fails with a Refusal unless the fields give a product and its weight.
pub fn Case.of(fields: [Field], unit: Unit) -> Case {
  product = text_of(fields, :product) else fail Refusal.no_product
  weight =
    net_weight(fields, unit) else net_weight(fields, unit.other()) else fail Refusal.no_net_weight
  if weight.digits == 0 { fail Refusal.zero_weight }

  Case {
    product,
    weight,
    lot: text_of(fields, :lot),
    serial: text_of(fields, :serial),
    deadlines: deadlines_of(fields),
    fingerprint: fingerprint_of(fields),
  }
}

fn find(fields: [Field], kind: Kind) -> read Field? {
  fields.first_where(field => field.element.identifier.kind == kind)
}

fn text_of(fields: [Field], kind: Kind) -> Text? { (try find(fields, kind)).value.text() }

fn net_weight(fields: [Field], unit: Unit) -> Weight? {
  field = try find(fields, if unit is :pound { :net_pounds } else { :net_kilograms })
  if field.value is :weight(weight) { weight } else { none }
}

fn deadlines_of(fields: [Field]) -> [Deadline?; 3] {
  var deadlines: [Deadline?; 3] = [none; 3]
  for index, kind in deadline_kinds { deadlines[index] = deadline_of(fields, kind) }
  deadlines
}

fn deadline_of(fields: [Field], kind: Kind) -> Deadline? {
  match (try find(fields, kind)).value {
    :day(day) => Deadline { day, is_month: false }
    :month(month) => Deadline { day: month.last_day(), is_month: true }
    else => none
  }
}

// No value holds a line break, so one field can't pass for two.
fn fingerprint_of(fields: [Field]) -> Text {
  var lines = fields.map(field => "{field.element.identifier.code} {field.value.text()}")
  lines.sort()
  lines.join("\n")
}
