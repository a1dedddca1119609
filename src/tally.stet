// Adds up a delivery by product and lot, and counts no case twice.
import ./amount { Amount }
import ./cases { Case, Deadline, Refusal, deadline_kinds }
import ./label { Field }
import ./weight { Unit }

// `deadlines` has the earliest date for each of deadline_kinds.
type Lot { amount: Amount = Amount(), deadlines: [Deadline?; 3] = [none; 3] }

fn Lot.add(edit self, case: Case) {
  @amount.add(case.weight)
  for index, deadline in case.deadlines { @deadlines[index] = earlier(@deadlines[index], deadline) }
}

fn earlier(a: Deadline?, b: Deadline?) -> Deadline? {
  if (a, b) is (some(first), some(second)) and second < first { b } else { a else b }
}

type Product { amount: Amount = Amount(), lots: Map<Text, Lot> = Map(), no_lot: Lot = Lot {} }

fn Product.add(edit self, case: Case) {
  @amount.add(case.weight)
  match case.lot {
    some(name) => @lots.get_or_insert(name, Lot {}).add(case)
    none => @no_lot.add(case)
  }
}

// The counted case that has some product and serial number.
type Holder { scan_number: Int, fingerprint: Text }

pub type Tally {
  unit: Unit,  // the invoice's
  products: Map<Text, Product> = Map(),
  total: Amount = Amount(),
  holders: Map<(Text, Text), Holder> = Map(),  // by product and serial number
  without_serial: Int = 0,
  repeats: Int = 0,
  pub readonly left_out: Int = 0,
}

pub fn Tally.new(unit: Unit) -> Tally { Tally { unit } }

// Counts a decoded scan and returns its case, or takes note that it can't and fails with a Refusal.
pub fn Tally.add(edit self, scan_number: Int, fields: [Field]) -> Case {
  case = @admit(fields) catch refusal {
    if refusal is :repeats(_) { @repeats += 1 } else { @left_out += 1 }
    fail refusal
  }

  @count(scan_number, case)
  case
}

// Takes note of a scan that couldn't be decoded.
pub fn Tally.add_rejected(edit self) { @left_out += 1 }

fn Tally.admit(self, fields: [Field]) -> Case {
  case = Case.of(fields, @unit)
  if case.serial is some(serial) and @holders.get((case.product, serial)) is some(holder) {
    if holder.fingerprint == case.fingerprint { fail Refusal.repeats(holder.scan_number) }
    fail Refusal.differs(holder.scan_number)
  }

  case
}

fn Tally.count(edit self, scan_number: Int, case: Case) {
  @total.add(case.weight)
  @products.get_or_insert(case.product, Product {}).add(case)
  if case.serial is some(serial) {
    @holders[(case.product, serial)] = Holder { scan_number, fingerprint: case.fingerprint }
  } else {
    @without_serial += 1
  }
}

// Every line ends with a line break.
pub fn Tally.render(self) -> Text {
  var lines = ""
  for number in @products.keys().sorted() { lines.add(@products[number].render(number, @unit)) }
  lines.add("total: {@total.text(@unit)}\n")
  lines.add("without serial number: {@without_serial}\n")
  lines.add("repeats: {@repeats}\n")
  lines.add("left out: {@left_out}\n")
  lines
}

fn Product.render(self, number: Str, unit: Unit) -> Text {
  var lines = "product {number}: {@amount.text(unit)}\n"
  for name in @lots.keys().sorted() { lines.add("  lot {name}: {@lots[name].text(unit)}\n") }

  if @no_lot.amount.count > 0 { lines.add("  no lot: {@no_lot.text(unit)}\n") }
  lines
}

fn Lot.text(self, unit: Unit) -> Text {
  var text = @amount.text(unit)
  for index, kind in deadline_kinds {
    if @deadlines[index] is some(deadline) { text.add(", {kind.title} {deadline.text()}") }
  }

  text
}
