// Adds up a delivery by product and lot, and counts no case twice.
import time
import ./amount { Amount }
import ./cases { Case, Deadline, Refusal, deadline_kinds }
import ./values { Field }
import ./weight { Unit }

// `deadlines` has the earliest date for each of deadline_kinds.
type Lot {
  amount: Amount = Amount(),
  deadlines: [Deadline?; 3] = [none; 3],
  counted: ProofOnly<List<Case>> = proof_only([]),
}
  claim @amount.weights == @counted.map(case => case.weight)
  claim every index in 0..3 { is_earliest(@deadlines[index], @counted, index) }

spec fn is_earliest(found: Deadline?, counted: [Case], index: Int) -> Bool {
  require 0 <= index < 3

  earliest = found else return every case in counted { case.deadlines[index] is none }
  (any case in counted { case.deadlines[index] == earliest }) and every case in counted {
    if case.deadlines[index] is some(deadline) { earliest <= deadline }
  }
}

fn Lot.add(edit self, case: Case) {
  proved require @counted.size < Int.max_value()
  claim @counted == old @counted + [case]

  @counted = proof_only(@counted + [case])
  @amount.add(case.weight)
  for index, deadline in case.deadlines { @deadlines[index] = earlier(@deadlines[index], deadline) }
}

fn earlier(a: Deadline?, b: Deadline?) -> Deadline? {
  if (a, b) is (some(first), some(second)) and second < first { b } else { a else b }
}

type Product {
  amount: Amount = Amount(),
  lots: Map<Text, Lot> = Map(),
  no_lot: Lot = Lot {},
  counted: ProofOnly<List<Case>> = proof_only([]),
}
  claim @amount.weights == @counted.map(case => case.weight)

  // Each case is in its own lot once, and in no other.
  claim @no_lot.counted == @counted.filter(case => case.lot is none)
  claim every name, lot in @lots {
    lot.counted == @counted.filter(case => case.lot == name) and lot.counted.size > 0
  }

  claim every case in @counted {
    if case.lot is some(name) { @lots.has(name) }
  }

fn Product.add(edit self, case: Case) {
  proved require @counted.size < Int.max_value()
  claim @counted == old @counted + [case]

  @counted = proof_only(@counted + [case])
  @amount.add(case.weight)
  match case.lot {
    some(name) => @lots.get_or_insert(name, Lot {}).add(case)
    none => @no_lot.add(case)
  }
}

// The counted case that has some product and serial number.
type Holder { scan_number: Int, fingerprint: Text }

pub type Tally {
  pub readonly unit: Unit,  // the invoice's
  products: Map<Text, Product> = Map(),
  total: Amount = Amount(),
  holders: Map<(Text, Text), Holder> = Map(),  // by product and serial number
  without_serial: Int = 0,
  pub readonly repeats: Int = 0,
  pub readonly left_out: Int = 0,
  pub readonly counted: ProofOnly<List<Case>> = proof_only([]),
}
  // Each case is in the total once, and in its own product once, and in no other.
  claim @total.weights == @counted.map(case => case.weight)
  claim every number, product in @products {
    product.counted == @counted.filter(case => case.product == number) and product.counted.size > 0
  }

  claim every case in @counted { @products.has(case.product) }
  claim @without_serial == @counted.count(case => case.serial is none)
  claim @repeats >= 0 and @left_out >= 0

  // No case that has a serial number is paid for twice.
  claim every i in 0..@counted.size {
    every j in 0..i { not share_a_serial(@counted[i], @counted[j]) }
  }

  // The serial numbers that are held are just those of the counted cases.
  claim every case in @counted {
    if case.serial is some(serial) {
      @holders.get((case.product, serial)) is some(holder)
        and holder.fingerprint == case.fingerprint
    }
  }

  claim every key, _ in @holders {
    any case in @counted { case.product == key.0 and case.serial == key.1 }
  }

spec fn share_a_serial(a: Case, b: Case) -> Bool {
  a.product == b.product and a.serial is not none and a.serial == b.serial
}

// How many scans it accounts for.
pub spec fn Tally.scans(self) -> Int { @total.count + @repeats + @left_out }

pub fn Tally.new(unit: Unit) -> Tally { Tally { unit } }

// Counts a decoded scan and returns its case, or takes note that it can't and fails with a Refusal.
pub fn Tally.add(edit self, scan_number: Int, fields: [Field]) -> Case {
  proved require @scans() < Int.max_value()
  claim never panics
  claim @scans() == (old self).scans() + 1 and @unit == old @unit
  claim @counted == if succeeds { old @counted + [result] } else { old @counted }
  claim @repeats == old @repeats + if fails :repeats(_) { 1 } else { 0 }
  claim @left_out == old @left_out + if succeeds or fails :repeats(_) { 0 } else { 1 }

  // It's refused for the first reason that applies, and counted if none does.
  claim if Case.of(fields, @unit) fails refusal { fails refusal }
  claim if Case.of(fields, @unit) returns case {
    if succeeds {
      result == case
    } else {
      any other in old @counted {
        share_a_serial(case, other)
          and if other.fingerprint == case.fingerprint {
            fails :repeats(_)
          } else {
            fails :differs(_)
          }
      }
    }
  }

  // A shipping container is never paid for as a case, whatever else its label says.
  claim if any field in fields { field.element.identifier.code == 0 } {
    @counted == old @counted and @left_out == old @left_out + 1
  }

  case = @admit(fields) catch refusal {
    if refusal is :repeats(_) { @repeats += 1 } else { @left_out += 1 }
    fail refusal
  }

  @count(scan_number, case)
  case
}

// Takes note of a scan that couldn't be decoded.
pub fn Tally.add_rejected(edit self) {
  proved require @scans() < Int.max_value()
  claim @left_out == old @left_out + 1

  @left_out += 1
}

fn Tally.admit(self, fields: [Field]) -> Case {
  case = Case.of(fields, @unit)
  if case.serial is some(serial) and @holders.get((case.product, serial)) is some(holder) {
    if holder.fingerprint == case.fingerprint { fail Refusal.repeats(holder.scan_number) }
    fail Refusal.differs(holder.scan_number)
  }

  case
}

fn Tally.count(edit self, scan_number: Int, case: Case) {
  proved require @counted.size < Int.max_value()
  proved require every other in @counted { not share_a_serial(case, other) }
  claim @counted == old @counted + [case]

  @counted = proof_only(@counted + [case])
  @total.add(case.weight)
  @products.get_or_insert(case.product, Product {}).add(case)
  if case.serial is some(serial) {
    @holders[(case.product, serial)] = Holder { scan_number, fingerprint: case.fingerprint }
  } else {
    @without_serial += 1
  }
}

// The layout of a tally.
pub spec fn Tally.expected(self) -> [u8] {
  @products.keys().sorted().flat_map(number => product_lines(number, @products.get(number), @unit))
    + ("total: " + @total.spelling(@unit) + "\n")
    + ("without serial number: " + signed_decimal(@without_serial) + "\n")
    + ("repeats: " + signed_decimal(@repeats) + "\n")
    + ("left out: " + signed_decimal(@left_out) + "\n")
}

spec fn product_lines(number: [u8], found: Product?, unit: Unit) -> [u8] {
  product = found else return []
  no_lot = if product.no_lot.counted.is_empty() {
    []
  } else {
    lot_line("no lot", product.no_lot, unit)
  }

  ("product " + number + ": " + product.amount.spelling(unit) + "\n")
    + product.lots.keys()
      .sorted()
      .flat_map(name => lot_line("lot " + name.bytes, product.lots.get(name), unit))
    + no_lot
}

spec fn lot_line(title: [u8], found: Lot?, unit: Unit) -> [u8] {
  lot = found else return []
  "  " + title + ": " + lot.spelling(unit) + "\n"
}

spec fn Lot.spelling(self, unit: Unit) -> [u8] {
  @amount.spelling(unit)
    + dated(", best before ", @deadlines[0])
    + dated(", sell by ", @deadlines[1])
    + dated(", use by ", @deadlines[2])
}

spec fn dated(title: [u8], found: Deadline?) -> [u8] {
  Deadline { day, is_month } = found else return []
  title
    + if is_month {
      zero_padded(day.year, 4) + "-" + zero_padded(day.month, 2)
    } else {
      time.date_text(day)
    }
}

// Every line ends with a line break.
pub fn Tally.render(self) -> Text {
  claim result == @expected()

  var lines = ""
  for number in @products.keys().sorted() { lines.add(@products[number].render(number, @unit)) }
  lines.add("total: {@total.text(@unit)}\n")
  lines.add("without serial number: {@without_serial}\n")
  lines.add("repeats: {@repeats}\n")
  lines.add("left out: {@left_out}\n")
  lines
}

fn Product.render(self, number: Str, unit: Unit) -> Text {
  claim result == product_lines(number, self, unit)

  var lines = "product {number}: {@amount.text(unit)}\n"
  names = @lots.keys().sorted()
  spec heading = lines
  for index, name in names {
    invariant lines
      == heading.bytes
        + names[..index].flat_map(done => lot_line("lot " + done.bytes, @lots.get(done), unit))

    lines.add("  lot {name}: {@lots[name].text(unit)}\n")
  }

  if @no_lot.amount.count > 0 { lines.add("  no lot: {@no_lot.text(unit)}\n") }
  lines
}

fn Lot.text(self, unit: Unit) -> Text {
  claim result == @spelling(unit)

  var text = @amount.text(unit)
  for index, kind in deadline_kinds {
    if @deadlines[index] is some(deadline) { text.add(", {kind.title} {deadline.text()}") }
  }

  text
}
