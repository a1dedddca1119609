// Compares the tallies of generated deliveries with a plain model, which calls none of the program.
import server/scenarios { CommandResult, run_command }
import /src/main { with_tool }

// Generated deliveries have few choices for each field, so that their cases often overlap.
table Meat | number: Str {
  beef     | "09506000134352"
  pork     | "90614141000411"
}

// These are lots and serial numbers, in ASCII order.
table Name | text: Str {
  padded   | "07"
  ten      | "10"
  seven    | "7"
  upper    | "A"
  lower    | "a"
}

// `kg` and `lb` are the net weights as they're shown.
table Weights | fields: Str            | kg: Str   | lb: Str {
  kilograms   | "3102001250"           | "12.50"   | ""
  finer       | "3103012500"           | "12.500"  | ""
  least       | "3105000001"           | "0.00001" | ""
  pounds      | "3201000455"           | ""        | "45.5"
  most        | "3200999999"           | ""        | "999999"
  both        | "32020022053102001000" | "10.00"   | "22.05"
  half_zero   | "31000000013200000000" | "1"       | "0"
  gross       | "3302001300"           | ""        | ""
}

// These are in the order that a lot prefers them.
table Dated | digits: Str | shown: Str {
  long_ago  | "991231"    | "1999-12-31"
  late      | "280228"    | "2028-02-28"
  leap_day  | "280229"    | "2028-02-29"
  month     | "280200"    | "2028-02"
  next_day  | "280301"    | "2028-03-01"
}

data Label { meat: Meat?, weights: Weights, lot: Name?, serial: Name?, dates: [Dated?; 3] }

fn Label.scan(self, is_pallet: Bool, is_reversed: Bool) -> Text {
  var fields: List<Text> = [@weights.fields]
  if @meat is some(meat) { fields.push("01{meat.number}") }
  if is_pallet { fields.push("00376104250021234569") }
  if @lot is some(lot) { fields.push("10{lot.text}") }
  if @serial is some(serial) { fields.push("21{serial.text}") }
  for index, code in ["15", "16", "17"] {  // best before, sell by and use by
    if @dates[index] is some(date) { fields.push("{code}{date.digits}") }
  }

  if is_reversed { fields.reverse() }
  fields.join("\u{1d}")
}

fn Label.weight(self, unit: Str) -> Text {
  is_pounds = @weights.kg == "" or (unit == "lb" and @weights.lb != "")
  if is_pounds { "{@weights.lb} lb" } else { "{@weights.kg} kg" }
}

fn model_refusal(case: Label, is_pallet: Bool, unit: Str, counted: Map<Int, Label>) -> Text? {
  if case.meat is none { return "no product" }
  if is_pallet { return "shipping container" }
  if case.weights is :gross { return "no net weight" }
  if case.weight(unit) == "0 lb" { return "zero weight" }
  for number, other in counted {
    if case.serial is none or case.serial != other.serial or case.meat != other.meat { continue }
    if case == other { return "repeats scan {number}" }
    return "has the serial number of scan {number}, but differs"
  }

  none
}

fn model_sum(numbers: [Str]) -> Text {
  var total = 0, places = 0
  for number in numbers {
    (whole, after_point) = number.cut('.')
    fraction = after_point else ""
    total += "{whole}{fraction.pad_end(5, '0')}".to_int() else panic("it's a number")
    places = max(places, fraction.size)
  }

  "{total / 100_000}.{(total % 100_000).zero_pad(5)[..places]}".trim_suffix(".")
}

fn model_amount(labels: [Label], unit: Str) -> Text {
  if labels.is_empty() { return "0 cases" }

  weights = labels.map(case => case.weight(unit))
  var sums = List<Text>()
  for suffix in [" kg", " lb"] {
    numbers = weights.filter_map(weight => weight.strip_suffix(suffix))
    if not numbers.is_empty() { sums.push(model_sum(numbers) + suffix) }
  }

  if unit == "lb" { sums.reverse() }
  labels.size.with_noun("case") + ", " + sums.join(" + ")
}

fn model_lot(title: Str, labels: [Label], unit: Str) -> Text {
  if labels.is_empty() { return "" }

  var line = "  {title}: {model_amount(labels, unit)}"
  for index, kind in ["best before", "sell by", "use by"] {
    earliest =
      Dated.all.first_where(date => labels.any(case => case.dates[index] == date)) else continue
    line.add(", {kind} {earliest.shown}")
  }

  line + "\n"
}

fn model_product(meat: Meat, labels: [Label], unit: Str) -> Text {
  if labels.is_empty() { return "" }

  var lines = "product {meat.number}: {model_amount(labels, unit)}\n"
  for lot in Name.all {
    lines.add(model_lot("lot {lot.text}", labels.filter(case => case.lot == lot), unit))
  }

  lines + model_lot("no lot", labels.filter(case => case.lot is none), unit)
}

// `pallet` adds a shipping container number to the label. `again` scans an earlier label without
// one, and with its fields in the opposite order.
type Arrival = new(Label) | pallet(Label) | again(u8) | blank | unreadable

test "a tally agrees with a plain model" (arrivals: List<Arrival>, is_pounds: Bool, cut: u8)
    with scenarios {
  unit = if is_pounds { "lb" } else { "kg" }
  var input = "", expected = CommandResult {}, repeats = 0, left_out = 0
  var seen = List<Label>(), counted = Map<Int, Label>()
  for index, arrival in arrivals {
    number = index + 1
    case = match arrival {
      :new(label) | :pallet(label) => label
      :again(pick) if seen.size > 0 => seen[Int(pick) % seen.size]
      :again(_) | :blank => {
        input.add("\n")
        continue
      }
      :unreadable => {
        input.add("05\n")
        expected.stderr.add("scan {number} rejected at position 1: unknown identifier (05)\n")
        left_out += 1
        continue
      }
    }

    seen.push(case)
    is_pallet = arrival is :pallet(_)
    input.add(case.scan(is_pallet, arrival is :again(_)) + "\n")
    if model_refusal(case, is_pallet, unit, counted) is some(reason) {
      expected.stderr.add("scan {number} not counted: {reason}\n")
      if reason.starts_with("repeats") { repeats += 1 } else { left_out += 1 }
    } else if case.meat is some(meat) {
      expected.stdout.add("scan {number} counted: {meat.number}, {case.weight(unit)}\n")
      counted[number] = case
    }
  }

  labels = counted.values()
  expected.stdout.add("\n")
  for meat in Meat.all {
    expected.stdout.add(model_product(meat, labels.filter(case => case.meat == meat), unit))
  }

  expected.stdout.add("total: {model_amount(labels, unit)}\n")
  expected.stdout.add("without serial number: {labels.count(case => case.serial is none)}\n")
  expected.stdout.add("repeats: {repeats}\nleft out: {left_out}\n")
  if left_out > 0 { expected.exit_code = 1 }
  with_tool(() => {
    expect run_command("--tally {unit}", input: input) == expected

    // It's the same if any number of the first scans are given as arguments.
    scans = input.lines()
    given = Int(cut) % (scans.size + 1)
    arguments = scans[..given].map(scan => "'{scan}'").join(" ")
    expect run_command("--tally {unit} {arguments}", input: scans[given..].join("\n")) == expected
  })
}
