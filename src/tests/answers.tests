// Sample scans, and the answers that tests of the whole command expect.
import server/scenarios { CommandResult }

pub fn lot_report(scan_number: Int, lot: Str) -> Text {
  "scan {scan_number}\n  (10)   lot                    {lot}\n\n"
}

// The reports of scans in a row, whose lots are one letter each.
pub fn lot_reports(first_number: Int, lots: Str) -> Text {
  var reports = ""
  for index, lot in lots.char_list() { reports.add(lot_report(first_number + index, "{lot}")) }
  reports
}

// The fault begins with its position.
pub fn rejected(scan_number: Int, fault: Str) -> Text {
  "scan {scan_number} rejected at position {fault}\n"
}

// What the clerk is told if every scan is rejected.
pub fn all_rejected(faults: [Text]) -> CommandResult {
  var stderr = ""
  for index, fault in faults { stderr.add(rejected(index + 1, fault)) }
  CommandResult { exit_code: 1, stderr }
}

// A scan, and its lot if it's accepted, or else what follows "rejected at position".
pub table Scan | text: Str     | lot: Str | fault: Str {
  empty        | ""            | ""       | ""
  valid        | "10A"         | "A"      | ""
  longer       | "]C110L3102A" | "L3102A" | ""
  short        | "5"           | ""       | "1: the identifier is incomplete"
  unknown      | "05"          | ""       | "1: unknown identifier (05)"
  spaced       | "10AB CD"     | ""       | "5: (10) lot can't contain a space"
  marked       | "10A\u{feff}" | ""       | "4: (10) lot can't contain a character that isn't ASCII"
}

// What the clerk should have been told after these scans.
pub fn answers_to(scans: [Scan]) -> CommandResult {
  var answers = CommandResult {}
  for index, scan in scans {
    if not scan.lot.is_empty() { answers.stdout.add(lot_report(index + 1, scan.lot)) }
    if not scan.fault.is_empty() {
      answers.stderr.add(rejected(index + 1, scan.fault))
      answers.exit_code = 1
    }
  }

  answers
}

// The lines that end every tally.
pub fn closing_lines(
  total: Str,
  without_serial: Int = 0,
  repeats: Int = 0,
  left_out: Int = 0,
) -> Text {
  "total: {total}\nwithout serial number: {without_serial}\n"
    + "repeats: {repeats}\nleft out: {left_out}\n"
}

// A case of 45.67 lb, scanned and typed, up to the digits of its serial number.
pub const scanned_case = "0190614141000411320200456721"
pub const typed_case = "(01)90614141000411 (3202)004567 (21)"

// What's printed if the scans with these numbers are such cases, and no other is counted.
pub fn tally_of(scan_numbers: [Int], amount: Str, repeats: Int = 0, left_out: Int = 0) -> Text {
  scan_numbers.map(number => "scan {number} counted: 90614141000411, 45.67 lb\n").join("")
    + "\nproduct 90614141000411: {amount}\n  no lot: {amount}\n"
    + closing_lines(amount, repeats: repeats, left_out: left_out)
}
