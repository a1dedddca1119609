// Answers one scan at a time, with its report or as part of a tally.
import io
import time
import ./cases { Case }
import ./gs1
import ./label
import ./report
import ./tally { Tally }
import ./values { Value }
import ./weight { Unit }

// What becomes of the scans. A tally counts those that are left out, so it needs no flag.
pub type Mode = report(has_rejected: Bool) | tally(Tally)

// Whether any scan was rejected, or wasn't counted for some other reason than being a repeat.
pub fn Mode.has_left_out(self) -> Bool {
  match self {
    :report(has_rejected) => has_rejected
    :tally(tally) => tally.left_out > 0
  }
}

fn Mode.add_rejected(edit self) {
  proved require if self is :tally(tally) { tally.scans() < Int.max_value() }

  match edit self {
    :report(has_rejected) => has_rejected = true
    :tally(tally) => tally.add_rejected()
  }
}

pub type Session { pub readonly scan_number: Int = 0, pub readonly mode: Mode }
  // So none of a tally's counts can overflow.
  claim if @mode is :tally(tally) { tally.scans() <= @scan_number }

// `unit` is the invoice's, if there's to be a tally.
pub fn Session.new(unit: Unit?) -> Session {
  Session { mode: if unit is some(given) { :tally(Tally(given)) } else { :report(false) } }
}

// The scan's report, or its `counted` line, couldn't be written.
pub data UnwrittenReport { scan_number: Int, cause: io.Error }

spec fn rejected_at(scan_number: Int, position: Int) -> [u8] {
  "scan " + signed_decimal(scan_number) + " rejected at position " + signed_decimal(position) + ": "
}

spec fn not_counted(scan_number: Int) -> [u8] {
  "scan " + signed_decimal(scan_number) + " not counted: "
}

spec fn counted_line(scan_number: Int, case: Case) -> [u8] {
  weight = Value.weight(case.weight).spelling()
  "scan " + signed_decimal(scan_number) + " counted: " + case.product.bytes + ", " + weight + "\n"
}

pub spec fn cases_counted() -> [Case] { Tally.add.calls.filter_map(call => call.result) }

// A scan was rejected, or wasn't counted for some other reason than being a repeat.
pub spec fn is_any_left_out() -> Bool {
  label.decode failed _ or any Tally.add(_, _, _) failed refusal { refusal is not :repeats(_) }
}

// It has noted any scan that was left out. If it's a tally, it has taken in each scan that went to
// the decoder, and each counted case.
pub spec fn has_kept_up(earlier: Mode, later: Mode) -> Bool {
  later.has_left_out() == (earlier.has_left_out() or is_any_left_out())
    and if (earlier, later) is (:tally(was), :tally(now)) {
      now.unit == was.unit
        and now.scans() == was.scans() + label.decode.calls.size
        and now.counted == was.counted + cases_counted()
    } else {
      earlier is :report(_) and later is :report(_) and Tally.add never called
    }
}

// Prints the scan's fields, or in a tally whether it's counted, or else why it's rejected. A blank
// line is skipped, but takes a number, so that scans' numbers keep step with the input's lines.
pub fn Session.receive(edit self, scan: [u8]) {
  claim @scan_number == old @scan_number + 1

  // A scan that isn't empty is decoded once, and gets just one answer.
  claim label.decode.calls.size == if scan.is_empty() { 0 } else { 1 }
  claim io.write_stdout.calls.size + io.print_error.calls.size
    == if scan.is_empty() { 0 } else { 1 }

  // That answer is the one that the rules give.
  claim if scan.is_empty() { io.printed() == [] }
  claim scan.is_empty()
    or any Clock.now() returned now {
      year = time.date(now).year
      if gs1.decode(scan, year) returns fields {
        label.decode never failed _
          and (@mode is :tally(_)
            or io.write_stdout failed _
            or io.printed() == report.expected(@scan_number, fields, year) + "\n")
      } else {
        io.printed() == [] and io.print_error called and label.decode failed _
      }
    }

  claim before io.print_error(text) {
    any Clock.now() returned now {
      if gs1.decode(scan, time.date(now).year) fails fault {
        text.bytes.starts_with(rejected_at(old @scan_number + 1, fault.at + 1))
      } else {
        old @mode is :tally(_) and text.bytes.starts_with(not_counted(old @scan_number + 1))
      }
    }
  }

  // A tally takes the scan's own fields, and the clerk is told of each case that it counts.
  claim has_kept_up(old @mode, @mode)
  claim before Tally.add(_, number, fields) {
    number == old @scan_number + 1
      and any label.decode(text, _) returned decoded { text == scan and decoded == fields }
  }

  claim @mode is :report(_)
    or io.write_stdout failed _
    or io.printed() == cases_counted().flat_map(case => counted_line(@scan_number, case))

  // It returns only once the system has taken the report. Text in a buffer could still be lost.
  claim if succeeds { io.printed() == [] or io.write_stdout returned _ }
  claim fails == io.write_stdout failed _

  @scan_number += 1
  if scan.is_empty() { return }

  this_year = time.date(Clock.now()).year
  fields = label.decode(scan, this_year) catch rejection {
    io.print_error("scan {@scan_number} rejected at {rejection.message()}")
    @mode.add_rejected()
    return
  }

  proof report.shows_the_scan(@scan_number, scan, this_year)
  answer = if edit @mode is :tally(tally) {
    case = tally.add(@scan_number, fields) catch refusal {
      io.print_error("scan {@scan_number} not counted: {refusal.message()}")
      return
    }

    "scan {@scan_number} counted: {case.product}, {case.weight.text()}"
  } else {
    report.render(@scan_number, fields)
  }

  io.write_stdout(answer + "\n") catch cause {
    fail UnwrittenReport { scan_number: @scan_number, cause }
  }
}
