// meatlabel [--tally UNIT] [SCAN...]
//
// Decodes each scan on the command line, or else each line of standard input. A tally takes both.
import cli
import io
import time
import ./cases { Case }
import ./gs1
import ./label
import ./lines
import ./rejection { Problem, Rejection }
import ./report
import ./tally { Tally }
import ./values { Value }
import ./weight { Unit }

// Decodes GS1 barcode text from meat labels. With no SCAN, reads one from each line of input.
// Without --tally, any SCAN takes the place of the input.
// A tally takes each SCAN first and then its input, whose lines are numbered on from the SCANs.
// An empty SCAN takes a number too. If there's a SCAN and the input is a terminal, it isn't read.
// If a read fails, the exit code is 2 and there's no tally.
data Options {
  scans: List<Text>,  // a label's text, as the scanner sends it, or typed as (01)... (10)...
  tally: List<Unit>,  // add up the cases, for an invoice in this unit
}

// `tally` is a list so that a wrong unit is refused even if a later one takes its place.
Options is cli.Cli { scans as "SCAN", tally as "--tally UNIT" }

// What becomes of the scans. A tally counts those that are left out, so it needs no flag.
type Mode = report(has_rejected: Bool) | tally(Tally)

// Whether any scan was rejected, or wasn't counted for some other reason than being a repeat.
fn Mode.has_left_out(self) -> Bool {
  match self {
    :report(has_rejected) => has_rejected
    :tally(tally) => tally.left_out > 0
  }
}

fn Mode.add_rejected(edit self) {
  proved require if self is :tally(tally) { tally.scans() < Int.max_value() }

  match edit self {
    :report(has_rejected) => has_rejected = true
    :tally(tally) => tally.add_rejected()
  }
}

type Session { scan_number: Int = 0, mode: Mode }
  // So none of a tally's counts can overflow.
  claim if @mode is :tally(tally) { tally.scans() <= @scan_number }

// `unit` is the invoice's, if there's to be a tally.
fn Session.new(unit: Unit?) -> Session {
  Session { mode: if unit is some(given) { :tally(Tally(given)) } else { :report(false) } }
}

// A scan's report couldn't be written.
type Unwritten { cause: io.Error }

spec fn rejected_at(scan_number: Int, position: Int) -> [u8] {
  "scan " + signed_decimal(scan_number) + " rejected at position " + signed_decimal(position) + ": "
}

spec fn not_counted(scan_number: Int) -> [u8] {
  "scan " + signed_decimal(scan_number) + " not counted: "
}

spec fn counted_line(scan_number: Int, case: Case) -> [u8] {
  weight = Value.weight(case.weight).spelling()
  "scan " + signed_decimal(scan_number) + " counted: " + case.product.bytes + ", " + weight + "\n"
}

spec fn cases_counted() -> [Case] { Tally.add.calls.filter_map(call => call.result) }

// A scan was rejected, or wasn't counted for some other reason than being a repeat.
spec fn is_any_left_out() -> Bool {
  label.decode failed _ or any Tally.add(_, _, _) failed refusal { refusal is not :repeats(_) }
}

// It has noted any scan that was left out. If it's a tally, it has taken in each scan that went to
// the decoder, and each counted case.
spec fn has_kept_up(earlier: Mode, later: Mode) -> Bool {
  later.has_left_out() == (earlier.has_left_out() or is_any_left_out())
    and if (earlier, later) is (:tally(was), :tally(now)) {
      now.unit == was.unit
        and now.scans() == was.scans() + label.decode.calls.size
        and now.counted == was.counted + cases_counted()
    } else {
      earlier is :report(_) and later is :report(_) and Tally.add never called
    }
}

// Prints the scan's fields, or in a tally whether it's counted, or else why it's rejected. A blank
// line is skipped, but takes a number, so that scans' numbers keep step with the input's lines.
fn Session.receive(edit self, scan: [u8]) {
  claim @scan_number == old @scan_number + 1
  claim if scan.is_empty() { io.printed() == [] }
  claim scan.is_empty()
    or any Clock.now() returned now {
      year = time.date(now).year
      if gs1.decode(scan, year) returns fields {
        label.decode never failed _
          and (@mode is :tally(_)
            or io.write_stdout failed _
            or io.printed() == report.expected(@scan_number, fields, year) + "\n")
      } else {
        io.printed() == [] and io.print_error called and label.decode failed _
      }
    }

  // It returns only once the system has taken the report. Text in a buffer could still be lost.
  claim if succeeds { io.printed() == [] or io.write_stdout returned _ }
  claim fails == io.write_stdout failed _

  // A scan gets just one answer.
  claim io.write_stdout.calls.size + io.print_error.calls.size
    == if scan.is_empty() { 0 } else { 1 }

  claim before io.print_error(text) {
    any Clock.now() returned now {
      if gs1.decode(scan, time.date(now).year) fails fault {
        text.bytes.starts_with(rejected_at(old @scan_number + 1, fault.at + 1))
      } else {
        old @mode is :tally(_) and text.bytes.starts_with(not_counted(old @scan_number + 1))
      }
    }
  }

  // A tally takes each scan that isn't empty once, and the clerk is told of each case that it
  // counts.
  claim label.decode.calls.size == if scan.is_empty() { 0 } else { 1 }
  claim has_kept_up(old @mode, @mode)
  claim before Tally.add(_, number, fields) {
    number == old @scan_number + 1
      and any label.decode(text, _) returned decoded { text == scan and decoded == fields }
  }

  claim @mode is :report(_)
    or io.write_stdout failed _
    or io.printed() == cases_counted().flat_map(case => counted_line(@scan_number, case))

  @scan_number += 1
  if scan.is_empty() { return }

  this_year = time.date(Clock.now()).year
  fields = label.decode(scan, this_year) catch rejection {
    io.print_error("scan {@scan_number} rejected at {rejection.message()}")
    @mode.add_rejected()
    return
  }

  proof report.shows_the_scan(@scan_number, scan, this_year)
  answer = if edit @mode is :tally(tally) {
    case = tally.add(@scan_number, fields) catch refusal {
      io.print_error("scan {@scan_number} not counted: {refusal.message()}")
      return
    }

    "scan {@scan_number} counted: {case.product}, {case.weight.text()}"
  } else {
    report.render(@scan_number, fields)
  }

  io.write_stdout(answer + "\n") catch cause { fail Unwritten { cause } }
}

// All that has been read from standard input agrees with `contents`.
spec fn input_holds(contents: [u8]) -> Bool {
  every io.stdin() returned input { io.holds(input.name, contents) }
}

// The scans are the arguments, and then the lines of the input. Arguments take the place of those
// lines if there's no tally, or if the input is a terminal.
spec fn scans_in(arguments: [Text], input: [u8], is_tally: Bool) -> [[u8]] {
  given = arguments.map(argument => argument.bytes)
  takes_both = is_tally and not (Terminal.is_terminal(:input) returned true)
  if arguments.is_empty() or takes_both { given + lines.of(input) } else { given }
}

fn Session.receive_all(edit self, arguments: [Text]) {
  claim has_kept_up(old @mode, @mode)
  claim io.stdin.calls.size <= 1
  claim succeeds == (io.Reader.fill never failed _ and io.write_stdout never failed _)
  claim (fails Unwritten { .. }) == io.write_stdout failed _
  claim io.Reader.fill never failed _ or io.write_stdout never failed _
  claim every contents: List<u8> {
    if succeeds and input_holds(contents) {
      Session.receive.calls.size == scans_in(arguments, contents, @mode is :tally(_)).size
    }
  }

  for index, scan in arguments {
    invariant Session.receive.calls.size == index and @scan_number == old @scan_number + index
    invariant io.stdin.calls.size == 0
    invariant has_kept_up(old @mode, @mode)

    @receive(scan)
  }

  // A tally mustn't lose a delivery that's piped in, or leave the clerk waiting at a terminal.
  if not arguments.is_empty() and (@mode is :report(_) or Terminal.is_terminal(:input)) { return }

  var input = lines.Lines.from_stdin()
  while input.next() is some(line) {
    invariant has_kept_up(old @mode, @mode)
    invariant io.Reader.fill never failed _ and io.stdin.calls.size == 1
    invariant any io.stdin() returned opened { opened.name == input.input.name }
    invariant every contents: List<u8> {
      if input_holds(contents) {
        taken = Session.receive.calls.size - arguments.size
        0 <= taken <= lines.of(contents).size
          and lines.of(contents)[taken..] == input.remaining(contents)
      }
    }

    @receive(line)
  }
}

fn print_tally(tally: Tally) {
  claim fails == io.write_stdout failed _
  claim if succeeds { io.printed() == "\n" + tally.expected() }

  io.write_stdout("\n" + tally.render())
}

// The command line was wrong, or a read or a write failed.
spec fn is_cut_short() -> Bool {
  cli.read failed _ or io.Reader.fill failed _ or io.write_stdout failed _
}

fn main() -> u8 {
  // Each scan is received whole, in its turn and under its own number.
  claim before Session.receive(session, scan) {
    session.scan_number == Session.receive.calls.size
      and any cli.read<Options>(_, _, _, _, _) returned options {
        every contents: List<u8> {
          if input_holds(contents) {
            scans_in(options.scans, contents, not options.tally.is_empty()).get(session.scan_number)
              == scan
          }
        }
      }
  }

  // None is skipped.
  claim is_cut_short() or any cli.read<Options>(_, _, _, _, _) returned options {
    every contents: List<u8> {
      if input_holds(contents) {
        Session.receive.calls.size
          == scans_in(options.scans, contents, not options.tally.is_empty()).size
      }
    }
  }

  // A tally is printed just if it's asked for and nothing has failed. It comes last, and accounts
  // for every scan.
  claim before print_tally(tally) {
    not is_cut_short()
      and tally.scans() == label.decode.calls.size
      and tally.counted == cases_counted()
      and any cli.read<Options>(_, _, _, _, _) returned options {
        options.tally.last() == tally.unit
      }
  }

  claim before Session.receive(_, _) { print_tally never called }
  claim is_cut_short() or any cli.read<Options>(_, _, _, _, _) returned options {
    print_tally.calls.size == if options.tally.is_empty() { 0 } else { 1 }
  }

  // No part of a delivery is missing from its tally. Only a terminal may be left unread.
  claim before print_tally(_) {
    Terminal.is_terminal(:input) returned true
      or any cli.read<Options>(_, _, _, _, _) returned options {
        every contents: List<u8> {
          if input_holds(contents) {
            Session.receive.calls.size == options.scans.size + lines.of(contents).size
          }
        }
      }
  }

  // Without the option, each scan gets its report.
  claim before Session.receive(session, _) {
    any cli.read<Options>(_, _, _, _, _) returned options {
      (session.mode is :report(_)) == options.tally.is_empty()
    }
  }

  // Nothing else takes input, gives an answer or ends the run.
  claim io.stdin.calls.size <= 1
  claim never uses Stdin except [lines.Lines.from_stdin, lines.Lines.next]
  claim never uses Stdout except [Session.receive, print_tally, cli.read, cli.report]
  claim never uses Stderr except [Session.receive]
  claim never uses Exit except [cli.read]

  // The exceptions each add 1 to a scan's number or to a position, which is checked as it runs.
  claim never panics except [Session.receive, Rejection.message, Problem.message]

  // The exit code shows any scan that's rejected or left out, and input that couldn't be read.
  claim if result == 0 { not is_any_left_out() }
  claim is_cut_short() or result == if is_any_left_out() { 1 } else { 0 }
  claim if io.Reader.fill failed _ { result == 2 }

  // Once a report is lost, no other scan is taken, and the exit code can't hide the loss.
  claim before Session.receive(_, _) { io.write_stdout never failed _ }
  claim if io.write_stdout failed _ { result > 2 }

  options = cli.read<Options>("meatlabel") catch e { return cli.report(e) }
  var session = Session(options.tally.last())
  session.receive_all(options.scans) catch e {
    return match e {
      io.Error(cause) => io.report(2, "meatlabel: {cause}")
      Unwritten { cause } =>
        report_loss("stopped at scan {session.scan_number}, whose report", cause)
    }
  }

  if session.mode is :tally(tally) {
    print_tally(tally) catch cause { return report_loss("the tally", cause) }
  }

  if session.mode.has_left_out() { 1 } else { 0 }
}

// Says what couldn't be written, and returns the exit code.
fn report_loss(what: LogLine, cause: io.Error) -> u8 {
  if cause.reason is :closed { return 141 }  // quietly, as is usual after `| head`
  io.report(3, "meatlabel: {what} couldn't be written: {cause}")
}
