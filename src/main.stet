// meatlabel [--tally UNIT] [SCAN...]
//
// Decodes each scan on the command line, or else each line of standard input.
import cli
import io
import time
import ./gs1
import ./label
import ./lines
import ./rejection { Problem, Rejection }
import ./report
import ./tally { Tally }
import ./weight { Unit }

// Decodes GS1 barcode text from meat labels. With no SCAN, reads one from each line of input.
data Options {
  scans: List<Text>,  // a label's text, as the scanner sends it
  tally: List<Unit>,  // add up the cases, for an invoice in this unit
}

// `tally` is a list so that a wrong unit is refused even if a later one takes its place.
Options is cli.Cli { scans as "SCAN", tally as "--tally UNIT" }

type Session { scan_number: Int = 0, has_rejected: Bool = false, tally: Tally? }

// A scan's report couldn't be written.
type Unwritten { cause: io.Error }

spec fn rejected_at(scan_number: Int, position: Int) -> [u8] {
  "scan " + signed_decimal(scan_number) + " rejected at position " + signed_decimal(position) + ": "
}

// Prints the scan's fields, or in a tally whether it's counted, or else why it's rejected. A blank
// line is skipped, but takes a number, so that a scan's number is its line in the input.
fn Session.receive(edit self, scan: [u8]) {
  claim @scan_number == old @scan_number + 1
  claim if scan.is_empty() { io.printed() == [] and @has_rejected == old @has_rejected }
  claim scan.is_empty()
    or any Clock.now() returned now {
      year = time.date(now).year
      if gs1.decode(scan, year) returns fields {
        (io.write_stdout failed _
            or io.printed() == report.expected(@scan_number, fields, year) + "\n")
          and @has_rejected == old @has_rejected
      } else {
        io.printed() == [] and io.print_error called and @has_rejected
      }
    }

  // It returns only once the system has taken the report. Text in a buffer could still be lost.
  claim if succeeds { io.printed() == [] or io.write_stdout returned _ }
  claim fails == io.write_stdout failed _
  claim @has_rejected == (old @has_rejected or label.decode failed _)

  // A scan gets just one answer.
  claim io.write_stdout.calls.size + io.print_error.calls.size
    == if scan.is_empty() { 0 } else { 1 }

  claim before io.print_error(text) {
    any Clock.now() returned now {
      gs1.decode(scan, time.date(now).year) fails fault
        and text.bytes.starts_with(rejected_at(old @scan_number + 1, fault.at + 1))
    }
  }

  @scan_number += 1
  if scan.is_empty() { return }

  this_year = time.date(Clock.now()).year
  fields = label.decode(scan, this_year) catch rejection {
    io.print_error("scan {@scan_number} rejected at {rejection.message()}")
    @has_rejected = true
    if edit @tally is some(tally) { tally.add_rejected() }
    return
  }

  proof report.shows_the_scan(@scan_number, scan, this_year)
  answer = if edit @tally is some(tally) {
    case = tally.add(@scan_number, fields) catch refusal {
      io.print_error("scan {@scan_number} not counted: {refusal.message()}")
      return
    }

    "scan {@scan_number} counted: {case.product}, {case.weight.text()}"
  } else {
    report.render(@scan_number, fields)
  }

  io.write_stdout(answer + "\n") catch cause { fail Unwritten { cause } }
}

// All that has been read from standard input agrees with `contents`.
spec fn input_holds(contents: [u8]) -> Bool {
  every io.stdin() returned input { io.holds(input.name, contents) }
}

// The scans are the arguments, or with none, the lines of the input.
spec fn scans_in(arguments: [Text], input: [u8]) -> [[u8]] {
  if arguments.is_empty() { lines.of(input) } else { arguments.map(argument => argument.bytes) }
}

fn Session.receive_all(edit self, arguments: [Text]) {
  for index, scan in arguments {
    invariant Session.receive.calls.size == index and @scan_number == old @scan_number + index

    @receive(scan)
  }

  if not arguments.is_empty() { return }

  var input = lines.Lines.from_stdin()
  while input.next() is some(line) {
    invariant @has_rejected == (old @has_rejected or label.decode failed _)
    invariant io.Reader.fill never failed _
    invariant any io.stdin() returned opened { opened.name == input.input.name }
    invariant every contents: List<u8> {
      if input_holds(contents) {
        Session.receive.calls.size <= lines.of(contents).size
          and lines.of(contents)[Session.receive.calls.size..] == input.remaining(contents)
      }
    }

    @receive(line)
  }
}

fn print_tally(tally: Tally) { io.write_stdout("\n" + tally.render()) }

// The command line was wrong, or a read or a write failed.
spec fn is_cut_short() -> Bool {
  cli.read failed _ or io.Reader.fill failed _ or io.write_stdout failed _
}

fn main() -> u8 {
  // Each scan is received whole, in its turn and under its own number.
  claim before Session.receive(session, scan) {
    session.scan_number == Session.receive.calls.size
      and any cli.read<Options>(_, _, _, _, _) returned options {
        every contents: List<u8> {
          if input_holds(contents) {
            scans_in(options.scans, contents).get(session.scan_number) == scan
          }
        }
      }
  }

  // None is left out.
  claim is_cut_short() or any cli.read<Options>(_, _, _, _, _) returned options {
    every contents: List<u8> {
      if input_holds(contents) {
        Session.receive.calls.size == scans_in(options.scans, contents).size
      }
    }
  }

  // Nothing else takes input, gives an answer or ends the run.
  claim io.stdin.calls.size <= 1
  claim never uses Stdin except [lines.Lines.from_stdin, lines.Lines.next]
  claim never uses Stdout except [Session.receive, print_tally, cli.read, cli.report]
  claim never uses Stderr except [Session.receive]
  claim never uses Exit except [cli.read]

  // The exceptions each add 1 to a scan's number or to a position, which is checked as it runs.
  claim never panics except [Session.receive, Rejection.message, Problem.message]

  // Any rejection shows in the exit code, and so does input that couldn't be read.
  claim if result == 0 { label.decode never failed _ }
  claim is_cut_short() or result == if label.decode failed _ { 1 } else { 0 }
  claim if io.Reader.fill failed _ { result == 2 }

  // Once a report is lost, no other scan is taken, and the exit code can't hide the loss.
  claim before Session.receive(_, _) { io.write_stdout never failed _ }
  claim if io.write_stdout failed _ { result > 2 }

  options = cli.read<Options>("meatlabel") catch e { return cli.report(e) }
  var session = Session { tally: options.tally.last().map(unit => Tally(unit)) }
  session.receive_all(options.scans) catch e {
    return match e {
      io.Error(cause) => io.report(2, "meatlabel: {cause}")
      Unwritten { cause } =>
        report_loss("stopped at scan {session.scan_number}, whose report", cause)
    }
  }

  tally = session.tally else return if session.has_rejected { 1 } else { 0 }
  print_tally(tally) catch cause { return report_loss("the tally", cause) }
  if tally.left_out > 0 { 1 } else { 0 }
}

// Says what couldn't be written, and returns the exit code.
fn report_loss(what: LogLine, cause: io.Error) -> u8 {
  if cause.reason is :closed { return 141 }  // quietly, as is usual after `| head`
  io.report(3, "meatlabel: {what} couldn't be written: {cause}")
}
