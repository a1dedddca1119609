// meatlabel [SCAN...]
//
// Decodes each scan on the command line, or else each line of standard input.
import cli
import io
import time
import ./gs1
import ./label
import ./report

// Decodes GS1 barcode text from meat labels. With no SCAN, reads one from each line of input.
data Options {
  scans: List<Text>,  // a label's text, as the scanner sends it
}

Options is cli.Cli { scans as "SCAN" }

type Session { scan_number: Int = 0, has_rejected: Bool = false }

spec fn rejected_at(scan_number: Int, position: Int) -> [u8] {
  "scan " + signed_decimal(scan_number) + " rejected at position " + signed_decimal(position) + ": "
}

// Prints the scan's fields, or why it's rejected. A blank line is skipped, but takes a number, so
// that a scan's number is its line in the input.
fn Session.receive(edit self, scan: [u8]) {
  claim @scan_number == old @scan_number + 1
  claim if scan.is_empty() { io.printed() == [] and @has_rejected == old @has_rejected }
  claim scan.is_empty()
    or any Clock.now() returned now {
      year = time.date(now).year
      if gs1.decode(scan, year) returns fields {
        io.printed() == report.expected(@scan_number, fields, year) + "\n"
          and @has_rejected == old @has_rejected
      } else {
        io.printed() == [] and io.print_error called and @has_rejected
      }
    }

  // It returns only once the system has taken the report. Text in a buffer could still be lost.
  claim if succeeds { io.printed() == [] or io.write_stdout returned _ }

  claim before io.print_error(text) {
    any Clock.now() returned now {
      gs1.decode(scan, time.date(now).year) fails fault
        and text.bytes.starts_with(rejected_at(old @scan_number + 1, fault.at + 1))
    }
  }

  @scan_number += 1
  if scan.is_empty() { return }

  this_year = time.date(Clock.now()).year
  fields = label.decode(scan, this_year) catch rejection {
    io.print_error("scan {@scan_number} rejected at {rejection.message()}")
    @has_rejected = true
    return
  }

  proof report.shows_the_scan(@scan_number, scan, this_year)
  Console.print(report.render(@scan_number, fields))
}

fn main() -> u8 {
  options = cli.read<Options>("meatlabel") catch e { return cli.report(e) }
  var session = Session {}
  for scan in options.scans { session.receive(scan) }
  if options.scans.is_empty() {
    io.stdin().each_line(line => session.receive(line)) catch e {
      return io.report(2, "meatlabel: {e}")
    }
  }

  if session.has_rejected { 1 } else { 0 }
}
