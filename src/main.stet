// meatlabel [SCAN...]
//
// Decodes each scan on the command line, or else each line of standard input.
import cli
import io
import time
import ./label
import ./report

// Decodes GS1 barcode text from meat labels. With no SCAN, reads one from each line of input.
data Options {
  scans: List<Text>,  // a label's text, as the scanner sends it
}

Options is cli.Cli { scans as "SCAN" }

type Session { scan_number: Int = 0, has_rejected: Bool = false }

// Prints the scan's fields, or why it's rejected. A blank line is skipped, but takes a number, so
// that a scan's number is its line in the input.
fn Session.receive(edit self, scan: [u8]) {
  @scan_number += 1
  if scan.is_empty() { return }

  fields = label.decode(scan, time.date(Clock.now()).year) catch rejection {
    io.print_error("scan {@scan_number} rejected at {rejection.message()}")
    @has_rejected = true
    return
  }

  Console.print(report.render(@scan_number, fields))
}

fn main() -> u8 {
  options = cli.read<Options>("meatlabel") catch e { return cli.report(e) }
  var session = Session {}
  for scan in options.scans { session.receive(scan) }
  if options.scans.is_empty() {
    io.stdin().each_line(line => session.receive(line)) catch e {
      return io.report(2, "meatlabel: {e}")
    }
  }

  if session.has_rejected { 1 } else { 0 }
}
