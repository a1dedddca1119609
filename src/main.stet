// meatlabel [--tally UNIT] [SCAN...]
//
// Decodes each scan on the command line, or else each line of standard input. A tally takes both.
// This file only chooses the exit code, and run.stet does the work.
import cli
import io
import ./options { Options }
import ./rejection { Problem, Rejection }
import ./run { UnwrittenTally }
import ./session { Session, UnwrittenReport, is_any_left_out }

fn main() -> u8 {
  // There's one run, with the options that were given, unless those are wrong.
  claim run.answer_all.calls.size == if cli.read failed _ { 0 } else { 1 }
  claim before run.answer_all(given) {
    any cli.read<Options>(_, _, _, _, _) returned options { options == given }
  }

  // Nothing else takes input, gives an answer or ends the program.
  claim never uses Stdin except [run.answer_all]
  claim never uses Stdout except [run.answer_all, cli.read, cli.report]
  claim never uses Stderr except [run.answer_all]
  claim never uses Exit except [cli.read]

  // The exceptions each add 1 to a scan's number or to a position, which is checked as it runs.
  claim never panics except [Session.receive, Rejection.message, Problem.message]

  // The exit code shows any scan that's rejected or left out, and any read or write that fails.
  claim if result == 0 { not is_any_left_out() }
  claim cli.read failed _ or run.is_cut_short() or result == if is_any_left_out() { 1 } else { 0 }
  claim if io.Reader.fill failed _ { result == 2 }
  claim if io.write_stdout failed _ { result > 2 }

  options = cli.read<Options>("meatlabel") catch e { return cli.report(e) }
  has_left_out = run.answer_all(options) catch e {
    return match e {
      io.Error(cause) => io.report(2, "meatlabel: {cause}")
      UnwrittenReport { scan_number, cause } =>
        report_loss("stopped at scan {scan_number}, whose report", cause)
      UnwrittenTally { cause } => report_loss("the tally", cause)
    }
  }

  if has_left_out { 1 } else { 0 }
}

// Says what couldn't be written, and returns the exit code.
fn report_loss(what: LogLine, cause: io.Error) -> u8 {
  if cause.reason is :closed { return 141 }  // quietly, as is usual after `| head`
  io.report(3, "meatlabel: {what} couldn't be written: {cause}")
}
