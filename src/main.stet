// meatlabel [--tally UNIT] [SCAN...]
//
// Decodes each scan on the command line, or else each line of standard input. A tally takes both.
import cli
import io
import ./label
import ./lines
import ./options { Options }
import ./rejection { Problem, Rejection }
import ./session { Session, Unwritten, cases_counted, has_kept_up, is_any_left_out }
import ./tally { Tally }

// All that has been read from standard input agrees with `contents`.
spec fn input_holds(contents: [u8]) -> Bool {
  every io.stdin() returned input { io.holds(input.name, contents) }
}

// The scans are the arguments, and then the lines of the input. Arguments take the place of those
// lines if there's no tally, or if the input is a terminal.
spec fn scans_in(arguments: [Text], input: [u8], is_tally: Bool) -> [[u8]] {
  given = arguments.map(argument => argument.bytes)
  takes_both = is_tally and not (Terminal.is_terminal(:input) returned true)
  if arguments.is_empty() or takes_both { given + lines.of(input) } else { given }
}

fn receive_all(edit session: Session, arguments: [Text]) {
  claim has_kept_up(old session.mode, session.mode)
  claim io.stdin.calls.size <= 1
  claim succeeds == (io.Reader.fill never failed _ and io.write_stdout never failed _)
  claim (fails Unwritten { .. }) == io.write_stdout failed _
  claim io.Reader.fill never failed _ or io.write_stdout never failed _
  claim every contents: List<u8> {
    if succeeds and input_holds(contents) {
      Session.receive.calls.size == scans_in(arguments, contents, session.mode is :tally(_)).size
    }
  }

  for index, scan in arguments {
    invariant Session.receive.calls.size == index
      and session.scan_number == old session.scan_number + index
    invariant io.stdin.calls.size == 0
    invariant has_kept_up(old session.mode, session.mode)

    session.receive(scan)
  }

  // A tally mustn't lose a delivery that's piped in, or leave the clerk waiting at a terminal.
  if not arguments.is_empty() and (session.mode is :report(_) or Terminal.is_terminal(:input)) {
    return
  }

  var input = lines.Lines.from_stdin()
  while input.next() is some(line) {
    invariant has_kept_up(old session.mode, session.mode)
    invariant io.Reader.fill never failed _ and io.stdin.calls.size == 1
    invariant any io.stdin() returned opened { opened.name == input.input.name }
    invariant every contents: List<u8> {
      if input_holds(contents) {
        taken = Session.receive.calls.size - arguments.size
        0 <= taken <= lines.of(contents).size
          and lines.of(contents)[taken..] == input.remaining(contents)
      }
    }

    session.receive(line)
  }
}

fn print_tally(tally: Tally) {
  claim fails == io.write_stdout failed _
  claim if succeeds { io.printed() == "\n" + tally.expected() }

  io.write_stdout("\n" + tally.render())
}

// The command line was wrong, or a read or a write failed.
spec fn is_cut_short() -> Bool {
  cli.read failed _ or io.Reader.fill failed _ or io.write_stdout failed _
}

fn main() -> u8 {
  // Each scan is received whole, in its turn and under its own number.
  claim before Session.receive(session, scan) {
    session.scan_number == Session.receive.calls.size
      and any cli.read<Options>(_, _, _, _, _) returned options {
        every contents: List<u8> {
          if input_holds(contents) {
            scans_in(options.scans, contents, not options.tally.is_empty()).get(session.scan_number)
              == scan
          }
        }
      }
  }

  // None is skipped.
  claim is_cut_short() or any cli.read<Options>(_, _, _, _, _) returned options {
    every contents: List<u8> {
      if input_holds(contents) {
        Session.receive.calls.size
          == scans_in(options.scans, contents, not options.tally.is_empty()).size
      }
    }
  }

  // A tally is printed just if it's asked for and nothing has failed. It comes last, and accounts
  // for every scan.
  claim before print_tally(tally) {
    not is_cut_short()
      and tally.scans() == label.decode.calls.size
      and tally.counted == cases_counted()
      and any cli.read<Options>(_, _, _, _, _) returned options {
        options.tally.last() == tally.unit
      }
  }

  claim before Session.receive(_, _) { print_tally never called }
  claim is_cut_short() or any cli.read<Options>(_, _, _, _, _) returned options {
    print_tally.calls.size == if options.tally.is_empty() { 0 } else { 1 }
  }

  // No part of a delivery is missing from its tally. Only a terminal may be left unread.
  claim before print_tally(_) {
    Terminal.is_terminal(:input) returned true
      or any cli.read<Options>(_, _, _, _, _) returned options {
        every contents: List<u8> {
          if input_holds(contents) {
            Session.receive.calls.size == options.scans.size + lines.of(contents).size
          }
        }
      }
  }

  // Without the option, each scan gets its report.
  claim before Session.receive(session, _) {
    any cli.read<Options>(_, _, _, _, _) returned options {
      (session.mode is :report(_)) == options.tally.is_empty()
    }
  }

  // Nothing else takes input, gives an answer or ends the run.
  claim io.stdin.calls.size <= 1
  claim never uses Stdin except [lines.Lines.from_stdin, lines.Lines.next]
  claim never uses Stdout except [Session.receive, print_tally, cli.read, cli.report]
  claim never uses Stderr except [Session.receive]
  claim never uses Exit except [cli.read]

  // The exceptions each add 1 to a scan's number or to a position, which is checked as it runs.
  claim never panics except [Session.receive, Rejection.message, Problem.message]

  // The exit code shows any scan that's rejected or left out, and input that couldn't be read.
  claim if result == 0 { not is_any_left_out() }
  claim is_cut_short() or result == if is_any_left_out() { 1 } else { 0 }
  claim if io.Reader.fill failed _ { result == 2 }

  // Once a report is lost, no other scan is taken, and the exit code can't hide the loss.
  claim before Session.receive(_, _) { io.write_stdout never failed _ }
  claim if io.write_stdout failed _ { result > 2 }

  options = cli.read<Options>("meatlabel") catch e { return cli.report(e) }
  var session = Session(options.unit())
  receive_all(edit session, options.scans) catch e {
    return match e {
      io.Error(cause) => io.report(2, "meatlabel: {cause}")
      Unwritten { cause } =>
        report_loss("stopped at scan {session.scan_number}, whose report", cause)
    }
  }

  if session.mode is :tally(tally) {
    print_tally(tally) catch cause { return report_loss("the tally", cause) }
  }

  if session.mode.has_left_out() { 1 } else { 0 }
}

// Says what couldn't be written, and returns the exit code.
fn report_loss(what: LogLine, cause: io.Error) -> u8 {
  if cause.reason is :closed { return 141 }  // quietly, as is usual after `| head`
  io.report(3, "meatlabel: {what} couldn't be written: {cause}")
}
