// A whole run: takes each scan from the arguments and the input, and then prints any tally.
import io
import ./label
import ./lines
import ./options { Options }
import ./session { Session, UnwrittenReport, cases_counted, has_kept_up, is_any_left_out }
import ./tally { Tally }

pub data UnwrittenTally { cause: io.Error }

// All that has been read from standard input agrees with `contents`.
spec fn input_holds(contents: [u8]) -> Bool {
  every io.stdin() returned input { io.holds(input.name, contents) }
}

// The scans are the arguments, and then the lines of the input. Arguments take the place of those
// lines if there's no tally, or if the input is a terminal.
spec fn scans_in(arguments: [Text], input: [u8], is_tally: Bool) -> [[u8]] {
  given = arguments.map(argument => argument.bytes)
  takes_both = is_tally and not (Terminal.is_terminal(:input) returned true)
  if arguments.is_empty() or takes_both { given + lines.of(input) } else { given }
}

pub spec fn is_cut_short() -> Bool { io.Reader.fill failed _ or io.write_stdout failed _ }

// Returns whether any scan was rejected or left out of the tally. Fails with an io.Error if the
// input can't be read, and with an UnwrittenReport or an UnwrittenTally if a write fails.
pub fn answer_all(options: Options) -> Bool {
  spec is_tally = not options.tally.is_empty()

  // Each scan is received whole, in its turn and under its own number.
  claim before Session.receive(session, scan) {
    session.scan_number == Session.receive.calls.size and every contents: List<u8> {
      if input_holds(contents) {
        scans_in(options.scans, contents, is_tally).get(session.scan_number) == scan
      }
    }
  }

  // None is skipped.
  claim is_cut_short() or every contents: List<u8> {
    if input_holds(contents) {
      Session.receive.calls.size == scans_in(options.scans, contents, is_tally).size
    }
  }

  // No part of a delivery is missing from its tally. Only a terminal may be left unread.
  claim before print_tally(_) {
    Terminal.is_terminal(:input) returned true or every contents: List<u8> {
      if input_holds(contents) {
        Session.receive.calls.size == options.scans.size + lines.of(contents).size
      }
    }
  }

  // Without the option, each scan gets its report.
  claim before Session.receive(session, _) { (session.mode is :tally(_)) == is_tally }

  // A tally is printed just if it's asked for and nothing has failed. It comes last, and accounts
  // for every scan.
  claim is_cut_short() or print_tally.calls.size == if is_tally { 1 } else { 0 }
  claim before Session.receive(_, _) { print_tally never called }
  claim before print_tally(tally) {
    not is_cut_short()
      and tally.scans() == label.decode.calls.size
      and tally.counted == cases_counted()
      and options.tally.last() == tally.unit
  }

  // Once a report is lost, no other scan is taken.
  claim before Session.receive(_, _) { io.write_stdout never failed _ }

  // Its caller hears of any scan that's left out, and of any read or write that fails.
  claim if succeeds { result == is_any_left_out() }
  claim fails == is_cut_short()
  claim (fails io.Error { .. }) == io.Reader.fill failed _
  claim io.Reader.fill never failed _ or io.write_stdout never failed _

  // Nothing else takes input or gives an answer.
  claim io.stdin.calls.size <= 1
  claim never uses Stdin except [lines.Lines.from_stdin, lines.Lines.next]
  claim never uses Stdout except [Session.receive, print_tally]
  claim never uses Stderr except [Session.receive]

  var session = Session(options.unit())
  receive_all(edit session, options.scans)
  if session.mode is :tally(tally) { print_tally(tally) }
  session.mode.has_left_out()
}

fn receive_all(edit session: Session, arguments: [Text]) {
  claim has_kept_up(old session.mode, session.mode)
  claim io.stdin.calls.size <= 1
  claim succeeds == (io.Reader.fill never failed _ and io.write_stdout never failed _)
  claim (fails UnwrittenReport { .. }) == io.write_stdout failed _
  claim io.Reader.fill never failed _ or io.write_stdout never failed _
  claim every contents: List<u8> {
    if succeeds and input_holds(contents) {
      Session.receive.calls.size == scans_in(arguments, contents, session.mode is :tally(_)).size
    }
  }

  for index, scan in arguments {
    invariant Session.receive.calls.size == index
      and session.scan_number == old session.scan_number + index
    invariant io.stdin.calls.size == 0
    invariant has_kept_up(old session.mode, session.mode)

    session.receive(scan)
  }

  // A tally mustn't lose a delivery that's piped in, or leave the clerk waiting at a terminal.
  if not arguments.is_empty() and (session.mode is :report(_) or Terminal.is_terminal(:input)) {
    return
  }

  var input = lines.Lines.from_stdin()
  while input.next() is some(line) {
    invariant session.scan_number == old session.scan_number + Session.receive.calls.size
    invariant has_kept_up(old session.mode, session.mode)
    invariant io.Reader.fill never failed _ and io.stdin.calls.size == 1
    invariant any io.stdin() returned opened { opened.name == input.input.name }
    invariant every contents: List<u8> {
      if input_holds(contents) {
        taken = Session.receive.calls.size - arguments.size
        0 <= taken <= lines.of(contents).size
          and lines.of(contents)[taken..] == input.remaining(contents)
      }
    }

    session.receive(line)
  }
}

fn print_tally(tally: Tally) {
  claim fails == io.write_stdout failed _
  claim if succeeds { io.printed() == "\n" + tally.expected() }

  io.write_stdout("\n" + tally.render()) catch cause { fail UnwrittenTally { cause } }
}
