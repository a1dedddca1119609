// These tests run the real main on a simulated machine.
import tasks
import server/scenarios { CommandResult, becomes_true, run_command, start_command }

fn with_tool(scene: fn()) { scenarios.run(main, autostart: false, scene) }

fn lot_report(scan_number: Int, lot: Str) -> Text {
  "scan {scan_number}\n  (10)   lot                    {lot}\n\n"
}

// The reports of scans in a row, whose lots are one letter each.
fn lot_reports(first_number: Int, lots: Str) -> Text {
  var reports = ""
  for index, lot in lots.char_list() { reports.add(lot_report(first_number + index, "{lot}")) }
  reports
}

test "scans come from the command line, or else from standard input" with scenarios {
  with_tool(() => {
    both = CommandResult { stdout: lot_report(1, "A") + lot_report(2, "B") }
    expect run_command("10A 10B", input: "10C\n") == both
    expect run_command("", input: "10A\n10B\n") == both
    expect run_command("", input: "10A\r\n10B") == both
    expect run_command("") == CommandResult {}
  })
}

test "a rejected scan shows none of its fields, and the next is still decoded" with scenarios {
  with_tool(() => {
    expect run_command("", input: "10A\n\n10B\u{1d}0512\n10C\n") == CommandResult {
      exit_code: 1,
      stdout: lot_report(1, "A") + lot_report(4, "C"),
      stderr: "scan 3 rejected at position 5: unknown identifier (05)\n",
    }
  })
}

test "a rejected argument exits with 1, wherever it comes" with scenarios {
  with_tool(() => {
    reason = "rejected at position 1: unknown identifier (14)\n"
    expect run_command("14270104 10A")
      == CommandResult { exit_code: 1, stdout: lot_report(2, "A"), stderr: "scan 1 {reason}" }
    expect run_command("10A 14270104")
      == CommandResult { exit_code: 1, stdout: lot_report(1, "A"), stderr: "scan 2 {reason}" }
  })
}

test "each scan is answered before the next arrives" with scenarios {
  with_tool(() => {
    process = start_command("")
    process.type_text("10A\n")
    expect becomes_true(1s, () => process.stdout() == lot_report(1, "A"))
    process.close_input()
    expect process.wait_for_exit(1s) == 0
  })
}

test "a carriage return alone ends a scan" with scenarios {
  with_tool(() => {
    scans = "0190614141000411320200456710A1\r0190614141000411320200460010A1\r"
    expect run_command("", input: scans) == CommandResult {
      stdout: """
        scan 1
          (01)   product                90614141000411
          (3202) net weight             45.67 lb
          (10)   lot                    A1

        scan 2
          (01)   product                90614141000411
          (3202) net weight             46.00 lb
          (10)   lot                    A1


        """,
    }
  })
}

test "line endings may be mixed, and an empty line takes a number" with scenarios {
  with_tool(() => {
    expect run_command("", input: "10A\r\r10B\r\n05\n\r10C") == CommandResult {
      exit_code: 1,
      stdout: lot_report(1, "A") + lot_report(3, "B") + lot_report(6, "C"),
      stderr: "scan 4 rejected at position 1: unknown identifier (05)\n",
    }
  })
}

test "a scan is answered at its CR, and an LF that comes later ends no other line" with scenarios {
  with_tool(() => {
    process = start_command("")
    process.type_text("10A\r")
    expect becomes_true(1s, () => process.stdout() == lot_report(1, "A"))
    process.type_text("\n10B\r")
    expect becomes_true(1s, () => process.stdout() == lot_report(1, "A") + lot_report(2, "B"))
    process.close_input()
    expect process.wait_for_exit(1s) == 0
  })
}

table Ending | text: Str {
  lf         | "\n"
  cr         | "\r"
  cr_lf      | "\r\n"
}

// A scan, and its lot if it's accepted, or else what follows "rejected at position".
table Scan | text: Str     | lot: Str | fault: Str {
  empty    | ""            | ""       | ""
  valid    | "10A"         | "A"      | ""
  longer   | "]C110L3102A" | "L3102A" | ""
  short    | "5"           | ""       | "1: the identifier is incomplete"
  unknown  | "05"          | ""       | "1: unknown identifier (05)"
  spaced   | "10AB CD"     | ""       | "5: (10) lot can't contain a space"
  marked   | "10A\u{feff}" | ""       | "4: (10) lot can't contain a character that isn't ASCII"
}

// What the clerk should have been told after these scans.
fn answers_to(scans: [Scan]) -> CommandResult {
  var answers = CommandResult {}
  for index, scan in scans {
    if not scan.lot.is_empty() { answers.stdout.add(lot_report(index + 1, scan.lot)) }
    if not scan.fault.is_empty() {
      answers.stderr.add("scan {index + 1} rejected at position {scan.fault}\n")
      answers.exit_code = 1
    }
  }

  answers
}

// How many bytes arrive together.
type PieceSize = Int where 1 <= it <= 16

test "each line is answered as soon as it ends, however the input is cut up" (
  has_mark: Bool,
  ended: List<(Scan, Ending)>,
  last: Scan,
  piece_size: PieceSize,
) with scenarios {
  var input = if has_mark { "\u{feff}" } else { "" }, scans = List<Scan>(), ends = List<Int>()
  for (scan, ending) in ended {
    // An empty line's LF would be part of the ending before it.
    if scan is :empty and ending is :lf and input.ends_with("\r") { continue }

    scans.push(scan)
    ends.push(input.size + scan.text.size)
    input.add(scan.text + ending.text)
  }

  input.add(last.text)
  with_tool(() => {
    process = start_command("")
    var sent = 0
    for piece in input.bytes.chunks(piece_size) {
      process.type_bytes(piece)
      sent += piece.size
      _ = tasks.sleep(1s)
      due = answers_to(scans[..ends.count(end => end < sent)])
      expect process.stdout() == due.stdout and process.stderr() == due.stderr
    }

    process.close_input()
    expected = answers_to(scans + [last])
    expect process.wait_for_exit(1s) == expected.exit_code
    expect process.stdout() == expected.stdout and process.stderr() == expected.stderr
  })
}

test "only a whole byte-order mark is dropped, and only at the start" with scenarios {
  with_tool(() => {
    expect run_command("", input: "\u{feff}") == CommandResult {}
    reason = "rejected at position 1: expected the digits of an identifier\n"
    expect run_command("", input: concat([[0xef, 0xbb], "10A\r\u{feff}10B"]))
      == CommandResult { exit_code: 1, stderr: "scan 1 {reason}scan 2 {reason}" }
  })
}

test "an argument is never split" with scenarios {
  with_tool(() => {
    expect run_command("'10A\r10B'") == CommandResult {
      exit_code: 1,
      stderr: "scan 1 rejected at position 4: (10) lot can't contain byte 0x0d\n",
    }
  })
}

test "every argument gets an answer" with scenarios {
  with_tool(() => {
    reports = lot_reports(1, "ABCDEF")
    expect run_command("10A 10B 10C 10D 10E 10F") == CommandResult { stdout: reports }
  })
}

test "any arguments are answered as lines would be" (scans: List<Scan>) with scenarios {
  arguments = scans.map(scan => "'{scan.text}'").join(" ")
  with_tool(() => { expect run_command(arguments) == answers_to(scans) })
}

test "every line after a rejected one gets an answer" with scenarios {
  with_tool(() => {
    expect run_command("", input: "05\n10B\n10C\n10D\n10E\n10F\n10G\n") == CommandResult {
      exit_code: 1,
      stdout: lot_reports(2, "BCDEFG"),
      stderr: "scan 1 rejected at position 1: unknown identifier (05)\n",
    }
  })
}

test "a line reaches the decoder whole" with scenarios {
  with_tool(() => {
    expect run_command("", input: "019061414100041110AB CD\n") == CommandResult {
      exit_code: 1,
      stderr: "scan 1 rejected at position 21: (10) lot can't contain a space\n",
    }
  })
}

test "a wrong option exits with 2" with scenarios {
  with_tool(() => {
    expect run_command("--pounds").exit_code == 2
    expect run_command("--help").stdout.contains("usage: meatlabel")
  })
}

test "the clock decides the century" with scenarios {
  with_tool(() => {
    expect run_command("17780101").stdout.contains("1978-01-01")  // Tests begin in 2027.
    _ = tasks.sleep(24h * 366)
    expect run_command("17780101").stdout.contains("2078-01-01")
  })
}

test "a case of beef, as in the README" with scenarios {
  with_tool(() => {
    scan = "019061414100041132020045671327010410L3102A\u{1d}21000127"
    expect run_command("", input: scan) == CommandResult {
      stdout: """
        scan 1
          (01)   product                90614141000411
          (3202) net weight             45.67 lb
          (13)   packing date           2027-01-04
          (10)   lot                    L3102A
          (21)   serial number          000127


        """,
    }
  })
}
