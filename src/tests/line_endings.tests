// How the input is split into lines, and when each is answered.
import tasks
import server/scenarios { CommandResult, becomes_true, run_command, start_command }
import /src/main { with_tool }
import ./answers { Scan, answers_to, lot_report }

test "each scan is answered before the next arrives" with scenarios {
  with_tool(() => {
    process = start_command("")
    process.type_text("10A\n")
    expect becomes_true(1s, () => process.stdout() == lot_report(1, "A"))
    process.close_input()
    expect process.wait_for_exit(1s) == 0
  })
}

test "a carriage return alone ends a scan" with scenarios {
  with_tool(() => {
    scans = "0190614141000411320200456710A1\r0190614141000411320200460010A1\r"
    expect run_command("", input: scans) == CommandResult {
      stdout: """
        scan 1
          (01)   product                90614141000411
          (3202) net weight             45.67 lb
          (10)   lot                    A1

        scan 2
          (01)   product                90614141000411
          (3202) net weight             46.00 lb
          (10)   lot                    A1


        """,
    }
  })
}

test "line endings may be mixed, and an empty line takes a number" with scenarios {
  with_tool(() => {
    expect run_command("", input: "10A\r\r10B\r\n05\n\r10C") == CommandResult {
      exit_code: 1,
      stdout: lot_report(1, "A") + lot_report(3, "B") + lot_report(6, "C"),
      stderr: "scan 4 rejected at position 1: unknown identifier (05)\n",
    }
  })
}

test "a scan is answered at its CR, and an LF that comes later ends no other line" with scenarios {
  with_tool(() => {
    process = start_command("")
    process.type_text("10A\r")
    expect becomes_true(1s, () => process.stdout() == lot_report(1, "A"))
    process.type_text("\n10B\r")
    expect becomes_true(1s, () => process.stdout() == lot_report(1, "A") + lot_report(2, "B"))
    process.close_input()
    expect process.wait_for_exit(1s) == 0
  })
}

table Ending | text: Str {
  lf         | "\n"
  cr         | "\r"
  cr_lf      | "\r\n"
}

// How many bytes arrive together.
type PieceSize = Int where 1 <= it <= 16

test "each line is answered as soon as it ends, however the input is cut up" (
  has_mark: Bool,
  ended: List<(Scan, Ending)>,
  last: Scan,
  piece_size: PieceSize,
) with scenarios {
  var input = if has_mark { "\u{feff}" } else { "" }, scans = List<Scan>(), ends = List<Int>()
  for (scan, ending) in ended {
    // An empty line's LF would be part of the ending before it.
    if scan is :empty and ending is :lf and input.ends_with("\r") { continue }

    scans.push(scan)
    ends.push(input.size + scan.text.size)
    input.add(scan.text + ending.text)
  }

  input.add(last.text)
  with_tool(() => {
    process = start_command("")
    var sent = 0
    for piece in input.bytes.chunks(piece_size) {
      process.type_bytes(piece)
      sent += piece.size
      _ = tasks.sleep(1s)
      due = answers_to(scans[..ends.count(end => end < sent)])
      expect process.stdout() == due.stdout and process.stderr() == due.stderr
    }

    process.close_input()
    expected = answers_to(scans + [last])
    expect process.wait_for_exit(1s) == expected.exit_code
    expect process.stdout() == expected.stdout and process.stderr() == expected.stderr
  })
}

test "a line reaches the decoder whole" with scenarios {
  with_tool(() => {
    expect run_command("", input: "019061414100041110AB CD\n") == CommandResult {
      exit_code: 1,
      stderr: "scan 1 rejected at position 21: (10) lot can't contain a space\n",
    }
  })
}

test "an argument is never split" with scenarios {
  with_tool(() => {
    expect run_command("'10A\r10B'") == CommandResult {
      exit_code: 1,
      stderr: "scan 1 rejected at position 4: (10) lot can't contain byte 0x0d\n",
    }
  })
}

test "only a whole byte-order mark is dropped, and only at the start" with scenarios {
  with_tool(() => {
    expect run_command("", input: "\u{feff}") == CommandResult {}
    reason = "rejected at position 1: expected the digits of an identifier\n"
    expect run_command("", input: concat([[0xef, 0xbb], "10A\r\u{feff}10B"]))
      == CommandResult { exit_code: 1, stderr: "scan 1 {reason}scan 2 {reason}" }
  })
}

test "after the byte-order mark, a character that isn't ASCII is rejected" with scenarios {
  input = "\u{feff}10A\n10ABCDEFGHIJKLMNOPQRSß\n\u{feff}10B\n"
  with_tool(() => {
    expect run_command("", input: input) == CommandResult {
      exit_code: 1,
      stdout: lot_report(1, "A"),
      stderr: "scan 2 rejected at position 22: "
        + "(10) lot can't contain a character that isn't ASCII\n"
        + "scan 3 rejected at position 1: expected the digits of an identifier\n",
    }
  })
}
