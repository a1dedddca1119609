// Which scans are taken from the arguments and the input, and how they're numbered.
import server/scenarios { CommandResult, run_command, start_command }
import /src/main { with_tool }
import ./answers { Scan, answers_to, lot_report, lot_reports, scanned_case, tally_of, typed_case }

test "scans come from the command line, or else from standard input" with scenarios {
  with_tool(() => {
    both = CommandResult { stdout: lot_report(1, "A") + lot_report(2, "B") }
    expect run_command("10A 10B", input: "10C\n") == both
    expect run_command("", input: "10A\n10B\n") == both
    expect run_command("", input: "10A\r\n10B") == both
    expect run_command("") == CommandResult {}
  })
}

test "every argument gets an answer" with scenarios {
  with_tool(() => {
    reports = lot_reports(1, "ABCDEF")
    expect run_command("10A 10B 10C 10D 10E 10F") == CommandResult { stdout: reports }
  })
}

test "any arguments are answered as lines would be" (scans: List<Scan>) with scenarios {
  arguments = scans.map(scan => "'{scan.text}'").join(" ")
  with_tool(() => { expect run_command(arguments) == answers_to(scans) })
}

test "every line after a rejected one gets an answer" with scenarios {
  with_tool(() => {
    expect run_command("", input: "05\n10B\n10C\n10D\n10E\n10F\n10G\n") == CommandResult {
      exit_code: 1,
      stdout: lot_reports(2, "BCDEFG"),
      stderr: "scan 1 rejected at position 1: unknown identifier (05)\n",
    }
  })
}

test "a tally takes its arguments, and then its input" with scenarios {
  with_tool(() => {
    expect run_command("--tally lb '{typed_case}3'", input: "{scanned_case}1\n{scanned_case}2\n")
      == CommandResult { stdout: tally_of([1, 2, 3], "3 cases, 137.01 lb") }
  })
}

test "a tally's lines are numbered on from its arguments, even empty ones" with scenarios {
  input = "{scanned_case}1\r\n\r\n{scanned_case}2\r\n{scanned_case}3"
  with_tool(() => {
    expect run_command("--tally lb '' '{typed_case}2'", input: input) == CommandResult {
      stdout: tally_of([2, 3, 6], "3 cases, 137.01 lb", repeats: 1),
      stderr: "scan 5 not counted: repeats scan 2\n",
    }

    expect run_command("--tally lb ''", input: "\u{feff}{scanned_case}1")
      == CommandResult { stdout: tally_of([2], "1 case, 45.67 lb") }
  })
}

test "a tally reads a terminal only if it has no arguments" with scenarios {
  with_tool(() => {
    given = start_command("--tally lb {scanned_case}1", has_piped_output: true, has_terminal: true)
    expect given.wait_for_exit(1s) == 0
    expect given.stdout() == tally_of([1], "1 case, 45.67 lb")

    waiting = start_command("--tally lb", has_piped_output: true, has_terminal: true)
    waiting.type_text("{scanned_case}1\r")
    waiting.close_input()
    expect waiting.wait_for_exit(1s) == 0
    expect waiting.stdout() == given.stdout()
  })
}

test "a tally reads a pipe even if its output goes to a terminal" with scenarios {
  input = "{scanned_case}2\n"
  with_tool(() => {
    process =
      start_command("--tally lb {scanned_case}1", piped_input: input.bytes, has_terminal: true)
    expect process.wait_for_exit(1s) == 0
    expect process.stdout() == tally_of([1, 2], "2 cases, 91.34 lb")
  })
}
