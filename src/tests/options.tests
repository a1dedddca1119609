// The options and the help.
import server/scenarios { CommandResult, run_command }
import /src/main { with_tool }
import ./answers { closing_lines }

test "a wrong option exits with 2" with scenarios {
  with_tool(() => {
    expect run_command("--pounds").exit_code == 2
    expect run_command("--help").stdout.contains("usage: meatlabel")
  })
}

test "the help says when the input is read" with scenarios {
  with_tool(() => {
    help = run_command("--help").stdout
    for words in ["takes the place of", "numbered on", "empty SCAN", "terminal", "exit code is 2"] {
      expect help.contains(words)
    }
  })
}

test "a tally needs one unit, kg or lb" with scenarios {
  with_tool(() => {
    for unit in ["oz", "", "''", "KG", "kilogram", "pound"] {
      for command in ["--tally {unit} 01906141410004113202004567", "10A --tally {unit}"] {
        result = run_command(command)
        expect result.exit_code == 2 and result.stdout == ""
      }
    }

    scan = "019061414100041131020010003202002205"
    expect run_command("--tally kg --tally lb {scan}") == run_command("--tally lb {scan}")
    expect run_command("--tally oz --tally lb {scan}").exit_code == 2
  })
}

test "the last --tally gives the unit, even if a case weighs zero in it" with scenarios {
  input = "019061414100041131000000013200000000\n019061414100041131020010003202002205\n"
  with_tool(() => {
    expect run_command("--tally kg --tally lb", input: input) == CommandResult {
      exit_code: 1,
      stdout: """
        scan 2 counted: 90614141000411, 22.05 lb

        product 90614141000411: 1 case, 22.05 lb
          no lot: 1 case, 22.05 lb

        """
        + closing_lines("1 case, 22.05 lb", without_serial: 1, left_out: 1),
      stderr: "scan 1 not counted: zero weight\n",
    }
  })
}
