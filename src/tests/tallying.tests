// What a tally counts, what it leaves out, and how it's printed.
import server/scenarios { CommandResult, becomes_true, run_command, start_command }
import /src/main { with_tool }
import ./answers { closing_lines, tally_of }

// Gives it each scan as a line of input.
fn run_tally(unit: Str, scans: [Str]) -> CommandResult {
  run_command("--tally {unit}", input: scans.join("\n") + "\n")
}

test "a delivery is tallied, as in the README" with scenarios {
  scans = [
    "019061414100041132020045671727020510A1\u{1d}211",
    "01906141410004113202004600152701201727020110A1\u{1d}212",
    "0190614141000411320100045510A1\u{1d}213",
    "019061414100041132020045671727020510A1\u{1d}211",
    "01906141410004113103012500",
    "10614141000415",
    "01906141410004123102001250",
  ]

  with_tool(() => {
    expect run_tally("lb", scans) == CommandResult {
      exit_code: 1,
      stdout: """
        scan 1 counted: 90614141000411, 45.67 lb
        scan 2 counted: 90614141000411, 46.00 lb
        scan 3 counted: 90614141000411, 45.5 lb
        scan 5 counted: 90614141000411, 12.500 kg

        product 90614141000411: 4 cases, 137.17 lb + 12.500 kg
          lot A1: 3 cases, 137.17 lb, best before 2027-01-20, use by 2027-02-01
          no lot: 1 case, 12.500 kg
        total: 4 cases, 137.17 lb + 12.500 kg
        without serial number: 1
        repeats: 1
        left out: 2

        """,
      stderr: """
        scan 4 not counted: repeats scan 1
        scan 6 not counted: no product
        scan 7 rejected at position 16: (01) product has check digit 2, but its other digits give 1

        """,
    }
  })
}

test "an empty delivery has a tally" with scenarios {
  with_tool(() => {
    expect run_command("--tally kg") == CommandResult { stdout: "\n" + closing_lines("0 cases") }
  })
}

test "arguments are tallied too, with products and lots in order" with scenarios {
  scans = [
    "01906141410004283202002205310200100010a",
    "0190614141000428320100022010B2",
    "01906141410004283100999999",
    "0190614141000428310500000110B10",
    "0190614141000411310000001210B2",
  ]

  with_tool(() => {
    expect run_command("--tally kg " + scans.join(" ")) == CommandResult {
      stdout: """
        scan 1 counted: 90614141000428, 10.00 kg
        scan 2 counted: 90614141000428, 22.0 lb
        scan 3 counted: 90614141000428, 999999 kg
        scan 4 counted: 90614141000428, 0.00001 kg
        scan 5 counted: 90614141000411, 12 kg

        product 90614141000411: 1 case, 12 kg
          lot B2: 1 case, 12 kg
        product 90614141000428: 4 cases, 1000009.00001 kg + 22.0 lb
          lot B10: 1 case, 0.00001 kg
          lot B2: 1 case, 22.0 lb
          lot a: 1 case, 10.00 kg
          no lot: 1 case, 999999 kg

        """
        + closing_lines("5 cases, 1000021.00001 kg + 22.0 lb", without_serial: 5),
    }
  })
}

test "a lot shows its earliest dates, and in a tie the full one" with scenarios {
  scans = [
    "01906141410004113102001000320200220517270200162702001527020010A",
    "0190614141000411320000002015270227162702281727030110A",
  ]

  with_tool(() => {
    expect run_tally("lb", scans) == CommandResult {
      stdout: """
        scan 1 counted: 90614141000411, 22.05 lb
        scan 2 counted: 90614141000411, 20 lb

        product 90614141000411: 2 cases, 42.05 lb
          lot A: 2 cases, 42.05 lb, best before 2027-02-27, sell by 2027-02-28, use by 2027-02

        """
        + closing_lines("2 cases, 42.05 lb", without_serial: 2),
    }
  })
}

test "each scan is counted or refused at once, and the tally waits for the last" with scenarios {
  with_tool(() => {
    process = start_command("--tally lb")
    counted = "scan 1 counted: 90614141000411, 45.67 lb\n"
    process.type_text("01906141410004113202004567211\r")
    expect becomes_true(1s, () => process.stdout() == counted)
    process.type_text("01906141410004113202004567211\r")
    expect becomes_true(1s, () => process.stderr() == "scan 2 not counted: repeats scan 1\n")
    expect process.stdout() == counted
    process.close_input()
    expect process.wait_for_exit(1s) == 0
    expect process.stdout().contains("\ntotal: 1 case, 45.67 lb\n")
  })
}

test "each counted scan is one case, and scans are never joined or split" with scenarios {
  (pounds, kilograms) = ("01906141410004113202004567", "01906141410004113102002072")
  input = "{pounds}\n{kilograms}\n{pounds}{pounds}\n"
  with_tool(() => {
    expect run_command("--tally lb", input: input) == CommandResult {
      stdout: """
        scan 1 counted: 90614141000411, 45.67 lb
        scan 2 counted: 90614141000411, 20.72 kg
        scan 3 counted: 90614141000411, 45.67 lb

        product 90614141000411: 3 cases, 91.34 lb + 20.72 kg
          no lot: 3 cases, 91.34 lb + 20.72 kg

        """
        + closing_lines("3 cases, 91.34 lb + 20.72 kg", without_serial: 3),
    }
  })
}

test "a repeat may have its fields in any order, and doesn't change the exit code" with scenarios {
  scans = [
    "0190614141000411310200125010A\u{1d}217",
    "",
    "]C1217\u{1d}10A\u{1d}31020012500190614141000411",
    "0190614141000428310200125010A\u{1d}217",
    "0190614141000411310200125010A\u{1d}2107",
    "0190614141000411310200100010A",
    "0190614141000411310200100010A",
  ]

  with_tool(() => {
    expect run_command("--tally kg", input: scans.join("\r") + "\r") == CommandResult {
      stdout: """
        scan 1 counted: 90614141000411, 12.50 kg
        scan 4 counted: 90614141000428, 12.50 kg
        scan 5 counted: 90614141000411, 12.50 kg
        scan 6 counted: 90614141000411, 10.00 kg
        scan 7 counted: 90614141000411, 10.00 kg

        product 90614141000411: 4 cases, 45.00 kg
          lot A: 4 cases, 45.00 kg
        product 90614141000428: 1 case, 12.50 kg
          lot A: 1 case, 12.50 kg

        """
        + closing_lines("5 cases, 57.50 kg", without_serial: 2, repeats: 1),
      stderr: "scan 3 not counted: repeats scan 1\n",
    }
  })
}

test "a repeat has to match even in a field that the tally doesn't use" with scenarios {
  scans = [
    "01906141410004113202004567251A\u{1d}211",
    "(21)1 (251)A (3202)004567 (01)90614141000411",
    "01906141410004113202004567251B\u{1d}211",
  ]

  with_tool(() => {
    expect run_tally("lb", scans) == CommandResult {
      exit_code: 1,
      stdout: tally_of([1], "1 case, 45.67 lb", repeats: 1, left_out: 1),
      stderr: """
        scan 2 not counted: repeats scan 1
        scan 3 not counted: has the serial number of scan 1, but differs

        """,
    }
  })
}

test "a case that's both scanned and typed is counted once" with scenarios {
  scans = [
    "019061414100041132020045671727020510A1\u{1d}211",
    "(01)90614141000411 (3202)004567 (17)270205 (10)A1 (21)1",
    "(01)90614141000411 (3202)004600 (17)270201 (10)A1 (21)2",
    "019061414100041132020046001727020110A1\u{1d}212",
  ]

  with_tool(() => {
    expect run_tally("lb", scans) == CommandResult {
      stdout: """
        scan 1 counted: 90614141000411, 45.67 lb
        scan 3 counted: 90614141000411, 46.00 lb

        product 90614141000411: 2 cases, 91.67 lb
          lot A1: 2 cases, 91.67 lb, use by 2027-02-01

        """
        + closing_lines("2 cases, 91.67 lb", repeats: 2),
      stderr: """
        scan 2 not counted: repeats scan 1
        scan 4 not counted: repeats scan 3

        """,
    }
  })
}

test "a case that differs from the one with its serial number is left out" with scenarios {
  scans = [
    "01906141410004113302001300211",
    "01906141410004113102000000211",
    "0190614141000411310200125017270210211",
    "0190614141000411310200125017270101211",
    "0190614141000411310301250017270210211",
    "029061414100041131020500003740",
    "0190614141000411310200125017270101211",
  ]

  with_tool(() => {
    expect run_tally("kg", scans) == CommandResult {
      exit_code: 1,
      stdout: """
        scan 3 counted: 90614141000411, 12.50 kg

        product 90614141000411: 1 case, 12.50 kg
          no lot: 1 case, 12.50 kg, use by 2027-02-10

        """
        + closing_lines("1 case, 12.50 kg", left_out: 6),
      stderr: """
        scan 1 not counted: no net weight
        scan 2 not counted: zero weight
        scan 4 not counted: has the serial number of scan 3, but differs
        scan 5 not counted: has the serial number of scan 3, but differs
        scan 6 not counted: no product
        scan 7 not counted: has the serial number of scan 3, but differs

        """,
    }
  })
}

test "a rejected scan is left out of the tally" with scenarios {
  scans = [
    "019061414100041131020010003202001000",
    "01906141410004113402001000",
  ]

  with_tool(() => {
    expect run_command("--tally lb " + scans.join(" ")) == CommandResult {
      exit_code: 1,
      stdout: "\n" + closing_lines("0 cases", left_out: 2),
      stderr: """
        scan 1 rejected at position 27: (3202) net weight differs from the one at position 17
        scan 2 not counted: no net weight

        """,
    }
  })
}

test "a pallet isn't counted along with its cases" with scenarios {
  scans = [
    "0037610425002123456901906141410004113202009134302",
    "01906141410004113202004567211",
    "01906141410004113202004567212",
  ]

  with_tool(() => {
    expect run_tally("lb", scans) == CommandResult {
      exit_code: 1,
      stdout: tally_of([2, 3], "2 cases, 91.34 lb", left_out: 1),
      stderr: "scan 1 not counted: shipping container\n",
    }
  })
}

test "a shipping container holds no serial number, and repeats no case" with scenarios {
  scans = [
    "0037610425002123456902906141410004113202009134372",
    "003761042500212345690190614141000411",
    "(01)90614141000411 (3202)004567 (21)1 (00)376104250021234569",
    "(01)90614141000411 (3202)004567 (21)1",
    "0037610425002123456901906141410004113202004567211",
  ]

  with_tool(() => {
    expect run_tally("lb", scans) == CommandResult {
      exit_code: 1,
      stdout: tally_of([4], "1 case, 45.67 lb", left_out: 4),
      stderr: """
        scan 1 not counted: no product
        scan 2 not counted: shipping container
        scan 3 not counted: shipping container
        scan 5 not counted: shipping container

        """,
    }
  })
}
