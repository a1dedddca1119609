// These tests run the real main on a simulated machine.
import tasks
import server/scenarios { CommandResult, becomes_true, run_command, start_command }
import ./tests/answers { all_rejected, lot_report }

pub fn with_tool(scene: fn()) { scenarios.run(main, autostart: false, scene) }

test "a rejected scan shows none of its fields, and the next is still decoded" with scenarios {
  with_tool(() => {
    expect run_command("", input: "10A\n\n10B\u{1d}0512\n10C\n") == CommandResult {
      exit_code: 1,
      stdout: lot_report(1, "A") + lot_report(4, "C"),
      stderr: "scan 3 rejected at position 5: unknown identifier (05)\n",
    }
  })
}

test "a rejected argument exits with 1, wherever it comes" with scenarios {
  with_tool(() => {
    reason = "rejected at position 1: unknown identifier (14)\n"
    expect run_command("14270104 10A")
      == CommandResult { exit_code: 1, stdout: lot_report(2, "A"), stderr: "scan 1 {reason}" }
    expect run_command("10A 14270104")
      == CommandResult { exit_code: 1, stdout: lot_report(1, "A"), stderr: "scan 2 {reason}" }
  })
}

test "the clock decides the century" with scenarios {
  with_tool(() => {
    expect run_command("17780101").stdout.contains("1978-01-01")  // Tests begin in 2027.
    _ = tasks.sleep(24h * 366)
    expect run_command("17780101").stdout.contains("2078-01-01")
  })
}

test "a case of beef, as in the README" with scenarios {
  with_tool(() => {
    scan = "019061414100041132020045671327010410L3102A\u{1d}21000127"
    expect run_command("", input: scan) == CommandResult {
      stdout: """
        scan 1
          (01)   product                90614141000411
          (3202) net weight             45.67 lb
          (13)   packing date           2027-01-04
          (10)   lot                    L3102A
          (21)   serial number          000127


        """,
    }
  })
}

test "a label may trace its meat, and a range of dates can't run backward" with scenarios {
  traced = "7007261230270102\u{1d}7006270103\u{1d}422036\u{1d}423036554\u{1d}7030276BY-123\u{1d}"
    + "7031840244\u{1d}251DE0912345678\u{1d}410629104150021311991231"
  with_tool(() => {
    expect run_command("", input: "{traced}\n7007270102270101\n") == CommandResult {
      exit_code: 1,
      stdout: """
        scan 1
          (7007) slaughter date         2026-12-30 to 2027-01-02
          (7006) first freeze date      2027-01-03
          (422)  country of origin      036
          (423)  first processed in     036, 554
          (7030) slaughterhouse         BY-123 (country 276)
          (7031) processor              244 (country 840)
          (251)  source animal          DE0912345678
          (410)  ship to                6291041500213
          (11)   production date        1999-12-31


        """,
      stderr: "scan 2 rejected at position 11: "
        + "(7007) slaughter date has a range that ends before it begins\n",
    }
  })
}

test "a scanner may send a GS1 prefix and single spare separators" with scenarios {
  input = "]d2\u{1d}3102001250\u{1d}10A\u{1d}\n]C03102001250\n10A\u{1d}\u{1d}217\n]e03205123456\n"
  with_tool(() => {
    expect run_command("", input: input) == CommandResult {
      exit_code: 1,
      stdout: """
        scan 1
          (3102) net weight             12.50 kg
          (10)   lot                    A

        scan 4
          (3205) net weight             1.23456 lb


        """,
      stderr: "scan 2 rejected at position 1: "
        + "the scanner's prefix isn't that of a barcode with GS1 element strings\n"
        + "scan 3 rejected at position 5: expected the digits of an identifier\n",
    }
  })
}

test "a repeated field is shown once, unless it differs" with scenarios {
  scans = "'3012\u{1d}3102001250300012\u{1d}3102001250' 31020012503103012500 '10A\u{1d}10B\u{1d}05'"
  with_tool(() => {
    expect run_command(scans) == CommandResult {
      exit_code: 1,
      stdout: """
        scan 1
          (30)   piece count            12
          (3102) net weight             12.50 kg


        """,
      stderr: "scan 2 rejected at position 11: "
        + "(3103) net weight differs from the one at position 1\n"
        + "scan 3 rejected at position 9: unknown identifier (05)\n",
    }
  })
}

test "a scanned lot that's too long may lack a separator" with scenarios {
  with_tool(() => {
    expect run_command("10ABCDEFGHIJKLMNOPQRST 10ABCDEFGHIJKLMNOPQRSTU") == CommandResult {
      exit_code: 1,
      stdout: lot_report(1, "ABCDEFGHIJKLMNOPQRST"),
      stderr: "scan 2 rejected at position 1: (10) lot is too long: it has 21 characters, "
        + "and holds at most 20 (is a group separator missing?)\n",
    }
  })
}

test "a delivery is tallied, as in the README" with scenarios {
  scans = [
    "019061414100041132020045671727020510A1\u{1d}211",
    "01906141410004113202004600152701201727020110A1\u{1d}212",
    "0190614141000411320100045510A1\u{1d}213",
    "019061414100041132020045671727020510A1\u{1d}211",
    "01906141410004113103012500",
    "10614141000415",
    "01906141410004123102001250",
  ]

  with_tool(() => {
    expect run_command("--tally lb", input: scans.join("\n") + "\n") == CommandResult {
      exit_code: 1,
      stdout: """
        scan 1 counted: 90614141000411, 45.67 lb
        scan 2 counted: 90614141000411, 46.00 lb
        scan 3 counted: 90614141000411, 45.5 lb
        scan 5 counted: 90614141000411, 12.500 kg

        product 90614141000411: 4 cases, 137.17 lb + 12.500 kg
          lot A1: 3 cases, 137.17 lb, best before 2027-01-20, use by 2027-02-01
          no lot: 1 case, 12.500 kg
        total: 4 cases, 137.17 lb + 12.500 kg
        without serial number: 1
        repeats: 1
        left out: 2

        """,
      stderr: """
        scan 4 not counted: repeats scan 1
        scan 6 not counted: no product
        scan 7 rejected at position 16: (01) product has check digit 2, but its other digits give 1

        """,
    }
  })
}

test "a repeat may have its fields in any order, and doesn't change the exit code" with scenarios {
  scans = [
    "0190614141000411310200125010A\u{1d}217",
    "",
    "]C1217\u{1d}10A\u{1d}31020012500190614141000411",
    "0190614141000428310200125010A\u{1d}217",
    "0190614141000411310200125010A\u{1d}2107",
    "0190614141000411310200100010A",
    "0190614141000411310200100010A",
  ]

  with_tool(() => {
    expect run_command("--tally kg", input: scans.join("\r") + "\r") == CommandResult {
      stdout: """
        scan 1 counted: 90614141000411, 12.50 kg
        scan 4 counted: 90614141000428, 12.50 kg
        scan 5 counted: 90614141000411, 12.50 kg
        scan 6 counted: 90614141000411, 10.00 kg
        scan 7 counted: 90614141000411, 10.00 kg

        product 90614141000411: 4 cases, 45.00 kg
          lot A: 4 cases, 45.00 kg
        product 90614141000428: 1 case, 12.50 kg
          lot A: 1 case, 12.50 kg
        total: 5 cases, 57.50 kg
        without serial number: 2
        repeats: 1
        left out: 0

        """,
      stderr: "scan 3 not counted: repeats scan 1\n",
    }
  })
}

test "a case that differs from the one with its serial number is left out" with scenarios {
  scans = [
    "01906141410004113302001300211",
    "01906141410004113102000000211",
    "0190614141000411310200125017270210211",
    "0190614141000411310200125017270101211",
    "0190614141000411310301250017270210211",
    "029061414100041131020500003740",
    "0190614141000411310200125017270101211",
  ]

  with_tool(() => {
    expect run_command("--tally kg", input: scans.join("\n") + "\n") == CommandResult {
      exit_code: 1,
      stdout: """
        scan 3 counted: 90614141000411, 12.50 kg

        product 90614141000411: 1 case, 12.50 kg
          no lot: 1 case, 12.50 kg, use by 2027-02-10
        total: 1 case, 12.50 kg
        without serial number: 0
        repeats: 0
        left out: 6

        """,
      stderr: """
        scan 1 not counted: no net weight
        scan 2 not counted: zero weight
        scan 4 not counted: has the serial number of scan 3, but differs
        scan 5 not counted: has the serial number of scan 3, but differs
        scan 6 not counted: no product
        scan 7 not counted: has the serial number of scan 3, but differs

        """,
    }
  })
}

test "a repeat has to match even in a field that the tally doesn't use" with scenarios {
  scans = [
    "01906141410004113202004567251A\u{1d}211",
    "(21)1 (251)A (3202)004567 (01)90614141000411",
    "01906141410004113202004567251B\u{1d}211",
  ]

  with_tool(() => {
    expect run_command("--tally lb", input: scans.join("\n") + "\n") == CommandResult {
      exit_code: 1,
      stdout: """
        scan 1 counted: 90614141000411, 45.67 lb

        product 90614141000411: 1 case, 45.67 lb
          no lot: 1 case, 45.67 lb
        total: 1 case, 45.67 lb
        without serial number: 0
        repeats: 1
        left out: 1

        """,
      stderr: """
        scan 2 not counted: repeats scan 1
        scan 3 not counted: has the serial number of scan 1, but differs

        """,
    }
  })
}

test "arguments are tallied too, with products and lots in order" with scenarios {
  scans = [
    "01906141410004283202002205310200100010a",
    "0190614141000428320100022010B2",
    "01906141410004283100999999",
    "0190614141000428310500000110B10",
    "0190614141000411310000001210B2",
  ]

  with_tool(() => {
    expect run_command("--tally kg " + scans.join(" ")) == CommandResult {
      stdout: """
        scan 1 counted: 90614141000428, 10.00 kg
        scan 2 counted: 90614141000428, 22.0 lb
        scan 3 counted: 90614141000428, 999999 kg
        scan 4 counted: 90614141000428, 0.00001 kg
        scan 5 counted: 90614141000411, 12 kg

        product 90614141000411: 1 case, 12 kg
          lot B2: 1 case, 12 kg
        product 90614141000428: 4 cases, 1000009.00001 kg + 22.0 lb
          lot B10: 1 case, 0.00001 kg
          lot B2: 1 case, 22.0 lb
          lot a: 1 case, 10.00 kg
          no lot: 1 case, 999999 kg
        total: 5 cases, 1000021.00001 kg + 22.0 lb
        without serial number: 5
        repeats: 0
        left out: 0

        """,
    }
  })
}

test "a lot shows its earliest dates, and in a tie the full one" with scenarios {
  scans = [
    "01906141410004113102001000320200220517270200162702001527020010A",
    "0190614141000411320000002015270227162702281727030110A",
  ]

  with_tool(() => {
    expect run_command("--tally lb", input: scans.join("\n") + "\n") == CommandResult {
      stdout: """
        scan 1 counted: 90614141000411, 22.05 lb
        scan 2 counted: 90614141000411, 20 lb

        product 90614141000411: 2 cases, 42.05 lb
          lot A: 2 cases, 42.05 lb, best before 2027-02-27, sell by 2027-02-28, use by 2027-02
        total: 2 cases, 42.05 lb
        without serial number: 2
        repeats: 0
        left out: 0

        """,
    }
  })
}

test "a rejected scan is left out of the tally" with scenarios {
  scans = [
    "019061414100041131020010003202001000",
    "01906141410004113402001000",
  ]

  with_tool(() => {
    expect run_command("--tally lb " + scans.join(" ")) == CommandResult {
      exit_code: 1,
      stdout: """

        total: 0 cases
        without serial number: 0
        repeats: 0
        left out: 2

        """,
      stderr: """
        scan 1 rejected at position 27: (3202) net weight differs from the one at position 17
        scan 2 not counted: no net weight

        """,
    }
  })
}

test "an empty delivery has a tally" with scenarios {
  with_tool(() => {
    expect run_command("--tally kg") == CommandResult {
      stdout: """

        total: 0 cases
        without serial number: 0
        repeats: 0
        left out: 0

        """,
    }
  })
}

test "each scan is counted or refused at once, and the tally waits for the last" with scenarios {
  with_tool(() => {
    process = start_command("--tally lb")
    counted = "scan 1 counted: 90614141000411, 45.67 lb\n"
    process.type_text("01906141410004113202004567211\r")
    expect becomes_true(1s, () => process.stdout() == counted)
    process.type_text("01906141410004113202004567211\r")
    expect becomes_true(1s, () => process.stderr() == "scan 2 not counted: repeats scan 1\n")
    expect process.stdout() == counted
    process.close_input()
    expect process.wait_for_exit(1s) == 0
    expect process.stdout().contains("\ntotal: 1 case, 45.67 lb\n")
  })
}

test "a case of beef is typed, as in the README" with scenarios {
  with_tool(() => {
    typed = run_command("'(01)90614141000411 (3202)004567 (13)270104 (10)L3102A (21)000127'")
    expect typed == CommandResult {
      stdout: """
        scan 1
          (01)   product                90614141000411
          (3202) net weight             45.67 lb
          (13)   packing date           2027-01-04
          (10)   lot                    L3102A
          (21)   serial number          000127


        """,
    }
  })
}

test "typed text may come among scans, with or without spaces" with scenarios {
  input = "(01)90614141000411(3103)012500(30)0012(17)270200(10)17270131\n3102001250\n\n"
    + "(10) A1  (01) 90614141000411 (10)A1 \r\n"
  with_tool(() => {
    expect run_command("", input: input) == CommandResult {
      stdout: """
        scan 1
          (01)   product                90614141000411
          (3103) net weight             12.500 kg
          (30)   piece count            12
          (17)   use by                 2027-02
          (10)   lot                    17270131

        scan 2
          (3102) net weight             12.50 kg

        scan 4
          (10)   lot                    A1
          (01)   product                90614141000411


        """,
    }
  })
}

test "a typed field of the wrong size is rejected at its opening bracket" with scenarios {
  with_tool(() => {
    expect run_command("'(01)90614141000411(3102)01250(10)001234' '(3102)00125010A' '(3102)'")
      == all_rejected([
        "19: (3102) net weight is too short: it has 5 characters, and needs 6",
        "1: (3102) net weight is too long: it has 9 characters, and holds at most 6",
        "1: (3102) net weight is too short: it has 0 characters, and needs 6",
      ])
  })
}

test "a position in typed text counts brackets and spaces" with scenarios {
  with_tool(() => {
    expect run_command("'(3102)001250 (01) 90614141000412' '(17)270230'") == all_rejected([
      "32: (01) product has check digit 2, but its other digits give 1",
      "5: (17) use by 270230 isn't a date (YYMMDD)",
    ])
  })
}

test "a typed identifier has to be known and closed" with scenarios {
  with_tool(() => {
    expect run_command("'(01)90614141000411 (310)2001250' '(05)1' '(10' '()' ' (10)A'")
      == all_rejected([
        "20: unknown identifier (310)",
        "1: unknown identifier (05)",
        "1: the identifier has no closing bracket",
        "1: expected the digits of an identifier",
        "1: expected the digits of an identifier",
      ])
  })
}

test "typed data can't hold a space or a group separator" with scenarios {
  input = "(01)90614141000411 (10)AB CD\n(3102)001 250\n(10)A\u{1d}217\n"
  with_tool(() => {
    expect run_command("", input: input) == all_rejected([
      "26: (10) lot can't contain a space",
      "10: (3102) net weight can't contain a space",
      "6: (10) lot can't contain byte 0x1d",
    ])
  })
}

test "a mistyped identifier doesn't become part of the text before it" with scenarios {
  texts = "'(10)A1(7)270205' '(10)A1(2l)1' '(10)A1(2' '(21)A(B)' '(7030)840X(Y' '(10)A1 (17)270205'"
  faults: List<Text> = [
    "7: unknown identifier (7)",
    "7: the identifier has no closing bracket",
    "7: the identifier has no closing bracket",
    "6: expected the digits of an identifier",
    "11: expected the digits of an identifier",
  ]

  with_tool(() => {
    expect run_command(texts) == CommandResult {
      ..all_rejected(faults),
      stdout: """
        scan 6
          (10)   lot                    A1
          (17)   use by                 2027-02-05


        """,
    }
  })
}

test "a barcode's lot may hold brackets, and a typed one may not" with scenarios {
  input = "(10)A117)270205\n10A(B)\n(10)A1(21)7\n10A1(21)7\n"
  with_tool(() => {
    expect run_command("", input: input) == CommandResult {
      exit_code: 1,
      stdout: lot_report(2, "A(B)") + lot_report(4, "A1(21)7"),
      stderr: "scan 1 rejected at position 9: (10) lot can't contain ')'\n"
        + "scan 3 rejected at position 7: (21) could be part of (10) lot: "
        + "if it's a new field, type a space before it\n",
    }
  })
}

test "a typed field is ambiguous just if it fits, and only a scan may hold a bracket"
    with scenarios {
  texts = "'(10)ABCDEFGHIJKLMNO(21)7' '(10)ABCDEFGHIJKLMNO(21)77' '(10)A(21) 7' '(7030)840A)'"
  with_tool(() => {
    expect run_command("{texts} '7030840A)'") == CommandResult {
      exit_code: 1,
      stdout: """
        scan 2
          (10)   lot                    ABCDEFGHIJKLMNO
          (21)   serial number          77

        scan 3
          (10)   lot                    A
          (21)   serial number          7

        scan 5
          (7030) slaughterhouse         A) (country 840)


        """,
      stderr: "scan 1 rejected at position 20: (21) could be part of (10) lot: "
        + "if it's a new field, type a space before it\n"
        + "scan 4 rejected at position 11: (7030) slaughterhouse can't contain ')'\n",
    }
  })
}

test "typed kilograms and pounds have to agree" with scenarios {
  with_tool(() => {
    expect run_command("'(3102)001000 (3202)001000' '(3102)001000(3202)002205'") == CommandResult {
      ..all_rejected(["14: (3202) net weight differs from the one at position 1"]),
      stdout: """
        scan 2
          (3102) net weight             10.00 kg
          (3202) net weight             22.05 lb


        """,
    }
  })
}

test "a case that's both scanned and typed is counted once" with scenarios {
  scans = [
    "019061414100041132020045671727020510A1\u{1d}211",
    "(01)90614141000411 (3202)004567 (17)270205 (10)A1 (21)1",
    "(01)90614141000411 (3202)004600 (17)270201 (10)A1 (21)2",
    "019061414100041132020046001727020110A1\u{1d}212",
  ]

  with_tool(() => {
    expect run_command("--tally lb", input: scans.join("\n") + "\n") == CommandResult {
      stdout: """
        scan 1 counted: 90614141000411, 45.67 lb
        scan 3 counted: 90614141000411, 46.00 lb

        product 90614141000411: 2 cases, 91.67 lb
          lot A1: 2 cases, 91.67 lb, use by 2027-02-01
        total: 2 cases, 91.67 lb
        without serial number: 0
        repeats: 2
        left out: 0

        """,
      stderr: """
        scan 2 not counted: repeats scan 1
        scan 4 not counted: repeats scan 3

        """,
    }
  })
}

test "a pallet isn't counted along with its cases" with scenarios {
  scans = [
    "0037610425002123456901906141410004113202009134302",
    "01906141410004113202004567211",
    "01906141410004113202004567212",
  ]

  with_tool(() => {
    expect run_command("--tally lb", input: scans.join("\n") + "\n") == CommandResult {
      exit_code: 1,
      stdout: """
        scan 2 counted: 90614141000411, 45.67 lb
        scan 3 counted: 90614141000411, 45.67 lb

        product 90614141000411: 2 cases, 91.34 lb
          no lot: 2 cases, 91.34 lb
        total: 2 cases, 91.34 lb
        without serial number: 0
        repeats: 0
        left out: 1

        """,
      stderr: "scan 1 not counted: shipping container\n",
    }
  })
}

test "a shipping container holds no serial number, and repeats no case" with scenarios {
  scans = [
    "0037610425002123456902906141410004113202009134372",
    "003761042500212345690190614141000411",
    "(01)90614141000411 (3202)004567 (21)1 (00)376104250021234569",
    "(01)90614141000411 (3202)004567 (21)1",
    "0037610425002123456901906141410004113202004567211",
  ]

  with_tool(() => {
    expect run_command("--tally lb", input: scans.join("\n") + "\n") == CommandResult {
      exit_code: 1,
      stdout: """
        scan 4 counted: 90614141000411, 45.67 lb

        product 90614141000411: 1 case, 45.67 lb
          no lot: 1 case, 45.67 lb
        total: 1 case, 45.67 lb
        without serial number: 0
        repeats: 0
        left out: 4

        """,
      stderr: """
        scan 1 not counted: no product
        scan 2 not counted: shipping container
        scan 3 not counted: shipping container
        scan 5 not counted: shipping container

        """,
    }
  })
}

test "without a tally, a pallet's label is decoded like any other" with scenarios {
  pallet = "0037610425002123456901906141410004113202009134302"
  with_tool(() => {
    expect run_command(pallet, input: "10B\n") == CommandResult {
      stdout: """
        scan 1
          (00)   shipping container     376104250021234569
          (01)   product                90614141000411
          (3202) net weight             91.34 lb
          (30)   piece count            2


        """,
    }
  })
}

test "each counted scan is one case, and scans are never joined or split" with scenarios {
  (pounds, kilograms) = ("01906141410004113202004567", "01906141410004113102002072")
  input = "{pounds}\n{kilograms}\n{pounds}{pounds}\n"
  with_tool(() => {
    expect run_command("--tally lb", input: input) == CommandResult {
      stdout: """
        scan 1 counted: 90614141000411, 45.67 lb
        scan 2 counted: 90614141000411, 20.72 kg
        scan 3 counted: 90614141000411, 45.67 lb

        product 90614141000411: 3 cases, 91.34 lb + 20.72 kg
          no lot: 3 cases, 91.34 lb + 20.72 kg
        total: 3 cases, 91.34 lb + 20.72 kg
        without serial number: 3
        repeats: 0
        left out: 0

        """,
    }
  })
}

// Generated deliveries have few choices for each field, so that their cases often overlap.
table Meat | number: Str {
  beef     | "09506000134352"
  pork     | "90614141000411"
}

// These are lots and serial numbers, in ASCII order.
table Name | text: Str {
  padded   | "07"
  ten      | "10"
  seven    | "7"
  upper    | "A"
  lower    | "a"
}

// `kg` and `lb` are the net weights as they're shown.
table Weights | fields: Str            | kg: Str   | lb: Str {
  kilograms   | "3102001250"           | "12.50"   | ""
  finer       | "3103012500"           | "12.500"  | ""
  least       | "3105000001"           | "0.00001" | ""
  pounds      | "3201000455"           | ""        | "45.5"
  most        | "3200999999"           | ""        | "999999"
  both        | "32020022053102001000" | "10.00"   | "22.05"
  half_zero   | "31000000013200000000" | "1"       | "0"
  gross       | "3302001300"           | ""        | ""
}

// These are in the order that a lot prefers them.
table Dated | digits: Str | shown: Str {
  long_ago  | "991231"    | "1999-12-31"
  late      | "280228"    | "2028-02-28"
  leap_day  | "280229"    | "2028-02-29"
  month     | "280200"    | "2028-02"
  next_day  | "280301"    | "2028-03-01"
}

data Label { meat: Meat?, weights: Weights, lot: Name?, serial: Name?, dates: [Dated?; 3] }

fn Label.scan(self, is_pallet: Bool, is_reversed: Bool) -> Text {
  var fields: List<Text> = [@weights.fields]
  if @meat is some(meat) { fields.push("01{meat.number}") }
  if is_pallet { fields.push("00376104250021234569") }
  if @lot is some(lot) { fields.push("10{lot.text}") }
  if @serial is some(serial) { fields.push("21{serial.text}") }
  for index in 0..3 {
    if @dates[index] is some(date) { fields.push("{15 + index}{date.digits}") }
  }

  if is_reversed { fields.reverse() }
  fields.join("\u{1d}")
}

fn Label.weight(self, unit: Str) -> Text {
  is_pounds = @weights.kg == "" or (unit == "lb" and @weights.lb != "")
  if is_pounds { "{@weights.lb} lb" } else { "{@weights.kg} kg" }
}

fn model_refusal(case: Label, is_pallet: Bool, unit: Str, counted: Map<Int, Label>) -> Text? {
  if case.meat is none { return "no product" }
  if is_pallet { return "shipping container" }
  if case.weights is :gross { return "no net weight" }
  if case.weight(unit) == "0 lb" { return "zero weight" }
  for number, other in counted {
    if case.serial is none or case.serial != other.serial or case.meat != other.meat { continue }
    if case == other { return "repeats scan {number}" }
    return "has the serial number of scan {number}, but differs"
  }

  none
}

fn model_sum(numbers: [Str]) -> Text {
  var total = 0, places = 0
  for number in numbers {
    (whole, after_point) = number.cut('.')
    fraction = after_point else ""
    total += "{whole}{fraction.pad_end(5, '0')}".to_int() else panic("it's a number")
    places = max(places, fraction.size)
  }

  "{total / 100_000}.{(total % 100_000).zero_pad(5)[..places]}".trim_suffix(".")
}

fn model_amount(labels: [Label], unit: Str) -> Text {
  if labels.is_empty() { return "0 cases" }

  weights = labels.map(case => case.weight(unit))
  var sums = List<Text>()
  for suffix in [" kg", " lb"] {
    numbers = weights.filter_map(weight => weight.strip_suffix(suffix))
    if not numbers.is_empty() { sums.push(model_sum(numbers) + suffix) }
  }

  if unit == "lb" { sums.reverse() }
  labels.size.with_noun("case") + ", " + sums.join(" + ")
}

fn model_lot(title: Str, labels: [Label], unit: Str) -> Text {
  if labels.is_empty() { return "" }

  var line = "  {title}: {model_amount(labels, unit)}"
  for index, kind in ["best before", "sell by", "use by"] {
    earliest =
      Dated.all.first_where(date => labels.any(case => case.dates[index] == date)) else continue
    line.add(", {kind} {earliest.shown}")
  }

  line + "\n"
}

fn model_product(meat: Meat, labels: [Label], unit: Str) -> Text {
  if labels.is_empty() { return "" }

  var lines = "product {meat.number}: {model_amount(labels, unit)}\n"
  for lot in Name.all {
    lines.add(model_lot("lot {lot.text}", labels.filter(case => case.lot == lot), unit))
  }

  lines + model_lot("no lot", labels.filter(case => case.lot is none), unit)
}

// `pallet` adds a shipping container number to the label. `again` scans an earlier label without
// one, and with its fields in the opposite order.
type Arrival = new(Label) | pallet(Label) | again(u8) | blank | unreadable

test "a tally agrees with a plain model" (arrivals: List<Arrival>, is_pounds: Bool, cut: u8)
    with scenarios {
  unit = if is_pounds { "lb" } else { "kg" }
  var input = "", expected = CommandResult {}, repeats = 0, left_out = 0
  var seen = List<Label>(), counted = Map<Int, Label>()
  for index, arrival in arrivals {
    number = index + 1
    case = match arrival {
      :new(label) | :pallet(label) => label
      :again(pick) if seen.size > 0 => seen[Int(pick) % seen.size]
      :again(_) | :blank => {
        input.add("\n")
        continue
      }
      :unreadable => {
        input.add("05\n")
        expected.stderr.add("scan {number} rejected at position 1: unknown identifier (05)\n")
        left_out += 1
        continue
      }
    }

    seen.push(case)
    is_pallet = arrival is :pallet(_)
    input.add(case.scan(is_pallet, arrival is :again(_)) + "\n")
    if model_refusal(case, is_pallet, unit, counted) is some(reason) {
      expected.stderr.add("scan {number} not counted: {reason}\n")
      if reason.starts_with("repeats") { repeats += 1 } else { left_out += 1 }
    } else if case.meat is some(meat) {
      expected.stdout.add("scan {number} counted: {meat.number}, {case.weight(unit)}\n")
      counted[number] = case
    }
  }

  labels = counted.values()
  expected.stdout.add("\n")
  for meat in Meat.all {
    expected.stdout.add(model_product(meat, labels.filter(case => case.meat == meat), unit))
  }

  expected.stdout.add("total: {model_amount(labels, unit)}\n")
  expected.stdout.add("without serial number: {labels.count(case => case.serial is none)}\n")
  expected.stdout.add("repeats: {repeats}\nleft out: {left_out}\n")
  if left_out > 0 { expected.exit_code = 1 }
  with_tool(() => {
    expect run_command("--tally {unit}", input: input) == expected

    // It's the same if any number of the first scans are given as arguments.
    scans = input.lines()
    given = Int(cut) % (scans.size + 1)
    arguments = scans[..given].map(scan => "'{scan}'").join(" ")
    expect run_command("--tally {unit} {arguments}", input: scans[given..].join("\n")) == expected
  })
}
