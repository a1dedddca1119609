// What the clerk is told about typed text. typed.tests has the finer points of its rules.
import server/scenarios { CommandResult, run_command }
import /src/main { with_tool }
import ./answers { all_rejected, lot_report }

test "a case of beef is typed, as in the README" with scenarios {
  with_tool(() => {
    typed = run_command("'(01)90614141000411 (3202)004567 (13)270104 (10)L3102A (21)000127'")
    expect typed == CommandResult {
      stdout: """
        scan 1
          (01)   product                90614141000411
          (3202) net weight             45.67 lb
          (13)   packing date           2027-01-04
          (10)   lot                    L3102A
          (21)   serial number          000127


        """,
    }
  })
}

test "typed text may come among scans, with or without spaces" with scenarios {
  input = "(01)90614141000411(3103)012500(30)0012(17)270200(10)17270131\n3102001250\n\n"
    + "(10) A1  (01) 90614141000411 (10)A1 \r\n"
  with_tool(() => {
    expect run_command("", input: input) == CommandResult {
      stdout: """
        scan 1
          (01)   product                90614141000411
          (3103) net weight             12.500 kg
          (30)   piece count            12
          (17)   use by                 2027-02
          (10)   lot                    17270131

        scan 2
          (3102) net weight             12.50 kg

        scan 4
          (10)   lot                    A1
          (01)   product                90614141000411


        """,
    }
  })
}

test "a position in typed text counts brackets and spaces" with scenarios {
  with_tool(() => {
    expect run_command("'(3102)001250 (01) 90614141000412' '(17)270230'") == all_rejected([
      "32: (01) product has check digit 2, but its other digits give 1",
      "5: (17) use by 270230 isn't a date (YYMMDD)",
    ])
  })
}

test "a typed field of the wrong size is rejected at its opening bracket" with scenarios {
  with_tool(() => {
    expect run_command("'(01)90614141000411(3102)01250(10)001234' '(3102)00125010A' '(3102)'")
      == all_rejected([
        "19: (3102) net weight is too short: it has 5 characters, and needs 6",
        "1: (3102) net weight is too long: it has 9 characters, and holds at most 6",
        "1: (3102) net weight is too short: it has 0 characters, and needs 6",
      ])
  })
}

test "typed data can't hold a space or a group separator" with scenarios {
  input = "(01)90614141000411 (10)AB CD\n(3102)001 250\n(10)A\u{1d}217\n"
  with_tool(() => {
    expect run_command("", input: input) == all_rejected([
      "26: (10) lot can't contain a space",
      "10: (3102) net weight can't contain a space",
      "6: (10) lot can't contain byte 0x1d",
    ])
  })
}

test "typed kilograms and pounds have to agree" with scenarios {
  with_tool(() => {
    expect run_command("'(3102)001000 (3202)001000' '(3102)001000(3202)002205'") == CommandResult {
      ..all_rejected(["14: (3202) net weight differs from the one at position 1"]),
      stdout: """
        scan 2
          (3102) net weight             10.00 kg
          (3202) net weight             22.05 lb


        """,
    }
  })
}

test "a typed identifier has to be known and closed" with scenarios {
  with_tool(() => {
    expect run_command("'(01)90614141000411 (310)2001250' '(05)1' '(10' '()' ' (10)A'")
      == all_rejected([
        "20: unknown identifier (310)",
        "1: unknown identifier (05)",
        "1: the identifier has no closing bracket",
        "1: expected the digits of an identifier",
        "1: expected the digits of an identifier",
      ])
  })
}

test "a mistyped identifier doesn't become part of the text before it" with scenarios {
  texts = "'(10)A1(7)270205' '(10)A1(2l)1' '(10)A1(2' '(21)A(B)' '(7030)840X(Y' '(10)A1 (17)270205'"
  faults: List<Text> = [
    "7: unknown identifier (7)",
    "7: the identifier has no closing bracket",
    "7: the identifier has no closing bracket",
    "6: expected the digits of an identifier",
    "11: expected the digits of an identifier",
  ]

  with_tool(() => {
    expect run_command(texts) == CommandResult {
      ..all_rejected(faults),
      stdout: """
        scan 6
          (10)   lot                    A1
          (17)   use by                 2027-02-05


        """,
    }
  })
}

test "a barcode's lot may hold brackets, and a typed one may not" with scenarios {
  input = "(10)A117)270205\n10A(B)\n(10)A1(21)7\n10A1(21)7\n"
  with_tool(() => {
    expect run_command("", input: input) == CommandResult {
      exit_code: 1,
      stdout: lot_report(2, "A(B)") + lot_report(4, "A1(21)7"),
      stderr: "scan 1 rejected at position 9: (10) lot can't contain ')'\n"
        + "scan 3 rejected at position 7: (21) could be part of (10) lot: "
        + "if it's a new field, type a space before it\n",
    }
  })
}

test "a typed field is ambiguous just if it fits, and only a scan may hold a bracket"
    with scenarios {
  texts = "'(10)ABCDEFGHIJKLMNO(21)7' '(10)ABCDEFGHIJKLMNO(21)77' '(10)A(21) 7' '(7030)840A)'"
  with_tool(() => {
    expect run_command("{texts} '7030840A)'") == CommandResult {
      exit_code: 1,
      stdout: """
        scan 2
          (10)   lot                    ABCDEFGHIJKLMNO
          (21)   serial number          77

        scan 3
          (10)   lot                    A
          (21)   serial number          7

        scan 5
          (7030) slaughterhouse         A) (country 840)


        """,
      stderr: "scan 1 rejected at position 20: (21) could be part of (10) lot: "
        + "if it's a new field, type a space before it\n"
        + "scan 4 rejected at position 11: (7030) slaughterhouse can't contain ')'\n",
    }
  })
}
