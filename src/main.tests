// These tests run the real main on a simulated machine.
import tasks
import server/scenarios { CommandResult, becomes_true, run_command, start_command }
import ./tests/answers { all_rejected, lot_report }

pub fn with_tool(scene: fn()) { scenarios.run(main, autostart: false, scene) }

test "a rejected scan shows none of its fields, and the next is still decoded" with scenarios {
  with_tool(() => {
    expect run_command("", input: "10A\n\n10B\u{1d}0512\n10C\n") == CommandResult {
      exit_code: 1,
      stdout: lot_report(1, "A") + lot_report(4, "C"),
      stderr: "scan 3 rejected at position 5: unknown identifier (05)\n",
    }
  })
}

test "a rejected argument exits with 1, wherever it comes" with scenarios {
  with_tool(() => {
    reason = "rejected at position 1: unknown identifier (14)\n"
    expect run_command("14270104 10A")
      == CommandResult { exit_code: 1, stdout: lot_report(2, "A"), stderr: "scan 1 {reason}" }
    expect run_command("10A 14270104")
      == CommandResult { exit_code: 1, stdout: lot_report(1, "A"), stderr: "scan 2 {reason}" }
  })
}

test "the clock decides the century" with scenarios {
  with_tool(() => {
    expect run_command("17780101").stdout.contains("1978-01-01")  // Tests begin in 2027.
    _ = tasks.sleep(24h * 366)
    expect run_command("17780101").stdout.contains("2078-01-01")
  })
}

test "a case of beef, as in the README" with scenarios {
  with_tool(() => {
    scan = "019061414100041132020045671327010410L3102A\u{1d}21000127"
    expect run_command("", input: scan) == CommandResult {
      stdout: """
        scan 1
          (01)   product                90614141000411
          (3202) net weight             45.67 lb
          (13)   packing date           2027-01-04
          (10)   lot                    L3102A
          (21)   serial number          000127


        """,
    }
  })
}

test "a label may trace its meat, and a range of dates can't run backward" with scenarios {
  traced = "7007261230270102\u{1d}7006270103\u{1d}422036\u{1d}423036554\u{1d}7030276BY-123\u{1d}"
    + "7031840244\u{1d}251DE0912345678\u{1d}410629104150021311991231"
  with_tool(() => {
    expect run_command("", input: "{traced}\n7007270102270101\n") == CommandResult {
      exit_code: 1,
      stdout: """
        scan 1
          (7007) slaughter date         2026-12-30 to 2027-01-02
          (7006) first freeze date      2027-01-03
          (422)  country of origin      036
          (423)  first processed in     036, 554
          (7030) slaughterhouse         BY-123 (country 276)
          (7031) processor              244 (country 840)
          (251)  source animal          DE0912345678
          (410)  ship to                6291041500213
          (11)   production date        1999-12-31


        """,
      stderr: "scan 2 rejected at position 11: "
        + "(7007) slaughter date has a range that ends before it begins\n",
    }
  })
}

test "a scanner may send a GS1 prefix and single spare separators" with scenarios {
  input = "]d2\u{1d}3102001250\u{1d}10A\u{1d}\n]C03102001250\n10A\u{1d}\u{1d}217\n]e03205123456\n"
  with_tool(() => {
    expect run_command("", input: input) == CommandResult {
      exit_code: 1,
      stdout: """
        scan 1
          (3102) net weight             12.50 kg
          (10)   lot                    A

        scan 4
          (3205) net weight             1.23456 lb


        """,
      stderr: "scan 2 rejected at position 1: "
        + "the scanner's prefix isn't that of a barcode with GS1 element strings\n"
        + "scan 3 rejected at position 5: expected the digits of an identifier\n",
    }
  })
}

test "a repeated field is shown once, unless it differs" with scenarios {
  scans = "'3012\u{1d}3102001250300012\u{1d}3102001250' 31020012503103012500 '10A\u{1d}10B\u{1d}05'"
  with_tool(() => {
    expect run_command(scans) == CommandResult {
      exit_code: 1,
      stdout: """
        scan 1
          (30)   piece count            12
          (3102) net weight             12.50 kg


        """,
      stderr: "scan 2 rejected at position 11: "
        + "(3103) net weight differs from the one at position 1\n"
        + "scan 3 rejected at position 9: unknown identifier (05)\n",
    }
  })
}

test "a scanned lot that's too long may lack a separator" with scenarios {
  with_tool(() => {
    expect run_command("10ABCDEFGHIJKLMNOPQRST 10ABCDEFGHIJKLMNOPQRSTU") == CommandResult {
      exit_code: 1,
      stdout: lot_report(1, "ABCDEFGHIJKLMNOPQRST"),
      stderr: "scan 2 rejected at position 1: (10) lot is too long: it has 21 characters, "
        + "and holds at most 20 (is a group separator missing?)\n",
    }
  })
}

test "a case of beef is typed, as in the README" with scenarios {
  with_tool(() => {
    typed = run_command("'(01)90614141000411 (3202)004567 (13)270104 (10)L3102A (21)000127'")
    expect typed == CommandResult {
      stdout: """
        scan 1
          (01)   product                90614141000411
          (3202) net weight             45.67 lb
          (13)   packing date           2027-01-04
          (10)   lot                    L3102A
          (21)   serial number          000127


        """,
    }
  })
}

test "typed text may come among scans, with or without spaces" with scenarios {
  input = "(01)90614141000411(3103)012500(30)0012(17)270200(10)17270131\n3102001250\n\n"
    + "(10) A1  (01) 90614141000411 (10)A1 \r\n"
  with_tool(() => {
    expect run_command("", input: input) == CommandResult {
      stdout: """
        scan 1
          (01)   product                90614141000411
          (3103) net weight             12.500 kg
          (30)   piece count            12
          (17)   use by                 2027-02
          (10)   lot                    17270131

        scan 2
          (3102) net weight             12.50 kg

        scan 4
          (10)   lot                    A1
          (01)   product                90614141000411


        """,
    }
  })
}

test "a typed field of the wrong size is rejected at its opening bracket" with scenarios {
  with_tool(() => {
    expect run_command("'(01)90614141000411(3102)01250(10)001234' '(3102)00125010A' '(3102)'")
      == all_rejected([
        "19: (3102) net weight is too short: it has 5 characters, and needs 6",
        "1: (3102) net weight is too long: it has 9 characters, and holds at most 6",
        "1: (3102) net weight is too short: it has 0 characters, and needs 6",
      ])
  })
}

test "a position in typed text counts brackets and spaces" with scenarios {
  with_tool(() => {
    expect run_command("'(3102)001250 (01) 90614141000412' '(17)270230'") == all_rejected([
      "32: (01) product has check digit 2, but its other digits give 1",
      "5: (17) use by 270230 isn't a date (YYMMDD)",
    ])
  })
}

test "a typed identifier has to be known and closed" with scenarios {
  with_tool(() => {
    expect run_command("'(01)90614141000411 (310)2001250' '(05)1' '(10' '()' ' (10)A'")
      == all_rejected([
        "20: unknown identifier (310)",
        "1: unknown identifier (05)",
        "1: the identifier has no closing bracket",
        "1: expected the digits of an identifier",
        "1: expected the digits of an identifier",
      ])
  })
}

test "typed data can't hold a space or a group separator" with scenarios {
  input = "(01)90614141000411 (10)AB CD\n(3102)001 250\n(10)A\u{1d}217\n"
  with_tool(() => {
    expect run_command("", input: input) == all_rejected([
      "26: (10) lot can't contain a space",
      "10: (3102) net weight can't contain a space",
      "6: (10) lot can't contain byte 0x1d",
    ])
  })
}

test "a mistyped identifier doesn't become part of the text before it" with scenarios {
  texts = "'(10)A1(7)270205' '(10)A1(2l)1' '(10)A1(2' '(21)A(B)' '(7030)840X(Y' '(10)A1 (17)270205'"
  faults: List<Text> = [
    "7: unknown identifier (7)",
    "7: the identifier has no closing bracket",
    "7: the identifier has no closing bracket",
    "6: expected the digits of an identifier",
    "11: expected the digits of an identifier",
  ]

  with_tool(() => {
    expect run_command(texts) == CommandResult {
      ..all_rejected(faults),
      stdout: """
        scan 6
          (10)   lot                    A1
          (17)   use by                 2027-02-05


        """,
    }
  })
}

test "a barcode's lot may hold brackets, and a typed one may not" with scenarios {
  input = "(10)A117)270205\n10A(B)\n(10)A1(21)7\n10A1(21)7\n"
  with_tool(() => {
    expect run_command("", input: input) == CommandResult {
      exit_code: 1,
      stdout: lot_report(2, "A(B)") + lot_report(4, "A1(21)7"),
      stderr: "scan 1 rejected at position 9: (10) lot can't contain ')'\n"
        + "scan 3 rejected at position 7: (21) could be part of (10) lot: "
        + "if it's a new field, type a space before it\n",
    }
  })
}

test "a typed field is ambiguous just if it fits, and only a scan may hold a bracket"
    with scenarios {
  texts = "'(10)ABCDEFGHIJKLMNO(21)7' '(10)ABCDEFGHIJKLMNO(21)77' '(10)A(21) 7' '(7030)840A)'"
  with_tool(() => {
    expect run_command("{texts} '7030840A)'") == CommandResult {
      exit_code: 1,
      stdout: """
        scan 2
          (10)   lot                    ABCDEFGHIJKLMNO
          (21)   serial number          77

        scan 3
          (10)   lot                    A
          (21)   serial number          7

        scan 5
          (7030) slaughterhouse         A) (country 840)


        """,
      stderr: "scan 1 rejected at position 20: (21) could be part of (10) lot: "
        + "if it's a new field, type a space before it\n"
        + "scan 4 rejected at position 11: (7030) slaughterhouse can't contain ')'\n",
    }
  })
}

test "typed kilograms and pounds have to agree" with scenarios {
  with_tool(() => {
    expect run_command("'(3102)001000 (3202)001000' '(3102)001000(3202)002205'") == CommandResult {
      ..all_rejected(["14: (3202) net weight differs from the one at position 1"]),
      stdout: """
        scan 2
          (3102) net weight             10.00 kg
          (3202) net weight             22.05 lb


        """,
    }
  })
}

test "without a tally, a pallet's label is decoded like any other" with scenarios {
  pallet = "0037610425002123456901906141410004113202009134302"
  with_tool(() => {
    expect run_command(pallet, input: "10B\n") == CommandResult {
      stdout: """
        scan 1
          (00)   shipping container     376104250021234569
          (01)   product                90614141000411
          (3202) net weight             91.34 lb
          (30)   piece count            2


        """,
    }
  })
}
