// These tests run the real main on a simulated machine, for its reports and its exit code. Its
// other subjects each have a file in tests/.
import tasks
import server/scenarios { CommandResult, run_command }
import ./tests/answers { lot_report }

pub fn with_tool(scene: fn()) { scenarios.run(main, autostart: false, scene) }

test "a case of beef, as in the README" with scenarios {
  with_tool(() => {
    scan = "019061414100041132020045671327010410L3102A\u{1d}21000127"
    expect run_command("", input: scan) == CommandResult {
      stdout: """
        scan 1
          (01)   product                90614141000411
          (3202) net weight             45.67 lb
          (13)   packing date           2027-01-04
          (10)   lot                    L3102A
          (21)   serial number          000127


        """,
    }
  })
}

test "a label may trace its meat, and a range of dates can't run backward" with scenarios {
  traced = "7007261230270102\u{1d}7006270103\u{1d}422036\u{1d}423036554\u{1d}7030276BY-123\u{1d}"
    + "7031840244\u{1d}251DE0912345678\u{1d}410629104150021311991231"
  with_tool(() => {
    expect run_command("", input: "{traced}\n7007270102270101\n") == CommandResult {
      exit_code: 1,
      stdout: """
        scan 1
          (7007) slaughter date         2026-12-30 to 2027-01-02
          (7006) first freeze date      2027-01-03
          (422)  country of origin      036
          (423)  first processed in     036, 554
          (7030) slaughterhouse         BY-123 (country 276)
          (7031) processor              244 (country 840)
          (251)  source animal          DE0912345678
          (410)  ship to                6291041500213
          (11)   production date        1999-12-31


        """,
      stderr: "scan 2 rejected at position 11: "
        + "(7007) slaughter date has a range that ends before it begins\n",
    }
  })
}

test "without a tally, a pallet's label is decoded like any other" with scenarios {
  pallet = "0037610425002123456901906141410004113202009134302"
  with_tool(() => {
    expect run_command(pallet, input: "10B\n") == CommandResult {
      stdout: """
        scan 1
          (00)   shipping container     376104250021234569
          (01)   product                90614141000411
          (3202) net weight             91.34 lb
          (30)   piece count            2


        """,
    }
  })
}

test "a scanner may send a GS1 prefix and single spare separators" with scenarios {
  input = "]d2\u{1d}3102001250\u{1d}10A\u{1d}\n]C03102001250\n10A\u{1d}\u{1d}217\n]e03205123456\n"
  with_tool(() => {
    expect run_command("", input: input) == CommandResult {
      exit_code: 1,
      stdout: """
        scan 1
          (3102) net weight             12.50 kg
          (10)   lot                    A

        scan 4
          (3205) net weight             1.23456 lb


        """,
      stderr: "scan 2 rejected at position 1: "
        + "the scanner's prefix isn't that of a barcode with GS1 element strings\n"
        + "scan 3 rejected at position 5: expected the digits of an identifier\n",
    }
  })
}

test "a repeated field is shown once, unless it differs" with scenarios {
  scans = "'3012\u{1d}3102001250300012\u{1d}3102001250' 31020012503103012500 '10A\u{1d}10B\u{1d}05'"
  with_tool(() => {
    expect run_command(scans) == CommandResult {
      exit_code: 1,
      stdout: """
        scan 1
          (30)   piece count            12
          (3102) net weight             12.50 kg


        """,
      stderr: "scan 2 rejected at position 11: "
        + "(3103) net weight differs from the one at position 1\n"
        + "scan 3 rejected at position 9: unknown identifier (05)\n",
    }
  })
}

test "a scanned lot that's too long may lack a separator" with scenarios {
  with_tool(() => {
    expect run_command("10ABCDEFGHIJKLMNOPQRST 10ABCDEFGHIJKLMNOPQRSTU") == CommandResult {
      exit_code: 1,
      stdout: lot_report(1, "ABCDEFGHIJKLMNOPQRST"),
      stderr: "scan 2 rejected at position 1: (10) lot is too long: it has 21 characters, "
        + "and holds at most 20 (is a group separator missing?)\n",
    }
  })
}

test "the clock decides the century" with scenarios {
  with_tool(() => {
    expect run_command("17780101").stdout.contains("1978-01-01")  // Tests begin in 2027.
    _ = tasks.sleep(24h * 366)
    expect run_command("17780101").stdout.contains("2078-01-01")
  })
}

test "a rejected scan shows none of its fields, and the next is still decoded" with scenarios {
  with_tool(() => {
    expect run_command("", input: "10A\n\n10B\u{1d}0512\n10C\n") == CommandResult {
      exit_code: 1,
      stdout: lot_report(1, "A") + lot_report(4, "C"),
      stderr: "scan 3 rejected at position 5: unknown identifier (05)\n",
    }
  })
}

test "a rejected argument exits with 1, wherever it comes" with scenarios {
  with_tool(() => {
    reason = "rejected at position 1: unknown identifier (14)\n"
    expect run_command("14270104 10A")
      == CommandResult { exit_code: 1, stdout: lot_report(2, "A"), stderr: "scan 1 {reason}" }
    expect run_command("10A 14270104")
      == CommandResult { exit_code: 1, stdout: lot_report(1, "A"), stderr: "scan 2 {reason}" }
  })
}
