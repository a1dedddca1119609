import ./label
import ./tests/answers { closing_lines }

const beef = "0190614141000411"
const pork = "0190614141000428"

fn Tally.scan(edit self, scan_number: Int, scan: Str) {
  _ = @add(scan_number, label.decode(scan, 2027))
}

test "only a counted case holds its serial number, and only for its product" {
  var tally = Tally(:kilogram)
  expect tally.scan(1, "{beef}3102000000217") fails :zero_weight
  tally.scan(2, "{beef}3102001250217")
  expect tally.scan(3, "{beef}3103012500217") fails :differs(2)
  expect tally.scan(4, "{beef}3103012500217") fails :differs(2)
  expect tally.scan(5, "217\u{1d}3102001250{beef}") fails :repeats(2)
  expect tally.scan(6, "{beef}3102000000217") fails :zero_weight
  tally.scan(7, "{pork}3102001250217")
  tally.scan(8, "{pork}3102001000")
  tally.scan(9, "{pork}3102001000")
  tally.add_rejected()
  expect tally.render()
    == """
      product 90614141000411: 1 case, 12.50 kg
        no lot: 1 case, 12.50 kg
      product 90614141000428: 3 cases, 32.50 kg
        no lot: 3 cases, 32.50 kg

      """
      + closing_lines("4 cases, 45.00 kg", without_serial: 2, repeats: 1, left_out: 5)
}

test "lots are in ASCII order, each with the earliest dates of its own counted cases" {
  var tally = Tally(:pound)
  tally.scan(1, "{pork}32000000011727010110B2")
  tally.scan(2, "{beef}320000000216270300")
  tally.scan(3, "{beef}320000000410a")
  tally.scan(4, "{beef}32000000081727020010B2\u{1d}211")
  tally.scan(5, "{beef}3100000016172702281527020010B2")
  tally.scan(6, "{beef}32000000321327010410B10")
  expect tally.scan(7, "{beef}32000000081726010110B2\u{1d}211") fails :differs(4)
  expect tally.render()
    == """
      product 90614141000411: 5 cases, 46 lb + 16 kg
        lot B10: 1 case, 32 lb
        lot B2: 2 cases, 8 lb + 16 kg, best before 2027-02, use by 2027-02-28
        lot a: 1 case, 4 lb
        no lot: 1 case, 2 lb, sell by 2027-03
      product 90614141000428: 1 case, 1 lb
        lot B2: 1 case, 1 lb, use by 2027-01-01

      """
      + closing_lines("6 cases, 47 lb + 16 kg", without_serial: 5, left_out: 1)
}
