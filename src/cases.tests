import ./label

const beef = "0190614141000411"
const pallet = "00376104250021234569"

fn case_in(scan: Str, unit: Unit = :kilogram) -> Case { Case.of(label.decode(scan, 2027), unit) }

test "a scan is refused for the first reason that applies" {
  expect case_in("10A") fails :no_product
  expect case_in("3102000000") fails :no_product
  expect case_in("029061414100041131020500003740") fails :no_product
  expect case_in(pallet) fails :no_product
  expect case_in(beef + each("", "3102000000", "3102001250") + pallet) fails :shipping_container
  expect case_in(beef) fails :no_net_weight
  expect case_in(beef + each("3302001300", "3402000000"), each(Unit.all)) fails :no_net_weight
  expect case_in("{beef}3102000000", each(Unit.all)) fails :zero_weight
}

test "the weight is in the invoice's unit if the label gives that" {
  expect case_in("{beef}31020010003202002205", :kilogram).weight.text() == "10.00 kg"
  expect case_in("{beef}31020010003202002205", :pound).weight.text() == "22.05 lb"
  expect case_in("{beef}34020023003102001000", :pound).weight.text() == "10.00 kg"
  expect case_in("{beef}33020011003202002205", :kilogram).weight.text() == "22.05 lb"
}

test "a zero in the invoice's unit isn't passed over for the other unit" {
  expect case_in("{beef}31000000013200000000", :pound) fails :zero_weight
  expect case_in("{beef}31000000013200000000", :kilogram).weight.text() == "1 kg"
}

fn use_by(yymmdd: Str) -> Deadline {
  case_in("{beef}310200125017{yymmdd}").deadlines[2] else panic("it has a use by date")
}

test "a month alone comes between its last day and the next month's first" {
  expect use_by("280229") < use_by("280200") < use_by("280301")
  expect use_by("271231") < use_by("271200") < use_by("280101")
  expect use_by("280229").text() == "2028-02-29"
  expect use_by("280200").text() == "2028-02"
}

fn fingerprint(more: Str) -> Text { case_in("{beef}3102001250{more}").fingerprint }

test "fingerprints match just if the reports have the same fields and values" {
  expect fingerprint("10A\u{1d}217") == fingerprint("217\u{1d}10A\u{1d}")
  expect fingerprint("10A") == fingerprint("10A\u{1d}10A")
  expect fingerprint("3012") == fingerprint("300012")
  expect fingerprint("10A") != fingerprint(each("", "10a", "10A\u{1d}91X"))
  expect fingerprint("91X") != fingerprint("92X")
  expect fingerprint("17270200") != fingerprint("17270228")
  expect fingerprint("91X\u{1d}92Y") != fingerprint(each("91X92Y", "91X(92)Y"))
}
