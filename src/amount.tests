import ./weight { Digits }

fn kg(digits: Digits, places: Places) -> Weight { Weight { digits, places, unit: :kilogram } }

fn lb(digits: Digits, places: Places) -> Weight { Weight { digits, places, unit: :pound } }

fn amount_of(weights: [Weight]) -> Amount {
  var amount = Amount()
  for weight in weights { amount.add(weight) }
  amount
}

test "each unit has its own sum, which is shown only if some case is in it" {
  expect amount_of([]).text(:pound) == "0 cases"
  expect amount_of([kg(1250, 2)]).text(each(Unit.all)) == "1 case, 12.50 kg"

  mixed = amount_of([lb(4567, 2), kg(12_500, 3), lb(455, 1)])
  expect mixed.text(:pound) == "3 cases, 91.17 lb + 12.500 kg"
  expect mixed.text(:kilogram) == "3 cases, 12.500 kg + 91.17 lb"
}

test "a sum has the most decimal places that any of its weights has" {
  expect amount_of([kg(12, 0), kg(8, 0)]).text(:kilogram) == "2 cases, 20 kg"
  expect amount_of([kg(1500, 3), kg(5, 1)]).text(:kilogram) == "2 cases, 2.000 kg"
  expect amount_of([kg(999_999, 0), kg(1, 5)]).text(:kilogram) == "2 cases, 999999.00001 kg"
}

test "a sum may need more than 64 bits" {
  count = 100_000_000
  var amount = Amount { count, kilograms: Sum { digits: count * 999_999 }, pounds: none }
  amount.add(kg(1, 5))
  expect amount.text(:kilogram) == "100000001 cases, 99999900000000.00001 kg"
}
