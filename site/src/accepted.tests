const height = Accepted { unit: :meters, least: 0, most: 1000 }
const cost = Accepted { unit: :reais, least: 0, most: 100_000_000 }
const area = Accepted { unit: :square_meters, least: 0.01, most: 100 }

test "a figure is read only within its bounds, and meters only if they're whole" {
  expect height.read("30") == 30 and height.read("30,0") == 30 and height.read("30,5") is none
  expect height.read("1.000") == 1000 and height.read("1001") is none
  expect area.read("0,01") == 0.01 and area.read("0") is none
}

test "only a cost may have its currency" {
  expect cost.read("R$ 30") == 30 and height.read("R$ 30") is none and area.read("R$ 30") is none
}

test "an objection gives the rule, or how to write what may have been meant" {
  expect height.objection("It", "x") == "It has to be a whole number of meters from 0 to 1000."
  expect area.objection("It", "x") == "It has to be from 0,01 to 100 m², with at most two decimals."
  expect cost.objection("It", "x")
    == "It has to be an amount such as 48.000,50, up to R$\u{a0}100.000.000,00."
  expect cost.objection("It", "48,000")
    == "It has one comma before three digits, which can be read two ways. Write 48,00 or 48.000,00 instead."
}

expect [height, cost, area].map(it => it.widest()) == ["1.000", "100.000.000,00", "100,00"]
