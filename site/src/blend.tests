const usual = Blend { height: 50, wind: 30, power: 20 }

expect usual.adjusted(:height, 75) == Blend { height: 75, wind: 15, power: 10 }
expect usual.adjusted(:wind, 65) == Blend { height: 25, wind: 65, power: 10 }
expect usual.adjusted(:power, 60) == Blend { height: 25, wind: 15, power: 60 }
expect Blend.only(:height).adjusted(:height, 49) == Blend { height: 49, wind: 25, power: 26 }

test "a slider that's left where it is moves no other" (blend: Blend, method: Method) {
  expect blend.adjusted(method, blend.of_method(method)) == blend
}

expect usual.divide(1000) == ByMethod { height: 500, wind: 300, power: 200 }
expect usual.divide(0.03) == ByMethod { height: 0.01, wind: 0.01, power: 0.01 }
