import ./blend { Blend }
import ./helpers { antenna_at, bare_mast, rent }

test "a name can't shift the columns or run as a formula, and centavos are kept" {
  var mast = bare_mast([2000.07])
  rent(edit mast, "=1+1", [antenna_at(:left, 0)])
  rent(edit mast, `Rádio "A"; B`, [antenna_at(:right, 0)])
  expect of_bills(billing.bill(mast, Blend.only(:wind))).lines()[1..] == [
    `"'=1+1";"0,00";"1000,04";"0,00";"1000,04"` + `;"83,34"`.repeat(8) + `;"83,33"`.repeat(4),
    `"Rádio ""A""; B";"0,00";"1000,03";"0,00";"1000,03"`
      + `;"83,34"`.repeat(3)
      + `;"83,33"`.repeat(5)
      + `;"83,34"`.repeat(4),
    `"Owner";"0,00";"0,00";"0,00";"0,00"` + `;"0,00"`.repeat(12),
  ]
}
