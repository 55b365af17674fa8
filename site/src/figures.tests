expect money(1_234_567.05) == "R$\u{a0}1.234.567,05"
expect money(0) == "R$\u{a0}0,00"
expect signed(0.07) == "+0,07" and signed(-1000) == "−1.000,00" and signed(0) == "0,00"
expect signed(-0.07) == "−0,07"
expect measure(2.5) == "2,5" and measure(20) == "20" and measure(0.25) == "0,25"
expect percent(1, 3) == "33,3%" and percent(2, 3) == "66,7%" and percent(5, 5) == "100%"
expect percent(0, 0) == "0%"

test "an amount can be typed in the Brazilian way or the English one" {
  for typed in [
    "48.000,50",
    "48,000.50",
    "48000,5",
    "48000.5",
    " R$ 48.000,50 ",
    "R$\u{a0}48000,50",
  ] {
    expect read_money(typed) == some(48_000.50)
  }
}

test "a mark before three digits sets off thousands, unless it's a lone comma" {
  expect read_money("48.000") == some(48_000) and read_money("48,000") is none
  expect read_money("1,234,567") == some(1_234_567) and read_money("48,000.0") == some(48_000)
}

test possible_meanings {
  "R$ 333,333" => [333.33, 333_333]
  "999,995"    => [1000, 999_995]
  "0,125"      => [0.13]
  "1234,564"   => [1234.56]
  "1,234,567"  => []
  "1.234,567"  => []
  "12,12"      => []
}

test "what isn't clearly an amount is refused" {
  unclear = ["", "R$", "-5", "1e3", "12.34.56", "1.2345", "0.125", "1,000,00", "5,", "1 000", "abc"]
  for typed in unclear { expect read_money(typed) is none }
  expect read_money("9".repeat(18)) is none
}

expect read_whole("30") == 30 and read_whole("30,0") == 30 and read_whole("30,5") is none

test "what's shown reads back as the same number" (hundredths: u32) {
  expect read_money(money(Reais.units(hundredths))) == Reais.units(hundredths)
  expect read_measure(measure(Measure.units(hundredths))) == Measure.units(hundredths)
}

type ThreeDigits = Int where 0 <= it <= 999

test "a number with three decimals is never read as a larger one" (
  units: ThreeDigits,
  thousandths: ThreeDigits,
) {
  for (before, after) in [("", ""), (" ", " "), ("R$ ", ""), ("R$\u{a0}", "\u{a0}")] {
    typed = "{before}{units},{thousandths.zero_pad(3)}{after}"
    expect read_money(typed) is none and read_measure(typed) is none and read_whole(typed) is none
  }
}

test "a figure that can be read only one way is read that way" (units: u32, cents: u8) {
  for (decimal_mark, group_mark) in [(",", "."), (".", ","), (",", ""), (".", "")] {
    front = Int(units).with_commas().replace(",", group_mark)
    expect read_money("{front}{decimal_mark}{(cents % 100).zero_pad(2)}")
      == Reais.units(Int(units) * 100 + cents % 100)
    expect read_money("{front}{decimal_mark}{cents % 10}")
      == Reais.units(Int(units) * 100 + cents % 10 * 10)
    if group_mark != "," or not 1000 <= units <= 999_999 { expect read_whole(front) == Int(units) }
  }
}

test "no text makes the reader panic" (typed: Text) {
  _ = read_money(typed)
  _ = possible_meanings(typed)
}
