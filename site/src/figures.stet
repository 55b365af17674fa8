// Numbers as they're written in Brazil, where 1.234,50 is a little over a thousand.

pub type Reais = Decimal(2)

// An area in square meters, or a power in kilowatts.
pub type Measure = Decimal(2)

// No figure on the page is this long, and the limit keeps the arithmetic from overflowing.
const max_digits = 15

pub fn whole(number: Int) -> Text { number.with_commas().replace(",", ".") }

fn with_two_places(hundredths: Int) -> Text {
  size = hundredths.abs()
  sign = if hundredths < 0 { "−" } else { "" }
  "{sign}{whole(size / 100)},{(size % 100).zero_pad(2)}"
}

// An amount without its currency, for a column or a field that already names it.
pub fn amount(value: Reais) -> Text { with_two_places(value.units) }

// The space is one that a line can't break at.
pub fn money(value: Reais) -> Text { "R$\u{a0}{amount(value)}" }

// A difference, which has a sign unless it's zero.
pub fn signed(value: Reais) -> Text {
  if value > 0 { "+{amount(value)}" } else { amount(value) }
}

// A measure, without the zeros at the end of its decimals.
pub fn measure(value: Measure) -> Text {
  text = with_two_places(value.units)
  text.strip_suffix(",00") else (text.strip_suffix("0") else text)
}

// A part of a total, as a percentage that's rounded to one place.
pub fn percent(part: Int, total: Int) -> Text {
  tenths = if total == 0 { 0 } else { (part * 2000 + total) / (total * 2) }
  "{measure(Measure.units(tenths * 10))}%"
}

pub fn read_money(typed: Str) -> Reais? {
  Reais.units(try read_hundredths(without_currency(typed)))
}

pub fn read_measure(typed: Str) -> Measure? { Measure.units(try read_hundredths(typed)) }

pub fn read_whole(typed: Str) -> Int? {
  hundredths = try read_hundredths(typed)
  if hundredths % 100 == 0 { hundredths / 100 } else { none }
}

// What a figure such as 333,333 may have meant, which is 333,33 or 333.333. It's empty for a figure
// of any other form.
pub fn possible_meanings(typed: Str) -> List<Measure> {
  number = without_spaces(without_currency(typed))
  as_decimals = read_three_decimals(number) else return []
  [some(as_decimals), read_with_marks(number, ".", ",")].filter_map(it => Measure.units(try it))
}

fn without_currency(typed: Str) -> Str { typed.trim().strip_prefix("R$") else typed }

// An amount that's pasted from a spreadsheet often has a no-break space after its R$.
fn without_spaces(typed: Str) -> Text { typed.replace("\u{a0}", " ").trim() }

// Reads a figure whose only mark is one comma before three digits, to the nearest hundredth.
fn read_three_decimals(number: Str) -> Int? {
  (front, some(back)) = number.cut(',') else return none
  if front.size > max_digits or back.size != 3 { return none }
  (units, thousandths) = (try front.parse_digits(10), try back.parse_digits(10))
  units * 100 + (thousandths + 5) / 10
}

// Reads both 1.234,50 and 1,234.50. A mark before three digits sets off thousands, but 1,234 is
// refused, since a spreadsheet writes three decimals that way.
fn read_hundredths(typed: Str) -> Int? {
  number = without_spaces(typed)
  if read_three_decimals(number) is not none { return none }
  for (decimal_mark, group_mark) in [(",", "."), (".", ",")] {
    if read_with_marks(number, decimal_mark, group_mark) is some(hundredths) { return hundredths }
  }

  none
}

fn read_with_marks(text: Str, decimal_mark: Str, group_mark: Str) -> Int? {
  (front, back) = text.cut_text(decimal_mark)
  decimals = back else "0"
  digits = front.replace(group_mark, "")
  if digits.size > max_digits or decimals.size > 2 { return none }

  units = try digits.parse_digits(10)
  is_well_grouped = front == digits or front == units.with_commas().replace(",", group_mark)
  if not is_well_grouped { return none }

  fraction = try decimals.parse_digits(10)
  units * 100 + if decimals.size == 1 { fraction * 10 } else { fraction }
}
