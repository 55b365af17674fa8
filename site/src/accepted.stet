// The figures that a field accepts, and what it says of any other.
import ./figures { Measure, Reais }

pub table Unit  | symbol: Str {
  meters        | "m"
  reais         | "R$"
  square_meters | "m²"
  kilowatts     | "kW"
}

// Whatever its unit, a figure is held with two decimals. Meters have to be whole.
pub data Accepted { unit: Unit, least: Measure, most: Measure }

pub fn Accepted.read(self, typed: Str) -> Measure? {
  figure = match @unit {
    :meters => Measure(try figures.read_whole(typed))
    :reais => Measure.units(try figures.read_money(typed)?.units)
    :square_meters | :kilowatts => try figures.read_measure(typed)
  }

  if @has(figure) { figure } else { none }
}

fn Accepted.has(self, figure: Measure) -> Bool {
  @least <= figure <= @most and (@unit != :meters or figure.units % 100 == 0)
}

// Why what was typed can't be used. If it may have meant a figure that's accepted, this shows how
// to write that.
pub fn Accepted.objection(self, label: Str, typed: Str) -> Text {
  ways = figures.possible_meanings(typed).filter(it => @has(it)).map(it => @write(it))
  if ways.is_empty() { return "{label} has to be {@rule()}." }
  "{label} has one comma before three digits, which can be read two ways. Write {ways.join(" or ")} instead."
}

fn Accepted.rule(self) -> Text {
  match @unit {
    :meters => "a whole number of meters from {@least.units / 100} to {@most.units / 100}"
    :reais => "an amount such as 48.000,50, up to {figures.money(Reais.units(@most.units))}"
    :square_meters | :kilowatts =>
      "from {@write(@least)} to {@write(@most)} {@unit.symbol}, with at most two decimals"
  }
}

fn Accepted.write(self, figure: Measure) -> Text {
  if @unit == :reais { figures.amount(Reais.units(figure.units)) } else { figures.measure(figure) }
}

// No figure that's accepted is longer than this.
pub fn Accepted.widest(self) -> Text {
  match @unit {
    :meters | :reais => @write(@most)
    :square_meters | :kilowatts => "{@write(@most)},00"
  }
}
