// Fields for figures. Each reports a figure once it's complete, and not at each key, so that a
// half-typed one never reaches the bills. One that can't be used is explained and put back.
import ./figures { Measure, Reais }
import ./mast { Cost, max_cost }
import ./notices
import ./typing { TextField }

view Field(text: Str, on.enter: Text, ...TextField) {
  var half_typed: Text? = none

  fn enter() {
    if @half_typed.take() is some(typed) { on.enter(typed) }
  }

  <TextField
    ...
    text={text}
    half_typed={edit @half_typed}
    autocomplete="off"
    on.change={enter()}
    // The browser reports no change if what's typed is what the field had before an Undo.
    on.keydown.enter={enter()}
    on.blur={enter()}
  />
}

// It's never narrower than `widest`, the longest figure that it accepts.
view Entry(label: Str, text: Str, widest: Str, unit: Str, on.enter: Text) {
  // A digit is 1ch wide, and a point or a comma is a little over half of that.
  width = widest.bytes.sum(byte => if byte.is_digit() { 1.0 } else { 0.6 })

  <span class="input entry" class.unit-first={unit == "R$"} style.--figure-width="{width}ch">
    <Field inputmode="decimal" aria-label={label} text={text} on.enter={on.enter(value)}/>
    <span class="muted">{unit}</span>
  </span>
}

// `ways` are the figures that the owner may have meant, of those that the field would take.
fn refuse(label: Str, rule: Str, ways: [Text]) {
  if ways.is_empty() { return notices.refuse("{label} has to be {rule}.") }
  notices.refuse(
    "{label} has one comma before three digits, which can be read two ways. Write {ways.join(" or ")} instead."
  )
}

pub view MetersEntry(label: Str, meters: Int, least: Int, most: Int, on.enter: Int) {
  fn enter(typed: Str) {
    if figures.read_whole(typed) is some(number) and least <= number <= most {
      on.enter(number)
    } else {
      meant = figures.possible_meanings(typed)
        .filter(it => it.units % 100 == 0 and least <= it.units / 100 <= most)
      refuse(label, "a whole number of meters from {least} to {most}", meant.map(figures.measure))
    }
  }

  <Entry
    label={label}
    text="{meters}"
    widest={figures.whole(most)}
    unit="m"
    on.enter={enter(value)}
  />
}

pub view CostEntry(label: Str, cost: Cost, on.enter: Cost) {
  fn enter(typed: Str) {
    if figures.read_money(typed) is some(amount) and Cost.of(amount) is some(valid) {
      on.enter(valid)
    } else {
      meant = figures.possible_meanings(typed).filter_map(it => Cost.of(Reais.units(it.units)))
      rule = "an amount such as 48.000,50, up to {figures.money(Reais(max_cost))}"
      refuse(label, rule, meant.map(it => figures.amount(it)))
    }
  }

  <Entry
    label={label}
    text={figures.amount(cost)}
    widest={figures.amount(Reais(max_cost))}
    unit="R$"
    on.enter={enter(value)}
  />
}

pub view MeasureEntry(
  label: Str,
  measure: Measure,
  unit: Str,
  least: Measure,
  most: Measure,
  on.enter: Measure,
) {
  fn enter(typed: Str) {
    if figures.read_measure(typed) is some(number) and least <= number <= most {
      on.enter(number)
    } else {
      range = "{figures.measure(least)} to {figures.measure(most)} {unit}"
      meant = figures.possible_meanings(typed).filter(it => least <= it <= most)
      refuse(label, "from {range}, with at most two decimals", meant.map(figures.measure))
    }
  }

  <Entry
    label={label}
    text={figures.measure(measure)}
    widest="{figures.measure(most)},00"
    unit={unit}
    on.enter={enter(value)}
  />
}

pub view NameEntry(label: Str, name: Str, on.enter: Text) {
  <label>
    {label} <Field maxlength="40" text={name} on.enter={on.enter(value)}/>
  </label>
}
