// Fields for names and figures. Each reports what was typed once it's complete, and not at each
// key, so that nothing half typed reaches the bills. What can't be used is explained and put back.
import ./accepted { Accepted, Unit }
import ./figures { Measure, Reais }
import ./mast { Cost, max_cost }
import ./notices
import ./typing { DraftInput }

pub view NameEntry(label: Str, name: Str, on.enter: Text) {
  <label>
    {label} <TextEntry maxlength="40" text={name} on.enter={on.enter(value)}/>
  </label>
}

pub view MetersEntry(label: Str, meters: Int, least: Int, most: Int, on.enter: Int) {
  <FigureEntry
    label={label}
    text="{meters}"
    accepted={Accepted { unit: :meters, least: Measure(least), most: Measure(most) }}
    on.enter={on.enter(value.units / 100)}
  />
}

pub view CostEntry(label: Str, cost: Cost, on.enter: Cost) {
  <FigureEntry
    label={label}
    text={figures.amount(cost)}
    accepted={Accepted { unit: :reais, least: 0, most: Measure(max_cost) }}
    on.enter={on.enter(Reais.units(value.units))}
  />
}

pub view MeasureEntry(
  label: Str,
  measure: Measure,
  unit: Unit,
  least: Measure,
  most: Measure,
  on.enter: Measure,
) {
  <FigureEntry
    label={label}
    text={figures.measure(measure)}
    accepted={Accepted { unit, least, most }}
    on.enter={on.enter(value)}
  />
}

// A figure with its unit beside it. It's never narrower than the longest figure that it accepts.
view FigureEntry(label: Str, text: Str, accepted: Accepted, on.enter: Measure) {
  // A digit is 1ch wide, and a point or a comma is a little over half of that.
  live width = accepted.widest().bytes.sum(byte => if byte.is_digit() { 1.0 } else { 0.6 })

  fn enter(typed: Str) {
    figure = accepted.read(typed) else return notices.refuse(accepted.objection(label, typed))
    on.enter(figure)
  }

  <span
    class="input entry"
    class.unit-first={accepted.unit == :reais}
    style.--figure-width="{@width}ch"
  >
    <TextEntry inputmode="decimal" aria-label={label} text={text} on.enter={enter(value)}/>
    <span class="muted">{accepted.unit.symbol}</span>
  </span>
}

// It reports its draft at Enter, or when the focus leaves, and then shows `text` again.
view TextEntry(text: Str, on.enter: Text, ...DraftInput) {
  var half_typed: Text? = none

  fn enter() {
    if @half_typed.take() is some(typed) { on.enter(typed) }
  }

  <DraftInput
    ...
    text={text}
    half_typed={edit @half_typed}
    autocomplete="off"
    on.change={enter()}
    // The browser reports no change if what's typed is what the field had before an Undo.
    on.keydown.enter={enter()}
    on.blur={enter()}
  />
}
