// The three sliders that blend the methods.
import ./blend { Blend, Method, Percent }
import ./desk
import ./figures { Reais }
import ./sharing { pots_of }

table explanation(method: Method) -> Str {
  :height => "Each section is split among the tenants at or above it."
  :wind   => "Each antenna counts by its area times its height."
  :power  => "Each antenna counts by the kilowatts that it draws."
}

pub view Sliders() {
  live pots = pots_of(desk.today.mast.sections, desk.today.blend)

  <section class="sliders" aria-labelledby="sliders-title">
    <h2 id="sliders-title">
      "How to share " <b>{figures.money(desk.today.mast.yearly_cost())}</b> " a year"
    </h2>
    for method in Method.all { <Slider method={method} pot={@pots.of_method(method)}/> }
  </section>
}

view Slider(method: Method, pot: Reais) {
  live percent: Percent = desk.today.blend.of_method(method)

  <div class="slider">
    <div class="title">
      <i class="swatch fill-{method.name}"></i>
      <b>{method.long_label}</b>
      <span class="percent">"{@percent}%"</span>
    </div>
    <input
      type="range"
      min="0"
      max="100"
      aria-label={method.long_label}
      aria-valuetext="{@percent}%"
      value={@percent}
      on.input={desk.slide(method, value)}
    />
    <div class="title">
      <span class="pot">{figures.money(pot)}</span>
      <button
        class="link"
        aria-label="Use only {method.name}"
        disabled={@percent == 100}
        on.click={desk.change(workbook => workbook.current.blend = Blend.only(method))}
      >
        "Use only"
      </button>
    </div>
    <small class="muted">{explanation(method)}</small>
  </div>
}
