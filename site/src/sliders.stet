// The three sliders that blend the methods.
import browser
import ./blend { Blend, Method, Percent }
import ./desk
import ./figures { Reais }
import ./finger { Finger, Report }
import ./sharing { pots_of }

table explanation(method: Method) -> Str {
  :height => "Each section is split among the tenants at or above it."
  :wind   => "Each antenna counts by its area times its height."
  :power  => "Each antenna counts by the kilowatts that it draws."
}

pub view Sliders() {
  live pots = pots_of(desk.today.mast.sections, desk.today.blend)

  <section class="sliders" aria-labelledby="sliders-title">
    <h2 id="sliders-title">
      "How to share " <b>{figures.money(desk.today.mast.yearly_cost())}</b> " a year"
    </h2>
    for method in Method.all { <Slider method={method} pot={@pots.of_method(method)}/> }
  </section>
}

view Slider(method: Method, pot: Reais) {
  live percent: Percent = desk.today.blend.of_method(method)

  <div class="slider">
    <div class="title">
      <i class="swatch fill-{method.name}"></i>
      <b>{method.long_label}</b>
      <span class="percent">"{@percent}%"</span>
    </div>
    <Track method={method} percent={@percent}/>
    <div class="title">
      <span class="pot">{figures.money(pot)}</span>
      <button
        class="link"
        aria-label="Use only {method.name}"
        disabled={@percent == 100}
        on.click={desk.change(workbook => workbook.current.blend = Blend.only(method))}
      >
        "Use only"
      </button>
    </div>
    <small class="muted">{explanation(method)}</small>
  </div>
}

// A mouse or a key saves each move of the knob. A finger's is only shown until it lifts.
view Track(method: Method, percent: Percent) {
  var finger = Finger.away
  live knob: Percent = @finger.choice() else percent

  fn hear(report: Report) {
    was_dragging = @finger is :dragging(_)
    @finger = @finger.after(report)
    if was_dragging and @finger is not :dragging(_) { desk.drop_preview() }
  }

  fn move_knob(to: Percent) {
    hear(:moves_the_knob(to))
    match @finger {
      :away => slide(method, to)
      :dragging(_) => preview_slide(method, to)
      :landed(_) | :scrolling => {}
    }
  }

  <input
    type="range"
    min="0"
    max="100"
    aria-label={method.long_label}
    aria-valuetext="{percent}%"
    value={@knob}
    on.input={move_knob(value)}
    on.pointerup={if @finger.choice() is some(chosen) { slide(method, chosen) }}
    on.touchstart={hear(
      if is_during_a_scroll(event.handle) { :lands_during_a_scroll } else { :lands }
    )}
    on.touchmove={hear(:moves)}
    on.pointermove={if event.touch { hear(:moves_as_a_pointer) }}
    on.pointercancel={hear(:is_taken_over)}
    on.touchend={hear(:leaves)}
    on.touchcancel={hear(:leaves)}
  />
}

// The browser lets a page cancel any touch but one that lands while the page is moving.
fn is_during_a_scroll(touch: EventHandle) -> Bool { browser.event_of(touch)?.cancelable == false }

fn slide(method: Method, percent: Percent) {
  blend = blend_after(method, percent)
  desk.change(workbook => workbook.current.blend = blend, in_run: desk.Run.slide(method))
}

fn preview_slide(method: Method, percent: Percent) {
  blend = blend_after(method, percent)
  desk.preview(workbook => workbook.current.blend = blend)
}

// The other sliders keep the proportions that they had when this one began to move, so taking it to
// 100% and back loses nothing.
fn blend_after(method: Method, percent: Percent) -> Blend {
  desk.workbook_before(:slide(method)).current.blend.adjusted(method, percent)
}
