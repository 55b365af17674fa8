// The three sliders that blend the methods.
import browser
import ./blend { Blend, Method, Percent }
import ./desk
import ./figures { Reais }
import ./sharing { pots_of }

table explanation(method: Method) -> Str {
  :height => "Each section is split among the tenants at or above it."
  :wind   => "Each antenna counts by its area times its height."
  :power  => "Each antenna counts by the kilowatts that it draws."
}

pub view Sliders() {
  live pots = pots_of(desk.today.mast.sections, desk.today.blend)

  <section class="sliders" aria-labelledby="sliders-title">
    <h2 id="sliders-title">
      "How to share " <b>{figures.money(desk.today.mast.yearly_cost())}</b> " a year"
    </h2>
    for method in Method.all { <Slider method={method} pot={@pots.of_method(method)}/> }
  </section>
}

view Slider(method: Method, pot: Reais) {
  live percent: Percent = desk.today.blend.of_method(method)

  <div class="slider">
    <div class="title">
      <i class="swatch fill-{method.name}"></i>
      <b>{method.long_label}</b>
      <span class="percent">"{@percent}%"</span>
    </div>
    <Track method={method} percent={@percent}/>
    <div class="title">
      <span class="pot">{figures.money(pot)}</span>
      <button
        class="link"
        aria-label="Use only {method.name}"
        disabled={@percent == 100}
        on.click={desk.change(workbook => workbook.current.blend = Blend.only(method))}
      >
        "Use only"
      </button>
    </div>
    <small class="muted">{explanation(method)}</small>
  </div>
}

// What the finger that's on a slider has turned out to be doing.
type Touch = landed | dragging | scrolling

// The browser moves the knob as soon as a finger lands, before it knows whether that's to scroll.
// So a finger's choice is saved only once it lifts, without the browser having taken it over.
view Track(method: Method, percent: Percent) {
  var touch: Touch? = none
  var touched_at: Percent? = none
  live knob: Percent = @touched_at else percent

  fn move_knob(to: Percent) {
    match @touch {
      none => desk.slide(method, to)
      some(:landed) => @touched_at = to
      some(:dragging) => {
        @touched_at = to
        desk.preview_slide(method, to)
      }
      some(:scrolling) => {}
    }
  }

  fn set_touch(next: Touch?) {
    if @touch == Touch.dragging { desk.drop_preview() }
    (@touch, @touched_at) = (next, none)
  }

  <input
    type="range"
    min="0"
    max="100"
    aria-label={method.long_label}
    aria-valuetext="{percent}%"
    value={@knob}
    on.input={move_knob(value)}
    on.touchstart={set_touch(if is_during_a_scroll(event.handle) { :scrolling } else { :landed })}
    // This is heard only from a finger that the browser hasn't taken over.
    on.pointermove={if @touch == Touch.scrolling and event.touch { @touch = :landed }}
    on.touchmove={if @touch == Touch.landed { @touch = :dragging }}
    on.pointerup={if @touched_at is some(chosen) { desk.slide(method, chosen) }}
    on.pointercancel={if @touch is not none { set_touch(:scrolling) }}
    on.touchend={set_touch(none)}
    on.touchcancel={set_touch(none)}
  />
}

// The browser lets a page cancel any touch but one that lands while the page is moving.
fn is_during_a_scroll(touch: EventHandle) -> Bool { browser.event_of(touch)?.cancelable == false }
