// Prices a newcomer's arrival, and signs it up as a tenant.
import widgets/toasts
import ./antenna { Foot }
import ./antenna_fields { RigFields }
import ./desk
import ./entry { NameEntry }
import ./figures { Reais }
import ./month { Term }
import ./notices
import ./parts { bar_width }
import ./question
import ./rig { Faces, Rig }
import ./screen
import ./shift_table { ShiftTable }
import ./term_fields { TermFields }
import ./verdict { verdict }
import ./what_if { Arrival, arrivals_by_section }

type Pricing = priced(Arrival) | refused(reason: Text)

live newcomer = desk.workbook.newcomer

fn pricing() -> Pricing {
  :priced(desk.workbook.arrival_at(desk.today) catch refusal { return :refused(refusal.message()) })
}

pub view NewcomerPanel() {
  live quoted = pricing()

  <div class="stack">
    <div class="request">
      <div class="row">
        <NameEntry label="Newcomer's name" name={@newcomer.name} on.enter={rename(value)}/>
        <TermFields term={@newcomer.term} on.edit={set_term(value)}/>
        <button class="primary end" disabled={@quoted is :refused(_)} on.click={sign()}>
          "Sign the lease"
        </button>
      </div>
      <RigFields name="the newcomer's antenna" rig={@newcomer.rig()} on.edit={set_rig(value)}/>
      if @newcomer.rig().faces == :all_three {
        <small class="muted">
          "One antenna on each face. Wind area and power are for each antenna."
        </small>
      }
    </div>
    match @quoted {
      :priced(arrival) => <Offer arrival={arrival}/>
      :refused(reason) => <p class="alert warning" role="status">{reason}</p>
    }
  </div>
}

view Offer(arrival: Arrival) {
  spot = arrival.rig
  price = arrival.price.total()
  faces = match spot.faces {
    :one(face) => "the {face.name} face"
    :all_three => Text("all three faces")
  }

  <hgroup class="headline">
    <h3>
      "{@newcomer.name} would pay " <b>{figures.money(price)}</b> " {@newcomer.term.period()}"
    </h3>
    <p class="first-bill">
      "That's {figures.money(arrival.first_bill())} in its first month, {@newcomer.term.first.label}."
    </p>
    <p class="verdict">{verdict(arrival.shifts)}</p>
  </hgroup>
  if spot != @newcomer.rig() {
    <p class="alert" role="status">
      "That spot isn't free, so this is the price at {spot.foot} to {spot.top()} m on {faces}."
    </p>
  }
  <ShiftTable shifts={arrival.shifts} after_label="With the newcomer"/>
  <RateCard offered={arrival}/>
}

// The price at the top of each section. Each bar is a button that moves the newcomer there.
view RateCard(offered: Arrival) {
  live arrivals = arrivals_by_section(desk.today, @newcomer, offered.price.tenant.id)
  live highest = @arrivals.map(it => it.price.total()).max() else Reais(0)

  <h3 class="rates-title">"Its price at other heights"</h3>
  <div class="rates color-{offered.price.tenant.color}">
    for arrival in reverse @arrivals key arrival.rig.foot {
      <button
        class="plain rate"
        aria-pressed={arrival.rig == offered.rig}
        on.click={move_to(arrival.rig.faces, arrival.rig.foot)}
      >
        <span>"Up to {arrival.rig.top()} m"</span>
        <span><i style.width="{bar_width(arrival.price.total(), @highest)}%"></i></span>
        <b>{figures.money(arrival.price.total())}</b>
      </button>
    }
  </div>
}

fn rename(name: Str) { desk.change(workbook => workbook.rename_newcomer(name)) }

fn set_term(term: Term) { desk.change(workbook => workbook.newcomer.term = term) }

fn set_rig(rig: Rig) { desk.change(workbook => workbook.set_newcomers_rig(rig)) }

fn move_to(faces: Faces, foot: Foot) {
  desk.change(workbook => workbook.move_newcomer(faces, foot))
}

action sign() {
  skip if running

  quote = desk.workbook.quote_to_sign() catch refusal { return notices.refuse(refusal.message()) }

  if not await question.ask(:sign(quote)) { return }
  if not desk.change(workbook => workbook.sign_newcomer(quote)) { return }
  toasts.show("{quote.price.tenant.name} is now a tenant.", kind: :success)
  screen.open(:bills)
}
