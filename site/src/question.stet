// The questions that are asked before a lease is signed or ended, or work is lost.
import widgets/dialog
import ./arrangement { Arrangement }
import ./desk
import ./figures
import ./mast { Tenant }
import ./month { Month, whole_year }
import ./notices
import ./what_if { Arrival }
import ./workbook { Ending, Parting, Replacement, Saved }

// Each holds what it shows, so that it can't change while the owner is reading it.
pub type Question =
  | sign(quote: Arrival)
  | end(Tenant)
  | replace(unsaved: Arrangement, replacement: Replacement)
  | delete(Saved)
  | replace_everything(title: Text)

var asked: Question? = none
var is_agreed = false

// Two of the questions can be agreed to in several ways, and these hold the one that was chosen.
var ending: Ending? = none
var saves_first = false

// A refusal's notice soon fades, so a question repeats those that were showing when it opened.
var refusals: List<Text> = []

// Returns whether the owner agreed. If another tab has changed anything meanwhile, that doesn't
// count, and this says so. desk.stet explains how this fits with its own guards.
pub fn ask(question: Question) -> Bool {
  claim not result or desk.outside_changes == old desk.outside_changes

  outside_changes = desk.outside_changes
  (@asked, @refusals) = (question, notices.refusals_showing)
  (@ending, @saves_first) = (none, false)
  await until @asked is none

  if @is_agreed and desk.outside_changes != outside_changes {
    notices.refuse("Another tab has changed something since you were asked, so that wasn't done.")
    return false
  }

  @is_agreed
}

pub fn ask_for_ending(tenant: Tenant) -> Ending? {
  if await ask(:end(tenant)) { @ending } else { none }
}

pub fn ask_for_parting(unsaved: Arrangement, replacement: Replacement) -> Parting? {
  claim if result is some(:give_up(given_up)) { given_up == unsaved and not @saves_first }

  if not await ask(:replace(unsaved, replacement)) { return none }
  if @saves_first { :save_first } else { :give_up(unsaved) }
}

fn cancel() { (@asked, @is_agreed) = (none, false) }

fn agree() { (@asked, @is_agreed) = (none, true) }

fn agree_to_end(chosen: Ending) {
  @ending = chosen
  agree()
}

fn agree_to_save_first() {
  @saves_first = true
  agree()
}

pub view QuestionDialog() {
  question = @asked else return

  match question {
    :sign(quote) => <Frame title="Sign this lease?">
      for i, reason in @refusals key i { <p class="alert warning">{reason}</p> }
      <Terms quote={quote}/>
      view choices() {
        <button class="primary" on.click={agree()}>"Sign"</button>
      }
    </Frame>
    :end(tenant) => <Frame title="End the lease of {tenant.name}?">
      <p>"It covers {tenant.term.label()}. Choose its last month, which is still billed."</p>
      <div class="last-months" role="group" aria-label="Months to end with">
        for month in Month.all {
          <button
            disabled={Int(month) < Int(tenant.term.first)}
            on.click={agree_to_end(:after(month))}
          >
            {month.label}
          </button>
        }
      </div>
      view choices() {
        <button class="danger" on.click={agree_to_end(:removed)}>
          "Remove from the whole year"
        </button>
      }
    </Frame>
    :replace(unsaved, replacement) => <Frame title={replacement_title(replacement)}>
      <p>"The mast and sliders that you have now aren't saved: {summary(unsaved)}."</p>
      view choices() {
        <button class="danger" on.click={agree()}>"Replace"</button>
        <button class="primary" on.click={agree_to_save_first()}>"Save it first"</button>
      }
    </Frame>
    :delete(saved) => <Frame title="Delete “{saved.name}”?">
      <p>"It has {summary(saved.arrangement)}."</p>
      view choices() {
        <button class="danger" on.click={agree()}>"Delete"</button>
      }
    </Frame>
    :replace_everything(title) => <Frame title={title}>
      <p>"It replaces your mast and all of your saved arrangements."</p>
      view choices() {
        <button class="danger" on.click={agree()}>"Replace"</button>
      }
    </Frame>
  }
}

fn replacement_title(replacement: Replacement) -> Text {
  match replacement {
    :saved(saved) => "Replace your mast with “{saved.name}”?"
    :empty => "Replace your mast with an empty one?"
  }
}

fn summary(arrangement: Arrangement) -> Text {
  tenants = arrangement.mast.tenants.size.with_noun("tenant", "tenants")
  "{tenants}, and costs of {figures.money(arrangement.mast.yearly_cost())} a year"
}

// Cancel has the focus, so that a second press of Enter agrees to nothing.
view Frame(title: Str, children: view(), choices: view()) {
  <dialog.AlertDialog aria-labelledby="question-title" on.close={cancel()}>
    <h2 id="question-title">{title}</h2>
    children()
    <footer>
      <button autofocus on.click={cancel()}>"Cancel"</button>
      choices()
    </footer>
  </dialog.AlertDialog>
}

view Terms(quote: Arrival) {
  rig = quote.rig
  term = quote.price.tenant.term
  (faces, apiece) = match rig.faces {
    :one(face) => (face.label, "")
    :all_three => ("Three antennas, one on each face", " each")
  }

  <dl class="terms">
    <dt>"Tenant"</dt>
    <dd>{quote.price.tenant.name}</dd>
    <dt>"Months"</dt>
    <dd>{term.label()}</dd>
    <dt>"Face"</dt>
    <dd>{faces}</dd>
    <dt>"Heights"</dt>
    <dd>"{rig.foot} to {rig.top()} m"</dd>
    <dt>"Wind area"</dt>
    <dd>"{figures.measure(rig.area)} m²{apiece}"</dd>
    <dt>"Power"</dt>
    <dd>"{figures.measure(rig.power)} kW{apiece}"</dd>
    <dt>
      {if term == whole_year { "Yearly price" } else { "Price for its months" }}
    </dt>
    <dd>{figures.money(quote.price.total())}</dd>
  </dl>
}
