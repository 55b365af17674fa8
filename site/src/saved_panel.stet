// The saved arrangements. Each shows who'd gain if the newcomer joined it or its largest left.
import icons { Icon }
import extra/data_table { Table, column }
import widgets/toasts
import ./desk
import ./figures { Reais }
import ./month { whole_year }
import ./outlook { Line, Outlook }
import ./parts { Change, PayerName }
import ./question
import ./replacing
import ./thumbnail { Thumbnail }
import ./typing { DraftInput }
import ./verdict { verdict }
import ./workbook { Saved }

pub view SavedPanel() {
  var name: Text? = none

  fn save() {
    typed = copy (@name else "")
    if desk.change(workbook => workbook.save_current(typed)) { @name = none }
  }

  <div class="stack" tabindex="-1">
    <form class="save" on.submit={save()}>
      <label>
        "Save the mast and the sliders as they are now"
        <DraftInput
          maxlength="60"
          placeholder={desk.workbook.name_for_next_save()}
          text=""
          half_typed={edit @name}
        />
      </label>
      <button class="primary">"Save"</button>
    </form>
    for position, saved in desk.workbook.saved key card_key(desk.workbook.saved, position) {
      <Card saved={saved}/>
    }
    if desk.workbook.saved.is_empty() {
      <p class="empty">"Save an arrangement to compare it with the others that you try."</p>
    }
  </div>
}

// A card mustn't take over the key of a deleted one above it, or the second half of a double click
// would delete it too. A backup can repeat a name, so the key counts the namesakes below.
fn card_key(all: [Saved], position: Size) -> Text {
  name = all[position].name
  "{all[position + 1..].count(other => other.name == name)} {name}"
}

view Card(saved: Saved) {
  live outlook = Outlook.of(saved.arrangement, desk.workbook)

  <article class="saved" aria-label={saved.name}>
    <Thumbnail mast={saved.arrangement.mast}/>
    <div class="row heading">
      <hgroup class="headline">
        <h3><b>{saved.name}</b></h3>
        <p>
          "{figures.money(saved.arrangement.mast.yearly_cost())} by {saved.arrangement.blend.label()}"
        </p>
      </hgroup>
      if saved.arrangement == desk.today {
        <span class="badge success">"In use"</span>
      } else {
        <button class="small" aria-label="Use {saved.name}" on.click={put_to_use(saved)}>
          "Use this"
        </button>
      }
      <button class="ghost icon small" aria-label="Delete {saved.name}" on.click={delete(saved)}>
        <Icon name={icons.trash_2}/>
      </button>
    </div>
    <Verdicts outlook={@outlook} has_newcomer={desk.workbook.has_newcomer(saved.arrangement.mast)}/>
    <Lines name={saved.name} lines={@outlook.lines}/>
  </article>
}

view Verdicts(outlook: Outlook, has_newcomer: Bool) {
  newcomer = desk.workbook.newcomer.name

  <div class="verdicts">
    if outlook.arrival is some(arrival) {
      term = arrival.price.tenant.term
      months = if term == whole_year { "" } else { " {term.period()}" }
      <p>
        <b>"If {newcomer} joined,"</b>
        " it would pay {figures.money(arrival.price.total())}{months}. {verdict(arrival.shifts)}"
      </p>
    } else if has_newcomer {
      <p>"{newcomer} is already a tenant here."</p>
    } else {
      <p>"There's no room here for {newcomer}."</p>
    }
    if outlook.departure is some(departure) {
      <p><b>"If {departure.leaver.tenant.name} left: "</b> {verdict(departure.shifts)}</p>
    }
  </div>
}

view Lines(name: Str, lines: List<Line>) {
  live columns = [
    column("payer", "Payer", sortable: false),
    column("bill", "Yearly bill", numeric: true),
    column("against_today", "Against today", numeric: true),
    column("if_joined", "Newcomer joins", numeric: true),
    column("if_left", "Largest leaves", numeric: true),
  ]
  live table = data_table.table(lines, line => line.payer.key(), @columns)

  <Table table={@table} label="Bills under {name}" class="ledger lines">
    view cell(line, field) {
      match field {
        "payer" => <PayerName payer={line.payer}/>
        "bill" => "{figures.money(line.bill)}"
        "against_today" => <Difference amount={line.against_today}/>
        "if_joined" => <Difference amount={line.if_joined}/>
        else => <Difference amount={line.if_left}/>
      }
    }
  </Table>
}

view Difference(amount: Reais?) {
  match amount {
    none => <span class="muted">"—"</span>
    some(change) if change == 0 => <span class="muted">"Same"</span>
    some(change) => <Change amount={change}/>
  }
}

action put_to_use(saved: Saved) {
  skip if running

  if not await replacing.replace_mast(:saved(saved)) { return }
  toasts.show("“{saved.name}” is now on the mast. Undo brings back what was there.")
}

action delete(saved: Saved) {
  skip if running

  if not await question.ask(:delete(saved)) { return }
  if not desk.change(workbook => workbook.delete_saved(saved)) { return }
  toasts.show("“{saved.name}” is deleted. Undo brings it back.")
}
