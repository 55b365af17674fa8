// A tenant's statement for a month. app.css keeps the rest of the page off the paper.
import fields
import icons { Icon }
import extra/data_table { Table, column }
import widgets/dialog
import ./desk
import ./figures { Reais }
import ./mast { Id }
import ./month { Month }
import ./statement { Statement }

// The tenant and the month whose statement is open. It follows the bills, so it's never stale.
var chosen: (Id, Month)? = none
live opened = if @chosen is some((id, month)) { Statement.of(desk.today, id, month) } else { none }

// Undo or another tab can take that month away, and Redo shouldn't open its statement again.
task close_lost_statement {
  run while @chosen is not none and @opened is none

  @chosen = none
}

pub fn open(tenant: Id, month: Month) { @chosen = (tenant, month) }

pub view StatementDialog() {
  if @opened is some(shown) { <Sheet shown={shown} on.close={@chosen = none}/> }
}

data Line { item: Text, basis: Text, amount: Reais }
Line is fields.Fields

fn lines_of(shown: Statement) -> List<Line> {
  sections = shown.sections.map(section => Line {
    item: "Section {section.base} to {section.top} m",
    basis: "{figures.money(section.yearly_cost)} a year, shared by {section.sharers.with_noun("tenant", "tenants")}",
    amount: section.amount,
  })

  sections + [
    Line {
      item: "Wind",
      basis: "{shown.wind.portion.percent()} of the leverage",
      amount: shown.wind.amount,
    },
    Line {
      item: "Power",
      basis: "{shown.power.portion.percent()} of the electricity",
      amount: shown.power.amount,
    },
  ]
}

view Sheet(shown: Statement, on.close) {
  live lines = lines_of(shown)
  live columns = [
    column("item", "For", sortable: false),
    column("amount", "Amount", sortable: false, numeric: true),
  ]
  live table = data_table.table(@lines, line => line.item, @columns)

  <dialog.Dialog class="monthly" aria-labelledby="statement-title" on.close={on.close()}>
    <h2 id="statement-title" tabindex="-1" autofocus>
      "{shown.name}: statement for {shown.month.label}"
    </h2>
    <p>"The mast's cost is shared by {shown.blend.label()}."</p>
    <Table table={@table} label="Charges" cards={false} class="ledger charges">
      view cell(line, field) {
        if field == "item" {
          <b>{line.item}</b>
          <small class="muted">{line.basis}</small>
        } else {
          {figures.amount(line.amount)}
        }
      }
    </Table>
    <p class="due"><span>"Total"</span><span>{figures.money(shown.total)}</span></p>
    <footer>
      <button on.click={on.close()}>"Close"</button>
      <button class="primary" on.click={Window.print()}><Icon name={icons.printer}/>"Print"</button>
    </footer>
  </dialog.Dialog>
}
