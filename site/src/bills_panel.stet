// The table of everyone's yearly bill.
import fields
import icons { Icon }
import extra/data_table { Table, TableRow, column }
import ./blend { ByMethod, Method }
import ./desk
import ./figures { Reais }
import ./month { whole_year }
import ./parts { Change, Colored, PayerName, bar_width }
import ./payer { Payer }
import ./screen
import ./what_if { change_for }

data Row { payer: Payer, name: Text, parts: ByMethod, total: Reais, change: Reais }
Row is fields.Fields

live rows = desk.billing.charges().map(((payer, parts)) => Row {
  payer,
  name: payer.label(),
  parts,
  total: parts.total(),
  change: change_for(desk.latest_shifts, payer) else 0,
})

live largest = @rows.map(row => row.total).max() else Reais(0)

pub view BillsPanel() {
  live columns = [
    column("name", "Payer"),
    column("parts.height", "Height", numeric: true),
    column("parts.wind", "Wind", numeric: true),
    column("parts.power", "Power", numeric: true),
    column("total", "Yearly bill", numeric: true),
    column("change", "Last change", numeric: true),
  ]
  live table = data_table.table(@rows, row => row.payer.key(), @columns)

  <Table table={@table} label="Yearly bills" cards={false} class="ledger bills">
    view body() {
      <data_table.Rows table={@table}>
        view row(index, row) {
          <TableRow table={@table} index={index} row={row} cell={Cell}/>
        }
      </data_table.Rows>
      <Totals/>
    }
  </Table>
  <button class="add" on.click={screen.open(:newcomer)}>
    <Icon name={icons.plus}/>"Add a tenant"
  </button>
}

view Cell(row: Row, field: Text) {
  match field {
    "name" => {
      match row.payer {
        :tenant(tenant) => {
          <button class="plain name" on.click={screen.go_to_tenant(tenant.id)}>
            <PayerName payer={row.payer}/>
          </button>
          if tenant.term != whole_year { <small class="muted term">{tenant.term.label()}</small> }
        }
        :owner => <PayerName payer={row.payer}/>
      }
      <Colored payer={row.payer}><Bar parts={row.parts}/></Colored>
    }
    "parts.height" => "{figures.amount(row.parts.height)}"
    "parts.wind" => "{figures.amount(row.parts.wind)}"
    "parts.power" => "{figures.amount(row.parts.power)}"
    "total" => <b>{figures.money(row.total)}</b>
    else => <Change amount={row.change}/>
  }
}

view Bar(parts: ByMethod) {
  <span class="bar" aria-hidden="true">
    for method in Method.all {
      <i
        class="fill-{method.name}"
        style.width="{bar_width(parts.of_method(method), @largest)}%"
      ></i>
    }
  </span>
}

// These are the sums of the rows above, and not the costs that they ought to come to.
view Totals() {
  <tr class="totals">
    <td>"All bills"</td>
    for method in Method.all {
      <td>{figures.amount(@rows.sum(row => row.parts.of_method(method)))}</td>
    }
    <td>{figures.money(@rows.sum(row => row.total))}</td>
    <td></td>
  </tr>
}
