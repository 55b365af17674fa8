// Every payer's twelve bills and its year, and each month's total.
import fields
import extra/data_table { Table, TableRow, column }
import ./desk
import ./figures { Reais }
import ./month { Month }
import ./parts { PayerName }
import ./payer { Payer }
import ./statement_dialog

// A month outside the payer's lease has no bill.
data Row { payer: Payer, months: List<Reais?>, year: Reais }
Row is fields.Fields { writes_null = true }

live rows = desk.billing.charges().map(((payer, parts)) => Row {
  payer,
  months: desk.billing.monthly_bills(payer),
  year: parts.total(),
})

pub view MonthsPanel() {
  live columns = [column("payer", "Payer", sortable: false)]
    + Month.all.map(month => column(month.name, month.label, sortable: false, has_data: false))
    + [column("year", "Year", sortable: false)]
  live table = data_table.table(@rows, row => row.payer.key(), @columns)

  <p class="muted">"Choose a tenant's month to open its statement."</p>
  <Table table={@table} label="Monthly bills" cards={false} class="ledger months">
    view body() {
      <data_table.Rows table={@table}>
        view row(index, row) {
          <TableRow table={@table} index={index} row={row} cell={Cell}/>
        }
      </data_table.Rows>
      <Totals/>
    }
  </Table>
}

view Cell(row: Row, field: Text) {
  if Month.from_name(field) is some(month) {
    amount = row.months[Int(month)]
    if row.payer is :tenant(tenant) and amount is some(due) {
      <button
        class="plain"
        aria-label="{tenant.name}, {month.label}: {figures.amount(due)}"
        on.click={statement_dialog.open(tenant.id, month)}
      >
        <Figure month={month} amount={amount}/>
      </button>
    } else {
      <Figure month={month} amount={amount}/>
    }
  } else if field == "payer" {
    <PayerName payer={row.payer}/>
  } else {
    <b>{figures.money(row.year)}</b>
  }
}

// A row's months wrap onto several lines, so each has its name above it.
view Figure(month: Month, amount: Reais?) {
  <span class="figure" data-month={month.short_label}>
    if amount is some(due) { {figures.amount(due)} } else { <span class="muted">"—"</span> }
  </span>
}

// These are the sums of the rows above, and not the costs that they ought to come to.
view Totals() {
  <tr class="totals">
    <td>"All bills"</td>
    for month in Month.all {
      <td>
        <Figure month={month} amount={@rows.sum(row => row.months[Int(month)] else Reais(0))}/>
      </td>
    }
    <td>{figures.money(@rows.sum(row => row.year))}</td>
  </tr>
}
