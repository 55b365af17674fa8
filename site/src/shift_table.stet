// A table of who would gain and who would lose.
import fields
import extra/data_table { Table, column }
import ./figures { Reais }
import ./parts { Change, PayerName, bar_width }
import ./payer { Payer }
import ./what_if { Shift }

data Row { payer: Payer, name: Text, before: Reais, after: Reais, change: Reais }
Row is fields.Fields

pub view ShiftTable(shifts: List<Shift>, after_label: Str) {
  live rows = shifts.map(shift => Row {
    payer: shift.payer,
    name: shift.payer.label(),
    before: shift.before,
    after: shift.after,
    change: shift.change(),
  })

  live largest = shifts.map(shift => shift.change().abs()).max() else Reais(0)
  live columns = [
    column("name", "Payer"),
    column("before", "Today", numeric: true),
    column("after", after_label, numeric: true),
    column("change", "Change", numeric: true),
  ]
  live table = data_table.table(@rows, row => row.payer.key(), @columns)

  <Table table={@table} label="Who would gain" cards={false} class="ledger shifts">
    view cell(row, field) {
      match field {
        "name" => <PayerName payer={row.payer}/>
        "before" => "{figures.money(row.before)}"
        "after" => "{figures.money(row.after)}"
        else => <span class="shift">
          <span class="bar" aria-hidden="true">
            <i class.up={row.change > 0} style.width="{bar_width(row.change.abs(), @largest)}%"></i>
          </span>
          if row.change == 0 {
            <span class="muted">"None"</span>
          } else {
            <Change amount={row.change}/>
          }
        </span>
      }
    }
  </Table>
}
