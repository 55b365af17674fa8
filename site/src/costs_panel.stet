// The mast's sections, where the owner enters what each costs in a year.
import fields
import icons { Icon }
import extra/data_table { Table, column }
import ./billing { Billing }
import ./desk
import ./entry { CostEntry, MetersEntry }
import ./figures { Reais }
import ./mast { Mast, Section, Tenant, max_section_height, max_sections, min_section_height }
import ./section_use { SectionUse }

data Row { position: Size, base: Int, section: Section, sharing: Text }
Row is fields.Fields

live mast_now = desk.today.mast

// The top section comes first, as it does in the drawing.
live rows = List
  .filled_by(@mast_now.sections.size, position => Row {
    position,
    base: @mast_now.base_of(position),
    section: @mast_now.sections[position],
    sharing: describe_sharing(@mast_now, desk.billing, position),
  })
  .reversed()

// Says who pays a section's height part, over the whole year.
fn describe_sharing(mast: Mast, billing: Billing, position: Size) -> Text {
  usage = SectionUse.of(mast, position)
  shares = usage.users.map(user => (user, billing.paid_for_section(position, :tenant(user))))
  owners_part = "so the owner pays {figures.money(billing.paid_for_section(position, :owner))}"
  tenants_part = describe_shares(shares) else return "Unused, {owners_part}"
  idle_note = usage.idle_note() else return tenants_part
  "{tenants_part}. {idle_note}, {owners_part}"
}

// Tenants with the same months pay the same, apart from odd centavos.
fn describe_shares(users: [(Tenant, Reais)]) -> Text? {
  (first, first_share) = try users.first()
  if users.size == 1 { return "{first.name} pays {figures.money(first_share)}" }
  shares = users.map(((_, share)) => share)
  (least, most) = (try shares.min(), try shares.max())
  amount = if least == most {
    figures.money(least)
  } else if users.all(((tenant, _)) => tenant.term == first.term) {
    "about {figures.money(first_share)}"
  } else {
    "{figures.money(least)} to {figures.money(most)}"
  }

  "{users.size} tenants pay {amount} each"
}

pub view CostsPanel() {
  live columns = [
    column("position", "Section", sortable: false),
    column("section.height", "Length", sortable: false),
    column("section.cost", "Yearly cost", sortable: false),
    column("sharing", "Who pays the {desk.today.blend.height}% shared by height", sortable: false),
    data_table.actions_column("Remove"),
  ]
  live table = data_table.table(@rows, row => "{row.position}", @columns)

  <div class="stack">
    <Table table={@table} label="Sections" cards={false} class="ledger costs" cell={Cell}/>
    <div class="row">
      <button
        disabled={@rows.size == max_sections}
        on.click={desk.change(workbook => workbook.current.mast.add_section())}
      >
        <Icon name={icons.plus}/>"Add a section on top"
      </button>
      <p class="end sum">
        "{@mast_now.height()} m in all, for "
        <b>{figures.money(@mast_now.yearly_cost())}</b>
        " a year"
      </p>
    </div>
  </div>
}

view Cell(row: Row, field: Text) {
  live number = row.position + 1

  fn set(section: Section) {
    position = row.position
    desk.change(workbook => workbook.current.mast.set_section(position, section))
  }

  match field {
    "position" => {
      <b>"{@number}"</b>
      <span class="muted span">"{row.base}–{row.base + row.section.height} m"</span>
    }
    "section.height" => <MetersEntry
      label="Length of section {@number}"
      meters={row.section.height}
      least={min_section_height}
      most={max_section_height}
      on.enter={set(Section { ..row.section, height: value })}
    />
    "section.cost" => <CostEntry
      label="Yearly cost of section {@number}"
      cost={row.section.cost}
      on.enter={set(Section { ..row.section, cost: value })}
    />
    "sharing" => "{row.sharing}"
    else => <button
      class="ghost icon small"
      aria-label="Remove section {@number}"
      disabled={@rows.size == 1}
      on.click={desk.change(workbook => workbook.current.mast.remove_section(row.position))}
    >
      <Icon name={icons.trash_2}/>
    </button>
  }
}
