// One tenant: how its bill comes about, and the antennas that it has on the mast.
import icons { Icon }
import widgets/toasts
import ./antenna { Antenna, leverage_per_cubic_meter }
import ./antenna_fields { AntennaFields }
import ./blend { Method }
import ./desk
import ./entry { NameEntry }
import ./figures { Measure }
import ./load { during, loads_of }
import ./mast { Id, Mast, Tenant }
import ./month { Month, Term }
import ./parts { PayerName }
import ./question
import ./screen
import ./statement { Portion }
import ./term_fields { TermFields }

pub view TenantPanel() {
  <div class="stack">
    if screen.tenant is some(chosen) {
      <div class="row chips" role="group" aria-label="Tenant to show">
        for tenant in desk.today.mast.tenants {
          <button
            class="small"
            aria-pressed={tenant.id == chosen.id}
            on.click={screen.show_tenant(tenant.id)}
          >
            <PayerName payer={:tenant(tenant)}/>
          </button>
        }
      </div>
      <YearlyBill tenant={chosen}/>
      <Editor key={chosen.id} tenant={chosen}/>
    } else {
      <div class="empty">
        <p>"Nobody rents space on this mast yet."</p>
        <button on.click={screen.open(:newcomer)}>"Add a tenant"</button>
      </div>
    }
  </div>
}

view YearlyBill(tenant: Tenant) {
  bill = desk.billing.bill_of(tenant.id) else return

  <dl class="yearly-bill color-{tenant.color}">
    for method in Method.all {
      <div>
        <dt><i class="swatch fill-{method.name}"></i>{method.label}</dt>
        <dd class="reason">{reason(desk.today.mast, tenant, method)}</dd>
        <dd class="due">{figures.money(bill.parts.of_method(method))}</dd>
      </div>
    }
    <div class="total">
      <dt>"Yearly bill"</dt>
      <dd class="reason">
        "{figures.percent(bill.total().units, desk.today.mast.yearly_cost().units)} of the mast's cost"
      </dd>
      <dd class="due">{figures.money(bill.total())}</dd>
    </div>
  </dl>
}

// The facts that a tenant's share rests on, under one method.
fn reason(mast: Mast, tenant: Tenant, method: Method) -> Text {
  top = mast.antennas_of(tenant.id).map(it => it.top()).max() else return "Has no antenna"
  loads = loads_of(mast)
  load = loads.first_where(it => it.tenant.id == tenant.id) else panic("every tenant has a load")
  months = Month.all.filter(month => tenant.term.has(month)).map(month => during(loads, month))
  match method {
    :height => {
      "Reaches {top} m, so it needs {load.sections} of {mast.sections.size.with_noun("section", "sections")}"
    }
    :wind => {
      share = percent_range(months.map(present => Portion.of_leverage(load, present)))
      rounded = (load.leverage + leverage_per_cubic_meter / 2) / leverage_per_cubic_meter
      "Area times height is {figures.whole(rounded)} m³, or {share} of the leverage"
    }
    :power => {
      share = percent_range(months.map(present => Portion.of_power(load, present)))
      "Draws {figures.measure(Measure.units(load.power))} kW, or {share} of the electricity"
    }
  }
}

// A tenant's own figure is the same all year, so its percentage is lowest when the whole is
// largest.
fn percent_range(portions: [Portion]) -> Text {
  sorted = portions.sorted_by(portion => portion.whole)
  (lowest, highest) = (sorted[sorted.size - 1].percent(), sorted[0].percent())
  if lowest == highest { lowest } else { "{lowest} to {highest}" }
}

view Editor(tenant: Tenant) {
  live mounting_ids = desk.today.mast.mountings.keys()
    .filter(id => desk.today.mast.mountings.get(id)?.tenant == tenant.id)

  <TermFields term={tenant.term} on.edit={set_term(tenant.id, value)}/>
  <ul class="antennas" aria-label="Antennas of {tenant.name}" tabindex="-1">
    for index, id in @mounting_ids key id { <AntennaRow id={id} name="antenna {index + 1}"/> }
  </ul>
  <div class="row ending">
    <button on.click={add_antenna(tenant.id)}><Icon name={icons.plus}/>"Add an antenna"</button>
    <div class="end">
      <NameEntry label="Tenant's name" name={tenant.name} on.enter={rename(tenant.id, value)}/>
    </div>
    <button on.click={end_lease(tenant)}>"End the lease"</button>
  </div>
}

view AntennaRow(id: Id, name: Str) {
  mounted = desk.today.mast.mountings.get(id) else return

  <li>
    <AntennaFields name={name} antenna={mounted.antenna} on.edit={set_antenna(id, value)}/>
    <button class="ghost icon" aria-label="Remove {name}" on.click={remove_antenna(id)}>
      <Icon name={icons.trash_2}/>
    </button>
  </li>
}

fn add_antenna(tenant: Id) { desk.change(workbook => workbook.add_antenna(tenant)) }

fn set_antenna(id: Id, antenna: Antenna) {
  desk.change(workbook => workbook.set_antenna(id, antenna))
}

fn remove_antenna(id: Id) { desk.change(workbook => workbook.current.mast.unmount(id)) }

fn rename(tenant: Id, name: Str) {
  desk.change(workbook => workbook.rename_tenant(tenant, name))
}

fn set_term(tenant: Id, term: Term) {
  desk.change(workbook => workbook.current.mast.set_term(tenant, term))
}

// The bills open next, to show who makes up the difference.
action end_lease(tenant: Tenant) {
  skip if running

  ending = await question.ask_for_ending(tenant) else return
  if not desk.change(workbook => workbook.end_lease(tenant, ending)) { return }
  toasts.show(match ending {
    :after(last) => "The lease of {tenant.name} ends with {last.label}."
    :removed => "{tenant.name} has left the mast. Undo brings it back."
  })

  screen.open(:bills)
}
