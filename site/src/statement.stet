// How one tenant's bill for one month comes about. The tenant is shown this, so it has no place for
// another's name or bill.
import ./arrangement { Arrangement }
import ./billing { bill_month }
import ./blend { Blend }
import ./figures { Reais }
import ./mast { Id, Mast }
import ./month { Month }
import ./sharing { leverage_of, needs_section, power_of, sections_needed }

pub data SectionLine { base: Int, top: Int, yearly_cost: Reais, sharers: Size, amount: Reais }

// A tenant's leverage or power, and that of all of a month's tenants together.
pub data Portion { own: Int, whole: Int }

pub data PotLine { portion: Portion, amount: Reais }

pub data Statement {
  name: Text,
  month: Month,
  blend: Blend,

  // The sections that it needs, from the ground up.
  sections: List<SectionLine>,
  wind: PotLine,
  power: PotLine,
  total: Reais,
}

// It's none unless the tenant has a lease in that month.
pub fn Statement.of(arrangement: Arrangement, id: Id, month: Month) -> Statement? {
  mast = arrangement.mast.during(month)
  billed = bill_month(arrangement.mast, arrangement.blend, month)
  position = try billed.bills.find_where(bill => bill.tenant.id == id)
  bill = billed.bills[position]

  sections = List.filled_by(sections_needed(mast, id), section => SectionLine {
    base: mast.base_of(section),
    top: mast.base_of(section + 1),
    yearly_cost: mast.sections[section].cost,
    sharers: mast.tenants.count(tenant => needs_section(mast, tenant.id, section)),
    amount: billed.sections[section].tenants[position],
  })

  Statement {
    name: bill.tenant.name,
    month,
    blend: arrangement.blend,
    sections,
    wind: PotLine { portion: Portion.of_leverage(mast, id), amount: bill.parts.wind },
    power: PotLine { portion: Portion.of_power(mast, id), amount: bill.parts.power },
    total: bill.total(),
  }
}

pub fn Portion.of_leverage(mast: Mast, tenant: Id) -> Portion {
  Portion { own: leverage_of(mast, tenant), whole: mast.tenants.sum(it => leverage_of(mast, it.id)) }
}

pub fn Portion.of_power(mast: Mast, tenant: Id) -> Portion {
  Portion { own: power_of(mast, tenant), whole: mast.tenants.sum(it => power_of(mast, it.id)) }
}

pub fn Portion.percent(self) -> Text { figures.percent(@own, @whole) }
