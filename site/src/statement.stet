// How one tenant's bill for one month comes about. The tenant is shown this, so it has no place for
// another's name or bill.
import ./arrangement { Arrangement }
import ./billing { bill_month }
import ./blend { Blend }
import ./figures { Reais }
import ./load { Load, during, loads_of }
import ./mast { Id }
import ./month { Month }

pub data SectionLine { base: Int, top: Int, yearly_cost: Reais, sharers: Size, amount: Reais }

// A tenant's leverage or power, and that of all of a month's tenants together.
pub data Portion { own: Int, whole: Int }

pub data PotLine { portion: Portion, amount: Reais }

pub data Statement {
  name: Text,
  month: Month,
  blend: Blend,

  // The sections that it needs, from the ground up.
  sections: List<SectionLine>,
  wind: PotLine,
  power: PotLine,
  total: Reais,
}

// It's none unless the tenant has a lease in that month.
pub fn Statement.of(arrangement: Arrangement, id: Id, month: Month) -> Statement? {
  mast = arrangement.mast
  present = during(loads_of(mast), month)
  position = try present.find_where(load => load.tenant.id == id)
  billed = bill_month(mast, arrangement.blend, month)
  (load, bill) = (present[position], billed.bills[position])

  sections = List.filled_by(load.sections, section => SectionLine {
    base: mast.base_of(section),
    top: mast.base_of(section + 1),
    yearly_cost: mast.sections[section].cost,
    sharers: present.count(other => section < other.sections),
    amount: billed.sections[section].tenants[position],
  })

  Statement {
    name: bill.tenant.name,
    month,
    blend: arrangement.blend,
    sections,
    wind: PotLine { portion: Portion.of_leverage(load, present), amount: bill.parts.wind },
    power: PotLine { portion: Portion.of_power(load, present), amount: bill.parts.power },
    total: bill.total(),
  }
}

pub fn Portion.of_leverage(load: Load, present: [Load]) -> Portion {
  Portion { own: load.leverage, whole: present.sum(it => it.leverage) }
}

pub fn Portion.of_power(load: Load, present: [Load]) -> Portion {
  Portion { own: load.power, whole: present.sum(it => it.power) }
}

pub fn Portion.percent(self) -> Text { figures.percent(@own, @whole) }
