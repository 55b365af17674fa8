// How one tenant's bill for one month comes about. The tenant is shown this, so it has no place for
// another's name or bill.
import ./arrangement { Arrangement }
import ./billing { bill_month }
import ./blend { Blend }
import ./figures { Reais }
import ./load { Load, during, is_true_of, loads_of, reaches }
import ./mast { Id, is_leasing }
import ./month { Month }
import ./sharing { centavos }

pub data SectionLine { base: Int, top: Int, yearly_cost: Reais, sharers: Size, amount: Reais }

// A tenant's leverage or power, and that of all of a month's tenants together.
pub data Portion { own: Int, whole: Int }

pub data PotLine { portion: Portion, amount: Reais }

pub data Statement {
  name: Text,
  month: Month,
  blend: Blend,

  // The sections that it needs, from the ground up.
  sections: List<SectionLine>,
  wind: PotLine,
  power: PotLine,
  total: Reais,
}

// It's none unless the tenant has a lease in that month.
pub fn Statement.of(arrangement: Arrangement, id: Id, month: Month) -> Statement? {
  spec own = bill_month(arrangement.mast, arrangement.blend, month)
  claim (result is not none)
    == any tenant in arrangement.mast.tenants { tenant.id == id and is_leasing(tenant, month) }

  // Its name and its amounts are those of that tenant's own bill, and its lines add up to its
  // total.
  claim if result is some(found) {
    any bill in own.bills {
      bill.tenant.id == id
        and found.name == bill.tenant.name
        and found.sections.sum(line => line.amount.units) == bill.parts.height.units
        and found.wind.amount == bill.parts.wind
        and found.power.amount == bill.parts.power
        and found.total.units == centavos(bill.parts)
    }
  }

  // It has a line for just the sections that the tenant needs.
  claim if result is some(found) {
    every section in 0..arrangement.mast.sections.size {
      reaches(arrangement.mast, section, id) == (section < found.sections.size)
    }
  }

  mast = arrangement.mast
  present = during(loads_of(mast), month)
  position = try present.find_where(load => load.tenant.id == id)
  billed = bill_month(mast, arrangement.blend, month)
  (load, bill) = (present[position], billed.bills[position])

  sections = List.filled_by(load.sections, section => SectionLine {
    base: mast.base_of(section),
    top: mast.base_of(section + 1),
    yearly_cost: mast.sections[section].cost,
    sharers: present.count(other => section < other.sections),
    amount: billed.sections[section].tenants[position],
  })

  prove present.map(it => it.tenant) == billed.bills.map(it => it.tenant)
  prove load.tenant == bill.tenant and is_true_of(load, mast)
  prove every section in load.sections..billed.sections.size {
    billed.sections[section].tenants[position] == 0
  }

  prove billed.sections[load.sections..].sum(split => split.tenants[position].units) == 0
  prove sections.sum(line => line.amount.units)
    == billed.sections[..load.sections].sum(split => split.tenants[position].units)
  prove sections.sum(line => line.amount.units) == bill.parts.height.units

  Statement {
    name: bill.tenant.name,
    month,
    blend: arrangement.blend,
    sections,
    wind: PotLine { portion: Portion.of_leverage(load, present), amount: bill.parts.wind },
    power: PotLine { portion: Portion.of_power(load, present), amount: bill.parts.power },
    total: bill.total(),
  }
}

pub fn Portion.of_leverage(load: Load, present: [Load]) -> Portion {
  Portion { own: load.leverage, whole: present.sum(it => it.leverage) }
}

pub fn Portion.of_power(load: Load, present: [Load]) -> Portion {
  Portion { own: load.power, whole: present.sum(it => it.power) }
}

pub fn Portion.percent(self) -> Text { figures.percent(@own, @whole) }
