// How a whole year's cost is shared among some tenants, whatever their months. Each
// section's cost is divided among the three methods. Its height part is shared equally by the
// tenants who need that section, and the wind and power parts of the whole mast are shared in
// proportion to leverage and to electricity.
import ./blend { Blend, ByMethod, Method }
import ./figures { Reais }
import ./load { Load }
import ./mast { Id, Section, Tenant }
import ./month { Month }
import ./split { Split, has_no_refunds, is_fair, is_shared_by, total }
import ./twelfths { deal_split, first_twelfth, is_twelfth }

pub data Bill { tenant: Tenant, parts: ByMethod }

pub fn Bill.total(self) -> Reais {
  claim result.units == centavos(@parts)

  @parts.total()
}

// The bills for a whole year, or for one month's twelfth of it.
pub data Sharing {
  // One for each tenant, in the mast's order.
  bills: List<Bill>,
  owner: ByMethod,

  // Who pays the height part of each section, from the ground up.
  sections: List<Split>,
}

// It's nothing for a tenant who has no bill here.
pub fn Sharing.parts_of(self, tenant: Id) -> ByMethod {
  claim (any bill in @bills { bill.tenant.id == tenant and bill.parts == result })
    or (result == ByMethod { height: 0, wind: 0, power: 0 }
      and every bill in @bills { bill.tenant.id != tenant })

  @bills.first_where(bill => bill.tenant.id == tenant)?.parts
    else ByMethod { height: 0, wind: 0, power: 0 }
}

// This too is nothing for a tenant who has no bill here.
pub fn Sharing.share_of_section(self, section: Size, tenant: Id) -> Reais {
  position = @bills.find_where(bill => bill.tenant.id == tenant) else return 0
  @sections[section].tenants[position]
}

pub fn Sharing.split_by(self, method: Method) -> Split {
  Split {
    tenants: @bills.map(bill => bill.parts.of_method(method)),
    owner: @owner.of_method(method),
  }
}

// The sections are dealt from the ground up, then wind, and then power.
pub fn Sharing.twelfth(self, month: Month) -> Sharing {
  proved require is_itemized(self)
  claim is_twelfth_of_year(result, self, month)
  claim all_bills(result) == first_twelfth(all_bills(self), month)
  claim every i, bill in @bills {
    centavos(bill.parts) > 0 or centavos(result.bills[i].parts) == 0
  }

  var dealt = 0, sections = List<Split>()
  for done, split in @sections {
    invariant sections.size == done and dealt == @sections[..done].sum(total) and dealt >= 0
    invariant sections.sum(total) == first_twelfth(dealt, month)
    invariant every part in sections { part.tenants.size == @bills.size and has_no_refunds(part) }
    invariant every i in 0..done {
      is_twelfth(sections[i], @sections[i], @sections[..i].sum(total), month)
    }

    sections.push(deal_split(split, month, edit dealt))
  }

  by_wind = deal_split(@split_by(:wind), month, edit dealt)
  by_power = deal_split(@split_by(:power), month, edit dealt)

  // A bill of nothing has no share of any section, so there's nothing of it to deal.
  prove every i, bill in @bills {
    centavos(bill.parts) > 0 or every split in @sections { split.tenants[i] == 0 }
  }

  prove every i, bill in @bills {
    centavos(bill.parts) > 0 or every split in sections { split.tenants[i] == 0 }
  }

  Sharing.of(@bills.map(bill => bill.tenant), sections, by_wind, by_power)
}

fn Sharing.of(tenants: [Tenant], take sections: List<Split>, wind: Split, power: Split) -> Sharing {
  proved require every split in sections {
    split.tenants.size == tenants.size and has_no_refunds(split)
  }

  proved require wind.tenants.size == tenants.size and has_no_refunds(wind)
  proved require power.tenants.size == tenants.size and has_no_refunds(power)
  claim result.bills.map(bill => bill.tenant) == tenants
  claim result.sections == sections
  claim result.split_by(:wind) == wind and result.split_by(:power) == power
  claim is_itemized(result)

  height = Split.sum(sections, tenants.size)
  owner = ByMethod { height: height.owner, wind: wind.owner, power: power.owner }
  Sharing { bills: itemize(tenants, height, wind, power), owner, sections }
}

pub fn share(sections: [Section], blend: Blend, loads: [Load]) -> Sharing {
  claim result.bills.map(bill => bill.tenant) == loads.map(load => load.tenant)
  claim is_itemized(result)

  // The bills add up to the yearly cost, to the centavo.
  claim all_bills(result) == sections.sum(section => section.cost.units)

  // Each section keeps the height method's rules.
  claim result.sections.size == sections.size
  claim every section, split in result.sections {
    keeps_height_rules(sections, blend, loads, section, split)
  }

  // The rest is shared in proportion to leverage and to electricity.
  spec pot = pots_of(sections, blend)
  spec leverages = loads.map(load => load.leverage)
  spec powers = loads.map(load => load.power)
  claim every i, bill in result.bills {
    is_fair(bill.parts.wind, pot.wind, leverages[i], leverages.sum())
      and is_fair(bill.parts.power, pot.power, powers[i], powers.sum())
  }

  // The owner pays none of a pot that a tenant has a share in, and all of one that nobody has.
  claim result.owner.wind == if loads.any(load => load.leverage > 0) { Reais(0) } else { pot.wind }
  claim result.owner.power == if loads.any(load => load.power > 0) { Reais(0) } else { pot.power }

  // A tenant with nothing on the mast is never charged.
  claim every i, load in loads { not is_idle(load) or centavos(result.bills[i].parts) == 0 }

  pots = pots_of(sections, blend)
  splits = share_sections(sections, blend, loads)
  by_wind = Split.by_weight(pots.wind, loads.map(load => load.leverage))
  by_power = Split.by_weight(pots.power, loads.map(load => load.power))

  // A tenant with no antenna has no share of any section.
  prove every i, load in loads {
    not is_idle(load) or every split in splits { split.tenants[i] == 0 }
  }

  Sharing.of(loads.map(load => load.tenant), splits, by_wind, by_power)
}

// How much of the whole mast's cost each method shares out.
pub fn pots_of(sections: [Section], blend: Blend) -> ByMethod {
  claim is_a_charge(result)
  claim centavos(result) == sections.sum(section => section.cost.units)
  claim result.height.units == sections.sum(section => blend.divide(section.cost).height.units)
  claim result.wind.units == sections.sum(section => blend.divide(section.cost).wind.units)

  var pots = ByMethod { height: 0, wind: 0, power: 0 }
  for done, section in sections {
    invariant pots.height.units == sections[..done].sum(it => blend.divide(it.cost).height.units)

    parts = blend.divide(section.cost)
    pots.height += parts.height
    pots.wind += parts.wind
    pots.power += parts.power
  }

  pots
}

fn share_sections(sections: [Section], blend: Blend, loads: [Load]) -> List<Split> {
  claim result.size == sections.size
  claim every section, split in result {
    keeps_height_rules(sections, blend, loads, section, split)
  }

  claim result.sum(total) == sections.sum(section => blend.divide(section.cost).height.units)

  var splits = List<Split>()
  for position, section in sections {
    splits.push(share_section(loads, position, blend.divide(section.cost).height))
  }

  splits
}

fn share_section(loads: [Load], section: Size, pot: Reais) -> Split {
  proved require pot >= 0
  claim is_section_shared(loads, section, pot, result)

  weights = loads.map(load => if section < load.sections { 1 } else { 0 })

  // With a weight of one each, a proportional share is an equal one.
  prove weights.sum() == loads.count(load => section < load.sections)

  Split.by_weight(pot, weights)
}

fn itemize(tenants: [Tenant], height: Split, wind: Split, power: Split) -> List<Bill> {
  proved require tenants.size == height.tenants.size == wind.tenants.size == power.tenants.size
  claim result.size == tenants.size
  claim every i, bill in result {
    bill.tenant == tenants[i]
      and bill.parts
        == ByMethod { height: height.tenants[i], wind: wind.tenants[i], power: power.tenants[i] }
  }

  claim result.sum(bill => centavos(bill.parts))
      + height.owner.units
      + wind.owner.units
      + power.owner.units
    == total(height) + total(wind) + total(power)

  var bills = List<Bill>()
  for i, tenant in tenants {
    parts = ByMethod { height: height.tenants[i], wind: wind.tenants[i], power: power.tenants[i] }
    bills.push(Bill { tenant, parts })
  }

  bills
}

pub spec fn centavos(parts: ByMethod) -> Int {
  parts.height.units + parts.wind.units + parts.power.units
}

pub spec fn all_bills(sharing: Sharing) -> Int {
  sharing.bills.sum(bill => centavos(bill.parts)) + centavos(sharing.owner)
}

// Nothing is negative, and what anyone pays for height is the sum of their shares of the sections.
pub spec fn is_itemized(sharing: Sharing) -> Bool {
  (every split in sharing.sections {
    split.tenants.size == sharing.bills.size and has_no_refunds(split)
  })
    and (every i, bill in sharing.bills {
      is_a_charge(bill.parts)
        and bill.parts.height.units == sharing.sections.sum(split => split.tenants[i].units)
    })
    and is_a_charge(sharing.owner)
    and sharing.owner.height.units == sharing.sections.sum(split => split.owner.units)
    and all_bills(sharing)
      == sharing.sections.sum(total)
        + total(sharing.split_by(:wind))
        + total(sharing.split_by(:power))
}

// `part` bills the same tenants as `year`, and each of its shares is the month's twelfth of the
// year's, dealt in its turn.
pub spec fn is_twelfth_of_year(part: Sharing, year: Sharing, month: Month) -> Bool {
  heights = year.sections.sum(total)
  (wind, power) = (year.split_by(:wind), year.split_by(:power))

  is_itemized(part)
    and part.bills.map(bill => bill.tenant) == year.bills.map(bill => bill.tenant)
    and part.sections.size == year.sections.size
    and (every section, split in year.sections {
      is_twelfth(part.sections[section], split, year.sections[..section].sum(total), month)
    })
    and is_twelfth(part.split_by(:wind), wind, heights, month)
    and is_twelfth(part.split_by(:power), power, heights + total(wind), month)
}

pub spec fn is_a_charge(parts: ByMethod) -> Bool {
  parts.height >= 0 and parts.wind >= 0 and parts.power >= 0
}

pub spec fn is_idle(load: Load) -> Bool {
  load.sections == 0 and load.leverage == 0 and load.power == 0
}

// A section is paid for only by tenants at or above it, who pay the same to within a centavo. The
// owner pays for it if none of them gets that high, and otherwise pays nothing.
spec fn is_section_shared(loads: [Load], section: Int, pot: Reais, split: Split) -> Bool {
  is_used = any load in loads { section < load.sections }
  users = loads.count(load => section < load.sections)

  split.tenants.size == loads.size
    and total(split) == pot.units
    and has_no_refunds(split)
    and split.owner == (if is_used { Reais(0) } else { pot })
    and every i, load in loads {
      if section < load.sections {
        (split.tenants[i].units * users - pot.units).abs() < users
      } else {
        split.tenants[i] == 0
      }
    }
}

spec fn keeps_height_rules(
  sections: [Section],
  blend: Blend,
  loads: [Load],
  section: Int,
  split: Split,
) -> Bool {
  is_section_shared(loads, section, blend.divide(sections[section].cost).height, split)
}
