// How a whole year's cost is shared among all of a mast's tenants, whatever their months. Each
// section's cost is divided among the three methods. Its height part is shared equally by the
// tenants who need that section, and the wind and power parts of the whole mast are shared in
// proportion to leverage and to electricity.
import ./antenna { Antenna }
import ./blend { Blend, ByMethod, Method }
import ./figures { Reais }
import ./mast { Id, Mast, Section, Tenant }
import ./month { Month }
import ./split { Split, has_no_refunds, is_fair, is_shared_by, total }
import ./twelfths { deal_split }

pub data Bill { tenant: Tenant, parts: ByMethod }

pub fn Bill.total(self) -> Reais {
  claim result.units == centavos(@parts)

  @parts.total()
}

// The bills for a whole year, or for one month's twelfth of it.
pub data Sharing {
  // One for each tenant, in the mast's order.
  bills: List<Bill>,
  owner: ByMethod,

  // Who pays the height part of each section, from the ground up.
  sections: List<Split>,
}

// It's nothing for a tenant who has no bill here.
pub fn Sharing.parts_of(self, tenant: Id) -> ByMethod {
  @bills.first_where(bill => bill.tenant.id == tenant)?.parts
    else ByMethod { height: 0, wind: 0, power: 0 }
}

// So is this.
pub fn Sharing.share_of_section(self, section: Size, tenant: Id) -> Reais {
  position = @bills.find_where(bill => bill.tenant.id == tenant) else return 0
  @sections[section].tenants[position]
}

fn Sharing.split_by(self, method: Method) -> Split {
  Split { tenants: @bills.map(bill => bill.parts.of_method(method)), owner: @owner.of_method(method) }
}

// The sections are dealt from the ground up, then wind, and then power.
pub fn Sharing.twelfth(self, month: Month) -> Sharing {
  var dealt = 0, sections = List<Split>()
  for split in @sections { sections.push(deal_split(split, month, edit dealt)) }
  by_wind = deal_split(@split_by(:wind), month, edit dealt)
  by_power = deal_split(@split_by(:power), month, edit dealt)

  by_height = Split.sum(sections, @bills.size)
  owner = ByMethod { height: by_height.owner, wind: by_wind.owner, power: by_power.owner }
  tenants = @bills.map(bill => bill.tenant)
  Sharing { bills: itemize(tenants, by_height, by_wind, by_power), owner, sections }
}

// A tenant needs a section if any part of one of its antennas is in that section or above it.
pub fn needs_section(mast: Mast, tenant: Id, section: Size) -> Bool {
  require section < mast.sections.size
  claim result == reaches(mast, section, tenant)

  base = mast.base_of(section)
  mast.leases.any((_, lease) => lease.tenant == tenant and lease.antenna.top() > base)
}

// How many sections a tenant needs. They're always the lowest ones.
pub fn sections_needed(mast: Mast, tenant: Id) -> Size {
  claim result <= mast.sections.size
  claim every section in 0..mast.sections.size {
    reaches(mast, section, tenant) == (section < result)
  }

  var count: Size = 0
  while count < mast.sections.size and needs_section(mast, tenant, count) { count += 1 }
  count
}

pub fn leverage_of(mast: Mast, tenant: Id) -> Int {
  claim result >= 0 and result == leverage(mast, tenant)
  claim (result > 0) == has_antenna(mast, tenant)

  mast.leases.values()
    .sum(lease => if lease.tenant == tenant { lease.antenna.leverage() } else { 0 })
}

// In hundredths of a kilowatt.
pub fn power_of(mast: Mast, tenant: Id) -> Int {
  claim result >= 0 and result == power(mast, tenant)
  claim (result > 0)
    == any _, lease in mast.leases { lease.tenant == tenant and lease.antenna.power > 0 }

  mast.leases.values()
    .sum(lease => if lease.tenant == tenant { lease.antenna.power.units } else { 0 })
}

pub fn share(mast: Mast, blend: Blend) -> Sharing {
  claim result.bills.map(bill => bill.tenant) == mast.tenants

  // The bills add up to the yearly cost, to the centavo.
  claim result.bills.sum(bill => centavos(bill.parts)) + centavos(result.owner)
    == mast.sections.sum(section => section.cost.units)

  // Nobody is ever paid to be on the mast, and nor is the owner.
  claim every bill in result.bills { is_a_charge(bill.parts) }
  claim is_a_charge(result.owner)

  // Each section keeps the height method's rules, and what anyone pays for height is just the sum
  // of their shares of the sections.
  claim result.sections.size == mast.sections.size
  claim every section, split in result.sections { keeps_height_rules(mast, blend, section, split) }
  claim every i, bill in result.bills {
    bill.parts.height.units == result.sections.sum(split => split.tenants[i].units)
  }

  claim result.owner.height.units == result.sections.sum(split => split.owner.units)

  // The rest is shared in proportion to leverage and to electricity.
  spec pot = pots_of(mast.sections, blend)
  spec leverages = mast.tenants.map(tenant => leverage(mast, tenant.id))
  spec powers = mast.tenants.map(tenant => power(mast, tenant.id))
  claim every i, bill in result.bills {
    is_fair(bill.parts.wind, pot.wind, leverages[i], leverages.sum())
      and is_fair(bill.parts.power, pot.power, powers[i], powers.sum())
  }

  // The owner pays none of a pot that a tenant has a share in, and all of one that nobody has.
  claim result.owner.wind == if mast.leases.is_empty() { pot.wind } else { Reais(0) }
  claim result.owner.power == if draws_power(mast) { Reais(0) } else { pot.power }

  // A tenant with nothing on the mast is never charged.
  claim every bill in result.bills {
    centavos(bill.parts) == 0 or has_antenna(mast, bill.tenant.id)
  }

  pots = pots_of(mast.sections, blend)
  sections = share_sections(mast, blend)
  by_height = Split.sum(sections, mast.tenants.size)
  by_wind = share_wind(mast, pots.wind)
  by_power = share_power(mast, pots.power)

  // A tenant with no antenna has no share of any section, no leverage and no power.
  prove every i, tenant in mast.tenants {
    has_antenna(mast, tenant.id) or every split in sections { split.tenants[i] == 0 }
  }

  prove every i, tenant in mast.tenants {
    has_antenna(mast, tenant.id) or by_height.tenants[i] == 0
  }

  prove every tenant in mast.tenants {
    has_antenna(mast, tenant.id) or (leverage(mast, tenant.id) == 0 and power(mast, tenant.id) == 0)
  }

  prove every i, tenant in mast.tenants {
    has_antenna(mast, tenant.id) or (by_wind.tenants[i] == 0 and by_power.tenants[i] == 0)
  }

  owner = ByMethod { height: by_height.owner, wind: by_wind.owner, power: by_power.owner }
  Sharing { bills: itemize(mast.tenants, by_height, by_wind, by_power), owner, sections }
}

// How much of the whole mast's cost each method shares out.
pub fn pots_of(sections: [Section], blend: Blend) -> ByMethod {
  claim is_a_charge(result)
  claim centavos(result) == sections.sum(section => section.cost.units)
  claim result.height.units == sections.sum(section => blend.divide(section.cost).height.units)
  claim result.wind.units == sections.sum(section => blend.divide(section.cost).wind.units)

  var pots = ByMethod { height: 0, wind: 0, power: 0 }
  for done, section in sections {
    invariant pots.height.units == sections[..done].sum(it => blend.divide(it.cost).height.units)

    parts = blend.divide(section.cost)
    pots.height += parts.height
    pots.wind += parts.wind
    pots.power += parts.power
  }

  pots
}

fn share_sections(mast: Mast, blend: Blend) -> List<Split> {
  claim result.size == mast.sections.size
  claim every section, split in result { keeps_height_rules(mast, blend, section, split) }
  claim result.sum(total) == mast.sections.sum(section => blend.divide(section.cost).height.units)

  var splits = List<Split>()
  for position, section in mast.sections {
    splits.push(share_section(mast, position, blend.divide(section.cost).height))
  }

  splits
}

fn share_section(mast: Mast, section: Size, pot: Reais) -> Split {
  proved require section < mast.sections.size and pot >= 0
  claim is_section_shared(mast, section, pot, result)

  weights = mast.tenants.map(tenant => if needs_section(mast, tenant.id, section) { 1 } else { 0 })

  // With a weight of one each, a proportional share is an equal one.
  prove weights.sum() == mast.tenants.count(tenant => reaches(mast, section, tenant.id))

  Split.by_weight(pot, weights)
}

fn share_wind(mast: Mast, pot: Reais) -> Split {
  proved require pot >= 0
  claim is_shared_by(result, pot, mast.tenants.map(tenant => leverage(mast, tenant.id)))
  claim result.owner == if mast.leases.is_empty() { pot } else { Reais(0) }

  weights = mast.tenants.map(tenant => leverage_of(mast, tenant.id))
  prove weights == mast.tenants.map(tenant => leverage(mast, tenant.id))
  Split.by_weight(pot, weights)
}

fn share_power(mast: Mast, pot: Reais) -> Split {
  proved require pot >= 0
  claim is_shared_by(result, pot, mast.tenants.map(tenant => power(mast, tenant.id)))
  claim result.owner == if draws_power(mast) { Reais(0) } else { pot }

  weights = mast.tenants.map(tenant => power_of(mast, tenant.id))
  Split.by_weight(pot, weights)
}

fn itemize(tenants: [Tenant], height: Split, wind: Split, power: Split) -> List<Bill> {
  proved require tenants.size == height.tenants.size == wind.tenants.size == power.tenants.size
  claim result.size == tenants.size
  claim every i, bill in result {
    bill.tenant == tenants[i]
      and bill.parts
        == ByMethod { height: height.tenants[i], wind: wind.tenants[i], power: power.tenants[i] }
  }

  claim result.sum(bill => centavos(bill.parts))
      + height.owner.units
      + wind.owner.units
      + power.owner.units
    == total(height) + total(wind) + total(power)

  var bills = List<Bill>()
  for i, tenant in tenants {
    parts = ByMethod { height: height.tenants[i], wind: wind.tenants[i], power: power.tenants[i] }
    bills.push(Bill { tenant, parts })
  }

  bills
}

pub spec fn centavos(parts: ByMethod) -> Int {
  parts.height.units + parts.wind.units + parts.power.units
}

spec fn is_a_charge(parts: ByMethod) -> Bool {
  parts.height >= 0 and parts.wind >= 0 and parts.power >= 0
}

// The claims' own account of "at or above", which shares no code with `needs_section`.
spec fn is_at_or_above(mast: Mast, section: Int, antenna: Antenna) -> Bool {
  0 <= section < mast.sections.size
    and antenna.foot + antenna.length > mast.sections[..section].sum(below => below.height)
}

pub spec fn reaches(mast: Mast, section: Int, tenant: Id) -> Bool {
  any _, lease in mast.leases {
    lease.tenant == tenant and is_at_or_above(mast, section, lease.antenna)
  }
}

// The sum of each antenna's area times the height of its middle. Doubling the height keeps it
// whole.
spec fn leverage(mast: Mast, tenant: Id) -> Int {
  mast.leases.values()
    .filter(lease => lease.tenant == tenant)
    .sum(lease => lease.antenna.area.units * (2 * lease.antenna.foot + lease.antenna.length))
}

spec fn power(mast: Mast, tenant: Id) -> Int {
  mast.leases.values()
    .filter(lease => lease.tenant == tenant)
    .sum(lease => lease.antenna.power.units)
}

spec fn has_antenna(mast: Mast, tenant: Id) -> Bool {
  any _, lease in mast.leases { lease.tenant == tenant }
}

spec fn draws_power(mast: Mast) -> Bool {
  any _, lease in mast.leases { lease.antenna.power > 0 }
}

// A section is paid for only by tenants at or above it, who pay the same to within a centavo. The
// owner pays for it if no antenna gets that high, and otherwise pays nothing.
spec fn is_section_shared(mast: Mast, section: Int, pot: Reais, split: Split) -> Bool {
  is_used = any _, lease in mast.leases { is_at_or_above(mast, section, lease.antenna) }
  users = mast.tenants.count(tenant => reaches(mast, section, tenant.id))

  split.tenants.size == mast.tenants.size
    and total(split) == pot.units
    and has_no_refunds(split)
    and split.owner == (if is_used { Reais(0) } else { pot })
    and every i, tenant in mast.tenants {
      if reaches(mast, section, tenant.id) {
        (split.tenants[i].units * users - pot.units).abs() < users
      } else {
        split.tenants[i] == 0
      }
    }
}

spec fn keeps_height_rules(mast: Mast, blend: Blend, section: Int, split: Split) -> Bool {
  is_section_shared(mast, section, blend.divide(mast.sections[section].cost).height, split)
}
