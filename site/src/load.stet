// What a tenant asks of the mast, which is all that its share depends on.
import ./antenna { Antenna }
import ./mast { Id, Mounting, Mast, Tenant, differ_only_in, is_leasing }
import ./month { Month }

part proofs/load

// The sections that it needs are always the lowest ones, so a count says which.
pub data Load { tenant: Tenant, sections: Size, leverage: Int, power: Int }
  where leverage >= 0 and power >= 0

// In the mast's order.
pub fn loads_of(mast: Mast) -> List<Load> {
  claim result.map(load => load.tenant) == mast.tenants
  claim every load in result { is_true_of(load, mast) }

  mast.tenants.map(tenant => Load {
    tenant,
    sections: sections_needed(mast, tenant.id),
    leverage: leverage_of(mast, tenant.id),
    power: power_of(mast, tenant.id),
  })
}

// The loads of just that month's tenants.
pub fn during(loads: [Load], month: Month) -> List<Load> {
  loads.filter(load => load.tenant.term.has(month))
}

// A tenant needs a section if any part of one of its antennas is in that section or above it.
pub fn needs_section(mast: Mast, tenant: Id, section: Size) -> Bool {
  require section < mast.sections.size
  claim result == reaches(mast, section, tenant)

  base = mast.base_of(section)
  mast.mountings.any((_, mounted) => mounted.tenant == tenant and mounted.antenna.top() > base)
}

// How many sections a tenant needs. They're always the lowest ones.
pub fn sections_needed(mast: Mast, tenant: Id) -> Size {
  claim result <= mast.sections.size
  claim every section in 0..mast.sections.size {
    reaches(mast, section, tenant) == (section < result)
  }

  var count: Size = 0
  while count < mast.sections.size and needs_section(mast, tenant, count) { count += 1 }
  count
}

fn leverage_of(mast: Mast, tenant: Id) -> Int {
  claim result >= 0 and result == leverage(mast, tenant)
  claim (result > 0) == has_antenna(mast, tenant)

  mast.mountings.values()
    .sum(mounted => if mounted.tenant == tenant { mounted.antenna.leverage() } else { 0 })
}

// In hundredths of a kilowatt.
fn power_of(mast: Mast, tenant: Id) -> Int {
  claim result >= 0 and result == power(mast, tenant)
  claim (result > 0)
    == any _, mounted in mast.mountings { mounted.tenant == tenant and mounted.antenna.power > 0 }

  mast.mountings.values()
    .sum(mounted => if mounted.tenant == tenant { mounted.antenna.power.units } else { 0 })
}

pub spec fn is_true_of(load: Load, mast: Mast) -> Bool {
  id = load.tenant.id

  load.sections <= mast.sections.size
    and (every section in 0..mast.sections.size {
      reaches(mast, section, id) == (section < load.sections)
    })
    and load.leverage == leverage(mast, id)
    and (load.leverage > 0) == has_antenna(mast, id)
    and load.power == power(mast, id)
    and (load.power > 0)
      == any _, mounted in mast.mountings { mounted.tenant == id and mounted.antenna.power > 0 }
}

// The claims' own account of "at or above", which shares no code with `needs_section`.
spec fn is_at_or_above(mast: Mast, section: Int, antenna: Antenna) -> Bool {
  0 <= section < mast.sections.size
    and antenna.foot + antenna.length > mast.sections[..section].sum(below => below.height)
}

pub spec fn reaches(mast: Mast, section: Int, tenant: Id) -> Bool {
  any _, mounted in mast.mountings {
    mounted.tenant == tenant and is_at_or_above(mast, section, mounted.antenna)
  }
}

// The sum of each antenna's area times the height of its middle. Doubling the height keeps it
// whole.
spec fn leverage(mast: Mast, tenant: Id) -> Int {
  mast.mountings.values()
    .filter(mounted => mounted.tenant == tenant)
    .sum(
      mounted => mounted.antenna.area.units * (2 * mounted.antenna.foot + mounted.antenna.length)
    )
}

spec fn power(mast: Mast, tenant: Id) -> Int {
  mast.mountings.values()
    .filter(mounted => mounted.tenant == tenant)
    .sum(mounted => mounted.antenna.power.units)
}

pub spec fn has_antenna(mast: Mast, tenant: Id) -> Bool {
  any _, mounted in mast.mountings { mounted.tenant == tenant }
}
