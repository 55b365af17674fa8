// Small masts for the tests, with figures that are easy to work out by hand.
import ./antenna { Antenna, Area, Face, Foot, Length, Power }
import ./mast { Cost, Id, Lease, Mast, Section }

// Each section is ten meters tall.
pub fn bare_mast(costs: [Cost]) -> Mast {
  var mast = Mast(Section { height: 10, cost: costs[0] })
  for position in 1..costs.size {
    mast.add_section()
    mast.set_section(position, Section { height: 10, cost: costs[position] })
  }

  mast
}

pub fn panel(
  face: Face,
  foot: Foot,
  length: Length = 2,
  area: Area = 1,
  power: Power = 1,
) -> Antenna {
  Antenna { kind: :phone, face, foot, length, area, power }
}

// Tenants and leases are both numbered from 1, in the order that they're added.
pub fn rent(edit mast: Mast, name: Str, antennas: [Antenna]) {
  tenant: Id = mast.tenants.size + 1
  mast.add_tenant(tenant, name)
  for antenna in antennas { mast.mount(mast.new_lease_id(), Lease { tenant, antenna }) }
}
