// Small masts for the tests, with figures that are easy to work out by hand.
import ./antenna { Antenna, Area, Face, Foot, Length, Power }
import ./mast { Cost, Id, Lease, Mast, Section }

// Each section is ten meters tall.
pub fn bare_mast(costs: [Cost]) -> Mast {
  var mast = Mast(Section { height: 10, cost: costs[0] })
  for position in 1..costs.size {
    mast.add_section()
    mast.set_section(position, Section { height: 10, cost: costs[position] })
  }

  mast
}

pub fn panel(
  face: Face,
  foot: Foot,
  length: Length = 2,
  area: Area = 1,
  power: Power = 1,
) -> Antenna {
  Antenna { kind: :phone, face, foot, length, area, power }
}

// Tenants and leases are both numbered from 1, in the order that they're added.
pub fn rent(edit mast: Mast, name: Str, antennas: [Antenna]) {
  tenant: Id = mast.tenants.size + 1
  mast.add_tenant(tenant, name)
  for antenna in antennas { mast.mount(mast.new_lease_id(), Lease { tenant, antenna }) }
}

// Four sections cost 900, 600, 400 and 100 reais, and nobody needs the top one.
//
//          top    leverage        power
//   Ana    28 m   2 × 26 = 52     6 kW
//   Bia    20 m   1 × 18 + 2 × 5  3 kW
//   Caio   10 m   2.5 × 8 = 20    1 kW
pub fn three_tenants() -> Mast {
  var mast = bare_mast([900, 600, 400, 100])
  rent(edit mast, "Ana", [panel(:front, 24, length: 4, area: 2, power: 6)])
  rent(edit mast, "Bia", [panel(:left, 16, length: 4, power: 2), panel(:left, 4, area: 2)])
  rent(edit mast, "Caio", [panel(:right, 6, length: 4, area: 2.5)])
  mast
}

// As many tenants and sections as a mast can have, with long names and large costs.
pub fn crowded_mast() -> Mast {
  var mast = bare_mast(List.filled(10, Cost(9_876_543.21)))
  for i in 0..12 {
    antennas = [panel(Face.all[i % 3], 70 + i / 3 * 4, length: 4), panel(:front, i * 5, power: 30)]
    rent(edit mast, "Rádio e Televisão Educativa da Serra {i + 1}", antennas)
  }

  mast
}
