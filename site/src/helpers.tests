// Small masts for the tests, with figures that are easy to work out by hand.
import ./antenna { Antenna, Area, Face, Foot, Length, Power }
import ./blend { Blend }
import ./load { loads_of }
import ./mast { Cost, Id, Lease, Mast, Section, SectionHeight }
import ./month { Term }
import ./sharing { Sharing, share }

// Each section is ten meters tall.
pub fn bare_mast(costs: [Cost]) -> Mast {
  var mast = Mast(Section { height: 10, cost: costs[0] })
  for position in 1..costs.size {
    mast.add_section()
    mast.set_section(position, Section { height: 10, cost: costs[position] })
  }

  mast
}

pub fn panel(
  face: Face,
  foot: Foot,
  length: Length = 2,
  area: Area = 1,
  power: Power = 1,
) -> Antenna {
  Antenna { kind: :phone, face, foot, length, area, power }
}

// Tenants and leases are both numbered from 1, in the order that they're added.
pub fn rent(edit mast: Mast, name: Str, antennas: [Antenna]) {
  tenant: Id = mast.tenants.size + 1
  mast.add_tenant(tenant, name)
  for antenna in antennas { mast.mount(mast.new_lease_id(), Lease { tenant, antenna }) }
}

// Four sections cost 900, 600, 400 and 100 reais, and nobody needs the top one.
//
//          top    leverage        power
//   Ana    28 m   2 × 26 = 52     6 kW
//   Bia    20 m   1 × 18 + 2 × 5  3 kW
//   Caio   10 m   2.5 × 8 = 20    1 kW
pub fn three_tenants() -> Mast {
  var mast = bare_mast([900, 600, 400, 100])
  rent(edit mast, "Ana", [panel(:front, 24, length: 4, area: 2, power: 6)])
  rent(edit mast, "Bia", [panel(:left, 16, length: 4, power: 2), panel(:left, 4, area: 2)])
  rent(edit mast, "Caio", [panel(:right, 6, length: 4, area: 2.5)])
  mast
}

// The same mast, but Ana leaves after March and Bia after June.
pub fn three_part_year() -> Mast {
  var mast = three_tenants()
  mast.set_term(1, Term { first: :january, last: :march })
  mast.set_term(2, Term { first: :january, last: :june })
  mast
}

// The same tenants, costs and bills, but the sections end at 15, 20, 50 and 60 m.
pub fn uneven_mast() -> Mast {
  var mast = three_tenants()
  mast.set_section(2, Section { height: 30, cost: 400 })
  mast.set_section(1, Section { height: 5, cost: 600 })
  mast.set_section(0, Section { height: 15, cost: 900 })
  mast
}

// The whole year at once, among all of the mast's tenants.
pub fn share_year(mast: Mast, blend: Blend) -> Sharing {
  share(mast.sections, blend, loads_of(mast))
}

pub data Wish { tenant: Int where 1 <= it <= 4, face: Face, foot: Foot, area: Area, power: Power }

// A mast for a test to generate. It has four tenants, who get the antennas that there's room for.
pub data Plan { costs: [Cost; 4], heights: [SectionHeight; 4], wishes: List<Wish> }

pub fn Plan.build(self) -> Mast {
  var mast = bare_mast(@costs)
  for position, height in @heights {
    mast.set_section(position, Section { height, cost: @costs[position] })
  }

  for name in ["Ana", "Bia", "Caio", "Davi"] { rent(edit mast, name, []) }
  for wish in @wishes {
    antenna = panel(wish.face, wish.foot % (mast.height() - 1), area: wish.area, power: wish.power)
    id = mast.new_lease_id()
    if mast.has_room(id, antenna) { mast.mount(id, Lease { tenant: wish.tenant, antenna }) }
  }

  mast
}

// The same, with leases that begin and end in any month.
pub data DatedPlan { plan: Plan, terms: [Term; 4] }

pub fn DatedPlan.build(self) -> Mast {
  var mast = @plan.build()
  for i, term in @terms { mast.set_term(i + 1, term) }
  mast
}

// As many tenants and sections as a mast can have, with long names and large costs.
pub fn crowded_mast() -> Mast {
  var mast = bare_mast(List.filled(10, Cost(9_876_543.21)))
  for i in 0..12 {
    antennas = [panel(Face.all[i % 3], 70 + i / 3 * 4, length: 4), panel(:front, i * 5, power: 30)]
    rent(edit mast, "Rádio e Televisão Educativa da Serra {i + 1}", antennas)
  }

  mast
}
