// Small masts for the tests, with figures that are easy to work out by hand.
import ./antenna { Antenna, Area, Face, Foot, Length, Power }
import ./blend { Blend }
import ./load { loads_of }
import ./mast {
  Cost, Id, Mounting, Mast, Section, SectionHeight, max_cost, max_section_height, max_sections,
}
import ./month { Term }
import ./rig { Rig }
import ./sharing { Sharing, share }

pub fn bare_mast(costs: [Cost], section_height: SectionHeight = 10) -> Mast {
  var mast = Mast(Section { height: section_height, cost: costs[0] })
  for position in 1..costs.size {
    mast.add_section()
    mast.set_section(position, Section { height: section_height, cost: costs[position] })
  }

  mast
}

// As many sections as a mast can have, each with the highest cost, and as tall as it can be unless
// a height is given.
pub fn dearest_mast(section_height: SectionHeight = max_section_height) -> Mast {
  bare_mast(List.filled(max_sections, Cost(max_cost)), section_height: section_height)
}

pub fn antenna_at(
  face: Face,
  foot: Foot,
  length: Length = 2,
  area: Area = 1,
  power: Power = 1,
) -> Antenna {
  Antenna { kind: :phone, face, foot, length, area, power }
}

pub fn rig_at(face: Face, foot: Foot, length: Length = 2) -> Rig {
  Rig.of(antenna_at(face, foot, length: length))
}

pub fn three_at(foot: Foot, length: Length = 2) -> Rig {
  Rig { ..rig_at(:front, foot, length: length), faces: :all_three }
}

// Tenants and mountings are both numbered from 1, in the order that they're added.
pub fn rent(edit mast: Mast, name: Str, antennas: [Antenna]) {
  tenant: Id = mast.tenants.size + 1
  mast.add_tenant(tenant, name)
  for antenna in antennas {
    mast.mount(mast.new_mounting_id(), Mounting { tenant, antenna })
  }
}

// Four sections cost 900, 600, 400 and 100 reais, and nobody needs the top one.
//
//          top    leverage        power
//   Ana    28 m   2 × 26 = 52     6 kW
//   Bia    20 m   1 × 18 + 2 × 5  3 kW
//   Caio   10 m   2.5 × 8 = 20    1 kW
pub fn three_tenants() -> Mast {
  var mast = bare_mast([900, 600, 400, 100])
  rent(edit mast, "Ana", [antenna_at(:front, 24, length: 4, area: 2, power: 6)])
  rent(edit mast, "Bia", [
    antenna_at(:left, 16, length: 4, power: 2),
    antenna_at(:left, 4, area: 2),
  ])
  rent(edit mast, "Caio", [antenna_at(:right, 6, length: 4, area: 2.5)])
  mast
}

// The same mast, but Ana leaves after March and Bia after June.
pub fn three_part_year() -> Mast {
  var mast = three_tenants()
  mast.set_term(1, Term { first: :january, last: :march })
  mast.set_term(2, Term { first: :january, last: :june })
  mast
}

// The same tenants, costs and bills, but the sections end at 15, 20, 50 and 60 m.
pub fn uneven_mast() -> Mast {
  var mast = three_tenants()
  mast.set_section(2, Section { height: 30, cost: 400 })
  mast.set_section(1, Section { height: 5, cost: 600 })
  mast.set_section(0, Section { height: 15, cost: 900 })
  mast
}

// The whole year at once, among all of the mast's tenants.
pub fn share_year(mast: Mast, blend: Blend) -> Sharing {
  share(mast.sections, blend, loads_of(mast))
}

pub data Wish { tenant: Int where 1 <= it <= 4, face: Face, foot: Foot, area: Area, power: Power }

// A mast for a test to generate. It has four tenants, who get the antennas that there's room for.
pub data Plan { costs: [Cost; 4], heights: [SectionHeight; 4], wishes: List<Wish> }

pub fn Plan.build(self) -> Mast {
  var mast = bare_mast(@costs)
  for position, height in @heights {
    mast.set_section(position, Section { height, cost: @costs[position] })
  }

  for name in ["Ana", "Bia", "Caio", "Davi"] { rent(edit mast, name, []) }
  for wish in @wishes {
    antenna =
      antenna_at(wish.face, wish.foot % (mast.height() - 1), area: wish.area, power: wish.power)
    if mast.has_room(antenna) {
      mast.mount(mast.new_mounting_id(), Mounting { tenant: wish.tenant, antenna })
    }
  }

  mast
}

// The same, with leases that begin and end in any month.
pub data DatedPlan { plan: Plan, terms: [Term; 4] }

pub fn DatedPlan.build(self) -> Mast {
  var mast = @plan.build()
  for i, term in @terms { mast.set_term(i + 1, term) }
  mast
}

// As many tenants and sections as a mast can have, with long names and large costs.
pub fn crowded_mast() -> Mast {
  var mast = bare_mast(List.filled(10, Cost(9_876_543.21)))
  crowd(edit mast, 12)
  mast
}

// A few tenants share the highest costs, and the last of them has the widest name.
pub fn widest_bills(tenant_count: Id) -> Mast {
  var mast = dearest_mast(section_height: 10)
  crowd(edit mast, tenant_count)
  mast.rename_tenant(tenant_count, "W".repeat(40))
  mast
}

fn crowd(edit mast: Mast, tenant_count: Int) {
  for i in 0..tenant_count {
    antennas = [
      antenna_at(Face.all[i % 3], 70 + i / 3 * 4, length: 4),
      antenna_at(:front, i * 5, power: 30),
    ]
    rent(edit mast, "Rádio e Televisão Educativa da Serra {i + 1}", antennas)
  }
}
