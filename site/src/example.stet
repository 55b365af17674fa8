// The mast that a first visit shows. Its companies are made up.
import ./antenna { Antenna }
import ./arrangement { Arrangement }
import ./blend { Blend }
import ./mast { Cost, Id, Mounting, Mast, Section }
import ./newcomer { Newcomer }
import ./workbook { Saved, Workbook }

const section_costs: List<Cost> = [118_400, 76_250, 64_800, 58_300, 52_150, 46_100]

pub fn workbook() -> Workbook {
  newcomer = Newcomer("Arara Telecom", Antenna(:phone, :right, 104))
  current = arrangement()
  saved: List<Saved> = [
    Saved { name: "This year's leases", arrangement: current },
    Saved {
      name: "By height alone",
      arrangement: Arrangement { ..current, blend: Blend.only(:height) },
    },
  ]

  Workbook { current, newcomer, saved }
}

fn arrangement() -> Arrangement {
  mast = rented_mast() catch _ { panic("the example's antennas all fit") }
  Arrangement { mast, blend: Blend { height: 50, wind: 30, power: 20 } }
}

fn rented_mast() -> Mast {
  var mast = Mast(Section { height: 20, cost: section_costs[0] })
  for position in 1..section_costs.size {
    mast.add_section()
    mast.set_section(position, Section { height: 20, cost: section_costs[position] })
  }

  rent(edit mast, "TV Horizonte", [Antenna(:television, :front, 86), Antenna(:dish, :left, 22)])
  rent(edit mast, "Rádio Sabiá FM", [Antenna { ..Antenna(:radio, :left, 68), power: 25 }])
  rent(edit mast, "TV Ipê", [
    Antenna { ..Antenna(:television, :right, 62), length: 8, area: 4, power: 5 },
  ])
  rent(edit mast, "Tucano Celular", [
    Antenna(:phone, :left, 48), Antenna(:phone, :front, 48), Antenna(:phone, :right, 48),
  ])
  rent(edit mast, "Jandaia Móvel", [Antenna(:phone, :right, 33), Antenna(:dish, :right, 26)])
  rent(edit mast, "Rádio do Vale", [
    Antenna { ..Antenna(:radio, :right, 9), length: 8, power: 1.5 },
  ])
  mast
}

fn rent(edit mast: Mast, name: Str, antennas: [Antenna]) {
  tenant: Id = mast.tenants.size + 1
  mast.add_tenant(tenant, name)
  for antenna in antennas {
    mast.mount(mast.new_mounting_id(), Mounting { tenant, antenna })
  }
}
