import ./antenna { Antenna, Face }
import ./helpers {
  Plan, antenna_at, bare_mast, dearest_mast, rent, share_year, three_tenants, uneven_mast,
}
import ./mast { Mast }

// The tenants' bills, and then the owner's.
fn totals(mast: Mast, blend: Blend) -> List<Reais> {
  shared = share_year(mast, blend)
  shared.bills.map(bill => bill.total()) + [shared.owner.total()]
}

// Bia's and Caio's antennas end exactly where a section begins, so they don't pay for it.
expect totals(three_tenants(), Blend.only(:height)) == [1000, 600, 300, 100]
expect totals(three_tenants(), Blend.only(:wind)) == [1040, 560, 400, 0]
expect totals(three_tenants(), Blend.only(:power)) == [1200, 600, 200, 0]
expect totals(three_tenants(), Blend { height: 50, wind: 30, power: 20 }) == [1052, 588, 310, 50]
expect totals(uneven_mast(), Blend.only(:height)) == [1000, 600, 300, 100]

test "one meter into a section is enough to pay for it" {
  var mast = bare_mast([100, 50])
  rent(edit mast, "Ana", [antenna_at(:left, 9)])
  rent(edit mast, "Bia", [antenna_at(:right, 8)])
  expect totals(mast, Blend.only(:height)) == [100, 50, 0]
}

test "the owner pays for an empty mast, and for a method that nobody has a share in" {
  blend = Blend { height: 50, wind: 30, power: 20 }
  var mast = bare_mast([100])
  expect totals(mast, blend) == [100]
  rent(edit mast, "Ana", [])
  expect totals(mast, blend) == [0, 100]
  rent(edit mast, "Bia", [antenna_at(:left, 0, power: 0)])
  expect totals(mast, blend) == [0, 80, 20]
}

test "the largest mast that can be entered doesn't overflow" {
  var mast = dearest_mast()
  for face in Face.all {
    rent(
      edit mast,
      face.label,
      List.filled_by(300, i => antenna_at(face, 700 + i, length: 1, area: 100, power: 500)),
    )
  }

  bills = totals(mast, Blend { height: 1, wind: 98, power: 1 })
  expect bills.sum(amount => amount) == 1_000_000_000
}

// The rules again, in floating point and with no rounding.
fn exact_bill(mast: Mast, blend: Blend, tenant: Id) -> F64 {
  own = mast.antennas_of(tenant)
  all = mast.mountings.values().map(mounted => mounted.antenna)
  var by_height = 0.0, base = 0
  for section in mast.sections {
    users = mast.tenants.filter(user => {
      mast.antennas_of(user.id).any(antenna => antenna.foot + antenna.length > base)
    })

    if users.any(user => user.id == tenant) { by_height += F64(section.cost) / F64(users.size) }
    base += section.height
  }

  by_wind = fraction(own.sum(moment), all.sum(moment))
  by_power =
    fraction(own.sum(antenna => F64(antenna.power)), all.sum(antenna => F64(antenna.power)))
  by_others = F64(mast.yearly_cost()) * (by_wind * F64(blend.wind) + by_power * F64(blend.power))
  (by_height * F64(blend.height) + by_others) / 100.0
}

fn moment(antenna: Antenna) -> F64 {
  F64(antenna.area) * (F64(antenna.foot) + F64(antenna.length) / 2.0)
}

fn fraction(part: F64, whole: F64) -> F64 {
  if whole == 0.0 { 0.0 } else { part / whole }
}

test "each bill is within rounding of a plain model's" (plan: Plan, blend: Blend) {
  mast = plan.build()

  // Up to a centavo goes in dividing each of the four sections, and in each of the six splits.
  for bill in share_year(mast, blend).bills {
    expect (F64(bill.total()) - exact_bill(mast, blend, bill.tenant.id)).abs() < 0.10
  }
}
