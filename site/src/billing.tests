import ./helpers { DatedPlan, Plan, antenna_at, bare_mast, dearest_mast, rent, share_year }
import ./month { Term }

fn by_month(billing: Billing, tenant: Id) -> List<Reais> {
  billing.months.map(month => month.parts_of(tenant).total())
}

fn split_of(billing: Billing, section: Size) -> Split {
  Split {
    tenants: billing.bills.map(bill => billing.paid_for_section(section, :tenant(bill.tenant))),
    owner: billing.paid_for_section(section, :owner),
  }
}

fn times(count: Size, amount: Reais) -> List<Reais> { List.filled(count, amount) }

test "each share's odd centavos carry on where the one before stopped" {
  var mast = bare_mast([1000])
  rent(edit mast, "Ana", [antenna_at(:left, 0)])
  rent(edit mast, "Bia", [antenna_at(:right, 0)])
  all_year = bill(mast, Blend.only(:height))
  expect by_month(all_year, 1) == times(8, 41.67) + times(4, 41.66)
  expect by_month(all_year, 2) == times(4, 41.67) + times(4, 41.66) + times(4, 41.67)

  mast.set_term(2, Term { first: :july, last: :december })
  late = bill(mast, Blend.only(:height))
  expect by_month(late, 1) == times(4, 83.34) + times(2, 83.33) + by_month(all_year, 1)[6..]
  expect by_month(late, 2) == times(6, 0) + by_month(all_year, 2)[6..]
  expect late.bills.map(bill => bill.total()) == [750, 250]
}

test "the owner pays for everything in a month with no tenants" {
  var mast = bare_mast([1200])
  rent(edit mast, "Ana", [antenna_at(:left, 0)])
  mast.set_term(1, Term { first: :march, last: :march })
  billing = bill(mast, Blend { height: 50, wind: 30, power: 20 })
  expect billing.bills[0].parts == ByMethod { height: 50, wind: 30, power: 20 }
  expect billing.owner == ByMethod { height: 550, wind: 330, power: 220 }
}

// A plain model of README.md's three steps for a month, which deals one centavo at a time. It gives
// the month's shares in the order that they're dealt.
fn plain_month(mast: Mast, blend: Blend, month: Int) -> List<Reais> {
  var then = copy mast
  for tenant in mast.tenants {
    if month < Int(tenant.term.first) or month > Int(tenant.term.last) {
      then.remove_tenant(tenant.id)
    }
  }

  var next = 0, found = List<Reais>()
  for amount in in_dealing_order(share_year(then, blend)) {
    var twelfths = List.filled(12, amount.units / 12)
    for _ in 0..amount.units % 12 {
      twelfths[next] += 1
      next = (next + 1) % 12
    }

    found.push(Reais.units(twelfths[month]))
  }

  found
}

fn in_dealing_order(shared: Sharing) -> List<Reais> {
  payers = shared.bills.map(bill => bill.parts) + [shared.owner]
  shared.sections.flat_map(split => split.tenants + [split.owner])
    + payers.map(parts => parts.wind)
    + payers.map(parts => parts.power)
}

test "every share of every month is a plain model's" (plan: DatedPlan, blend: Blend) {
  mast = plan.build()
  billing = bill(mast, blend)
  for month in 0..12 {
    expect in_dealing_order(billing.months[month]) == plain_month(mast, blend, month)
  }

  for i, bill in billing.bills {
    expect bill.total() == by_month(billing, bill.tenant.id).sum(amount => amount)
    expect bill.parts.height == [0, 1, 2, 3].sum(section => split_of(billing, section).tenants[i])
  }
}

test "whole-year leases pay what sharing the year at once gives" (plan: Plan, blend: Blend) {
  (billing, shared) = (bill(plan.build(), blend), share_year(plan.build(), blend))
  expect billing.bills == shared.bills and billing.owner == shared.owner
  expect [0, 1, 2, 3].map(section => split_of(billing, section)) == shared.sections
}

test "the largest costs that can be entered add up in every month" {
  var mast = dearest_mast(section_height: 10)
  for month in Month.all {
    rent(edit mast, month.label, [antenna_at(:left, 8 * Int(month), area: 100, power: 500)])
    mast.set_term(Int(month) + 1, Term { first: month, last: :december })
  }

  months = bill(mast, Blend { height: 33, wind: 34, power: 33 }).months
  expect months.map(it => it.bills.sum(bill => bill.total()) + it.owner.total())
    == times(4, 83_333_333.34) + times(8, 83_333_333.33)
}
