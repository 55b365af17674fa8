// Who pays what. A month bills its twelfth of a year that's shared among just that month's tenants,
// and a yearly bill is the sum of its twelve months.
import ./blend { Blend, ByMethod }
import ./figures { Reais }
import ./load { Load, during, has_antenna, is_true_of, loads_of, month_has_the_same_loads, reaches }
import ./mast { Id, Mast, differ_only_in, is_leasing }
import ./month { Month }
import ./payer { Payer }
import ./sharing {
  Bill, Sharing, all_bills, centavos, is_a_charge, is_idle, is_itemized, is_twelfth_of_year, share,
}
import ./split { Split, has_no_refunds, total }
import ./twelfths { first_twelfth, is_a_difference, is_twelfth, twelfth_of, twelfths_add_up }

part proofs/billing

pub data Billing {
  // One for each tenant, in the mast's order.
  bills: List<Bill>,
  owner: ByMethod,

  // From January to December. Each has a bill for just that month's tenants.
  months: List<Sharing>,
}

pub fn Billing.bill_of(self, tenant: Id) -> Bill? {
  claim (result is none) == every bill in @bills { bill.tenant.id != tenant }
  claim if result is some(found) { found.tenant.id == tenant and @bills.has(found) }

  @bills.first_where(bill => bill.tenant.id == tenant)
}

// Everyone who pays, with the owner last.
pub fn Billing.charges(self) -> List<(Payer, ByMethod)> {
  claim result.size == @bills.size + 1 and result[@bills.size] == (Payer.owner, @owner)
  claim every i, bill in @bills { result[i] == (Payer.tenant(bill.tenant), bill.parts) }

  @bills.map(bill => (Payer.tenant(bill.tenant), bill.parts)) + [(Payer.owner, @owner)]
}

// From January to December, with none for a month outside the payer's lease.
pub fn Billing.monthly_bills(self, payer: Payer) -> List<Reais?> {
  @months.map(month => match payer {
    :tenant(tenant) => month.bills.first_where(bill => bill.tenant.id == tenant.id)?.total()
    :owner => some(month.owner.total())
  })
}

// What a payer pays of a section's height part, over the whole year.
pub fn Billing.paid_for_section(self, section: Size, payer: Payer) -> Reais {
  @months.sum(month => match payer {
    :tenant(tenant) => month.share_of_section(section, tenant.id)
    :owner => month.sections[section].owner
  })
}

// The whole year's cost, shared as if only that month's tenants were on the mast.
spec fn year_as_in(mast: Mast, blend: Blend, month: Month) -> Sharing {
  share(mast.sections, blend, during(loads_of(mast), month))
}

// The plain account of one month, which `bill_all_months_quickly` is proved to agree with.
pub fn bill_month(mast: Mast, blend: Blend, month: Month) -> Sharing {
  // Only that month's tenants get a bill.
  spec present = mast.tenants.filter(tenant => is_leasing(tenant, month))
  claim result.bills.map(bill => bill.tenant) == present
  claim is_twelfth_of_year(result, year_as_in(mast, blend, month), month)

  // The bills add up to a twelfth of the yearly cost, with odd centavos in the earliest months.
  spec cost = mast.sections.sum(section => section.cost.units)
  claim all_bills(result) == cost / 12 + if Int(month) < cost % 12 { 1 } else { 0 }

  // A section's height part is paid only by that month's tenants at or above it, or else by the
  // owner.
  claim result.sections.size == mast.sections.size
  claim every section, split in result.sections {
    every i, tenant in present { reaches(mast, section, tenant.id) or split.tenants[i] == 0 }
  }

  claim every section, split in result.sections {
    split.owner == 0 or every tenant in present { not reaches(mast, section, tenant.id) }
  }

  claim every bill in result.bills {
    centavos(bill.parts) == 0 or has_antenna(mast, bill.tenant.id)
  }

  loads = during(loads_of(mast), month)
  proof loads_are_true(mast, loads, month)
  share(mast.sections, blend, loads).twelfth(month)
}

// The whole year's bills, with the twelve months that they're made of.
pub fn bill(mast: Mast, blend: Blend) -> Billing {
  claim result.bills.map(bill => bill.tenant) == mast.tenants

  // A yearly bill, and each part of it, is the sum of its twelve months.
  claim result.months.size == 12
  claim every i, month in Month.all { result.months[i] == bill_month(mast, blend, month) }
  claim every bill in result.bills {
    is_sum(bill.parts, result.months.map(month => month.parts_of(bill.tenant.id)))
  }

  claim is_sum(result.owner, result.months.map(month => month.owner))

  // Each month is a twelfth of the year as it would be with just that month's tenants.
  claim every i, month in Month.all {
    is_twelfth_of_year(result.months[i], year_as_in(mast, blend, month), month)
  }

  // A tenant has a bill in each month of its lease, and in no other.
  claim every i, month in result.months {
    month.bills.map(bill => bill.tenant)
      == mast.tenants.filter(tenant => is_leasing(tenant, Month.all[i]))
  }

  // The bills add up to the yearly cost, to the centavo.
  claim result.bills.sum(bill => centavos(bill.parts)) + centavos(result.owner)
    == mast.sections.sum(section => section.cost.units)

  // Nobody is ever paid to be on the mast, and a tenant with nothing on it is never charged.
  claim every bill in result.bills { is_a_charge(bill.parts) }
  claim is_a_charge(result.owner)
  claim every bill in result.bills {
    centavos(bill.parts) == 0 or has_antenna(mast, bill.tenant.id)
  }

  months = bill_all_months_quickly(mast, blend)
  bills = mast.tenants.map(tenant => Bill {
    tenant,
    parts: add_up(months.map(it => it.parts_of(tenant.id))),
  })

  proof months_make_sound_bills(mast, months, bills)
  Billing { bills, owner: add_up(months.map(it => it.owner)), months }
}

// It shares the year again only when the tenants change, since this runs at every step of a drag.
fn bill_all_months_quickly(mast: Mast, blend: Blend) -> List<Sharing> {
  claim result.size == 12 and are_billed_plainly(result, mast, blend)

  loads = loads_of(mast)
  var months = List<Sharing>(), sharers = during(loads, :january)
  var year = share(mast.sections, blend, sharers)
  for done, month in Month.all {
    invariant months.size == done and are_billed_plainly(months, mast, blend)
    invariant share(mast.sections, blend, sharers) returns _
    invariant year == share(mast.sections, blend, sharers)

    present = during(loads, month)
    if present != sharers {
      (year, sharers) = (share(mast.sections, blend, present), present)
    }

    months.push(year.twelfth(month))
    prove bill_month(mast, blend, month) returns _
    proof plain_month_is_sound(mast, blend, months[done], month)
  }

  months
}

fn add_up(parts: [ByMethod]) -> ByMethod {
  claim is_sum(result, parts)
  claim if every part in parts { is_a_charge(part) } { is_a_charge(result) }
  claim if every part in parts { centavos(part) == 0 } { centavos(result) == 0 }

  ByMethod {
    height: parts.sum(it => it.height),
    wind: parts.sum(it => it.wind),
    power: parts.sum(it => it.power),
  }
}

// Outside a lease's months, it makes no difference to any bill whether the mast has that lease, nor
// what its antennas, its name or its other months are.
pub proof fn a_lease_changes_no_month_outside_it(
  a: Mast,
  b: Mast,
  blend: Blend,
  id: Id,
  month: Month,
) {
  require differ_only_in(a, b, id)
  require every tenant in a.tenants { tenant.id != id or not is_leasing(tenant, month) }
  require every tenant in b.tenants { tenant.id != id or not is_leasing(tenant, month) }
  claim bill_month(a, blend, month) == bill_month(b, blend, month)

  month_has_the_same_loads(a, b, id, month)
}

// When every lease runs all year, each part of each yearly bill is what
// sharing the whole year at once gives.
pub proof fn whole_years_are_billed_as_if_at_once(mast: Mast, blend: Blend) {
  require every tenant in mast.tenants {
    every month: Month { is_leasing(tenant, month) }
  }

  spec billing = bill(mast, blend)
  spec year = share(mast.sections, blend, loads_of(mast))
  claim billing.bills == year.bills and billing.owner == year.owner

  prove every month: Month { during(loads_of(mast), month) == loads_of(mast) }

  months_make_the_year(mast, billing, year)
}

spec fn is_sum(sum: ByMethod, parts: [ByMethod]) -> Bool {
  sum.height.units == parts.sum(it => it.height.units)
    and sum.wind.units == parts.sum(it => it.wind.units)
    and sum.power.units == parts.sum(it => it.power.units)
}

// The billing has a bill for this payer, which comes to this many centavos.
pub spec fn is_billed(billing: Billing, payer: Payer, amount: Int) -> Bool {
  match payer {
    :tenant(tenant) => any bill in billing.bills {
      bill.tenant.id == tenant.id and centavos(bill.parts) == amount
    }
    :owner => centavos(billing.owner) == amount
  }
}
