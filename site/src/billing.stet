// Who pays what. A month bills its twelfth of a year that's shared among just that month's tenants,
// and a yearly bill is the sum of its twelve months.
import ./blend { Blend, ByMethod }
import ./figures { Reais }
import ./load { during, loads_of }
import ./mast { Id, Mast }
import ./month { Month }
import ./payer { Payer }
import ./sharing { Bill, Sharing, centavos, share }
import ./split { Split }

pub data Billing {
  // One for each tenant, in the mast's order.
  bills: List<Bill>,
  owner: ByMethod,

  // From January to December. Each has a bill for just that month's tenants.
  months: List<Sharing>,
}

pub fn Billing.bill_of(self, tenant: Id) -> Bill? {
  claim (result is none) == every bill in @bills { bill.tenant.id != tenant }
  claim if result is some(found) { found.tenant.id == tenant and @bills.has(found) }

  @bills.first_where(bill => bill.tenant.id == tenant)
}

// Everyone who pays, with the owner last.
pub fn Billing.charges(self) -> List<(Payer, ByMethod)> {
  claim result.size == @bills.size + 1 and result[@bills.size] == (Payer.owner, @owner)
  claim every i, bill in @bills { result[i] == (Payer.tenant(bill.tenant), bill.parts) }

  @bills.map(bill => (Payer.tenant(bill.tenant), bill.parts)) + [(Payer.owner, @owner)]
}

// From January to December, with none for a month outside the payer's lease.
pub fn Billing.monthly_bills(self, payer: Payer) -> List<Reais?> {
  @months.map(month => match payer {
    :tenant(tenant) => month.bills.first_where(bill => bill.tenant.id == tenant.id)?.total()
    :owner => some(month.owner.total())
  })
}

// Who pays the height part of a section, over the whole year.
pub fn Billing.split_of(self, section: Size) -> Split {
  Split {
    tenants: @bills.map(bill => @months.sum(it => it.share_of_section(section, bill.tenant.id))),
    owner: @months.sum(it => it.sections[section].owner),
  }
}

pub fn bill_month(mast: Mast, blend: Blend, month: Month) -> Sharing {
  share(mast.sections, blend, during(loads_of(mast), month)).twelfth(month)
}

pub fn bill(mast: Mast, blend: Blend) -> Billing {
  claim result.bills.map(bill => bill.tenant) == mast.tenants

  months = bill_months(mast, blend)
  bills = mast.tenants.map(tenant => Bill {
    tenant,
    parts: add_up(months.map(it => it.parts_of(tenant.id))),
  })

  Billing { bills, owner: add_up(months.map(it => it.owner)), months }
}

// The year is shared again only when the tenants change, since this runs at every step of a drag.
fn bill_months(mast: Mast, blend: Blend) -> List<Sharing> {
  claim result.size == 12
  claim every i, month in Month.all { result[i] == bill_month(mast, blend, month) }

  loads = loads_of(mast)
  var months = List<Sharing>(), sharers = during(loads, :january)
  var shared = share(mast.sections, blend, sharers)
  for month in Month.all {
    present = during(loads, month)
    if present != sharers {
      (shared, sharers) = (share(mast.sections, blend, present), present)
    }

    months.push(shared.twelfth(month))
  }

  months
}

fn add_up(parts: [ByMethod]) -> ByMethod {
  ByMethod {
    height: parts.sum(it => it.height),
    wind: parts.sum(it => it.wind),
    power: parts.sum(it => it.power),
  }
}

// The billing has a bill for this payer, which comes to this many centavos.
pub spec fn is_billed(billing: Billing, payer: Payer, amount: Int) -> Bool {
  match payer {
    :tenant(tenant) => any bill in billing.bills {
      bill.tenant.id == tenant.id and centavos(bill.parts) == amount
    }
    :owner => centavos(billing.owner) == amount
  }
}
