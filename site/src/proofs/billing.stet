part of billing

// What the year's proofs need to know of one month's bills.
spec fn is_month_on(mast: Mast, billed: Sharing, month: Month) -> Bool {
  opaque

  billed.bills.map(bill => bill.tenant) == mast.tenants.filter(tenant => is_leasing(tenant, month))
    and all_bills(billed) == first_twelfth(mast.sections.sum(it => it.cost.units), month)
    and is_itemized(billed)
    and every bill in billed.bills {
      centavos(bill.parts) == 0 or has_antenna(mast, bill.tenant.id)
    }
}

// Looking up each of the mast's tenants finds each of the month's bills once.
proof fn each_bill_is_found_once(mast: Mast, billed: Sharing, month: Month) {
  require is_month_on(mast, billed, month)
  claim mast.tenants.sum(tenant => centavos(billed.parts_of(tenant.id)))
    == billed.bills.sum(bill => centavos(bill.parts))

  present = mast.tenants.filter(tenant => is_leasing(tenant, month))
  prove every later in 0..present.size {
    every earlier in 0..later { present[earlier].id != present[later].id }
  }

  prove every i, bill in billed.bills { billed.parts_of(present[i].id) == bill.parts }
  prove present.sum(tenant => centavos(billed.parts_of(tenant.id)))
    == billed.bills.sum(bill => centavos(bill.parts))
  prove every tenant in mast.tenants {
    is_leasing(tenant, month) or centavos(billed.parts_of(tenant.id)) == 0
  }

  filter_sum(
    mast.tenants,
    tenant => is_leasing(tenant, month),
    tenant => centavos(billed.parts_of(tenant.id)),
  )
}

proof fn year_adds_up(mast: Mast, months: [Sharing], bills: [Bill]) {
  require months.size == 12 and every i, month in months { is_month_on(mast, month, Month.all[i]) }
  require bills.map(bill => bill.tenant) == mast.tenants
  require every bill in bills {
    is_sum(bill.parts, months.map(it => it.parts_of(bill.tenant.id)))
  }

  claim bills.sum(bill => centavos(bill.parts)) + months.sum(month => centavos(month.owner))
    == mast.sections.sum(section => section.cost.units)

  prove every i, month in months {
    bills.sum(bill => centavos(month.parts_of(bill.tenant.id)))
      == month.bills.sum(bill => centavos(bill.parts))
  } by {
    each_bill_is_found_once(mast, month, Month.all[i])
  }

  prove every bill in bills {
    centavos(bill.parts) == months.sum(month => centavos(month.parts_of(bill.tenant.id)))
  }

  sum_by_rows_or_columns(
    bills,
    months,
    (bill, month) => centavos(month.parts_of(bill.tenant.id)),
    bill => centavos(bill.parts),
    month => month.bills.sum(bill => centavos(bill.parts)),
  )

  cost = mast.sections.sum(section => section.cost.units)
  prove every i, month in Month.all { all_bills(months[i]) == twelfth_of(cost, 0, month) } by {
    is_a_difference(cost, 0, month)
  }

  twelfths_add_up(months.map(all_bills), cost, 0)
  prove months.sum(all_bills) == cost
}

proof fn month_is_on(mast: Mast, blend: Blend, billed: Sharing, month: Month) {
  require billed == bill_month(mast, blend, month)
  claim is_month_on(mast, billed, month)
}
