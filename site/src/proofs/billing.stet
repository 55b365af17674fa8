part of billing

proof fn loads_are_true(mast: Mast, loads: [Load], month: Month) {
  require loads == during(loads_of(mast), month)
  claim loads.map(load => load.tenant) == mast.tenants.filter(tenant => is_leasing(tenant, month))
  claim every load in loads { is_true_of(load, mast) }
  claim every tenant in mast.tenants {
    not is_leasing(tenant, month) or any load in loads { load.tenant == tenant }
  }

  claim every load in loads { has_antenna(mast, load.tenant.id) or is_idle(load) }

  prove every load in loads {
    has_antenna(mast, load.tenant.id) or not reaches(mast, 0, load.tenant.id)
  }
}

// These are the first months of the year, just as `bill_month` gives them. The rest follows from
// that, and is spelled out for the proofs about the year.
spec fn are_billed_plainly(months: [Sharing], mast: Mast, blend: Blend) -> Bool {
  months.size <= 12
    and (every i in 0..months.size { months[i] == bill_month(mast, blend, Month.all[i]) })
    and (every i in 0..months.size {
      is_twelfth_of_year(months[i], year_as_in(mast, blend, Month.all[i]), Month.all[i])
    })
    and every i in 0..months.size { is_sound_month(months[i], mast, Month.all[i]) }
}

// The month bills just its own tenants, for a twelfth of the cost in all, and charges nobody who
// has no antenna. That's all that the year's sums need to know of it.
spec fn is_sound_month(billed: Sharing, mast: Mast, month: Month) -> Bool {
  opaque

  billed.bills.map(bill => bill.tenant) == mast.tenants.filter(tenant => is_leasing(tenant, month))
    and all_bills(billed) == first_twelfth(mast.sections.sum(it => it.cost.units), month)
    and is_itemized(billed)
    and every bill in billed.bills {
      centavos(bill.parts) == 0 or has_antenna(mast, bill.tenant.id)
    }
}

proof fn plain_month_is_sound(mast: Mast, blend: Blend, billed: Sharing, month: Month) {
  require billed == bill_month(mast, blend, month)
  claim is_sound_month(billed, mast, month)
}

// Looking up each of the mast's tenants finds each of the month's bills once.
proof fn each_bill_is_found_once(mast: Mast, billed: Sharing, month: Month) {
  require is_sound_month(billed, mast, month)
  claim mast.tenants.sum(tenant => centavos(billed.parts_of(tenant.id)))
    == billed.bills.sum(bill => centavos(bill.parts))

  present = mast.tenants.filter(tenant => is_leasing(tenant, month))
  prove every later in 0..present.size {
    every earlier in 0..later { present[earlier].id != present[later].id }
  }

  prove every i, bill in billed.bills { billed.parts_of(present[i].id) == bill.parts }
  prove present.sum(tenant => centavos(billed.parts_of(tenant.id)))
    == billed.bills.sum(bill => centavos(bill.parts))
  prove every tenant in mast.tenants {
    is_leasing(tenant, month) or centavos(billed.parts_of(tenant.id)) == 0
  }
}

proof fn year_adds_up(mast: Mast, months: [Sharing], bills: [Bill]) {
  require months.size == 12
    and every i, month in months { is_sound_month(month, mast, Month.all[i]) }
  require bills.map(bill => bill.tenant) == mast.tenants
  require every bill in bills {
    is_sum(bill.parts, months.map(it => it.parts_of(bill.tenant.id)))
  }

  claim bills.sum(bill => centavos(bill.parts)) + months.sum(month => centavos(month.owner))
    == mast.sections.sum(section => section.cost.units)

  prove every i, month in months {
    bills.sum(bill => centavos(month.parts_of(bill.tenant.id)))
      == month.bills.sum(bill => centavos(bill.parts))
  } by {
    each_bill_is_found_once(mast, month, Month.all[i])
  }

  prove every bill in bills {
    centavos(bill.parts) == months.sum(month => centavos(month.parts_of(bill.tenant.id)))
  }

  sum_by_rows_or_columns(
    bills,
    months,
    (bill, month) => centavos(month.parts_of(bill.tenant.id)),
    bill => centavos(bill.parts),
    month => month.bills.sum(bill => centavos(bill.parts)),
  )

  cost = mast.sections.sum(section => section.cost.units)
  prove every i, month in Month.all { all_bills(months[i]) == twelfth_of(cost, 0, month) } by {
    is_a_difference(cost, 0, month)
  }

  twelfths_add_up(months.map(all_bills), cost, 0)
  prove months.sum(all_bills) == cost
}

// The yearly bills add up, are never negative, and are nothing for a tenant with no antenna.
proof fn months_make_sound_bills(mast: Mast, months: [Sharing], bills: [Bill]) {
  require months.size == 12
    and every i, month in months { is_sound_month(month, mast, Month.all[i]) }
  require bills.map(bill => bill.tenant) == mast.tenants
  require every bill in bills {
    is_sum(bill.parts, months.map(it => it.parts_of(bill.tenant.id)))
  }

  claim bills.sum(bill => centavos(bill.parts)) + months.sum(month => centavos(month.owner))
    == mast.sections.sum(section => section.cost.units)
  claim every month in months { is_a_charge(month.owner) }
  claim every tenant in mast.tenants {
    every month in months { is_a_charge(month.parts_of(tenant.id)) }
  }

  claim every tenant in mast.tenants {
    has_antenna(mast, tenant.id)
      or every month in months { centavos(month.parts_of(tenant.id)) == 0 }
  }

  year_adds_up(mast, months, bills)
}

spec fn are_twelfths_of_year(months: [Sharing], year: Sharing) -> Bool {
  is_itemized(year)
    and months.size == 12
    and every i, month in Month.all { is_twelfth_of_year(months[i], year, month) }
}

// The payers are the tenants in order, and then the owner.
spec fn due(split: Split, payer: Int) -> Int {
  if 0 <= payer < split.tenants.size { split.tenants[payer].units } else { split.owner.units }
}

proof fn splits_make_the_year(parts: [Split], whole: Split, earlier: Int, payer: Int) {
  require parts.size == 12 and has_no_refunds(whole) and earlier >= 0
  require 0 <= payer <= whole.tenants.size
  require every i, month in Month.all { is_twelfth(parts[i], whole, earlier, month) }
  claim parts.sum(part => due(part, payer)) == due(whole, payer)

  before = earlier + whole.tenants[..payer].sum(it => it.units)
  twelfths_add_up(parts.map(part => due(part, payer)), due(whole, payer), before)
}

spec fn due_for_sections(sharing: Sharing, count: Int, payer: Int) -> Int {
  sharing.sections[..count].sum(split => due(split, payer))
}

proof fn sections_make_the_year(months: [Sharing], year: Sharing, count: Int, payer: Int) {
  require are_twelfths_of_year(months, year)
  require 0 <= count <= year.sections.size and 0 <= payer <= year.bills.size
  claim months.sum(month => due_for_sections(month, count, payer))
    == due_for_sections(year, count, payer)

  if count == 0 { return }
  top = count - 1
  sections_make_the_year(months, year, top, payer)
  splits_make_the_year(
    months.map(month => month.sections[top]),
    year.sections[top],
    year.sections[..top].sum(total),
    payer,
  )
  prove every month in months {
    due_for_sections(month, count, payer)
      == due_for_sections(month, top, payer) + due(month.sections[top], payer)
  }
}

spec fn parts_at(sharing: Sharing, payer: Int) -> ByMethod {
  if 0 <= payer < sharing.bills.size { sharing.bills[payer].parts } else { sharing.owner }
}

proof fn parts_are_dues(sharing: Sharing, payer: Int) {
  require is_itemized(sharing) and 0 <= payer <= sharing.bills.size
  claim parts_at(sharing, payer).height.units
    == due_for_sections(sharing, sharing.sections.size, payer)
  claim parts_at(sharing, payer).wind.units == due(sharing.split_by(:wind), payer)
  claim parts_at(sharing, payer).power.units == due(sharing.split_by(:power), payer)
}

proof fn parts_make_the_year(months: [Sharing], year: Sharing, payer: Int) {
  require are_twelfths_of_year(months, year) and 0 <= payer <= year.bills.size
  claim is_sum(parts_at(year, payer), months.map(month => parts_at(month, payer)))

  count = year.sections.size
  heights = year.sections.sum(total)
  (wind, power) = (year.split_by(:wind), year.split_by(:power))
  prove heights >= 0 and has_no_refunds(wind) and has_no_refunds(power) and total(wind) >= 0
  prove every month in months {
    is_itemized(month) and month.sections.size == count and month.bills.size == year.bills.size
  }

  sections_make_the_year(months, year, count, payer)
  splits_make_the_year(months.map(month => month.split_by(:wind)), wind, heights, payer)
  splits_make_the_year(
    months.map(month => month.split_by(:power)),
    power,
    heights + total(wind),
    payer,
  )
  parts_are_dues(year, payer)
  prove every month in months {
    parts_at(month, payer).height.units == due_for_sections(month, count, payer)
      and parts_at(month, payer).wind.units == due(month.split_by(:wind), payer)
      and parts_at(month, payer).power.units == due(month.split_by(:power), payer)
  } by {
    parts_are_dues(month, payer)
  }
}

proof fn months_make_the_year(mast: Mast, billing: Billing, year: Sharing) {
  require are_twelfths_of_year(billing.months, year)
  require billing.bills.map(bill => bill.tenant) == mast.tenants
  require year.bills.map(bill => bill.tenant) == mast.tenants
  require every bill in billing.bills {
    is_sum(bill.parts, billing.months.map(month => month.parts_of(bill.tenant.id)))
  }

  require is_sum(billing.owner, billing.months.map(month => month.owner))
  claim billing.bills == year.bills and billing.owner == year.owner

  months = billing.months
  prove every month in months { month.bills.map(bill => bill.tenant) == mast.tenants }
  prove every i, bill in billing.bills { bill == year.bills[i] } by {
    parts_make_the_year(months, year, i)
    prove every month in months { month.parts_of(bill.tenant.id) == parts_at(month, i) }
    prove months.map(month => month.parts_of(bill.tenant.id))
      == months.map(month => parts_at(month, i))
  }

  parts_make_the_year(months, year, year.bills.size)
  prove months.map(month => month.owner) == months.map(month => parts_at(month, year.bills.size))
}
