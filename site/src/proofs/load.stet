part of load

proof fn has_the_same_sum(a: Mast, b: Mast, id: Id, other: Id, f: fn(Mounting) -> Int) {
  require differ_only_in(a, b, id) and other != id
  claim a.mountings.values().filter(mounted => mounted.tenant == other).sum(f)
    == b.mountings.values().filter(mounted => mounted.tenant == other).sum(f)

  in_a = a.mountings.entry_list().filter(entry => entry.value.tenant == other)
  in_b = b.mountings.entry_list().filter(entry => entry.value.tenant == other)
  prove every entry in in_a { in_b.has(entry) }
  prove every entry in in_b { in_a.has(entry) }
  prove every later in 0..in_a.size {
    every earlier in 0..later { in_a[earlier] != in_a[later] }
  }

  prove every later in 0..in_b.size {
    every earlier in 0..later { in_b[earlier] != in_b[later] }
  }

  same_items_have_the_same_sum(in_a, in_b, entry => f(entry.value))
  prove a.mountings.values().filter(mounted => mounted.tenant == other).sum(f)
    == in_a.sum(entry => f(entry.value))
  prove b.mountings.values().filter(mounted => mounted.tenant == other).sum(f)
    == in_b.sum(entry => f(entry.value))
}

proof fn same_items_have_the_same_sum<T: Exact + Equal>(xs: [T], ys: [T], f: fn(T) -> Int) {
  require every x in xs {
    any y in ys { identical(x, y) }
  }

  require every y in ys {
    any x in xs { identical(x, y) }
  }

  require every later in 0..xs.size {
    every earlier in 0..later { not identical(xs[earlier], xs[later]) }
  }

  require every later in 0..ys.size {
    every earlier in 0..later { not identical(ys[earlier], ys[later]) }
  }

  claim xs.sum(f) == ys.sum(f)

  last = xs.last() else return
  at = ys.find_where(y => identical(y, last)) else return
  same_items_have_the_same_sum(xs[..xs.size - 1], ys.without(at), f)
  sum_without(ys, at, f)
}

proof fn month_skips_the_tenant(tenants: [Tenant], id: Id, month: Month) {
  require every tenant in tenants { tenant.id != id or not is_leasing(tenant, month) }
  claim tenants.filter(it => is_leasing(it, month))
    == tenants.filter(it => it.id != id).filter(it => is_leasing(it, month))

  if tenants.size > 0 {
    month_skips_the_tenant(tenants[..tenants.size - 1], id, month)
  }
}

proof fn month_has_its_tenants(loads: [Load], tenants: [Tenant], month: Month) {
  require loads.map(load => load.tenant) == tenants
  claim loads.filter(load => load.tenant.term.has(month)).map(load => load.tenant)
    == tenants.filter(it => is_leasing(it, month))
}

proof fn is_the_same_load(a: Mast, b: Mast, id: Id, in_a: Load, in_b: Load) {
  require differ_only_in(a, b, id) and in_a.tenant == in_b.tenant and in_a.tenant.id != id
  require is_true_of(in_a, a) and is_true_of(in_b, b)
  claim in_a == in_b

  other = in_a.tenant.id
  has_the_same_sum(
    a,
    b,
    id,
    other,
    mounted => mounted.antenna.area.units * (2 * mounted.antenna.foot + mounted.antenna.length),
  )
  has_the_same_sum(a, b, id, other, mounted => mounted.antenna.power.units)
  prove every section in 0..a.sections.size {
    reaches(a, section, other) == reaches(b, section, other)
  }

  prove reaches(a, min(in_a.sections, in_b.sections), other)
    == reaches(b, min(in_a.sections, in_b.sections), other)
}

pub proof fn month_has_the_same_loads(a: Mast, b: Mast, id: Id, month: Month) {
  require differ_only_in(a, b, id)
  require every tenant in a.tenants { tenant.id != id or not is_leasing(tenant, month) }
  require every tenant in b.tenants { tenant.id != id or not is_leasing(tenant, month) }
  claim during(loads_of(a), month) == during(loads_of(b), month)

  (in_a, in_b) = (during(loads_of(a), month), during(loads_of(b), month))
  month_skips_the_tenant(a.tenants, id, month)
  month_skips_the_tenant(b.tenants, id, month)
  month_has_its_tenants(loads_of(a), a.tenants, month)
  month_has_its_tenants(loads_of(b), b.tenants, month)
  prove in_a.size == in_b.size
  prove every i, load in in_a { load == in_b[i] } by { is_the_same_load(a, b, id, load, in_b[i]) }
}
