// Telling which company is which. A tenant keeps its id when it's renamed, but the newcomer has
// only a name.
part of workbook

// Arrangements are compared tenant by tenant, so a new tenant mustn't get the id of one that's
// only in a saved arrangement.
pub fn Workbook.new_tenant_id(self) -> Id {
  claim every tenant in @current.mast.tenants { tenant.id != result }
  claim every saved in @saved {
    every tenant in saved.arrangement.mast.tenants { tenant.id != result }
  }

  taken = Set.of(@all_tenants().map(tenant => tenant.id))
  var id: Id = 1
  while taken.has(id) { id += 1 }
  id
}

// Today's tenants, and then each saved arrangement's. A company may be there under several names.
fn Workbook.all_tenants(self) -> List<Tenant> {
  claim every saved in @saved {
    every tenant in saved.arrangement.mast.tenants { result.has(tenant) }
  }

  @current.mast.tenants + @saved.flat_map(saved => saved.arrangement.mast.tenants)
}

// How today's bills differ from those of an earlier workbook. A backup may give an id to another
// company, so a tenant is compared only if one of the two workbooks knows it by both of its names.
pub fn Workbook.shifts_since(self, earlier: Workbook) -> List<Shift> {
  what_if.shifts(earlier.current.billing(), @current.billing()).filter(shift => match shift.payer {
    :tenant(tenant) =>
      earlier.knows(tenant) or (earlier.current.mast.tenant(tenant.id) is some(was) and @knows(was))
    :owner => true
  })
}

// A tenant is the same company whatever its months are.
fn Workbook.knows(self, tenant: Tenant) -> Bool {
  @all_tenants().any(known => Tenant { ..known, term: tenant.term } == tenant)
}

pub fn Workbook.has_newcomer(self, mast: Mast) -> Bool {
  claim result == rents_on(mast, @newcomer.name)

  mast.tenants.any(tenant => is_same_name(tenant.name, @newcomer.name))
}

// A company that comes back gets its old id, so that its bills can be compared with the saved ones.
pub fn Workbook.newcomer_id(self, mast: Mast) -> Id {
  claim any tenant in @all_tenants() { tenant.id == result and @is_returning(tenant, mast) }
    or (result == @new_tenant_id()
      and every tenant in @all_tenants() { not @is_returning(tenant, mast) })

  returning = @all_tenants().first_where(
    tenant => is_same_name(tenant.name, @newcomer.name) and mast.tenant(tenant.id) is none
  )
  returning?.id else @new_tenant_id()
}

spec fn Workbook.is_returning(self, tenant: Tenant, mast: Mast) -> Bool {
  is_named(tenant, @newcomer.name) and every other in mast.tenants { other.id != tenant.id }
}

pub spec fn rents_on(mast: Mast, name: Str) -> Bool {
  any tenant in mast.tenants { is_named(tenant, name) }
}

pub fn Workbook.rename_tenant(edit self, id: Id, typed: Str) {
  spec before = old @current.mast.tenants
  claim succeeds
    == (before.any(tenant => tenant.id == id)
      and is_new_name(typed, before.filter(tenant => tenant.id != id)))
  claim @current.mast.tenants == before.map(tenant => if succeeds and tenant.id == id {
    Tenant { ..tenant, name: unicode.trim(typed) }
  } else {
    tenant
  })

  claim every tenant in @current.mast.tenants {
    before.has(tenant) or not passes_for_owner(tenant.name)
  }

  claim identical(@saved, old @saved)
    and identical(@current.mast.mountings, old @current.mast.mountings)
  claim @current.mast.sections == old @current.mast.sections
    and @current.blend == old @current.blend

  others = @current.mast.tenants.filter(tenant => tenant.id != id).map(tenant => tenant.name)
  @current.mast.rename_tenant(id, tenant_name(typed, others))
}

pub fn Workbook.rename_newcomer(edit self, typed: Str) {
  claim succeeds == is_new_name(typed, @current.mast.tenants)
  claim if succeeds { @newcomer.name == unicode.trim(typed) }
  claim if succeeds { not passes_for_owner(@newcomer.name) }
  claim identical(self, Workbook { ..old self, newcomer: @newcomer })
  claim @newcomer.rig() == (old @newcomer).rig() and @newcomer.term == old @newcomer.term

  @newcomer.name = tenant_name(typed, @tenant_names())
}

fn Workbook.tenant_names(self) -> List<Text> { @current.mast.tenants.map(tenant => tenant.name) }
