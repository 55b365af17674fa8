// Quoting a lease for the newcomer, signing it, and ending a tenant's.
part of workbook

// What would happen if the newcomer joined this arrangement.
pub fn Workbook.arrival_at(self, arrangement: Arrangement) -> Arrival {
  // No company is priced on a mast where it's a tenant already.
  claim fails
    == (rents_on(arrangement.mast, @newcomer.name) or is_full(arrangement.mast, @newcomer))

  // One that a saved arrangement has, and this one hasn't, is compared with itself.
  claim if succeeds and any tenant in @all_tenants() { @is_returning(tenant, arrangement.mast) } {
    any tenant in @all_tenants() {
      is_named(tenant, @newcomer.name) and tenant.id == result.price.tenant.id
    }
  }

  claim if succeeds {
    is_arrival(result, arrangement, @newcomer, @newcomer_id(arrangement.mast))
      and is_priced(result, arrangement, @newcomer_id(arrangement.mast))
      and is_nearest_offer(result, arrangement.mast, @newcomer)
  }

  if @has_newcomer(arrangement.mast) { fail Refusal.name_taken(@newcomer.name) }
  what_if.arrival(arrangement, @newcomer, @newcomer_id(arrangement.mast))
}

// The quote that the owner is asked to sign.
pub fn Workbook.quote_to_sign(self) -> Arrival {
  claim succeeds == @can_sign()
  claim if succeeds { identical(result, @arrival_at(@current)) }

  _ = tenant_name(@newcomer.name, @tenant_names())
  @arrival_at(@current)
}

spec fn Workbook.can_sign(self) -> Bool {
  is_new_name(@newcomer.name, @current.mast.tenants)
    and not rents_on(@current.mast, @newcomer.name)
    and not is_full(@current.mast, @newcomer)
}

// The newcomer becomes a tenant, on the terms that were agreed, and another takes its place.
pub fn Workbook.sign_newcomer(edit self, agreed: Arrival) {
  spec before = old self
  claim succeeds == (before.can_sign() and agreed == before.arrival_at(before.current))
  claim if fails { identical(self, before) } else { @current == agreed.joined }

  // The name, months, antennas and price that the owner read are those on the mast and the bills.
  claim if succeeds {
    @current.mast.tenants.has(agreed.price.tenant)
      and rents_just(@current.mast, agreed.price.tenant.id, agreed.rig)
      and @current.billing().bills.has(agreed.price)
  }

  claim if succeeds { not passes_for_owner(unicode.trim(agreed.price.tenant.name)) }
  claim identical(@saved, before.saved) and @newcomer.rig() == before.newcomer.rig()

  quote = @quote_to_sign()
  prove quote.joined.mast.tenants.has(quote.price.tenant)
  prove quote.price.tenant.name == @newcomer.name
  prove quote.joined.billing().bills.has(quote.price)
  if quote != agreed { fail Refusal.not_agreed }
  @current = quote.joined

  // A made-up name mustn't pass for that of a company that's coming back.
  @newcomer.name = spare_name("Newcomer", @all_tenants().map(tenant => tenant.name))
  @newcomer.term = whole_year
}

// A lease ends with a last month, or is removed from the whole year.
pub type Ending = after(Month) | removed

// `agreed` is the tenant as it was when the owner was asked.
pub fn Workbook.end_lease(edit self, agreed: Tenant, ending: Ending) {
  spec before = old @current.mast
  claim succeeds
    == (before.tenants.has(agreed)
      and not (ending is :after(last) and Int(last) < Int(agreed.term.first)))
  claim if fails { identical(self, old self) }
  claim if succeeds {
    match ending {
      :after(last) => has_new_term(before, @current.mast, agreed.id, Term { ..agreed.term, last })
      :removed => is_without(before, @current.mast, agreed.id)
    }
  }

  claim identical(@saved, old @saved) and @newcomer == old @newcomer
  claim @current.blend == old @current.blend

  if not @current.mast.tenants.has(agreed) { fail Refusal.not_agreed }
  match ending {
    :after(last) => @current.mast.set_term(agreed.id, term_from(agreed.term.first, last))
    :removed => @current.mast.remove_tenant(agreed.id)
  }
}
