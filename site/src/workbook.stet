// Everything that the owner has entered, as one value that's saved and can be undone.
import json { Json }
import unicode
import ./antenna { Antenna, Face, Foot, Spread }
import ./arrangement { Arrangement }
import ./mast {
  Id, Mounting, Mast, Refusal, Section, Tenant, has_new_term, is_free, is_without, term_from,
}
import ./month { Month, Term, whole_year }
import ./payer { Payer }
import ./spots { has_a_free_meter }
import ./what_if {
  Arrival, Newcomer, Shift, is_arrival, is_full, is_nearest_offer, is_priced, rents_just,
}

pub data Saved { name: Text, arrangement: Arrangement }

// The saved arrangements are in order from the newest.
pub data Workbook { current: Arrangement, newcomer: Newcomer, saved: List<Saved> = [] }
pub Workbook is Json

// An antenna that can be moved about.
pub type Piece = mounted(Id) | newcomer

// The newcomer's is the one that it would get.
pub fn Workbook.mounting_id_of(self, piece: Piece) -> Id {
  match piece {
    :mounted(id) => id
    :newcomer => @current.mast.new_mounting_id()
  }
}

pub fn Workbook.antenna_of(self, piece: Piece) -> Antenna? {
  match piece {
    :mounted(id) => @current.mast.mountings.get(id)?.antenna
    :newcomer => @newcomer.antenna
  }
}

// Only the newcomer's antennas can move together.
pub fn Workbook.spread_of(self, piece: Piece) -> Spread {
  if piece == :newcomer { @newcomer.spread } else { :one_face }
}

// Arrangements are compared tenant by tenant, so a new tenant mustn't get the id of one that's
// only in a saved arrangement.
pub fn Workbook.new_tenant_id(self) -> Id {
  claim every tenant in @current.mast.tenants { tenant.id != result }
  claim every saved in @saved {
    every tenant in saved.arrangement.mast.tenants { tenant.id != result }
  }

  taken = Set.of(@all_tenants().map(tenant => tenant.id))
  var id: Id = 1
  while taken.has(id) { id += 1 }
  id
}

// Today's tenants, and then each saved arrangement's. A company may be there under several names.
fn Workbook.all_tenants(self) -> List<Tenant> {
  claim every saved in @saved {
    every tenant in saved.arrangement.mast.tenants { result.has(tenant) }
  }

  @current.mast.tenants + @saved.flat_map(saved => saved.arrangement.mast.tenants)
}

// How today's bills differ from those of an earlier workbook. A backup may give an id to another
// company, so a tenant is compared only if one of the two workbooks knows it by both of its names.
pub fn Workbook.shifts_since(self, earlier: Workbook) -> List<Shift> {
  what_if.shifts(earlier.current.billing(), @current.billing()).filter(shift => match shift.payer {
    :tenant(tenant) =>
      earlier.knows(tenant) or (earlier.current.mast.tenant(tenant.id) is some(was) and @knows(was))
    :owner => true
  })
}

// A tenant is the same company whatever its months are.
fn Workbook.knows(self, tenant: Tenant) -> Bool {
  @all_tenants().any(known => Tenant { ..known, term: tenant.term } == tenant)
}

// What would happen if the newcomer joined this arrangement.
pub fn Workbook.arrival_at(self, arrangement: Arrangement) -> Arrival {
  // No company is priced on a mast where it's a tenant already.
  claim fails
    == (rents_on(arrangement.mast, @newcomer.name) or is_full(arrangement.mast, @newcomer))

  // One that a saved arrangement has, and this one hasn't, is compared with itself.
  claim if succeeds and any tenant in @all_tenants() { @is_returning(tenant, arrangement.mast) } {
    any tenant in @all_tenants() {
      is_named(tenant, @newcomer.name) and tenant.id == result.price.tenant.id
    }
  }

  claim if succeeds {
    is_arrival(result, arrangement, @newcomer, @newcomer_id(arrangement.mast))
      and is_priced(result, arrangement, @newcomer_id(arrangement.mast))
      and is_nearest_offer(result, arrangement.mast, @newcomer)
  }

  if @has_newcomer(arrangement.mast) { fail Refusal.name_taken(@newcomer.name) }
  what_if.arrival(arrangement, @newcomer, @newcomer_id(arrangement.mast))
}

pub fn Workbook.has_newcomer(self, mast: Mast) -> Bool {
  claim result == rents_on(mast, @newcomer.name)

  mast.tenants.any(tenant => is_same_name(tenant.name, @newcomer.name))
}

// A company that comes back gets its old id, so that its bills can be compared with the saved ones.
pub fn Workbook.newcomer_id(self, mast: Mast) -> Id {
  claim any tenant in @all_tenants() { tenant.id == result and @is_returning(tenant, mast) }
    or (result == @new_tenant_id()
      and every tenant in @all_tenants() { not @is_returning(tenant, mast) })

  returning = @all_tenants().first_where(
    tenant => is_same_name(tenant.name, @newcomer.name) and mast.tenant(tenant.id) is none
  )
  returning?.id else @new_tenant_id()
}

spec fn Workbook.is_returning(self, tenant: Tenant, mast: Mast) -> Bool {
  is_named(tenant, @newcomer.name) and every other in mast.tenants { other.id != tenant.id }
}

pub spec fn rents_on(mast: Mast, name: Str) -> Bool {
  any tenant in mast.tenants { is_named(tenant, name) }
}

spec fn is_named(tenant: Tenant, name: Str) -> Bool {
  unicode.name_key(tenant.name) == unicode.name_key(name)
}

// The quote that the owner is asked to sign.
pub fn Workbook.quote_to_sign(self) -> Arrival {
  claim succeeds == @can_sign()
  claim if succeeds { identical(result, @arrival_at(@current)) }

  _ = tenant_name(@newcomer.name, @tenant_names())
  @arrival_at(@current)
}

spec fn Workbook.can_sign(self) -> Bool {
  is_new_name(@newcomer.name, @current.mast.tenants)
    and not rents_on(@current.mast, @newcomer.name)
    and not is_full(@current.mast, @newcomer)
}

// The newcomer becomes a tenant, on the terms that were agreed, and another takes its place.
pub fn Workbook.sign_newcomer(edit self, agreed: Arrival) {
  spec before = old self
  claim succeeds == (before.can_sign() and agreed == before.arrival_at(before.current))
  claim if fails { identical(self, before) } else { @current == agreed.joined }

  // The name, months, antennas and price that the owner read are those on the mast and the bills.
  claim if succeeds {
    @current.mast.tenants.has(agreed.price.tenant)
      and rents_just(@current.mast, agreed.price.tenant.id, agreed.antenna, agreed.spread)
      and @current.billing().bills.has(agreed.price)
  }

  claim if succeeds { not passes_for_owner(unicode.trim(agreed.price.tenant.name)) }
  claim identical(@saved, before.saved) and @newcomer.antenna == before.newcomer.antenna
  claim @newcomer.spread == before.newcomer.spread

  quote = @quote_to_sign()
  prove quote.joined.mast.tenants.has(quote.price.tenant)
  prove quote.price.tenant.name == @newcomer.name
  prove quote.joined.billing().bills.has(quote.price)
  if quote != agreed { fail Refusal.not_agreed }
  @current = quote.joined

  // A made-up name mustn't pass for that of a company that's coming back.
  @newcomer.name = spare_name("Newcomer", @all_tenants().map(tenant => tenant.name))
  @newcomer.term = whole_year
}

pub fn Workbook.rename_newcomer(edit self, typed: Str) {
  claim succeeds == is_new_name(typed, @current.mast.tenants)
  claim if succeeds { @newcomer.name == unicode.trim(typed) }
  claim if succeeds { not passes_for_owner(@newcomer.name) }
  claim identical(self, Workbook {
    ..old self,
    newcomer: Newcomer { ..old @newcomer, name: @newcomer.name },
  })

  @newcomer.name = tenant_name(typed, @tenant_names())
}

fn Workbook.tenant_names(self) -> List<Text> { @current.mast.tenants.map(tenant => tenant.name) }

pub fn Workbook.set_antenna(edit self, piece: Piece, antenna: Antenna) {
  claim succeeds == can_have(old self, piece, antenna)
  claim if fails { identical(self, old self) } else { is_replaced(old self, self, piece, antenna) }

  match piece {
    :mounted(id) => {
      tenant = @current.mast.mountings.get(id)?.tenant else fail Refusal.unknown
      @current.mast.mount(id, Mounting { tenant, antenna })
    }
    :newcomer => @newcomer.antenna = antenna
  }
}

// A move takes just a spot, so it can't bring back figures that have changed since it began.
pub fn Workbook.move_antenna(edit self, piece: Piece, face: Face, foot: Foot) {
  spec moved = (old self).antenna_of(piece).map(antenna => Antenna { ..antenna, face, foot })
  claim succeeds == (moved is some(antenna) and can_have(old self, piece, antenna))
  claim if fails {
    identical(self, old self)
  } else {
    moved is some(antenna) and is_replaced(old self, self, piece, antenna)
  }

  antenna = @antenna_of(piece) else fail Refusal.unknown
  @set_antenna(piece, Antenna { ..antenna, face, foot })
}

// The newcomer may ask for any spot, since it's priced at the nearest free one.
spec fn can_have(workbook: Workbook, piece: Piece, antenna: Antenna) -> Bool {
  match piece {
    :mounted(id) =>
      workbook.current.mast.mountings.has(id) and is_free(workbook.current.mast, id, antenna)
    :newcomer => true
  }
}

// The piece has this antenna. It hasn't changed hands, and all else is as it was.
spec fn is_replaced(before: Workbook, after: Workbook, piece: Piece, antenna: Antenna) -> Bool {
  (earlier, later) = (before.current.mast, after.current.mast)

  identical(after.saved, before.saved)
    and after.current.blend == before.current.blend
    and later.sections == earlier.sections
    and later.tenants == earlier.tenants
    and after.newcomer
      == (if piece == :newcomer {
        Newcomer { ..before.newcomer, antenna }
      } else {
        before.newcomer
      })
    and every id: Id {
      if piece == Piece.mounted(id) {
        earlier.mountings.get(id) is some(mounted)
          and later.mountings.get(id) == Mounting { ..mounted, antenna }
      } else {
        later.mountings.get(id) == earlier.mountings.get(id)
      }
    }
}

// The new antenna is like the tenant's latest one, and as near to it as there's room for. It's
// shorter if no gap is that long, since the owner can choose its size only once it's on the mast.
pub fn Workbook.add_antenna(edit self, tenant: Id) {
  spec before = old @current.mast
  spec new_id = before.new_mounting_id()

  // A tenant is turned away only if there isn't a free meter on any face.
  claim succeeds == (before.tenants.any(it => it.id == tenant) and has_a_free_meter(before, new_id))
  claim if fails {
    identical(self, old self)
  } else {
    @current.mast.mountings.get(new_id)?.tenant == tenant
  }

  claim every id: Id {
    id == new_id or @current.mast.mountings.get(id) == before.mountings.get(id)
  }

  claim identical(@saved, old @saved)
  claim every id, mounted in old @current.mast.mountings {
    @current.mast.mountings.get(id) == mounted
  }

  edit mast = @current.mast
  id = mast.new_mounting_id()
  wanted = mast.antennas_of(tenant).last() else Antenna(:phone, :front, 0)
  antenna = spots.cut_to_fit(mast, id, wanted) else fail Refusal.no_room
  mast.mount(id, Mounting { tenant, antenna })
}

pub fn Workbook.rename_tenant(edit self, id: Id, typed: Str) {
  spec before = old @current.mast.tenants
  claim succeeds
    == (before.any(tenant => tenant.id == id)
      and is_new_name(typed, before.filter(tenant => tenant.id != id)))
  claim @current.mast.tenants == before.map(tenant => if succeeds and tenant.id == id {
    Tenant { ..tenant, name: unicode.trim(typed) }
  } else {
    tenant
  })

  claim every tenant in @current.mast.tenants {
    before.has(tenant) or not passes_for_owner(tenant.name)
  }

  claim identical(@saved, old @saved)
    and identical(@current.mast.mountings, old @current.mast.mountings)
  claim @current.mast.sections == old @current.mast.sections
    and @current.blend == old @current.blend

  others = @current.mast.tenants.filter(tenant => tenant.id != id).map(tenant => tenant.name)
  @current.mast.rename_tenant(id, tenant_name(typed, others))
}

// A lease ends with a last month, or is removed from the whole year.
pub type Ending = after(Month) | removed

// `agreed` is the tenant as it was when the owner was asked.
pub fn Workbook.end_lease(edit self, agreed: Tenant, ending: Ending) {
  spec before = old @current.mast
  claim succeeds
    == (before.tenants.has(agreed)
      and not (ending is :after(last) and Int(last) < Int(agreed.term.first)))
  claim if fails { identical(self, old self) }
  claim if succeeds {
    match ending {
      :after(last) => has_new_term(before, @current.mast, agreed.id, Term { ..agreed.term, last })
      :removed => is_without(before, @current.mast, agreed.id)
    }
  }

  claim identical(@saved, old @saved) and @newcomer == old @newcomer
  claim @current.blend == old @current.blend

  if not @current.mast.tenants.has(agreed) { fail Refusal.not_agreed }
  match ending {
    :after(last) => @current.mast.set_term(agreed.id, term_from(agreed.term.first, last))
    :removed => @current.mast.remove_tenant(agreed.id)
  }
}

pub type Replacement = saved(Saved) | empty

// What the owner chose for the arrangement that's being replaced.
pub type Parting = unasked | save_first | give_up(Arrangement)

pub fn Workbook.has_unsaved_work(self) -> Bool {
  claim result == (has_tenants_or_costs(@current.mast) and not is_among(@current, @saved))

  is_blank = @current.mast.tenants.is_empty() and @current.mast.sections.all(it => it.cost == 0)
  not is_blank and not @saved.any(saved => saved.arrangement == @current)
}

spec fn has_tenants_or_costs(mast: Mast) -> Bool {
  mast.tenants.size > 0 or any section in mast.sections { section.cost.units > 0 }
}

spec fn is_among(arrangement: Arrangement, all: [Saved]) -> Bool {
  any saved in all { saved.arrangement == arrangement }
}

pub fn Workbook.replace_mast(edit self, replacement: Replacement, parting: Parting) {
  spec before = old self

  // No work is lost, unless the owner gave up that very arrangement.
  claim if succeeds and has_tenants_or_costs(before.current.mast) {
    is_among(before.current, @saved) or parting == Parting.give_up(before.current)
  }

  claim fails
    == (before.has_unsaved_work()
      and parting != :save_first
      and parting != Parting.give_up(before.current))
  claim if fails { identical(self, before) }
  claim if parting == :save_first {
    @saved.first()?.arrangement == before.current and identical(@saved[1..], before.saved[..])
  } else {
    identical(@saved, before.saved)
  }

  claim if succeeds {
    match replacement {
      :saved(saved) => @current == saved.arrangement and @newcomer == before.newcomer
      :empty => not has_tenants_or_costs(@current.mast)
        and @current.mast.mountings.is_empty()
        and @current.blend == before.current.blend
    }
  }

  if parting == :save_first { @save_current("") }
  if @has_unsaved_work() and parting != Parting.give_up(@current) { fail Refusal.not_agreed }
  match replacement {
    :saved(saved) => @current = copy saved.arrangement
    :empty => {
      // The sliders stay, and the newcomer comes down to where the short mast can take it.
      @current.mast = Mast(Section { height: 20, cost: 0 })
      @newcomer.antenna.foot = 0
    }
  }
}

pub fn Workbook.name_for_next_save(self) -> Text { spare_name("Arrangement", @saved_names()) }

// A name that's left blank is made up.
pub fn Workbook.save_current(edit self, typed: Str) {
  spec wanted = unicode.trim(typed)
  claim fails
    == (not wanted.is_empty()
      and any saved in old @saved { unicode.name_key(saved.name) == unicode.name_key(wanted) })
  claim identical(self, Workbook { ..old self, saved: @saved })
  claim if fails {
    identical(@saved, old @saved)
  } else {
    @saved.first() is some(newest)
      and newest.arrangement == @current
      and (wanted.is_empty() or newest.name == wanted)
      and identical(@saved[1..], old @saved[..])
  }

  name = if unicode.trim(typed).is_empty() {
    @name_for_next_save()
  } else {
    unique_name(typed, @saved_names())
  }

  @saved.insert(0, Saved { name, arrangement: @current })
}

// Only one goes, even if a backup gave another the same name.
pub fn Workbook.delete_saved(edit self, saved: Saved) {
  spec before = old @saved
  claim identical(self, Workbook { ..old self, saved: @saved })
  claim if before.has(saved) {
    any i, gone in before { gone == saved and @saved == before[..i] + before[i + 1..] }
  } else {
    identical(@saved, before)
  }

  position = @saved.find(saved) else return
  _ = @saved.remove(position)
}

fn Workbook.saved_names(self) -> List<Text> { @saved.map(saved => saved.name) }

// The name isn't blank, and neither the owner nor any of these tenants has it, in any case.
spec fn is_new_name(typed: Str, tenants: [Tenant]) -> Bool {
  name = unicode.trim(typed)
  not name.is_empty()
    and not passes_for_owner(name)
    and every tenant in tenants { unicode.name_key(tenant.name) != unicode.name_key(name) }
}

// A tenant's row in the bills would look like the owner's.
spec fn passes_for_owner(name: Str) -> Bool {
  unicode.name_key(name) == unicode.name_key(Payer.owner.label())
}

// The first of "Word", "Word 2", "Word 3" and so on that's free.
fn spare_name(word: Str, taken: [Text]) -> Text {
  var name = Text(word), number = 1
  while is_taken(name, taken) {
    number += 1
    name = "{word} {number}"
  }

  name
}

fn tenant_name(typed: Str, taken: [Text]) -> Text {
  if is_same_name(unicode.trim(typed), Payer.owner.label()) { fail Refusal.owners_name }
  unique_name(typed, taken)
}

// Names that differ only in case, or in the spaces around them, count as the same.
fn unique_name(typed: Str, taken: [Text]) -> Text {
  name = unicode.trim(typed)
  if name.is_empty() { fail Refusal.blank_name }
  if is_taken(name, taken) { fail Refusal.name_taken(name) }
  name
}

fn is_taken(name: Str, taken: [Text]) -> Bool { taken.any(other => is_same_name(other, name)) }

fn is_same_name(a: Str, b: Str) -> Bool { unicode.name_key(a) == unicode.name_key(b) }
