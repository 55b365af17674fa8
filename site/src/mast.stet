// A mast, with its sections, its tenants and their antennas. Other files can change one only by the
// methods here, so no antenna can come to overlap another.
import json { Json }
import ./antenna { Antenna, Face }
import ./figures { Reais }
import ./month { Month, Term, whole_year }
import ./refusal { Refusal }

pub const max_sections = 10
pub const min_section_height = 5
pub const max_section_height = 100
pub const max_cost = 100_000_000

// Each tenant has a color of its own, and more than this many are hard to tell apart.
pub const max_tenants = 12

pub type SectionHeight = Int where min_section_height <= it <= max_section_height
pub type Cost = Reais where 0 <= it <= max_cost
pub data Section { height: SectionHeight, cost: Cost }

pub type Id = Int where 1 <= it <= 1_000_000_000
pub type Color = Int where 0 <= it < max_tenants

// Its antennas hold their spots all year, whatever its term.
pub data Tenant { key id: Id, name: Text, color: Color, term: Term = whole_year }

// One antenna on the mast, and whose it is. A tenant's lease may cover several.
pub data Mounting { tenant: Id, antenna: Antenna }

// The sections are in order from the ground up.
pub type Mast {
  pub readonly sections: List<Section>,
  pub readonly tenants: List<Tenant> = [],
  pub readonly mountings: Map<Id, Mounting> = Map(),
}
  claim 1 <= @sections.size <= max_sections and @tenants.size <= max_tenants
  // Antennas never overlap on the same face.
  // allow(slow-guard): A mast only has room for so many, and real ones have a few dozen.
  claim every id, mounted in @mountings {
    every other_id, other in @mountings {
      id == other_id or mounted.antenna.is_clear_of(other.antenna)
    }
  }
  // No antenna sticks out above the mast, and each one belongs to a tenant.
  // allow(slow-guard): There are at most ten sections and twelve tenants.
  claim every _, mounted in @mountings {
    mounted.antenna.top() <= height_of(@sections) and @tenants.any(it => it.id == mounted.tenant)
  }
  // allow(slow-guard): There are at most twelve tenants.
  claim every later in 0..@tenants.size {
    every earlier in 0..later { @tenants[earlier].id != @tenants[later].id }
  }

pub Mast is Json { mountings as "leases" }

// The same rule from a rigger's side, in words that share no code with it.
pub proof fn no_meter_is_rented_twice(mast: Mast, face: Face, meter: Int) {
  claim every id, mounted in mast.mountings {
    every other_id, other in mast.mountings {
      if covers(mounted.antenna, face, meter) and covers(other.antenna, face, meter) {
        id == other_id
      }
    }
  }
}

// Every meter that's rented is a meter of the mast.
pub proof fn nothing_is_rented_in_the_air(mast: Mast, face: Face, meter: Int) {
  claim every _, mounted in mast.mountings {
    if covers(mounted.antenna, face, meter) { 0 <= meter < mast.sections.sum(it => it.height) }
  }
}

spec fn covers(antenna: Antenna, face: Face, meter: Int) -> Bool {
  antenna.face == face and antenna.foot <= meter < antenna.foot + antenna.length
}

fn height_of(sections: [Section]) -> Int { sections.sum(section => section.height) }

pub fn Mast.new(ground_section: Section) -> Mast { Mast { sections: [ground_section] } }

pub fn Mast.height(self) -> Int { height_of(@sections) }

pub fn Mast.yearly_cost(self) -> Reais {
  claim result.units == @sections.sum(section => section.cost.units)

  @sections.sum(section => section.cost)
}

// The height at which a section begins.
pub fn Mast.base_of(self, section: Size) -> Int {
  require section <= @sections.size
  claim result == @sections[..section].sum(below => below.height)

  height_of(@sections[..section])
}

pub fn Mast.tenant(self, id: Id) -> Tenant? { @tenants.first_where(tenant => tenant.id == id) }

pub fn Mast.antennas_of(self, tenant: Id) -> List<Antenna> {
  @mountings.values().filter(mounted => mounted.tenant == tenant).map(mounted => mounted.antenna)
}

// It's the lowest that's free, since a backup may have used the highest.
pub fn Mast.new_mounting_id(self) -> Id {
  claim not @mountings.has(result)

  var id: Id = 1
  while @mountings.has(id) { id += 1 }
  id
}

// The mounting that's being moved, if any, is never in the way.
pub fn Mast.has_room(self, antenna: Antenna, moved: Id? = none) -> Bool {
  claim result == is_free(self, antenna, moved)

  antenna.top() <= @height()
    and @mountings.all((id, other) => antenna.is_clear_of(other.antenna) or moved == id)
}

// The claims' own account of "there's room", which shares no code with `has_room`.
pub spec fn is_free(mast: Mast, antenna: Antenna, moved: Id?) -> Bool {
  antenna.foot + antenna.length <= mast.sections.sum(section => section.height)
    and every id, other in mast.mountings {
      moved == id or not share_a_meter(antenna, other.antenna)
    }
}

spec fn share_a_meter(a: Antenna, b: Antenna) -> Bool {
  a.face == b.face and max(a.foot, b.foot) < min(a.foot + a.length, b.foot + b.length)
}

// Puts an antenna on the mast, in place of the one that this mounting had, if any.
pub fn Mast.mount(edit self, id: Id, mounted: Mounting) {
  spec is_tenant = any tenant in old @tenants { tenant.id == mounted.tenant }
  claim succeeds == (is_tenant and is_free(old self, mounted.antenna, id))
  claim if fails { identical(self, old self) } else { @mountings.get(id) == mounted }
  claim every other: Id {
    other == id or @mountings.get(other) == (old @mountings).get(other)
  }

  claim @sections == old @sections and @tenants == old @tenants

  if not @tenants.any(tenant => tenant.id == mounted.tenant) { fail Refusal.unknown }
  if mounted.antenna.top() > @height() { fail Refusal.above_the_top(@height()) }
  for other_id, other in @mountings {
    if other_id != id and not mounted.antenna.is_clear_of(other.antenna) {
      name = @tenant(other.tenant)?.name else panic("every antenna has a tenant")
      fail Refusal.overlap(name)
    }
  }

  @mountings[id] = mounted
}

pub fn Mast.unmount(edit self, id: Id) {
  claim not @mountings.has(id)
  claim every other: Id {
    other == id or @mountings.get(other) == (old @mountings).get(other)
  }

  claim @sections == old @sections and @tenants == old @tenants

  @mountings.retain((other_id, _) => other_id != id)
}

// The tenant gets the first color that's free.
pub fn Mast.add_tenant(edit self, id: Id, name: Str, term: Term = whole_year) {
  require not @tenants.any(tenant => tenant.id == id)
  claim succeeds == (old @tenants.size < max_tenants)
  claim if fails {
    identical(self, old self)
  } else {
    is_added(old @tenants, @tenants, id, name, term)
  }

  claim @sections == old @sections and identical(@mountings, old @mountings)

  if @tenants.size == max_tenants { fail Refusal.too_many_tenants(max_tenants) }
  var color: Color = 0
  while @tenants.any(tenant => tenant.color == color) { color += 1 }
  @tenants.push(Tenant { id, name, color, term })
}

// The list has one more tenant at its end, whose color nobody else has.
pub spec fn is_added(before: [Tenant], after: [Tenant], id: Id, name: Str, term: Term) -> Bool {
  after.last() is some(added)
    and after == before + [added]
    and added.id == id
    and added.name == name
    and added.term == term
    and every tenant in before { tenant.color != added.color }
}

pub fn Mast.rename_tenant(edit self, id: Id, name: Str) {
  claim succeeds == any tenant in old @tenants { tenant.id == id }
  claim @tenants == (old @tenants).map(tenant => if tenant.id == id {
    Tenant { ..tenant, name }
  } else {
    tenant
  })

  claim @sections == old @sections and identical(@mountings, old @mountings)

  position = @tenants.find_where(tenant => tenant.id == id) else fail Refusal.unknown
  @tenants[position].name = name
}

// The claims' own account of "has a lease in that month", which shares no code with `Term.has`.
pub spec fn is_leasing(tenant: Tenant, month: Month) -> Bool {
  not (Int(month) < Int(tenant.term.first) or Int(month) > Int(tenant.term.last))
}

pub fn term_from(first: Month, last: Month) -> Term {
  claim fails == (Int(first) > Int(last))
  claim if succeeds { result.first == first and result.last == last }

  if Int(first) > Int(last) { fail Refusal.ends_before_it_begins(first, last) }
  Term { first, last }
}

pub fn Mast.set_term(edit self, id: Id, term: Term) {
  claim succeeds == any tenant in old @tenants { tenant.id == id }
  claim has_new_term(old self, self, id, term)

  position = @tenants.find_where(tenant => tenant.id == id) else fail Refusal.unknown
  @tenants[position].term = term
}

// That tenant has this term, and everything else is as it was.
pub spec fn has_new_term(before: Mast, after: Mast, id: Id, term: Term) -> Bool {
  after.sections == before.sections
    and identical(after.mountings, before.mountings)
    and after.tenants == before.tenants.map(tenant => if tenant.id == id {
      Tenant { ..tenant, term }
    } else {
      tenant
    })
}

// Its antennas go with it.
pub fn Mast.remove_tenant(edit self, id: Id) {
  claim is_without(old self, self, id)

  position = @tenants.find_where(tenant => tenant.id == id) else return
  @mountings.retain((_, mounted) => mounted.tenant != id)
  _ = @tenants.remove(position)
}

// Just that tenant and its antennas have gone, and everything else is as it was.
pub spec fn is_without(before: Mast, after: Mast, gone: Id) -> Bool {
  after.sections == before.sections
    and after.tenants == before.tenants.filter(tenant => tenant.id != gone)
    and every id: Id {
      if before.mountings.get(id)?.tenant == gone {
        not after.mountings.has(id)
      } else {
        after.mountings.get(id) == before.mountings.get(id)
      }
    }
}

// The masts are the same, apart from one tenant and its antennas, which either of them may lack.
pub spec fn differ_only_in(a: Mast, b: Mast, id: Id) -> Bool {
  a.sections == b.sections
    and a.tenants.filter(tenant => tenant.id != id) == b.tenants.filter(tenant => tenant.id != id)
    and (every key, mounted in a.mountings {
      mounted.tenant == id or b.mountings.get(key) == mounted
    })
    and every key, mounted in b.mountings {
      mounted.tenant == id or a.mountings.get(key) == mounted
    }
}

// The new section goes on top, and is like the one below it.
pub fn Mast.add_section(edit self) {
  claim succeeds == (old @sections.size < max_sections)
  claim @sections == old @sections + if fails { [] } else { [old @sections[@sections.size - 1]] }
  claim @tenants == old @tenants and identical(@mountings, old @mountings)

  @rebuild(@sections + [@sections[@sections.size - 1]])
}

pub fn Mast.set_section(edit self, position: Size, section: Section) {
  spec before = old @sections
  claim succeeds
    == (position < before.size
      and has_spare_meters(old self, before[position].height - section.height))
  claim @sections
    == if fails { before } else { before[..position] + [section] + before[position + 1..] }
  claim @tenants == old @tenants and identical(@mountings, old @mountings)

  if position >= @sections.size { fail Refusal.unknown }
  var sections = copy @sections
  sections[position] = section
  @rebuild(sections)
}

pub fn Mast.remove_section(edit self, position: Size) {
  spec before = old @sections
  claim succeeds
    == (position < before.size
      and before.size > 1
      and has_spare_meters(old self, before[position].height))
  claim @sections == if fails { before } else { before[..position] + before[position + 1..] }
  claim @tenants == old @tenants and identical(@mountings, old @mountings)

  if position >= @sections.size { fail Refusal.unknown }
  @rebuild(@sections[..position] + @sections[position + 1..])
}

// The mast would still reach the top of every antenna if it were so much shorter.
spec fn has_spare_meters(mast: Mast, meters: Int) -> Bool {
  every _, mounted in mast.mountings {
    mounted.antenna.foot + mounted.antenna.length + meters <= mast.sections.sum(it => it.height)
  }
}

// The antennas stay at their heights, so the new sections have to reach them all.
fn Mast.rebuild(edit self, take sections: List<Section>) {
  if sections.is_empty() { fail Refusal.last_section }
  if sections.size > max_sections { fail Refusal.too_many_sections(max_sections) }
  needed = @mountings.values().map(mounted => mounted.antenna.top()).max() else 0
  if height_of(sections) < needed { fail Refusal.too_short(needed) }
  @sections = sections
}
