// What would happen to the bills if a newcomer joined, or the largest tenant left.
import ./antenna { Face, Foot }
import ./arrangement { Arrangement }
import ./billing { Billing, bill_month, is_billed }
import ./figures { Reais }
import ./mast { Id, Mast, Mounting, is_added, is_without, max_tenants }
import ./newcomer { Newcomer }
import ./payer { Payer, is_same_payer }
import ./refusal { Refusal }
import ./rig { Rig, is_like, is_same_elsewhere, placed, takes_face }
import ./sharing { Bill, centavos }
import ./spots { fits, has_no_room, is_first_free_face, is_nearest_spot }

// How one payer's bill differs between two billings.
pub data Shift { payer: Payer, before: Reais, after: Reais }

// It's negative for a payer who gains.
pub fn Shift.change(self) -> Reais {
  claim @before.units + result.units == @after.units

  @after - @before
}

// It's none for a payer who isn't in both billings.
pub fn change_for(shifts: [Shift], payer: Payer) -> Reais? {
  claim is_change_for(shifts, payer, result)

  shifts.first_where(shift => shift.payer.key() == payer.key())?.change()
}

pub spec fn is_change_for(shifts: [Shift], payer: Payer, found: Reais?) -> Bool {
  match found {
    none => every shift in shifts { not is_same_payer(shift.payer, payer) }
    some(change) => any shift in shifts {
      is_same_payer(shift.payer, payer) and shift.before.units + change.units == shift.after.units
    }
  }
}

// A shift for each tenant who's in both billings, and then one for the owner.
pub fn shifts(before: Billing, after: Billing) -> List<Shift> {
  claim compares(result, before, after)

  stayers = after.bills.filter_map(bill => {
    earlier = try before.bill_of(bill.tenant.id)
    Shift { payer: :tenant(bill.tenant), before: earlier.total(), after: bill.total() }
  })

  stayers + [Shift { payer: :owner, before: before.owner.total(), after: after.owner.total() }]
}

// Each payer who's in both billings is listed once, in order, with what it really pays in each.
pub spec fn compares(shifts: [Shift], before: Billing, after: Billing) -> Bool {
  stayers = after.bills.filter(bill => before.bills.any(it => it.tenant.id == bill.tenant.id))

  shifts.map(shift => shift.payer) == stayers.map(bill => Payer.tenant(bill.tenant)) + [Payer.owner]
    and every shift in shifts {
      is_billed(before, shift.payer, shift.before.units)
        and is_billed(after, shift.payer, shift.after.units)
    }
}

pub data Arrival {
  joined: Arrangement,

  // It's at the free spot that's nearest to the one that the newcomer wanted.
  rig: Rig,
  price: Bill,
  shifts: List<Shift>,
}

pub fn Arrival.first_bill(self) -> Reais {
  tenant = @price.tenant
  bill_month(@joined.mast, @joined.blend, tenant.term.first).parts_of(tenant.id).total()
}

// `id` is for the newcomer, so no tenant may have it.
pub fn arrival(today: Arrangement, newcomer: Newcomer, id: Id) -> Arrival {
  require today.mast.tenant(id) is none

  claim fails == is_full(today.mast, newcomer)
  claim if succeeds { is_arrival(result, today, newcomer, id) }
  claim if succeeds { is_nearest_offer(result, today.mast, newcomer) }

  // Nobody is moved to make room.
  claim if succeeds {
    every mounting_id, mounted in today.mast.mountings {
      result.joined.mast.mountings.get(mounting_id) == mounted
    }
  }

  // A quote for three never settles for fewer, and a quote for one never has more.
  claim if succeeds {
    result.joined.mast.mountings.size - today.mast.mountings.size
      == if newcomer.rig().faces == :all_three { 3 } else { 1 }
  }

  // The price is the bill that the newcomer would really get.
  claim if succeeds { is_priced(result, today, id) }
  claim if succeeds { result.joined.billing().bill_of(id) == result.price }

  var joined = copy today
  wanted = newcomer.rig()
  rig = spots.nearest_spot(today.mast, wanted) else fail Refusal.no_room(wanted.faces)
  joined.mast.add_tenant(id, newcomer.name, term: newcomer.term)
  mount_each(edit joined.mast, id, rig)

  after = joined.billing()
  price = after.bill_of(id) else panic("every tenant gets a bill")
  Arrival { joined, rig, price, shifts: shifts(today.billing(), after) }
}

// Each antenna gets a mounting of its own, so nothing ties three together once they're signed.
fn mount_each(edit mast: Mast, tenant: Id, rig: Rig) {
  proved require mast.tenants.any(it => it.id == tenant)
  proved require every _, mounted in mast.mountings { mounted.tenant != tenant }
  proved require fits(mast, rig)
  claim succeeds
  claim mast.sections == old mast.sections and mast.tenants == old mast.tenants
  claim rents_just(mast, tenant, rig) and only_adds_mountings(old mast, mast, tenant)
  claim mast.mountings.size - old mast.mountings.size == if rig.faces == :all_three { 3 } else { 1 }

  for done, face in Face.all {
    invariant mast.mountings.size - old mast.mountings.size == match rig.faces {
      :one(own) => if Int(own) < done { 1 } else { 0 }
      :all_three => done
    }

    // So far the tenant has an antenna on just those of the rig's faces that have been passed.
    invariant every other: Face {
      rents_on_face(mast, tenant, other) == (Int(other) < done and takes_face(rig, other))
    }

    if rig.faces.has(face) {
      mast.mount(mast.new_mounting_id(), Mounting { tenant, antenna: rig.antenna_on(face) })
    }
  }
}

// The mast has all the tenants that it can take, or no gap for what this one asks for.
pub spec fn is_full(mast: Mast, newcomer: Newcomer) -> Bool {
  mast.tenants.size == max_tenants or has_no_room(mast, newcomer.rig())
}

pub spec fn is_nearest_offer(found: Arrival, mast: Mast, newcomer: Newcomer) -> Bool {
  is_nearest_spot(mast, newcomer.rig(), found.rig)
}

// One tenant and its antennas are added, and all else is as it was given.
pub spec fn is_arrival(found: Arrival, today: Arrangement, newcomer: Newcomer, id: Id) -> Bool {
  (before, after) = (today.mast, found.joined.mast)

  found.joined.blend == today.blend
    and after.sections == before.sections
    and is_added(before.tenants, after.tenants, id, newcomer.name, newcomer.term)
    and is_same_elsewhere(found.rig, newcomer.rig())
    and rents_just(after, id, found.rig)
    and only_adds_mountings(before, after, id)
}

spec fn only_adds_mountings(before: Mast, after: Mast, tenant: Id) -> Bool {
  (every id, mounted in before.mountings { after.mountings.get(id) == mounted })
    and every id, mounted in after.mountings {
      mounted.tenant == tenant or before.mountings.has(id)
    }
}

// The tenant has the rig's antennas, and no other. It can't have one of them twice, since those
// would overlap.
pub spec fn rents_just(mast: Mast, tenant: Id, rig: Rig) -> Bool {
  (every _, mounted in mast.mountings { mounted.tenant != tenant or is_like(mounted.antenna, rig) })
    and every face: Face { rents_on_face(mast, tenant, face) == takes_face(rig, face) }
}

spec fn rents_on_face(mast: Mast, tenant: Id, face: Face) -> Bool {
  any _, mounted in mast.mountings { mounted.tenant == tenant and mounted.antenna.face == face }
}

pub spec fn is_priced(found: Arrival, today: Arrangement, id: Id) -> Bool {
  before = billing.bill(today.mast, today.blend)
  after = billing.bill(found.joined.mast, found.joined.blend)

  found.price.tenant.id == id
    and after.bills.has(found.price)
    and compares(found.shifts, before, after)
}

// The newcomer's arrival at the highest free spot that ends in each section, from the ground up. A
// section is left out if no free spot ends in it.
pub fn arrivals_by_section(today: Arrangement, newcomer: Newcomer, id: Id) -> List<Arrival> {
  claim every offer in result {
    is_arrival(offer, today, newcomer, id) and is_priced(offer, today, id)
  }

  // Each is just what the newcomer is quoted once it has moved there.
  claim every offer in result {
    if arrival(today, newcomer.asking_for(offer.rig), id) returns quote { offer == quote }
  }

  // No section has two, since the base of one lies between any offer and the next.
  claim every i in 1..result.size { is_in_a_higher_section(today.mast, result[i - 1], result[i]) }

  // If it could end in a section, it's priced there, and at no lower a spot.
  claim every position in 0..today.mast.sections.size {
    is_offered(result, today.mast, newcomer, position)
  }

  // It keeps its own face if that's free there, and otherwise takes the first that is.
  claim every offer in result { is_first_free_face(today.mast, newcomer.rig(), offer.rig) }

  mast = today.mast
  var found = List<Arrival>()
  for position, section in mast.sections {
    invariant every offer in found {
      offer.rig.top() <= mast.sections[..position].sum(it => it.height)
    }

    invariant every offer in found {
      if arrival(today, newcomer.asking_for(offer.rig), id) returns quote { offer == quote }
    }

    invariant every lower in 0..position { is_offered(found, mast, newcomer, lower) }

    base = mast.base_of(position)
    top = base + section.height
    rig = spots.highest_ending_in(mast, newcomer.rig(), base, top) else continue
    there = arrival(today, newcomer.asking_for(rig), id) catch _ { continue }
    prove there.rig == rig
    found.push(there)
  }

  found
}

spec fn is_in_a_higher_section(mast: Mast, lower: Arrival, higher: Arrival) -> Bool {
  any position in 0..mast.sections.size {
    lower.rig.top() <= mast.sections[..position].sum(it => it.height) < higher.rig.top()
  }
}

spec fn is_offered(offers: [Arrival], mast: Mast, newcomer: Newcomer, position: Int) -> Bool {
  base = mast.sections[..position].sum(it => it.height)
  top = base + mast.sections[position].height

  mast.tenants.size == max_tenants or every face: Face {
    every foot: Foot {
      there = placed(newcomer.rig(), face, foot)
      if base < there.top() <= top and fits(mast, there) {
        any offer in offers { there.top() <= offer.rig.top() <= top }
      }
    }
  }
}

pub data Departure { remaining: Arrangement, leaver: Bill, shifts: List<Shift> }

// The largest tenant is the one with the largest bill, or the earlier of two that pay the same.
pub fn departure(today: Arrangement) -> Departure? {
  claim (result is none) == today.mast.tenants.is_empty()
  claim if result is some(found) { is_departure(found, today) }

  before = today.billing()
  leaver = try before.bills.min_by(bill => -bill.total().units)
  var remaining = copy today
  remaining.mast.remove_tenant(leaver.tenant.id)
  Departure { remaining, leaver, shifts: shifts(before, remaining.billing()) }
}

// No bill is larger than the leaver's, and what remains is the same arrangement less just that
// tenant.
pub spec fn is_departure(found: Departure, today: Arrangement) -> Bool {
  before = billing.bill(today.mast, today.blend)
  after = billing.bill(found.remaining.mast, found.remaining.blend)

  before.bills.has(found.leaver)
    and (every bill in before.bills { centavos(bill.parts) <= centavos(found.leaver.parts) })
    and is_without(today.mast, found.remaining.mast, found.leaver.tenant.id)
    and found.remaining.blend == today.blend
    and compares(found.shifts, before, after)
}
