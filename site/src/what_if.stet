// What would happen to the bills if a newcomer joined, or the largest tenant left.
import json { Json }
import ./antenna { Antenna, Foot }
import ./arrangement { Arrangement }
import ./billing { Bill, Billing, is_billed }
import ./figures { Reais }
import ./mast { Id, Lease, Refusal }
import ./payer { Payer, is_same_payer }
import ./spots

// A company that's asking for space. Its antenna is where it would like it to be.
pub data Newcomer { name: Text, antenna: Antenna }
pub Newcomer is Json

// How one payer's bill differs between two billings.
pub data Shift { payer: Payer, before: Reais, after: Reais }

// It's negative for a payer who gains.
pub fn Shift.change(self) -> Reais {
  claim @before.units + result.units == @after.units

  @after - @before
}

// It's none for a payer who isn't in both billings.
pub fn change_for(shifts: [Shift], payer: Payer) -> Reais? {
  claim (result is none) == every shift in shifts { not is_same_payer(shift.payer, payer) }
  claim if result is some(change) {
    any shift in shifts {
      is_same_payer(shift.payer, payer) and shift.before.units + change.units == shift.after.units
    }
  }

  shifts.first_where(shift => shift.payer.key() == payer.key())?.change()
}

// A shift for each tenant who's in both billings, and then one for the owner.
pub fn shifts(before: Billing, after: Billing) -> List<Shift> {
  claim compares(result, before, after)

  stayers = after.bills.filter_map(bill => {
    earlier = try before.bill_of(bill.tenant.id)
    Shift { payer: :tenant(bill.tenant), before: earlier.total(), after: bill.total() }
  })

  stayers + [Shift { payer: :owner, before: before.owner.total(), after: after.owner.total() }]
}

// Each payer who's in both billings is listed once, in order, with what it really pays in each.
pub spec fn compares(shifts: [Shift], before: Billing, after: Billing) -> Bool {
  stayers = after.bills.filter(bill => before.bills.any(it => it.tenant.id == bill.tenant.id))

  shifts.map(shift => shift.payer) == stayers.map(bill => Payer.tenant(bill.tenant)) + [Payer.owner]
    and every shift in shifts {
      is_billed(before, shift.payer, shift.before.units)
        and is_billed(after, shift.payer, shift.after.units)
    }
}

pub data Arrival {
  joined: Arrangement,

  // The newcomer's lease, whose antenna is at the free spot nearest to the one that it wanted.
  lease_id: Id,
  antenna: Antenna,
  price: Bill,
  shifts: List<Shift>,
}

// `id` is for the newcomer, so no tenant may have it.
pub fn arrival(today: Arrangement, newcomer: Newcomer, id: Id) -> Arrival {
  require today.mast.tenant(id) is none

  // Nobody is moved to make room, and the price is the bill that the newcomer would really get.
  claim if succeeds {
    every lease_id, lease in today.mast.leases { result.joined.mast.leases.get(lease_id) == lease }
  }

  claim if succeeds { result.joined.billing().bill_of(id) == result.price }

  var joined = copy today
  lease_id = today.mast.new_lease_id()
  antenna = spots.on_any_face(today.mast, lease_id, newcomer.antenna) else fail Refusal.no_room
  joined.mast.add_tenant(id, newcomer.name)
  joined.mast.mount(lease_id, Lease { tenant: id, antenna })

  after = joined.billing()
  price = after.bill_of(id) else panic("every tenant gets a bill")
  Arrival { joined, lease_id, antenna, price, shifts: shifts(today.billing(), after) }
}

// The newcomer's arrival near the top of each section in turn, from the ground up. A section is
// left out if the nearest free spot isn't in it.
pub fn arrivals_by_section(today: Arrangement, newcomer: Newcomer, id: Id) -> List<Arrival> {
  var found = List<Arrival>()
  for position, section in today.mast.sections {
    base = today.mast.base_of(position)
    top = base + section.height
    foot = Foot.of(top - newcomer.antenna.length) else continue
    moved = Newcomer { ..newcomer, antenna: Antenna { ..newcomer.antenna, foot } }
    there = arrival(today, moved, id) catch _ { continue }
    if base < there.antenna.top() <= top { found.push(there) }
  }

  found
}

pub data Departure { remaining: Arrangement, leaver: Bill, shifts: List<Shift> }

// The largest tenant is the one with the largest bill, or the earlier of two that pay the same.
pub fn departure(today: Arrangement) -> Departure? {
  claim (result is none) == today.mast.tenants.is_empty()
  claim if result is some(found) {
    every bill in today.billing().bills { bill.total() <= found.leaver.total() }
  }

  before = today.billing()
  leaver = try before.bills.min_by(bill => -bill.total().units)
  var remaining = copy today
  remaining.mast.remove_tenant(leaver.tenant.id)
  Departure { remaining, leaver, shifts: shifts(before, remaining.billing()) }
}
