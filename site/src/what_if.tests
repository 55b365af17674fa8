import ./antenna { Antenna }
import ./blend { Blend }
import ./helpers {
  DatedPlan, Plan, antenna_at, bare_mast, rent, rig_at, three_at, three_tenants, uneven_mast,
}
import ./month { Month }

fn by_height() -> Arrangement {
  Arrangement { mast: three_tenants(), blend: Blend.only(:height) }
}

fn changes(shifts: [Shift]) -> List<(Text, Reais)> {
  shifts.map(shift => (shift.payer.label(), shift.change()))
}

test "a newcomer at the top shares every section, and takes the empty one off the owner" {
  found = arrival(by_height(), Newcomer("Davi", antenna_at(:left, 35)), 4)
  expect found.price.total() == 225 + 200 + 200 + 100
  expect changes(found.shifts) == [("Ana", -375), ("Bia", -175), ("Caio", -75), ("Owner", -100)]
}

test "a newcomer whose spot is taken goes to another face" {
  found = arrival(by_height(), Newcomer("Davi", antenna_at(:front, 25)), 4)
  expect found.rig == rig_at(:left, 25)
}

test "a newcomer that fits nowhere is refused" {
  too_long = Newcomer("Davi", antenna_at(:left, 0, length: 31))
  expect arrival(by_height(), too_long, 4) fails Refusal.no_room(:one(:left))
}

test "the others save exactly what the newcomer pays" (blend: Blend, face: Face, foot: u8) {
  today = Arrangement { mast: three_tenants(), blend }
  found = arrival(today, Newcomer("Davi", antenna_at(face, foot % 40)), 4)
  expect found.shifts.sum(shift => shift.change()) == -found.price.total()
}

test "when the largest leaves, the section that only it needed goes to the owner" {
  found = departure(by_height()) else panic("there are tenants")
  expect found.leaver.tenant.name == "Ana"
  expect changes(found.shifts) == [("Bia", 450), ("Caio", 150), ("Owner", 400)]
}

test "the largest goes by the bill, and the earlier tenant wins a tie" {
  var mast = bare_mast([100, 100])
  rent(edit mast, "High", [antenna_at(:left, 18)])
  rent(edit mast, "Hungry", [antenna_at(:left, 0, power: 9)])
  rent(edit mast, "Twin", [antenna_at(:right, 0, power: 9)])
  expect departure(Arrangement { mast, blend: Blend.only(:power) })?.leaver.tenant.name == "Hungry"
}

expect departure(Arrangement { mast: bare_mast([100]), blend: Blend.only(:wind) }) is none

test "a newcomer is priced in each section that has room for it" {
  long = Newcomer("Davi", antenna_at(:right, 0, length: 12))
  prices = arrivals_by_section(by_height(), long, 4).map(it => (it.rig.top(), it.price.total()))
  expect prices == [(20, 425), (30, 625), (40, 725)]
}

test "on sections of unequal lengths, it's priced at the top of each" {
  today = Arrangement { mast: uneven_mast(), blend: Blend.only(:height) }
  davi = Newcomer("Davi", antenna_at(:right, 0, length: 4))
  prices = arrivals_by_section(today, davi, 4).map(it => (it.rig.top(), it.price.total()))
  expect prices == [(15, 225), (20, 425), (50, 625), (60, 725)]
}

test "a bar is as high as any face allows, on its own face, or else on the leftmost that's free" {
  var mast = bare_mast([100, 100, 100, 100])
  rent(edit mast, "Ana", [antenna_at(:right, 8), antenna_at(:left, 18), antenna_at(:right, 18)])

  // Nothing can end in the third section, though one can end at its base.
  rent(edit mast, "Bia", Face.all.map(face => antenna_at(face, 20, length: 10)))
  davi = Newcomer("Davi", antenna_at(:right, 0))
  offers = arrivals_by_section(Arrangement { mast, blend: Blend.only(:height) }, davi, 3)
  expect offers.map(it => it.rig) == [rig_at(:left, 8), rig_at(:front, 18), rig_at(:right, 38)]
}

// Rounding can move a centavo in each of the four sections, and in the wind and power pots.
const rounding: Reais = 0.06

// With part years, dealing the odd centavos can move one more of each share in every month.
const monthly_rounding = rounding * 13

test "the rest make up the largest tenant's bill, and none gains beyond rounding" (
  plan: Plan,
  blend: Blend,
) {
  found = departure(Arrangement { mast: plan.build(), blend }) else panic("there are tenants")
  expect found.shifts.sum(shift => shift.change()) == found.leaver.total()
  expect found.shifts.all(shift => shift.change() >= -rounding)
}

test "with whole years, a newcomer's price is the others' saving, and none loses beyond rounding" (
  plan: Plan,
  blend: Blend,
  antenna: Antenna,
) {
  newcomer = Newcomer("Eva", antenna)
  found = arrival(Arrangement { mast: plan.build(), blend }, newcomer, 5) catch refusal {
    expect refusal == Refusal.no_room(:one(antenna.face))
    return
  }

  expect found.shifts.sum(shift => shift.change()) == -found.price.total()
  expect found.shifts.all(shift => shift.change() <= rounding)
}

test "the rest make up the largest yearly bill, whatever everyone's months are" (
  plan: DatedPlan,
  blend: Blend,
) {
  found = departure(Arrangement { mast: plan.build(), blend }) else panic("there are tenants")
  expect found.shifts.sum(shift => shift.change()) == found.leaver.total()
  expect found.shifts.all(shift => shift.change() >= -monthly_rounding)
}

test "with any months, a newcomer's price is the others' saving, and none loses beyond rounding" (
  plan: DatedPlan,
  blend: Blend,
  newcomer: Newcomer,
) {
  today = Arrangement { mast: plan.build(), blend }
  found = arrival(today, newcomer, 5) catch refusal {
    expect refusal == Refusal.no_room(newcomer.rig().faces)
    return
  }

  expect found.shifts.sum(shift => shift.change()) == -found.price.total()
  expect found.shifts.all(shift => shift.change() <= monthly_rounding)
  (before, after) = (today.billing().months, found.joined.billing().months)
  expect Month.all.all(it => newcomer.term.has(it) or before[Int(it)] == after[Int(it)])
}

test "three antennas take over nobody's mounting, where a removal has left a gap in the numbers" {
  var today = by_height()
  today.mast.unmount(2)
  found = arrival(today, Newcomer("Davi", antenna_at(:left, 35)).asking_for(three_at(35)), 4)
  expect found.joined.mast.antennas_of(4)
    == [antenna_at(:left, 35), antenna_at(:front, 35), antenna_at(:right, 35)]
  expect today.mast.mountings.all((id, mounted) => found.joined.mast.mountings.get(id) == mounted)
}

// What the owner did by hand: sign the newcomer, and put up an antenna on each face.
fn with_three_at(mast: Mast, newcomer: Newcomer, foot: Foot) -> Mast? {
  var joined = copy mast
  joined.add_tenant(5, newcomer.name, term: newcomer.term) catch _ { return none }
  for face in Face.all {
    mounted = Mounting { tenant: 5, antenna: Antenna { ..newcomer.rig().antenna_on(face), foot } }
    joined.mount(joined.new_mounting_id(), mounted) catch _ { return none }
  }

  joined
}

test "a quote for three is the bill for putting them up by hand, at the nearest height that works" (
  plan: DatedPlan,
  blend: Blend,
  drawn: Newcomer,
) {
  mast = plan.build()
  wanted: Foot = drawn.rig().foot % (mast.height() + 10)
  newcomer = drawn.asking_for(Rig { ..drawn.rig(), faces: :all_three, foot: wanted })

  feet = List.filled_by(mast.height(), foot => Foot(foot)).sorted_by(foot => (foot - wanted).abs())
  by_hand = feet.filter_map(foot => with_three_at(mast, newcomer, foot))
  quote = some(arrival(Arrangement { mast, blend }, newcomer, 5)) catch _ { none }

  expect quote?.joined.mast == by_hand.first()
  if by_hand.first() is some(joined) {
    expect quote?.price == billing.bill(joined, blend).bill_of(5)
  }
}
