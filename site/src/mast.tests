import ./helpers { antenna_at, bare_mast, rent }

// Ana's antenna covers 10 to 14 m of the left face, on a mast of 30 m.
fn with_ana() -> Mast {
  var mast = bare_mast([100, 200, 300])
  rent(edit mast, "Ana", [antenna_at(:left, 10, length: 4)])
  mast
}

test "a second antenna fits only where it shares no meter with the first" {
  foot = each(0..=28)
  var mast = with_ana()
  mounted = Mounting { tenant: 1, antenna: antenna_at(:left, foot) }
  if 9 <= foot <= 13 {
    expect mast.mount(2, mounted) fails Refusal.overlap("Ana")
    expect mast == with_ana()
  } else {
    mast.mount(2, mounted)
    expect mast.mountings.size == 2
  }
}

test "antennas on different faces can be level" {
  var mast = with_ana()
  rent(edit mast, "Bia", [antenna_at(:front, 10), antenna_at(:right, 10)])
  expect mast.antennas_of(2).size == 2
}

test "an antenna isn't in its own way, but has to stay below the top" {
  var mast = with_ana()
  mast.mount(1, Mounting { tenant: 1, antenna: antenna_at(:left, 11, length: 4) })
  expect mast.antennas_of(1).map(antenna => antenna.foot) == [11]
  expect mast.mount(1, Mounting {
    tenant: 1,
    antenna: antenna_at(:left, 29),
  }) fails Refusal.above_the_top(30)
}

test "the mast can't be cut down from under an antenna" {
  var mast = with_ana()
  mast.remove_section(0)
  expect mast.yearly_cost() == 500 and mast.height() == 20
  expect mast.remove_section(1) fails Refusal.too_short(14)
  mast.set_section(0, Section { height: 5, cost: 1 })
  expect mast.set_section(1, Section { height: 8, cost: 1 }) fails Refusal.too_short(14)
}

test "a mast has from one to ten sections" {
  var mast = bare_mast([100])
  expect mast.remove_section(0) fails Refusal.last_section
  for _ in 1..10 { mast.add_section() }
  expect mast.add_section() fails Refusal.too_many_sections(10)
}

test "a tenant who leaves takes its antennas, and frees its color" {
  var mast = with_ana()
  rent(edit mast, "Bia", [antenna_at(:front, 10)])
  mast.remove_tenant(1)
  expect mast.mountings.keys() == [2]
  mast.add_tenant(3, "Caio")
  expect mast.tenants.map(tenant => tenant.color) == [1, 0]
}

test "a thirteenth tenant is refused" {
  var mast = bare_mast([100])
  for number in 1..=12 { mast.add_tenant(number, "Tenant {number}") }
  expect mast.add_tenant(13, "One more") fails Refusal.too_many_tenants(12)
}

test "a saved mast whose antennas overlap isn't read" {
  var mast = with_ana()
  rent(edit mast, "Bia", [antenna_at(:front, 10)])
  saved = json.encode(mast)
  expect json.try_decode<Mast>(saved) == mast
  expect json.try_decode<Mast>(saved.replace("front", "left")) is none
}

test "nor is one with an antenna above its top or without a tenant, or with an id used twice" {
  var mast = with_ana()
  rent(edit mast, "Bia", [])
  saved = json.encode(mast)
  expect json.try_decode<Mast>(saved.replace(`"foot":10`, `"foot":26`)) is not none
  expect json.try_decode<Mast>(saved.replace(`"foot":10`, `"foot":27`)) is none
  expect json.try_decode<Mast>(saved.replace(`"tenant":1`, `"tenant":2`)) is not none
  expect json.try_decode<Mast>(saved.replace(`"tenant":1`, `"tenant":3`)) is none
  expect json.try_decode<Mast>(saved.replace(`"id":2`, `"id":3`)) is not none
  expect json.try_decode<Mast>(saved.replace(`"id":2`, `"id":1`)) is none
}
