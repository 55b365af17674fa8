import ./helpers { antenna_at, bare_mast, rent, rig_at, three_at }

// On a mast of 30 m, mounting 1 covers 10 to 16 m of the left face, and mounting 2 covers 8 to 10
// m.
fn crowded() -> Mast {
  var mast = bare_mast([1, 1, 1])
  rent(edit mast, "Ana", [antenna_at(:left, 10, length: 6), antenna_at(:left, 8)])
  mast
}

test "an antenna that's dropped on another goes to the nearer side of it" {
  rig = rig_at(:left, 8)
  expect nearest_foot(crowded(), rig, 11, moved: 2) == 8
  expect nearest_foot(crowded(), rig, 12, moved: 2) == 8
  expect nearest_foot(crowded(), rig, 13, moved: 2) == 16
}

test "one that's dragged off the mast stops at its end" {
  expect nearest_foot(crowded(), rig_at(:left, 8), 500, moved: 2) == 28
  expect nearest_foot(crowded(), rig_at(:left, 8), -20, moved: 2) == 0
}

expect nearest_foot(crowded(), rig_at(:left, 0, length: 15), 0) is none

test "a new antenna changes face only to stay nearer to its height" {
  expect nearest_spot(crowded(), rig_at(:left, 12)) == rig_at(:front, 12)
  expect nearest_spot(crowded(), rig_at(:right, 12)) == rig_at(:right, 12)
  expect nearest_spot(crowded(), rig_at(:right, 0, length: 31)) is none
}

test "a nudge hops over what's in the way, and stops at the ends" {
  expect nudged_foot(crowded(), rig_at(:left, 8), 1, moved: 2) == 16
  expect nudged_foot(crowded(), rig_at(:left, 8), -5, moved: 2) == 3
  expect nudged_foot(crowded(), rig_at(:left, 3), -5, moved: 2) == 0
  expect nudged_foot(crowded(), rig_at(:left, 26), 5, moved: 2) == 28
  expect nudged_foot(crowded(), rig_at(:left, 28), 1, moved: 2) == 28
}

// Each face has long gaps, but all three are free only at 0 to 4, 10 to 12 and 20 to 30 m.
fn staggered() -> Mast {
  var mast = bare_mast([1, 1, 1])
  antennas = [
    antenna_at(:left, 4, length: 6),
    antenna_at(:front, 12, length: 4),
    antenna_at(:right, 16, length: 4),
  ]
  rent(edit mast, "Ana", antennas)
  mast
}

test "three antennas go to the nearest height that's free on every face, or the lower of two" {
  (wanted, found) = each((0, 0), (6, 2), (7, 10), (15, 10), (16, 20), (500, 28))
  expect nearest_spot(staggered(), three_at(wanted)) == three_at(found)
}

test "a gap on each face isn't room for three, unless the gaps are at one height" {
  expect Face.all.all(face => nearest_foot(staggered(), rig_at(face, 0, length: 11), 0) is not none)
  expect nearest_spot(staggered(), three_at(0, length: 11)) is none
}

test "a nudge of three hops over what's in the way on any face" {
  expect nudged_foot(staggered(), three_at(10), 1) == 20
  expect nudged_foot(staggered(), three_at(10), -1) == 2
}
