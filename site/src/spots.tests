import ./helpers { antenna_at, bare_mast, rent }

// On a mast of 30 m, mounting 1 covers 10 to 16 m of the left face, and mounting 2 covers 8 to 10
// m.
fn crowded() -> Mast {
  var mast = bare_mast([1, 1, 1])
  rent(edit mast, "Ana", [antenna_at(:left, 10, length: 6), antenna_at(:left, 8)])
  mast
}

test "an antenna that's dropped on another goes to the nearer side of it" {
  moved = antenna_at(:left, 8)
  expect nearest_foot(crowded(), 2, moved, 11) == 8
  expect nearest_foot(crowded(), 2, moved, 12) == 8
  expect nearest_foot(crowded(), 2, moved, 13) == 16
}

test "one that's dragged off the mast stops at its end" {
  expect nearest_foot(crowded(), 2, antenna_at(:left, 8), 500) == 28
  expect nearest_foot(crowded(), 2, antenna_at(:left, 8), -20) == 0
}

expect nearest_foot(crowded(), 3, antenna_at(:left, 0, length: 15), 0) is none

test "a new antenna changes face only to stay nearer to its height" {
  expect on_any_face(crowded(), 3, antenna_at(:left, 12)) == antenna_at(:front, 12)
  expect on_any_face(crowded(), 3, antenna_at(:right, 12)) == antenna_at(:right, 12)
  expect on_any_face(crowded(), 3, antenna_at(:right, 0, length: 31)) is none
}

test "a nudge hops over what's in the way, and stops at the ends" {
  expect nudged(crowded(), 2, antenna_at(:left, 8), 1).foot == 16
  expect nudged(crowded(), 2, antenna_at(:left, 8), -5).foot == 3
  expect nudged(crowded(), 2, antenna_at(:left, 3), -5).foot == 0
  expect nudged(crowded(), 2, antenna_at(:left, 26), 5).foot == 28
  expect nudged(crowded(), 2, antenna_at(:left, 28), 1).foot == 28
}

// Each face has long gaps, but all three are free only at 0 to 4, 10 to 12 and 20 to 30 m.
fn staggered() -> Mast {
  var mast = bare_mast([1, 1, 1])
  antennas = [
    antenna_at(:left, 4, length: 6),
    antenna_at(:front, 12, length: 4),
    antenna_at(:right, 16, length: 4),
  ]
  rent(edit mast, "Ana", antennas)
  mast
}

test "three antennas go to the nearest height that's free on every face, or the lower of two" {
  (wanted, found) = each((0, 0), (6, 2), (7, 10), (15, 10), (16, 20), (500, 28))
  expect on_any_face(staggered(), 4, antenna_at(:front, wanted), :all_faces)
    == antenna_at(:front, found)
}

test "a gap on each face isn't room for three, unless the gaps are at one height" {
  long = antenna_at(:left, 0, length: 11)
  expect Face.all.all(face => on_face(staggered(), 4, long, face, 0) is not none)
  expect on_any_face(staggered(), 4, long, :all_faces) is none
}

test "a nudge of three hops over what's in the way on any face" {
  expect nudged(staggered(), 4, antenna_at(:left, 10), 1, :all_faces).foot == 20
  expect nudged(staggered(), 4, antenna_at(:right, 10), -1, :all_faces).foot == 2
}
