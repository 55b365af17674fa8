// Finding room for a rig that's dragged, nudged or new. One that's on the mast already is given
// with its mounting, as `moved`, so that it isn't in its own way.
import ./antenna { Antenna, Face, Foot, max_foot }
import ./mast { Id, Mast, is_free }
import ./rig { Faces, Rig, is_same_elsewhere, placed, takes_face }

fn fits_at(mast: Mast, rig: Rig, foot: Foot, moved: Id? = none) -> Bool {
  claim result == fits_ignoring(mast, Rig { ..rig, foot }, moved)

  there = Rig { ..rig, foot }
  match rig.faces {
    :one(face) => mast.has_room(there.antenna_on(face), moved: moved)
    :all_three => Face.all.all(face => mast.has_room(there.antenna_on(face), moved: moved))
  }
}

// The rig's spot is free on every face that it takes up.
pub spec fn fits(mast: Mast, rig: Rig) -> Bool { fits_ignoring(mast, rig, none) }

spec fn fits_ignoring(mast: Mast, rig: Rig, moved: Id?) -> Bool {
  every face: Face {
    not takes_face(rig, face) or is_free(mast, rig.antenna_on(face), moved)
  }
}

// The free height on the rig's own faces that's nearest to the wanted one. The lower of two wins.
pub fn nearest_foot(mast: Mast, rig: Rig, wanted: Int, moved: Id? = none) -> Foot? {
  claim if result is some(foot) { fits_ignoring(mast, Rig { ..rig, foot }, moved) }
  claim every foot: Foot {
    if fits_ignoring(mast, Rig { ..rig, foot }, moved) {
      result is some(found) and (found - wanted).abs() <= (foot - wanted).abs()
    }
  }

  var nearest: Foot? = none
  for foot in 0..max_foot + 1 {
    if not fits_at(mast, rig, foot, moved: moved) { continue }
    if nearest is some(best) and (best - wanted).abs() <= (foot - wanted).abs() { continue }
    nearest = foot
  }

  nearest
}

// The ways that a new rig could face, in the order that they're tried: as it is, and then from left
// to right. Three antennas have just one way.
fn ways_to_face(rig: Rig) -> List<Rig> {
  match rig.faces {
    :one(:left) => [rig, rig.turned_to(:front), rig.turned_to(:right)]
    :one(:front) => [rig, rig.turned_to(:left), rig.turned_to(:right)]
    :one(:right) => [rig, rig.turned_to(:left), rig.turned_to(:front)]
    :all_three => [rig]
  }
}

// A new rig at the free spot that's nearest to its own height. It keeps its face unless another has
// a nearer one.
pub fn nearest_spot(mast: Mast, rig: Rig) -> Rig? {
  claim (result is none) == has_no_room(mast, rig)
  claim if result is some(found) { is_nearest_spot(mast, rig, found) }

  nearest_each_way(mast, rig)
    .min_by(spot => ((spot.foot - rig.foot).abs(), spot.faces != rig.faces))
}

// The nearest free spot for each way that the rig could face, where there is one.
fn nearest_each_way(mast: Mast, rig: Rig) -> List<Rig> {
  claim not fits(mast, rig) or result.has(rig)
  claim every spot in result { is_same_elsewhere(spot, rig) and fits(mast, spot) }
  claim every spot in result {
    any face: Face { spot == placed(rig, face, spot.foot) }
  }

  claim every face: Face {
    every foot: Foot {
      if fits(mast, placed(rig, face, foot)) {
        any spot in result {
          spot.faces == placed(rig, face, foot).faces
            and (spot.foot - rig.foot).abs() <= (foot - rig.foot).abs()
        }
      }
    }
  }

  ways_to_face(rig).filter_map(way => Rig { ..way, foot: try nearest_foot(mast, way, rig.foot) })
}

// The same for a new antenna, but if no gap is long enough, it's as long as the longest.
pub fn cut_to_fit(mast: Mast, antenna: Antenna) -> Antenna? {
  claim (result is not none) == has_a_free_meter(mast)
  claim if result is some(found) {
    is_nearest_spot(mast, Rig.of(Antenna { ..antenna, length: found.length }), Rig.of(found))
      and (found.length == antenna.length or has_no_room(mast, Rig.of(antenna)))
  }

  for length in reverse 1..antenna.length + 1 {
    invariant length > antenna.length or has_no_room(mast, Rig.of(antenna))
    invariant length > antenna.length or has_no_room(mast, Rig.of(Antenna { ..antenna, length }))

    found = nearest_spot(mast, Rig.of(Antenna { ..antenna, length })) else continue
    return found.antennas()[0]
  }

  prove has_no_room(mast, Rig.of(Antenna { ..antenna, length: 1 }))
  none
}

pub spec fn has_a_free_meter(mast: Mast) -> Bool {
  shortest = Rig { kind: :phone, faces: :one(:front), foot: 0, length: 1, area: 1, power: 0 }
  not has_no_room(mast, shortest)
}

pub spec fn has_no_room(mast: Mast, rig: Rig) -> Bool {
  every face: Face {
    every foot: Foot { not fits(mast, placed(rig, face, foot)) }
  }
}

// It's the rig that was wanted, apart from where it is. That spot is free, and none is nearer.
pub spec fn is_nearest_spot(mast: Mast, wanted: Rig, found: Rig) -> Bool {
  is_same_elsewhere(found, wanted)
    and fits(mast, found)
    and (found == wanted or not fits(mast, wanted))
    and every face: Face {
      every foot: Foot {
        if fits(mast, placed(wanted, face, foot)) {
          (found.foot - wanted.foot).abs() <= (foot - wanted.foot).abs()
        }
      }
    }
}

// A new rig at the highest free spot, on any face, whose top is above `base` and at most `top`.
pub fn highest_ending_in(mast: Mast, rig: Rig, base: Int, top: Int) -> Rig? {
  claim if result is some(found) {
    is_same_elsewhere(found, rig)
      and base < found.top() <= top
      and is_first_free_face(mast, rig, found)
  }

  claim every face: Face {
    every foot: Foot {
      if base < foot + rig.length <= top and fits(mast, placed(rig, face, foot)) {
        result is some(found) and found.foot >= foot
      }
    }
  }

  ways = ways_to_face(rig)
  for end in reverse base + 1..top + 1 {
    foot = Foot.of(end - rig.length) else continue
    if ways.first_where(way => fits_at(mast, way, foot)) is some(way) { return Rig { ..way, foot } }
  }

  none
}

// Of the faces that are free at its height, it has the wanted one, or else the leftmost.
pub spec fn is_first_free_face(mast: Mast, wanted: Rig, found: Rig) -> Bool {
  fits(mast, found)
    and (found.faces == wanted.faces or every face: Face {
      if fits(mast, placed(found, face, found.foot)) {
        not takes_face(wanted, face) and found.faces is :one(own) and Int(face) >= Int(own)
      }
    })
}

// The rig's height after a step of so many meters up or down. It hops over whatever is in the way,
// and stops at the last free spot if the step would take it off the mast.
pub fn nudged_foot(mast: Mast, rig: Rig, meters: Int, moved: Id? = none) -> Foot {
  claim result == rig.foot or fits_ignoring(mast, Rig { ..rig, foot: result }, moved)
  claim if meters >= 0 { result >= rig.foot } else { result <= rig.foot }

  // It goes to the first free spot that's a whole step away, or else as far as it can.
  spec direction = if meters >= 0 { 1 } else { -1 }
  spec gone = (result - rig.foot) * direction
  claim every foot: Foot {
    away = (foot - rig.foot) * direction
    if meters != 0 and away > 0 and fits_ignoring(mast, Rig { ..rig, foot }, moved) {
      if away >= meters.abs() { meters.abs() <= gone <= away } else { gone >= away }
    }
  }

  var reached: Foot = rig.foot
  for distance in 1..max_foot + 1 {
    invariant meters == 0 or 0 <= (reached - rig.foot) * direction < min(distance, meters.abs())
    invariant every passed: Foot {
      away = (passed - rig.foot) * direction
      if meters != 0 and (reached - rig.foot) * direction < away < distance {
        not fits_ignoring(mast, Rig { ..rig, foot: passed }, moved)
      }
    }

    foot = Foot.of(rig.foot + distance * meters.clamp(-1, 1)) else break
    if not fits_at(mast, rig, foot, moved: moved) { continue }
    reached = foot
    if distance >= meters.abs() { break }
  }

  reached
}
