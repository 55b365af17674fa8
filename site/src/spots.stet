// Finding room for an antenna that's dragged, nudged or new. If it's spread over all faces, a spot
// is free only if it's free on each of them.
import ./antenna { Antenna, Face, Foot, Spread, max_foot }
import ./mast { Id, Mast, is_free }

fn fits_at(mast: Mast, id: Id, antenna: Antenna, foot: Foot, spread: Spread) -> Bool {
  claim result == are_free(mast, id, Antenna { ..antenna, foot }, spread)

  match spread {
    :one_face => mast.has_room(id, Antenna { ..antenna, foot })
    :all_faces => Face.all.all(face => mast.has_room(id, Antenna { ..antenna, face, foot }))
  }
}

pub spec fn are_free(mast: Mast, id: Id, antenna: Antenna, spread: Spread) -> Bool {
  match spread {
    :one_face => is_free(mast, id, antenna)
    :all_faces => every face: Face { is_free(mast, id, Antenna { ..antenna, face }) }
  }
}

// The free spot on the antenna's face that's nearest to the wanted height. The lower of two wins.
pub fn nearest_foot(
  mast: Mast,
  id: Id,
  antenna: Antenna,
  wanted: Int,
  spread: Spread = :one_face,
) -> Foot? {
  claim if result is some(foot) { are_free(mast, id, Antenna { ..antenna, foot }, spread) }
  claim every foot: Foot {
    if are_free(mast, id, Antenna { ..antenna, foot }, spread) {
      result is some(found) and (found - wanted).abs() <= (foot - wanted).abs()
    }
  }

  var nearest: Foot? = none
  for foot in 0..max_foot + 1 {
    if not fits_at(mast, id, antenna, foot, spread) { continue }
    if nearest is some(best) and (best - wanted).abs() <= (foot - wanted).abs() { continue }
    nearest = foot
  }

  nearest
}

// The antenna on the given face, as near to the wanted height as there's room for.
pub fn on_face(
  mast: Mast,
  id: Id,
  antenna: Antenna,
  face: Face,
  wanted: Int,
  spread: Spread = :one_face,
) -> Antenna? {
  claim if result is some(found) {
    found == Antenna { ..antenna, face, foot: found.foot } and are_free(mast, id, found, spread)
  }

  claim every foot: Foot {
    if are_free(mast, id, Antenna { ..antenna, face, foot }, spread) {
      result is some(found) and (found.foot - wanted).abs() <= (foot - wanted).abs()
    }
  }

  turned = Antenna { ..antenna, face }
  Antenna { ..turned, foot: try nearest_foot(mast, id, turned, wanted, spread) }
}

// The antenna at the free spot that's nearest to its own height. It keeps its face unless another
// has a nearer one.
pub fn on_any_face(mast: Mast, id: Id, antenna: Antenna, spread: Spread = :one_face) -> Antenna? {
  claim (result is none) == has_no_room(mast, id, antenna, spread)
  claim if result is some(found) { is_nearest_spot(mast, id, antenna, found, spread) }

  if spread == :all_faces {
    return on_face(mast, id, antenna, antenna.face, antenna.foot, spread)
  }

  spots = Face.all.filter_map(face => on_face(mast, id, antenna, face, antenna.foot, spread))
  spots.min_by(spot => ((spot.foot - antenna.foot).abs(), spot.face != antenna.face))
}

// The same, but if no gap is long enough, the antenna is as long as the longest.
pub fn cut_to_fit(mast: Mast, id: Id, antenna: Antenna) -> Antenna? {
  claim (result is not none) == has_a_free_meter(mast, id)
  claim if result is some(found) {
    is_nearest_spot(mast, id, Antenna { ..antenna, length: found.length }, found, :one_face)
      and (found.length == antenna.length or has_no_room(mast, id, antenna, :one_face))
  }

  for length in reverse 1..antenna.length + 1 {
    if on_any_face(mast, id, Antenna { ..antenna, length }) is some(found) { return found }
  }

  none
}

pub spec fn has_a_free_meter(mast: Mast, id: Id) -> Bool {
  shortest = Antenna { kind: :phone, face: :front, foot: 0, length: 1, area: 1, power: 0 }
  not has_no_room(mast, id, shortest, :one_face)
}

pub spec fn has_no_room(mast: Mast, id: Id, antenna: Antenna, spread: Spread) -> Bool {
  every face: Face {
    every foot: Foot {
      not are_free(mast, id, Antenna { ..antenna, face, foot }, spread)
    }
  }
}

// It's the antenna that was wanted, apart from where it is. That spot is free, and none is nearer.
pub spec fn is_nearest_spot(
  mast: Mast,
  id: Id,
  wanted: Antenna,
  found: Antenna,
  spread: Spread,
) -> Bool {
  found == Antenna { ..wanted, face: found.face, foot: found.foot }
    and are_free(mast, id, found, spread)
    and (found == wanted or not are_free(mast, id, wanted, spread))
    and every face: Face {
      every foot: Foot {
        if are_free(mast, id, Antenna { ..wanted, face, foot }, spread) {
          (found.foot - wanted.foot).abs() <= (foot - wanted.foot).abs()
        }
      }
    }
}

// The antenna at the highest free spot, on any face, whose top is above `base` and at most `top`.
pub fn highest_ending_in(
  mast: Mast,
  id: Id,
  antenna: Antenna,
  base: Int,
  top: Int,
  spread: Spread,
) -> Antenna? {
  claim if result is some(found) {
    found == Antenna { ..antenna, face: found.face, foot: found.foot }
      and base < found.top() <= top
      and is_first_free_face(mast, id, antenna, found, spread)
  }

  claim every face: Face {
    every foot: Foot {
      if base < foot + antenna.length <= top
          and are_free(mast, id, Antenna { ..antenna, face, foot }, spread) {
        result is some(found) and found.foot >= foot
      }
    }
  }

  for end in reverse base + 1..top + 1 {
    foot = Foot.of(end - antenna.length) else continue
    for face in [antenna.face, :left, :front, :right] {
      if fits_at(mast, id, Antenna { ..antenna, face }, foot, spread) {
        return Antenna { ..antenna, face, foot }
      }
    }
  }

  none
}

// Of the faces that are free at its height, it has the wanted one, or else the leftmost.
pub spec fn is_first_free_face(
  mast: Mast,
  id: Id,
  wanted: Antenna,
  found: Antenna,
  spread: Spread,
) -> Bool {
  are_free(mast, id, found, spread)
    and (found.face == wanted.face or every face: Face {
      if are_free(mast, id, Antenna { ..found, face }, spread) {
        face != wanted.face and Int(face) >= Int(found.face)
      }
    })
}

// The antenna after a step of so many meters up or down. It hops over any that are in the way, and
// stops at the last free spot if the step would take it off the mast.
pub fn nudged(
  mast: Mast,
  id: Id,
  antenna: Antenna,
  meters: Int,
  spread: Spread = :one_face,
) -> Antenna {
  claim result == Antenna { ..antenna, foot: result.foot }
  claim result == antenna or are_free(mast, id, result, spread)
  claim if meters >= 0 { result.foot >= antenna.foot } else { result.foot <= antenna.foot }

  // It goes to the first free spot that's a whole step away, or else as far as it can.
  spec direction = if meters >= 0 { 1 } else { -1 }
  spec gone = (result.foot - antenna.foot) * direction
  claim every foot: Foot {
    away = (foot - antenna.foot) * direction
    if meters != 0 and away > 0 and are_free(mast, id, Antenna { ..antenna, foot }, spread) {
      if away >= meters.abs() { meters.abs() <= gone <= away } else { gone >= away }
    }
  }

  var moved = copy antenna
  for distance in 1..max_foot + 1 {
    invariant meters == 0
      or 0 <= (moved.foot - antenna.foot) * direction < min(distance, meters.abs())
    invariant every passed: Foot {
      away = (passed - antenna.foot) * direction
      if meters != 0 and (moved.foot - antenna.foot) * direction < away < distance {
        not are_free(mast, id, Antenna { ..antenna, foot: passed }, spread)
      }
    }

    foot = Foot.of(antenna.foot + distance * meters.clamp(-1, 1)) else break
    if not fits_at(mast, id, antenna, foot, spread) { continue }
    moved.foot = foot
    if distance >= meters.abs() { break }
  }

  moved
}
