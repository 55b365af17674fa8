// What's placed on a mast in one piece: a single antenna, or three like ones at the same height.
import ./antenna { Antenna, Area, Face, Foot, Kind, Length, Power }

pub type Faces = one(Face) | all_three

pub fn Faces.has(self, face: Face) -> Bool { self == :all_three or self == Faces.one(face) }

// The figures are for each antenna.
pub data Rig { kind: Kind, faces: Faces, foot: Foot, length: Length, area: Area, power: Power }

pub fn Rig.of(antenna: Antenna) -> Rig {
  claim result.faces == Faces.one(antenna.face) and is_like(antenna, result)

  Antenna { kind, face, foot, length, area, power } = antenna
  Rig { kind, faces: :one(face), foot, length, area, power }
}

pub fn Rig.antenna_on(self, face: Face) -> Antenna {
  claim result.face == face and is_like(result, self)

  Antenna { kind: @kind, face, foot: @foot, length: @length, area: @area, power: @power }
}

// From left to right.
pub fn Rig.antennas(self) -> List<Antenna> {
  Face.all.filter(face => @faces.has(face)).map(face => @antenna_on(face))
}

pub fn Rig.top(self) -> Int { @foot + @length }

// Three antennas have no other face to go to.
pub fn Rig.turned_to(self, face: Face) -> Rig {
  claim result == placed(self, face, @foot)

  match @faces {
    :one(_) => Rig { ..self, faces: :one(face) }
    :all_three => self
  }
}

// A rig whose figures are still the usual ones for its kind takes the other kind's figures too.
pub fn Rig.as_kind(self, kind: Kind) -> Rig {
  is_usual = (@length, @area, @power) == (@kind.length, @kind.area, @kind.power)
  if not is_usual { return Rig { ..self, kind } }
  Rig { ..self, kind, length: kind.length, area: kind.area, power: kind.power }
}

// The claims' own account of the faces that a rig takes up, which shares no code with `Faces.has`.
pub spec fn takes_face(rig: Rig, face: Face) -> Bool {
  match rig.faces {
    :one(own) => own == face
    :all_three => true
  }
}

// The antenna has the rig's kind, height and figures.
pub spec fn is_like(antenna: Antenna, rig: Rig) -> Bool {
  (antenna.kind, antenna.foot, antenna.length, antenna.area, antenna.power)
    == (rig.kind, rig.foot, rig.length, rig.area, rig.power)
}

// The rig once one of its antennas has been taken to that spot.
pub spec fn placed(rig: Rig, face: Face, foot: Foot) -> Rig {
  Rig { ..rig, foot, faces: if rig.faces == :all_three { :all_three } else { :one(face) } }
}

// It has as many antennas as the one that was wanted, and differs only in where they are.
pub spec fn is_same_elsewhere(found: Rig, wanted: Rig) -> Bool {
  found == Rig { ..wanted, faces: found.faces, foot: found.foot }
    and (found.faces == :all_three) == (wanted.faces == :all_three)
}
