// A company that's asking for space.
import json { Json }
import ./antenna { Antenna }
import ./month { Term, whole_year }
import ./rig { Faces, Rig }

// Stored work and backups hold its rig as an antenna and a spread. That stays in this file, and
// the rest of the program sees only the rig.
pub type Newcomer {
  pub name: Text,
  antenna: Antenna,
  pub term: Term = whole_year,
  spread: Spread = :one_face,
}

pub Newcomer is Json

type Spread = one_face | all_faces

pub fn Newcomer.new(take name: Text, antenna: Antenna) -> Newcomer { Newcomer { name, antenna } }

// What it asks for, at the spot that it would like.
pub fn Newcomer.rig(self) -> Rig {
  match @spread {
    :one_face => Rig.of(@antenna)
    :all_faces => Rig { ..Rig.of(@antenna), faces: :all_three }
  }
}

pub fn Newcomer.asking_for(self, rig: Rig) -> Newcomer {
  claim result.rig() == rig and result.name == @name and result.term == @term

  match rig.faces {
    :one(face) => Newcomer { ..self, antenna: rig.antenna_on(face), spread: :one_face }
    :all_three => Newcomer { ..self, antenna: rig.antenna_on(@antenna.face), spread: :all_faces }
  }
}
