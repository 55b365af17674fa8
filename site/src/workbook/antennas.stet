// Adding, changing and moving antennas.
part of workbook

// What can be moved about: one of a tenant's antennas, or the newcomer's rig.
pub type Piece = mounted(Id) | newcomer

pub fn Piece.mounting(self) -> Id? {
  match self {
    :mounted(id) => id
    :newcomer => none
  }
}

pub fn Workbook.rig_of(self, piece: Piece) -> Rig? {
  match piece {
    :mounted(id) => Rig.of(try @current.mast.mountings.get(id)?.antenna)
    :newcomer => @newcomer.rig()
  }
}

// One of the piece's antennas goes to this spot, and any others go to the same height. A move takes
// just a spot, so it can't bring back figures that have changed since it began.
pub fn Workbook.move_piece(edit self, piece: Piece, face: Face, foot: Foot) {
  spec before = old self
  claim if fails { identical(self, before) }
  claim match piece {
    :mounted(id) => match before.current.mast.mountings.get(id) {
      some(mounted) => {
        antenna = Antenna { ..mounted.antenna, face, foot }
        succeeds == can_have(before, id, antenna)
          and (fails or is_replaced(before, self, id, antenna))
      }
      none => fails
    }
    :newcomer => succeeds and asks_for(before, self, placed(before.newcomer.rig(), face, foot))
  }

  match piece {
    :mounted(id) => {
      antenna = @current.mast.mountings.get(id)?.antenna else fail Refusal.unknown
      @set_antenna(id, Antenna { ..antenna, face, foot })
    }
    :newcomer => @move_newcomer(@newcomer.rig().turned_to(face).faces, foot)
  }
}

pub fn Workbook.move_newcomer(edit self, faces: Faces, foot: Foot) {
  claim asks_for(old self, self, Rig { ..(old @newcomer).rig(), faces, foot })

  @set_newcomers_rig(Rig { ..@newcomer.rig(), faces, foot })
}

// The newcomer may ask for any spot, since it's priced at the nearest free one.
pub fn Workbook.set_newcomers_rig(edit self, rig: Rig) {
  claim asks_for(old self, self, rig)

  @newcomer = @newcomer.asking_for(rig)
}

// The newcomer asks for this rig, and all else is as it was.
spec fn asks_for(before: Workbook, after: Workbook, rig: Rig) -> Bool {
  identical(after, Workbook { ..before, newcomer: after.newcomer })
    and after.newcomer.rig() == rig
    and after.newcomer.name == before.newcomer.name
    and after.newcomer.term == before.newcomer.term
}

pub fn Workbook.set_antenna(edit self, id: Id, antenna: Antenna) {
  claim succeeds == can_have(old self, id, antenna)
  claim if fails { identical(self, old self) } else { is_replaced(old self, self, id, antenna) }

  tenant = @current.mast.mountings.get(id)?.tenant else fail Refusal.unknown
  @current.mast.mount(id, Mounting { tenant, antenna })
}

spec fn can_have(workbook: Workbook, id: Id, antenna: Antenna) -> Bool {
  workbook.current.mast.mountings.has(id) and is_free(workbook.current.mast, antenna, id)
}

// The mounting has this antenna. It hasn't changed hands, and all else is as it was.
spec fn is_replaced(before: Workbook, after: Workbook, id: Id, antenna: Antenna) -> Bool {
  (earlier, later) = (before.current.mast, after.current.mast)

  identical(after.saved, before.saved)
    and after.current.blend == before.current.blend
    and later.sections == earlier.sections
    and later.tenants == earlier.tenants
    and after.newcomer == before.newcomer
    and (earlier.mountings.get(id) is some(mounted)
      and later.mountings.get(id) == Mounting { ..mounted, antenna })
    and every other: Id {
      other == id or later.mountings.get(other) == earlier.mountings.get(other)
    }
}

// The new antenna is like the tenant's latest one, and as near to it as there's room for. It's
// shorter if no gap is that long, since the owner can choose its size only once it's on the mast.
pub fn Workbook.add_antenna(edit self, tenant: Id) {
  spec before = old @current.mast
  spec new_id = before.new_mounting_id()

  // A tenant is turned away only if there isn't a free meter on any face.
  claim succeeds == (before.tenants.any(it => it.id == tenant) and has_a_free_meter(before))
  claim if fails {
    identical(self, old self)
  } else {
    @current.mast.mountings.get(new_id)?.tenant == tenant
  }

  claim every id: Id {
    id == new_id or @current.mast.mountings.get(id) == before.mountings.get(id)
  }

  claim identical(@saved, old @saved)

  edit mast = @current.mast
  wanted = mast.antennas_of(tenant).last() else Antenna(:phone, :front, 0)
  antenna = spots.cut_to_fit(mast, wanted) else fail Refusal.no_room(:one(wanted.face))
  mast.mount(mast.new_mounting_id(), Mounting { tenant, antenna })
}
