// Adding, changing and moving antennas.
part of workbook

// An antenna that can be moved about.
pub type Piece = mounted(Id) | newcomer

// The newcomer's is the one that it would get.
pub fn Workbook.mounting_id_of(self, piece: Piece) -> Id {
  match piece {
    :mounted(id) => id
    :newcomer => @current.mast.new_mounting_id()
  }
}

pub fn Workbook.antenna_of(self, piece: Piece) -> Antenna? {
  match piece {
    :mounted(id) => @current.mast.mountings.get(id)?.antenna
    :newcomer => @newcomer.antenna
  }
}

// Only the newcomer's antennas can move together.
pub fn Workbook.spread_of(self, piece: Piece) -> Spread {
  if piece == :newcomer { @newcomer.spread } else { :one_face }
}

pub fn Workbook.set_antenna(edit self, piece: Piece, antenna: Antenna) {
  claim succeeds == can_have(old self, piece, antenna)
  claim if fails { identical(self, old self) } else { is_replaced(old self, self, piece, antenna) }

  match piece {
    :mounted(id) => {
      tenant = @current.mast.mountings.get(id)?.tenant else fail Refusal.unknown
      @current.mast.mount(id, Mounting { tenant, antenna })
    }
    :newcomer => @newcomer.antenna = antenna
  }
}

// A move takes just a spot, so it can't bring back figures that have changed since it began.
pub fn Workbook.move_antenna(edit self, piece: Piece, face: Face, foot: Foot) {
  spec moved = (old self).antenna_of(piece).map(antenna => Antenna { ..antenna, face, foot })
  claim succeeds == (moved is some(antenna) and can_have(old self, piece, antenna))
  claim if fails {
    identical(self, old self)
  } else {
    moved is some(antenna) and is_replaced(old self, self, piece, antenna)
  }

  antenna = @antenna_of(piece) else fail Refusal.unknown
  @set_antenna(piece, Antenna { ..antenna, face, foot })
}

// The newcomer may ask for any spot, since it's priced at the nearest free one.
spec fn can_have(workbook: Workbook, piece: Piece, antenna: Antenna) -> Bool {
  match piece {
    :mounted(id) =>
      workbook.current.mast.mountings.has(id) and is_free(workbook.current.mast, id, antenna)
    :newcomer => true
  }
}

// The piece has this antenna. It hasn't changed hands, and all else is as it was.
spec fn is_replaced(before: Workbook, after: Workbook, piece: Piece, antenna: Antenna) -> Bool {
  (earlier, later) = (before.current.mast, after.current.mast)

  identical(after.saved, before.saved)
    and after.current.blend == before.current.blend
    and later.sections == earlier.sections
    and later.tenants == earlier.tenants
    and after.newcomer
      == (if piece == :newcomer {
        Newcomer { ..before.newcomer, antenna }
      } else {
        before.newcomer
      })
    and every id: Id {
      if piece == Piece.mounted(id) {
        earlier.mountings.get(id) is some(mounted)
          and later.mountings.get(id) == Mounting { ..mounted, antenna }
      } else {
        later.mountings.get(id) == earlier.mountings.get(id)
      }
    }
}

// The new antenna is like the tenant's latest one, and as near to it as there's room for. It's
// shorter if no gap is that long, since the owner can choose its size only once it's on the mast.
pub fn Workbook.add_antenna(edit self, tenant: Id) {
  spec before = old @current.mast
  spec new_id = before.new_mounting_id()

  // A tenant is turned away only if there isn't a free meter on any face.
  claim succeeds == (before.tenants.any(it => it.id == tenant) and has_a_free_meter(before, new_id))
  claim if fails {
    identical(self, old self)
  } else {
    @current.mast.mountings.get(new_id)?.tenant == tenant
  }

  claim every id: Id {
    id == new_id or @current.mast.mountings.get(id) == before.mountings.get(id)
  }

  claim identical(@saved, old @saved)

  edit mast = @current.mast
  id = mast.new_mounting_id()
  wanted = mast.antennas_of(tenant).last() else Antenna(:phone, :front, 0)
  antenna = spots.cut_to_fit(mast, id, wanted) else fail Refusal.no_room
  mast.mount(id, Mounting { tenant, antenna })
}
