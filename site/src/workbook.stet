// Everything that the owner has entered, as one value that's saved and can be undone.
import json { Json }
import unicode
import ./antenna { Antenna }
import ./arrangement { Arrangement }
import ./mast { Id, Lease, Refusal }
import ./spots
import ./what_if { Arrival, Newcomer }

pub data Workbook { current: Arrangement, newcomer: Newcomer }
pub Workbook is Json

// An antenna that can be moved about.
pub type Piece = leased(Id) | newcomer

// The newcomer's is the lease that it would get.
pub fn Workbook.lease_id_of(self, piece: Piece) -> Id {
  match piece {
    :leased(id) => id
    :newcomer => @current.mast.new_lease_id()
  }
}

pub fn Workbook.new_tenant_id(self) -> Id {
  (@current.mast.tenants.map(tenant => tenant.id).max() else 0) + 1
}

// What would happen if the newcomer joined this arrangement.
pub fn Workbook.arrival_at(self, arrangement: Arrangement) -> Arrival {
  what_if.arrival(arrangement, @newcomer, @new_tenant_id())
}

// The newcomer becomes a tenant, at the price that it was quoted, and another takes its place.
pub fn Workbook.sign_newcomer(edit self) {
  _ = unique_name(@newcomer.name, @tenant_names())
  @current = @arrival_at(@current).joined

  var name = "Newcomer", number = 1
  while is_taken(name, @tenant_names()) {
    number += 1
    name = "Newcomer {number}"
  }

  @newcomer.name = name
}

pub fn Workbook.rename_newcomer(edit self, typed: Str) {
  @newcomer.name = unique_name(typed, @tenant_names())
}

fn Workbook.tenant_names(self) -> List<Text> { @current.mast.tenants.map(tenant => tenant.name) }

pub fn Workbook.set_antenna(edit self, piece: Piece, antenna: Antenna) {
  match piece {
    :leased(id) => {
      tenant = @current.mast.leases.get(id)?.tenant else fail Refusal.unknown
      @current.mast.mount(id, Lease { tenant, antenna })
    }
    :newcomer => @newcomer.antenna = antenna
  }
}

// The new antenna is like the tenant's latest one, and as near to it as there's room for.
pub fn Workbook.add_antenna(edit self, tenant: Id) {
  edit mast = @current.mast
  id = mast.new_lease_id()
  wanted = mast.antennas_of(tenant).last() else Antenna(:phone, :front, 0)
  antenna = spots.on_any_face(mast, id, wanted) else fail Refusal.no_room
  mast.mount(id, Lease { tenant, antenna })
}

pub fn Workbook.rename_tenant(edit self, id: Id, typed: Str) {
  others = @current.mast.tenants.filter(tenant => tenant.id != id).map(tenant => tenant.name)
  @current.mast.rename_tenant(id, unique_name(typed, others))
}

// Names that differ only in case or spacing count as the same.
fn unique_name(typed: Str, taken: [Text]) -> Text {
  name = unicode.trim(typed)
  if name.is_empty() { fail Refusal.blank_name }
  if is_taken(name, taken) { fail Refusal.name_taken(name) }
  name
}

fn is_taken(name: Str, taken: [Text]) -> Bool {
  taken.any(other => unicode.name_key(other) == unicode.name_key(name))
}
