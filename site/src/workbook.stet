// Everything that the owner has entered, as one value that's saved and can be undone.
import json { Json }
import unicode
import ./antenna { Antenna }
import ./arrangement { Arrangement }
import ./mast { Id, Lease, Refusal }
import ./spots

pub data Workbook { current: Arrangement }
pub Workbook is Json

pub fn Workbook.set_antenna(edit self, id: Id, antenna: Antenna) {
  tenant = @current.mast.leases.get(id)?.tenant else fail Refusal.unknown
  @current.mast.mount(id, Lease { tenant, antenna })
}

// The new antenna is like the tenant's latest one, and as near to it as there's room for.
pub fn Workbook.add_antenna(edit self, tenant: Id) {
  edit mast = @current.mast
  id = mast.new_lease_id()
  wanted = mast.antennas_of(tenant).last() else Antenna(:phone, :front, 0)
  antenna = spots.on_any_face(mast, id, wanted) else fail Refusal.no_room
  mast.mount(id, Lease { tenant, antenna })
}

pub fn Workbook.rename_tenant(edit self, id: Id, typed: Str) {
  others = @current.mast.tenants.filter(tenant => tenant.id != id).map(tenant => tenant.name)
  @current.mast.rename_tenant(id, unique_name(typed, others))
}

// Names that differ only in case or spacing count as the same.
fn unique_name(typed: Str, taken: [Text]) -> Text {
  name = unicode.trim(typed)
  if name.is_empty() { fail Refusal.blank_name }
  if is_taken(name, taken) { fail Refusal.name_taken(name) }
  name
}

fn is_taken(name: Str, taken: [Text]) -> Bool {
  taken.any(other => unicode.name_key(other) == unicode.name_key(name))
}
