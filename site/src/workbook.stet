// Everything that the owner has entered, as one value that's saved and can be undone.
import json { Json }
import ./antenna { Antenna }
import ./arrangement { Arrangement }
import ./mast { Id, Lease, Refusal }

pub data Workbook { current: Arrangement }
pub Workbook is Json

pub fn Workbook.set_antenna(edit self, id: Id, antenna: Antenna) {
  tenant = @current.mast.leases.get(id)?.tenant else fail Refusal.unknown
  @current.mast.mount(id, Lease { tenant, antenna })
}
