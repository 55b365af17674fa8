// Everything that the owner has entered, as one value that's saved and can be undone. Its
// methods are in the folder workbook, with a file for each job.
import json { Json }
import unicode
import ./antenna { Antenna, Face, Foot }
import ./arrangement { Arrangement }
import ./mast { Id, Mast, Mounting, Section, Tenant, has_new_term, is_free, is_without, term_from }
import ./month { Month, Term, whole_year }
import ./names {
  is_named, is_new_name, is_same_name, passes_for_owner, spare_name, tenant_name, unique_name,
}
import ./newcomer { Newcomer }
import ./refusal { Refusal }
import ./rig { Faces, Rig, placed }
import ./spots { has_a_free_meter }
import ./what_if { Arrival, Shift, is_arrival, is_full, is_nearest_offer, is_priced, rents_just }

part workbook/antennas, workbook/companies, workbook/leases, workbook/saved

pub data Saved { name: Text, arrangement: Arrangement }

// The saved arrangements are in order from the newest.
pub data Workbook { current: Arrangement, newcomer: Newcomer, saved: List<Saved> = [] }
pub Workbook is Json
