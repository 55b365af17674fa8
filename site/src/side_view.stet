// The geometry of the side view. Positions are percentages of the drawing, from its bottom left
// corner, so the drawing fits a window of any shape.
import ./antenna { Antenna, Face }
import ./mast { Mast, Tenant }

// How far across the drawing the mast stands, and where the tenants' labels begin.
pub const mast_x = 46.0
pub const labels_x = 65.0

// The room that one label needs. Twelve of them fit.
const label_gap = 8.2

table offset_of(face: Face) -> F64 {
  :left  => -5.0
  :front => 0.0
  :right => 5.0
}

pub fn percent_of(mast: Mast, meters: Int) -> F64 { F64(meters) * 100.0 / F64(mast.height()) }

// A tenant's label is at `y`, and points at the middle of its highest antenna.
pub data Label { tenant: Tenant, antenna_x: F64, antenna_y: F64, y: F64 }

// The labels from the lowest up, each as near to its antenna as the others allow.
pub fn labels(mast: Mast) -> List<Label> {
  var placed = mast.tenants.filter_map(tenant => {
    highest = try mast.antennas_of(tenant.id).max_by(antenna => antenna.top())
    y = middle_of(mast, highest)
    Label { tenant, antenna_x: mast_x + offset_of(highest.face), antenna_y: y, y }
  })

  placed.sort_with((a, b) => a.y < b.y)

  // Crowded labels are pushed up, and then any that went off the top push the rest back down.
  var lowest_free = label_gap / 2.0
  for edit label in placed {
    label.y = max(label.y, lowest_free)
    lowest_free = label.y + label_gap
  }

  var highest_free = 100.0
  for i in reverse 0..placed.size {
    placed[i].y = min(placed[i].y, highest_free)
    highest_free = placed[i].y - label_gap
  }

  placed
}

fn middle_of(mast: Mast, antenna: Antenna) -> F64 {
  percent_of(mast, antenna.foot + antenna.top()) / 2.0
}

// How many crosses a section's lattice has, so that they're about square on any mast.
pub fn bay_count(mast: Mast, section_height: Int) -> Int {
  max(1, (section_height * 18 + mast.height() / 2) / mast.height())
}
