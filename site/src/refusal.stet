// Why a change wasn't made. Each reason holds all that its message needs.
import ./month { Month }
import ./rig { Faces }

pub type Refusal =
  | overlap(tenant: Text)
  | above_the_top(top: Int)
  | too_short(needed: Int)
  | no_room(Faces)
  | too_many_tenants(most: Int)
  | too_many_sections(most: Int)
  | last_section
  | blank_name
  | name_taken(name: Text)
  | owners_name
  | ends_before_it_begins(first: Month, last: Month)
  | not_agreed
  | unknown

pub fn Refusal.message(self) -> Text {
  match self {
    :overlap(tenant) => "That would overlap an antenna of {tenant} on the same face."
    :above_the_top(top) => "That would stick out above the top of the mast, at {top} m."
    :too_short(needed) => "The mast has to reach {needed} m. Move its highest antennas down first."
    :no_room(:one(_)) => "There's no gap on the mast that's long enough for that antenna."
    :no_room(:all_three) => "There's no height at which all three faces have room for that antenna."
    :too_many_tenants(most) => "A mast can have at most {most} tenants."
    :too_many_sections(most) => "A mast can have at most {most} sections."
    :last_section => "A mast needs at least one section."
    :blank_name => "A name can't be blank."
    :name_taken(name) => "The name “{name}” is already in use."
    :owners_name => "“Owner” is the name of your own row in the bills, so a tenant needs another."
    :ends_before_it_begins(first, last) =>
      "A lease's first month, {first.label}, can't be after its last, {last.label}."
    :not_agreed => "Something has changed since you were asked, so that wasn't done."
    :unknown => "That's no longer on the mast."
  }
}
