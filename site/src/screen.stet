// Which panel is open beside the mast, and which tenant it's about.
import ./desk
import ./mast { Id }

pub table Tab | label: Str {
  bills       | "Bills"
  months      | "Months"
  tenants     | "Tenants"
  costs       | "Costs"
  complaints  | "Complaints"
  newcomer    | "Newcomer"
  departure   | "Largest leaves"
  saved       | "Saved"
}

pub var tab = Tab.bills
var chosen_id: Id? = none

// The first tenant stands in until one is chosen, and after that one has left.
pub live tenant = desk.today.mast.tenants.first_where(it => it.id == @chosen_id)
  else desk.today.mast.tenants.first()

pub fn open(chosen: Tab) { @tab = chosen }

pub fn show_tenant(id: Id) { (@tab, @chosen_id) = (:tenants, id) }

pub fn go_to_tenant(id: Id) {
  show_tenant(id)
  go_to_panels()
}

// On a phone the panels are below the mast, and out of sight.
pub fn go_to_panels() { Window.scroll_into_view("panels") }
