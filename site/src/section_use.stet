// Who needs a section, as the side view and Costs both show it.
import ./load { needs_section }
import ./mast { Id, Mast, Tenant }
import ./month { Month }

// The users are in the mast's order.
pub data SectionUse { users: List<Tenant> }

// `leaver` is a tenant to leave out.
pub fn SectionUse.of(mast: Mast, section: Size, leaver: Id? = none) -> SectionUse {
  users = mast.tenants.filter(it => it.id != leaver and needs_section(mast, it.id, section))
  SectionUse { users }
}

// It's none unless the section is used in some months and not in others.
pub fn SectionUse.idle_note(self) -> Text? {
  unused = Month.all.count(month => not @users.any(user => user.term.has(month)))
  if @users.is_empty() or unused == 0 { return none }
  "Unused for {unused.with_noun("month", "months")}"
}
