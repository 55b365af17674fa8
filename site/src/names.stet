// The rules for the names of tenants and of saved arrangements.
import unicode
import ./mast { Tenant }
import ./payer { Payer }
import ./refusal { Refusal }

// The first of "Word", "Word 2", "Word 3" and so on that's free.
pub fn spare_name(word: Str, taken: [Text]) -> Text {
  var name = Text(word), number = 1
  while is_taken(name, taken) {
    number += 1
    name = "{word} {number}"
  }

  name
}

pub fn tenant_name(typed: Str, taken: [Text]) -> Text {
  if is_same_name(unicode.trim(typed), Payer.owner.label()) { fail Refusal.owners_name }
  unique_name(typed, taken)
}

// Names that differ only in case, or in the spaces around them, count as the same.
pub fn unique_name(typed: Str, taken: [Text]) -> Text {
  name = unicode.trim(typed)
  if name.is_empty() { fail Refusal.blank_name }
  if is_taken(name, taken) { fail Refusal.name_taken(name) }
  name
}

fn is_taken(name: Str, taken: [Text]) -> Bool { taken.any(other => is_same_name(other, name)) }

pub fn is_same_name(a: Str, b: Str) -> Bool { unicode.name_key(a) == unicode.name_key(b) }

pub spec fn is_named(tenant: Tenant, name: Str) -> Bool {
  unicode.name_key(tenant.name) == unicode.name_key(name)
}

// The name isn't blank, and neither the owner nor any of these tenants has it, in any case.
pub spec fn is_new_name(typed: Str, tenants: [Tenant]) -> Bool {
  name = unicode.trim(typed)
  not name.is_empty()
    and not passes_for_owner(name)
    and every tenant in tenants { unicode.name_key(tenant.name) != unicode.name_key(name) }
}

// A tenant's row in the bills would look like the owner's.
pub spec fn passes_for_owner(name: Str) -> Bool {
  unicode.name_key(name) == unicode.name_key(Payer.owner.label())
}
