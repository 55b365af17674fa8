// Someone who gets a bill.
import ./mast { Tenant }

pub type Payer = tenant(Tenant) | owner

pub fn Payer.label(self) -> Text {
  match self {
    :tenant(tenant) => tenant.name
    :owner => "Owner"
  }
}

// A tenant is still the same payer after it has been renamed.
pub spec fn is_same_payer(a: Payer, b: Payer) -> Bool {
  match (a, b) {
    (:tenant(one), :tenant(other)) => one.id == other.id
    (:owner, :owner) => true
    else => false
  }
}

// Tells the payers apart, as a table's rows need.
pub fn Payer.key(self) -> Text {
  match self {
    :tenant(tenant) => "{tenant.id}"
    :owner => "owner"
  }
}
