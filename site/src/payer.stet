// Someone who gets a bill.
import ./mast { Tenant }

pub type Payer = tenant(Tenant) | owner

pub fn Payer.label(self) -> Text {
  match self {
    :tenant(tenant) => tenant.name
    :owner => "Owner"
  }
}

// Tells the payers apart, as a table's rows need.
pub fn Payer.key(self) -> Text {
  match self {
    :tenant(tenant) => "{tenant.id}"
    :owner => "owner"
  }
}
