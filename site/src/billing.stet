// Who pays what.
import ./blend { Blend, ByMethod }
import ./mast { Id, Mast }
import ./payer { Payer }
import ./sharing { Bill, centavos, share }
import ./split { Split }

pub data Billing {
  // One for each tenant, in the mast's order.
  bills: List<Bill>,
  owner: ByMethod,

  // Who pays the height part of each section, from the ground up.
  sections: List<Split>,
}

pub fn Billing.bill_of(self, tenant: Id) -> Bill? {
  claim (result is none) == every bill in @bills { bill.tenant.id != tenant }
  claim if result is some(found) { found.tenant.id == tenant and @bills.has(found) }

  @bills.first_where(bill => bill.tenant.id == tenant)
}

// Everyone who pays, with the owner last.
pub fn Billing.charges(self) -> List<(Payer, ByMethod)> {
  claim result.size == @bills.size + 1 and result[@bills.size] == (Payer.owner, @owner)
  claim every i, bill in @bills { result[i] == (Payer.tenant(bill.tenant), bill.parts) }

  @bills.map(bill => (Payer.tenant(bill.tenant), bill.parts)) + [(Payer.owner, @owner)]
}

pub fn bill(mast: Mast, blend: Blend) -> Billing {
  claim result.bills.map(bill => bill.tenant) == mast.tenants

  shared = share(mast, blend)
  Billing { bills: shared.bills, owner: shared.owner, sections: shared.sections }
}

// The billing has a bill for this payer, which comes to this many centavos.
pub spec fn is_billed(billing: Billing, payer: Payer, amount: Int) -> Bool {
  match payer {
    :tenant(tenant) => any bill in billing.bills {
      bill.tenant.id == tenant.id and centavos(bill.parts) == amount
    }
    :owner => centavos(billing.owner) == amount
  }
}
