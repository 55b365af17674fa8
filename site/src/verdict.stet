// Who would gain, in a sentence.
import ./what_if { Shift }

// It speaks only of the tenants, since they're the ones to be persuaded.
pub fn verdict(shifts: [Shift]) -> Text {
  tenants = shifts.filter(shift => shift.payer != :owner)
  if tenants.is_empty() { return "There are no other tenants to gain or lose." }
  gainers = tenants.filter(shift => shift.change() < 0)
  losers = tenants.filter(shift => shift.change() > 0)

  gains = describe(gainers, tenants.size, "would gain") else "No tenant would gain."
  if describe(losers, tenants.size, "would pay more") is some(losses) {
    "{gains} {losses}"
  } else {
    gains
  }
}

fn describe(moved: [Shift], tenant_count: Size, verb: Str) -> Text? {
  most = try moved.min_by(shift => -shift.change().abs())
  if moved.size == 1 { return "{most.payer.label()} {verb}." }

  who = if moved.size == tenant_count {
    "Every tenant"
  } else {
    "{moved.size} of the {tenant_count} tenants"
  }

  // Rounding can put equal tenants a few centavos apart, which is no reason to single one out.
  is_tied = moved.count(shift => (shift.change() - most.change()).abs() < 1) > 1
  if is_tied { "{who} {verb}." } else { "{who} {verb}, {most.payer.label()} most of all." }
}
