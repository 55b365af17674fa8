// What the side view shows. That's the mast as it is, unless the open panel asks "what if?".
import ./billing { Billing }
import ./desk
import ./mast { Id, Mast }
import ./screen
import ./what_if { Shift }

pub data Scene {
  mast: Mast,
  billing: Billing,
  shifts: List<Shift>,
  hint: Text,
  newcomer: Id? = none,
  leaver: Id? = none,
}

pub live shown = match screen.tab {
  :newcomer => with_newcomer() else as_it_is()
  :departure => without_largest() else as_it_is()
  else => as_it_is()
}

fn as_it_is() -> Scene {
  hint = if desk.today.mast.mountings.is_empty() {
    "Enter the sections under Costs, and then add the first tenant as a newcomer."
  } else {
    "Drag an antenna up, down or to another face, and watch every bill change."
  }

  Scene { mast: desk.today.mast, billing: desk.billing, shifts: desk.latest_shifts, hint }
}

fn with_newcomer() -> Scene? {
  arrival = desk.workbook.arrival_at(desk.today) catch _ { return none }
  advice = match arrival.rig.faces {
    :one(_) => "Drag its antenna to price another spot."
    :all_three => "Drag any of its antennas to price another height."
  }

  Scene {
    mast: arrival.joined.mast,
    billing: arrival.joined.billing(),
    shifts: arrival.shifts,
    hint: "What if {arrival.price.tenant.name} joined? {advice}",
    newcomer: arrival.price.tenant.id,
  }
}

// The leaver's antennas are still drawn, though faintly, to show what would go.
fn without_largest() -> Scene? {
  departure = try what_if.departure(desk.today)
  Scene {
    mast: desk.today.mast,
    billing: departure.remaining.billing(),
    shifts: departure.shifts,
    hint: "What if {departure.leaver.tenant.name} left? These would be the others' bills.",
    leaver: departure.leaver.tenant.id,
  }
}
