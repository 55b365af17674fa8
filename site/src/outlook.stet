// A saved arrangement's bills, beside today's and beside what they'd be in the two "what if"s.
import fields
import ./arrangement { Arrangement }
import ./billing { bill, is_billed }
import ./figures { Reais }
import ./payer { Payer }
import ./what_if {
  Arrival, Departure, change_for, is_arrival, is_change_for, is_departure, is_full,
  is_nearest_offer, is_priced,
}
import ./workbook { Workbook, rents_on }

// Each change is none if there's nothing to compare. The payer may not be on the mast today, the
// newcomer may have no room or be there already, and the largest tenant has no bill once it's left.
pub data Line {
  payer: Payer,
  bill: Reais,
  against_today: Reais?,
  if_joined: Reais?,
  if_left: Reais?,
}

pub Line is fields.Fields { writes_null = true }

pub data Outlook { lines: List<Line>, arrival: Arrival?, departure: Departure? }

pub fn Outlook.of(arrangement: Arrangement, workbook: Workbook) -> Outlook {
  // Both "what if"s start from this arrangement, whatever is on the mast today.
  spec id = workbook.newcomer_id(arrangement.mast)
  claim if result.arrival is some(found) {
    is_arrival(found, arrangement, workbook.newcomer, id)
      and is_priced(found, arrangement, id)
      and is_nearest_offer(found, arrangement.mast, workbook.newcomer)
  }

  claim (result.arrival is none)
    == (rents_on(arrangement.mast, workbook.newcomer.name)
      or is_full(arrangement.mast, workbook.newcomer))
  claim (result.departure is none) == arrangement.mast.tenants.is_empty()
  claim if result.departure is some(found) { is_departure(found, arrangement) }

  // Every payer has a line, with its own bill and its own changes.
  spec own = bill(arrangement.mast, arrangement.blend)
  spec against_today = what_if.shifts(bill(workbook.current.mast, workbook.current.blend), own)
  claim result.lines.map(line => line.payer)
    == arrangement.mast.tenants.map(tenant => Payer.tenant(tenant)) + [Payer.owner]
  claim every line in result.lines { is_billed(own, line.payer, line.bill.units) }
  claim every line in result.lines {
    is_change_for(against_today, line.payer, line.against_today)
      and is_change_for(result.arrival?.shifts else [], line.payer, line.if_joined)
      and is_change_for(result.departure?.shifts else [], line.payer, line.if_left)
  }

  billed = arrangement.billing()
  arrival = some(workbook.arrival_at(arrangement)) catch _ { none }
  departure = what_if.departure(arrangement)
  from_today = what_if.shifts(workbook.current.billing(), billed)

  lines = billed.charges().map(((payer, parts)) => Line {
    payer,
    bill: parts.total(),
    against_today: change_for(from_today, payer),
    if_joined: change_for(arrival?.shifts else [], payer),
    if_left: change_for(departure?.shifts else [], payer),
  })

  Outlook { lines, arrival, departure }
}
