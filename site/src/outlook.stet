// A saved arrangement's bills, beside today's and beside what they'd be in the two "what if"s.
import fields
import ./arrangement { Arrangement }
import ./figures { Reais }
import ./payer { Payer }
import ./what_if { Arrival, Departure, change_for }
import ./workbook { Workbook }

// Each change is none if there's nothing to compare. The payer may not be on the mast today, there
// may be no room for the newcomer, and the largest tenant has no bill once it has left.
pub data Line {
  payer: Payer,
  bill: Reais,
  against_today: Reais?,
  if_joined: Reais?,
  if_left: Reais?,
}

pub Line is fields.Fields { writes_null = true }

pub data Outlook { lines: List<Line>, arrival: Arrival?, departure: Departure? }

pub fn Outlook.of(arrangement: Arrangement, workbook: Workbook) -> Outlook {
  billing = arrangement.billing()
  arrival = some(workbook.arrival_at(arrangement)) catch _ { none }
  departure = what_if.departure(arrangement)
  from_today = what_if.shifts(workbook.current.billing(), billing)

  lines = billing.charges().map(((payer, parts)) => Line {
    payer,
    bill: parts.total(),
    against_today: change_for(from_today, payer),
    if_joined: change_for(arrival?.shifts else [], payer),
    if_left: change_for(departure?.shifts else [], payer),
  })

  Outlook { lines, arrival, departure }
}
