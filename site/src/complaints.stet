// The case that each tenant could make for paying less.
import ./arrangement { Arrangement }
import ./billing { bill }
import ./blend { Blend, ByMethod, Method }
import ./figures { Reais }
import ./load { sections_needed }
import ./mast { Mast, Tenant }
import ./sharing { centavos }

pub data Complaint {
  tenant: Tenant,
  bill: Reais,

  // What its bill would be under each method by itself.
  alone: ByMethod,

  // The whole cost of the sections that it needs, for its months and rounded down. That's what a
  // mast of its own might come to.
  own_mast: Reais,
}

pub fn Complaint.favorite(self) -> Method {
  claim every method: Method { @alone.of_method(result) <= @alone.of_method(method) }

  Method.all.min_by(method => @alone.of_method(method)) else panic("there are three methods")
}

// What its favorite method would save it. Less than a real is only rounding, and counts as nothing.
pub fn Complaint.saving(self) -> Reais {
  spec least = min(@alone.height.units, min(@alone.wind.units, @alone.power.units))
  claim result.units == if @bill.units - least < 100 { 0 } else { @bill.units - least }

  difference = @bill - @alone.of_method(@favorite())
  if difference < 1 { 0 } else { difference }
}

// Whether it pays more than its sections cost. Here too, less than a real counts as nothing.
pub fn Complaint.has_a_point(self) -> Bool {
  claim result == (@bill.units >= @own_mast.units + 100)

  @bill - @own_mast >= 1
}

pub fn complaints(today: Arrangement) -> List<Complaint> {
  claim result.map(complaint => complaint.tenant) == today.mast.tenants
  claim every i, complaint in result {
    complaint.bill.units == due(today.mast, today.blend, i)
      and complaint.alone.height.units == due(today.mast, Blend.only(:height), i)
      and complaint.alone.wind.units == due(today.mast, Blend.only(:wind), i)
      and complaint.alone.power.units == due(today.mast, Blend.only(:power), i)
  }

  claim every complaint in result {
    complaint.own_mast.units
      == today.mast.sections[..sections_needed(today.mast, complaint.tenant.id)].sum(
        it => it.cost.units
      ) * complaint.tenant.term.length() / 12
  }

  mast = today.mast
  by_height = bill(mast, Blend.only(:height)).bills
  by_wind = bill(mast, Blend.only(:wind)).bills
  by_power = bill(mast, Blend.only(:power)).bills

  var found = List<Complaint>()
  for i, blended in today.billing().bills {
    alone = ByMethod {
      height: by_height[i].total(),
      wind: by_wind[i].total(),
      power: by_power[i].total(),
    }

    needed = mast.sections[..sections_needed(mast, blended.tenant.id)]
    yearly = needed.sum(section => section.cost)
    own_mast = Reais.units(yearly.units * blended.tenant.term.length() / 12)
    found.push(Complaint { tenant: blended.tenant, bill: blended.total(), alone, own_mast })
  }

  found
}

// What the tenant at this position is billed, in centavos.
spec fn due(mast: Mast, blend: Blend, position: Int) -> Int {
  centavos(bill(mast, blend).bills[position].parts)
}
