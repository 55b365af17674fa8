// The case that each tenant could make for paying less.
import ./arrangement { Arrangement }
import ./billing { bill, sections_needed }
import ./blend { Blend, ByMethod, Method }
import ./figures { Reais }
import ./mast { Tenant }

pub data Complaint {
  tenant: Tenant,
  bill: Reais,

  // What its bill would be under each method by itself.
  alone: ByMethod,

  // The whole cost of the sections that it needs, which is what a mast of its own might come to.
  own_mast: Reais,
}

pub fn Complaint.favorite(self) -> Method {
  Method.all.min_by(method => @alone.of_method(method)) else panic("there are three methods")
}

// What its favorite method would save it. Less than a real is only rounding, and counts as nothing.
pub fn Complaint.saving(self) -> Reais {
  difference = @bill - @alone.of_method(@favorite())
  if difference < 1 { 0 } else { difference }
}

pub fn complaints(today: Arrangement) -> List<Complaint> {
  mast = today.mast
  by_height = bill(mast, Blend.only(:height)).bills
  by_wind = bill(mast, Blend.only(:wind)).bills
  by_power = bill(mast, Blend.only(:power)).bills

  var found = List<Complaint>()
  for i, blended in today.billing().bills {
    alone = ByMethod {
      height: by_height[i].total(),
      wind: by_wind[i].total(),
      power: by_power[i].total(),
    }

    needed = mast.sections[..sections_needed(mast, blended.tenant.id)]
    own_mast = needed.sum(section => section.cost)
    found.push(Complaint { tenant: blended.tenant, bill: blended.total(), alone, own_mast })
  }

  found
}
