// One pot of money, and who pays it.
import ./figures { Reais }

// The tenants are in the same order as on the mast.
pub data Split { tenants: List<Reais>, owner: Reais }

pub spec fn total(split: Split) -> Int {
  split.tenants.sum(share => share.units) + split.owner.units
}

pub spec fn has_no_refunds(split: Split) -> Bool {
  split.owner >= 0 and every share in split.tenants { share >= 0 }
}

// A share is less than a centavo from its exact proportion, and with no weight it's nothing.
pub spec fn is_fair(share: Reais, pot: Reais, weight: Int, whole: Int) -> Bool {
  if weight == 0 { share == 0 } else { (share.units * whole - pot.units * weight).abs() < whole }
}

// The pot is paid exactly. The owner pays all of it if nobody has any weight, and otherwise none.
pub spec fn is_shared_by(split: Split, pot: Reais, weights: [Int]) -> Bool {
  split.tenants.size == weights.size
    and total(split) == pot.units
    and has_no_refunds(split)
    and split.owner == (if weights.any(weight => weight > 0) { Reais(0) } else { pot })
    and every i, weight in weights { is_fair(split.tenants[i], pot, weight, weights.sum()) }
}

fn Split.nothing(tenant_count: Size) -> Split {
  Split { tenants: List.filled(tenant_count, Reais(0)), owner: 0 }
}

// Odd centavos go to the shares that rounding cut the most, and in a tie to the earlier tenant.
pub fn Split.by_weight(pot: Reais, weights: [Int]) -> Split {
  proved require pot >= 0 and every weight in weights { weight >= 0 }
  claim is_shared_by(result, pot, weights)

  match pot.split_by_weights(weights) {
    some(tenants) => Split { tenants, owner: 0 }
    none => Split { ..Split.nothing(weights.size), owner: pot }
  }
}

fn Split.add(edit self, other: Split) {
  proved require other.tenants.size == @tenants.size
  claim total(self) == total(old self) + total(other)
  claim @owner == old @owner + other.owner and @tenants.size == other.tenants.size
  claim every i in 0..@tenants.size { @tenants[i] == old @tenants[i] + other.tenants[i] }

  @owner += other.owner
  for i, share in other.tenants { @tenants[i] += share }
}

// What each payer owes for all of these pots together.
pub fn Split.sum(splits: [Split], tenant_count: Size) -> Split {
  proved require every split in splits {
    split.tenants.size == tenant_count and has_no_refunds(split)
  }

  claim result.tenants.size == tenant_count and has_no_refunds(result)
  claim total(result) == splits.sum(total)
  claim result.owner.units == splits.sum(split => split.owner.units)
  claim every i, share in result.tenants {
    share.units == splits.sum(split => split.tenants[i].units)
  }

  var sum = Split.nothing(tenant_count)
  for done, split in splits {
    invariant total(sum) == splits[..done].sum(total)

    sum.add(split)
  }

  sum
}
