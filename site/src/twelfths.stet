// Cutting a year's shares into months. Each share is cut into twelfths, rounded down, and its odd
// centavos are dealt one to a month, going round. The first share starts at January, and each
// carries on where the one before stopped.
import ./figures { Reais }
import ./month { Month }
import ./split { Split, has_no_refunds, total }

// One month's part of a share, when the shares before it come to `earlier`.
pub spec fn twelfth_of(share: Int, earlier: Int, month: Month) -> Int {
  opaque

  claim if share == 0 { result == 0 }

  turn = (Int(month) - earlier).floor_mod(12)
  share / 12 + if turn < share % 12 { 1 } else { 0 }
}

// What shares that come to this much give a month, if they're the first to be dealt.
pub spec fn first_twelfth(centavos: Int, month: Month) -> Int {
  opaque

  claim if centavos == 0 { result == 0 }

  centavos / 12 + if Int(month) < centavos % 12 { 1 } else { 0 }
}

// The tenants are dealt to in order, and then the owner.
pub spec fn is_twelfth(part: Split, whole: Split, earlier: Int, month: Month) -> Bool {
  part.tenants.size == whole.tenants.size
    and (every i, share in whole.tenants {
      part.tenants[i].units
        == twelfth_of(share.units, earlier + whole.tenants[..i].sum(it => it.units), month)
    })
    and part.owner.units
      == twelfth_of(whole.owner.units, earlier + whole.tenants.sum(it => it.units), month)
}

// How many centavos a month gets if this many are dealt one at a time, starting at January. Whole
// twelfths are full rounds, so dealing every centavo is the same as dealing just the odd ones.
fn dealt_to(month: Month, centavos: Int) -> Int { (centavos + 11 - Int(month)) / 12 }

// `dealt` counts the centavos of the shares that have been dealt so far.
fn deal(share: Reais, month: Month, edit dealt: Int) -> Reais {
  proved require share >= 0 and dealt >= 0
  claim dealt == old dealt + share.units
  claim result >= 0 and result.units == twelfth_of(share.units, old dealt, month)
  claim result.units == first_twelfth(dealt, month) - first_twelfth(old dealt, month)

  before = dealt_to(month, dealt)
  dealt += share.units
  Reais.units(dealt_to(month, dealt) - before)
}

pub fn deal_split(whole: Split, month: Month, edit dealt: Int) -> Split {
  proved require has_no_refunds(whole) and dealt >= 0
  claim dealt == old dealt + total(whole)
  claim has_no_refunds(result) and is_twelfth(result, whole, old dealt, month)
  claim total(result) == first_twelfth(dealt, month) - first_twelfth(old dealt, month)

  var tenants = List<Reais>()
  for share in whole.tenants { tenants.push(deal(share, month, edit dealt)) }
  Split { tenants, owner: deal(whole.owner, month, edit dealt) }
}

// Cutting a share loses nothing, wherever its dealing starts.
pub proof fn twelfths_add_up(parts: [Int], share: Int, earlier: Int) {
  require share >= 0 and earlier >= 0 and parts.size == 12
  require every i, month in Month.all { parts[i] == twelfth_of(share, earlier, month) }
  claim parts.sum() == share

  prove every n in 0..=12 {
    parts[..n].sum() == in_first_months(earlier + share, n) - in_first_months(earlier, n)
  } by {
    months_add_up(parts, earlier + share, earlier, n)
  }

  prove parts[..12].sum() == share
}

pub proof fn is_a_difference(share: Int, earlier: Int, month: Month) {
  require share >= 0 and earlier >= 0
  claim twelfth_of(share, earlier, month)
    == first_twelfth(earlier + share, month) - first_twelfth(earlier, month)
}

spec fn in_first_months(centavos: Int, count: Int) -> Int {
  centavos / 12 * count + min(count, centavos % 12)
}

proof fn months_add_up(parts: [Int], to: Int, from: Int, count: Int) {
  require to >= 0 and from >= 0 and parts.size == 12 and 0 <= count <= 12
  require every i, month in Month.all {
    parts[i] == first_twelfth(to, month) - first_twelfth(from, month)
  }

  claim parts[..count].sum() == in_first_months(to, count) - in_first_months(from, count)

  if count > 0 { months_add_up(parts, to, from, count - 1) }
}
