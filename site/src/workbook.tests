import ./blend { Blend }
import ./example
import ./figures { Reais }
import ./helpers { DatedPlan, Plan, three_tenants }
import ./month { Term }

test "any workbook reads back the same from a backup" (
  today: DatedPlan,
  earlier: DatedPlan,
  blend: Blend,
  newcomer: Newcomer,
  name: Text,
) {
  saved = Saved { name, arrangement: Arrangement { mast: earlier.build(), blend } }
  workbook = Workbook {
    current: Arrangement { mast: today.build(), blend },
    newcomer,
    saved: [saved],
  }

  expect json.try_decode<Workbook>(json.encode(workbook)) == workbook
}

type PlannedTenant = Int where 1 <= it <= 4
type Step = rename(PlannedTenant) | save | use(u8) | slide(Blend) | set_term(PlannedTenant, Term)

// Undo and Redo compare the same two workbooks as the step did, one way round or the other.
test "no step hides the change of a tenant whose bill has moved" (
  plan: Plan,
  blend: Blend,
  steps: List<Step>,
) {
  set_time_limit(120s)
  newcomer = Newcomer("Eva", Antenna(:phone, :left, 0))
  var workbook = Workbook { current: Arrangement { mast: plan.build(), blend }, newcomer }
  workbook.save_current("")
  for i, step in steps {
    before = copy workbook
    match step {
      :rename(id) => workbook.rename_tenant(id, "Tenant {i}")
      :save => workbook.save_current("")
      :use(n) => workbook.current = copy workbook.saved[n % workbook.saved.size].arrangement
      :slide(other) => workbook.current.blend = other
      :set_term(id, term) => workbook.current.mast.set_term(id, term)
    }

    for (from, to) in [(before, workbook), (workbook, before)] {
      earlier = from.current.billing().charges()
      for row, (payer, parts) in to.current.billing().charges() {
        shown = what_if.change_for(to.shifts_since(from), payer) else Reais(0)
        expect shown == parts.total() - earlier[row].1.total()
      }
    }
  }
}

test "the next newcomer isn't taken for one that was signed and saved without a name of its own" {
  newcomer = Newcomer("Newcomer", Antenna(:phone, :left, 0))
  today = Arrangement { mast: three_tenants(), blend: Blend.only(:wind) }
  var workbook = Workbook { current: today, newcomer }
  workbook.sign_newcomer(workbook.quote_to_sign())
  workbook.save_current("")
  workbook.current = today
  workbook.sign_newcomer(workbook.quote_to_sign())
  expect workbook.newcomer.name == "Newcomer 3"
}

test "a lease isn't signed if its price has changed since it was agreed" {
  var workbook = example.workbook()
  quote = workbook.quote_to_sign()
  workbook.current.blend = Blend.only(:power)
  expect workbook.sign_newcomer(quote) fails Refusal.not_agreed
}

test "agreeing to give up one mast doesn't give up another" {
  var workbook = example.workbook()
  workbook.current.blend = Blend.only(:wind)
  agreed = Parting.give_up(workbook.current)
  workbook.current.mast.add_section()
  expect workbook.replace_mast(:empty, agreed) fails Refusal.not_agreed
}

test "a lease isn't ended if its tenant has changed since the owner was asked" {
  var workbook = example.workbook()
  asked = copy workbook.current.mast.tenants[0]
  workbook.current.mast.set_term(asked.id, Term { first: :march, last: :may })
  expect workbook.end_lease(asked, each(Ending.removed, :after(:june))) fails Refusal.not_agreed
}
