import ./figures { Reais }
import ./mast { Tenant }

fn verdict_on(changes: [Reais]) -> Text {
  var shifts: List<Shift> = [Shift { payer: :owner, before: 900, after: 0 }]
  for i, change in changes {
    tenant = Tenant { id: i + 1, name: ["Ana", "Bia", "Caio"][i], color: 0 }
    shifts.push(Shift { payer: :tenant(tenant), before: 100, after: change + 100 })
  }

  verdict(shifts)
}

expect verdict_on([]) == "There are no other tenants to gain or lose."
expect verdict_on([0, 0]) == "No tenant would gain."
expect verdict_on([-1, -5, -2]) == "Every tenant would gain, Bia most of all."
expect verdict_on([-5, -5, 0]) == "2 of the 3 tenants would gain."

expect verdict_on([1, -5, 2])
  == "Bia would gain. 2 of the 3 tenants would pay more, Caio most of all."

expect verdict_on([-5, -5.01]) == "Every tenant would gain."
