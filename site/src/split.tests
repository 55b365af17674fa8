expect Split.by_weight(100, [1, 1, 0, 1]) == Split { tenants: [33.34, 33.33, 0, 33.33], owner: 0 }
expect Split.by_weight(0.10, [1, 5]) == Split { tenants: [0.02, 0.08], owner: 0 }
expect Split.by_weight(100, [0, 0]) == Split { tenants: [0, 0], owner: 100 }
expect Split.by_weight(100, []) == Split { tenants: [], owner: 100 }

test "splits add up payer by payer" {
  var sum = Split { tenants: [1, 2], owner: 3 }
  sum.add(Split { tenants: [10, 20], owner: 30 })
  expect sum == Split { tenants: [11, 22], owner: 33 }
}
